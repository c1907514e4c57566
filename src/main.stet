// The command line. This is the only module that touches files.
import cli
import io
import sockets
import system
import tasks
import ./bands
import ./close_up { CloseUps, Place, Refused, usual_close_up_limit }
import ./damage { Damage }
import ./distance { Distance }
import ./file_size { FileSize }
import ./limit { Limit }
import ./name { Name }
import ./picture { Picture, Scan }
import ./png/reader { Unreadable }
import ./png/writer
import ./preview
import ./repeat { Loom }
import ./sheet { Dpi, Impossible, Request }
import ./summary
import ./swatch { DoesNotFit }
import ./swatch_file { Megapixels, Stored, TooLarge, max_close_ups, usual_megapixels }

// Stores a scan of cloth as one clean repeat, a gentle warp and the places where the cloth differs.
type Command =
  | encode(scan: cli.File, swatch: cli.File, Encode)   // code a PNG scan as a swatch file
  | restore(swatch: cli.File, png: cli.File, Restore)  // restore the swatch as a PNG
  | length(swatch: cli.File, png: cli.File, Length)    // make a seamless length of the cloth
  | info(swatch: cli.File)                             // describe a swatch file

data Encode {
  // the largest error in any gray or color channel, 4 by default or 16 with a size
  limit: Limit?,
  max_size: FileSize?,     // choose a limit, up to --limit, whose file fits in a size such as 2MB
  close_up: Places,        // keep an area sharp, such as 10mm,20mm,15mm,10mm from the top left
  close_up_limit: Limit?,  // the largest error in a close-up, 2 by default
  name: cli.AnyText?,      // keep the cloth's name in the file, and begin the summary with it
}
  where close_up_limit is none or not close_up.is_empty(), "--close-up-limit needs a --close-up",
    name is none or name_in(name) is not none,
    "--name must be 1 to 200 characters of UTF-8, with no control characters"

type Places = List<Place> where it.size <= max_close_ups, "can be given up to eight times"

// An argument comes with some of its bytes escaped, so that's undone first.
fn name_in(typed: cli.AnyText?) -> Name? { Name.read(system.raw_name_bytes(try typed?.text())) }

fn Encode.worst_limit(self) -> Limit {
  @limit else if @max_size is none { 4 } else { 16 }
}

fn Encode.close_ups(self, scan: Scan) -> CloseUps {
  limit = @close_up_limit else usual_close_up_limit
  CloseUps.at(@close_up, limit, scan.picture.shape, scan.details.scale)
}

data Restore {
  close_up: Int?,  // write just this close-up, by its number in the summary
  // refuse a larger swatch, which may not fit in memory
  max_megapixels: Megapixels = usual_megapixels,
}

data Length {
  length: Distance,  // how long, such as 2m, 30in or 4000px
  width: Distance?,  // how wide, if not as wide as the swatch
  dpi: Dpi?,         // the resolution, if not the scan's
  mirror: Bool,      // look for no repeat, and mirror the cloth
  // refuse a larger swatch, which may not fit in memory
  max_megapixels: Megapixels = usual_megapixels,
}

Command is cli.Cli

Encode is cli.Cli {
  limit as "-l --limit LEVELS"
  max_size as "--max-size SIZE"
  close_up as "--close-up LEFT,TOP,WIDTH,HEIGHT"
  close_up_limit as "--close-up-limit LEVELS"
  name as "--name NAME"
}

Restore is cli.Cli { close_up as "--close-up NUMBER" }
Length is cli.Cli { length as "--length DISTANCE", width as "--width DISTANCE" }

type WouldOverwrite {}
type NamedLikeInput { ending: Text }
type NoSuchCloseUp { number: Int }
type Abandoned {}

// A file is only ever written by a save, which is all or nothing, and only once it's been seen not
// to be the input.
claim never uses files except [files.read, io.save, io.save_with]
claim before io.save(path, _, _) { is_apart_from_inputs(path) }
claim before io.save_with(path, _, _) { is_apart_from_inputs(path) }

// `io.save` would write to a pipe or a device directly, so it's only given a path that
// `io.save_with` has accepted.
claim before io.save(path, _, _) { io.save_with(path) called and abandon_save called }

// No save is begun where Ctrl-C would end the program before it could remove the unfinished file.
claim before io.save(_, _, _) inside sockets.until_signal { true }
claim before io.save_with(_, _, _) inside sockets.until_signal { true }

spec fn is_apart_from_inputs(output: Path) -> Bool {
  every io.read(input, _) returned _ { io.is_same_file(input, output) returned false }
}

fn encode(input: Path, output: Path, options: Encode) {
  // Nothing is written under a scan's name.
  claim before io.save(path, _, _) { not has_ending(path, ".png") }
  claim before io.save_with(path, _, _) { not has_ending(path, ".png") }

  // What's saved is the file for the scan that was read, at a limit that was accepted, and with
  // the close-ups and the name that were asked for.
  claim before io.save(_, file, _) {
    any io.read(path, _) returned png {
      path == input
        and reader.read(png) returns scan
        and options.close_ups(scan) returns close_ups
        and any limit in 0..=options.worst_limit() {
          swatch.restores(file, scan, limit, close_ups)
            and swatch.records(file, limit, close_ups, name_in(options.name))
        }
    }
  }

  // If a name was typed, the file has just those bytes as its name.
  claim before io.save(_, file, _) {
    if options.name is some(typed) {
      swatch_file.unpack(file) returns stored
        and stored.name is some(name)
        and name.text.bytes == system.raw_name_bytes(typed.text())
    }
  }

  // It's never larger than the size that was given.
  claim before io.save(_, file, _) {
    if options.max_size is some(most) { file.size <= most.bytes }
  }

  // That save is made, to the output, and no other kind comes after it.
  claim if succeeds { io.save(output) returned _ }
  claim before io.save_with(_, _, _) { not io.save called }

  refuse_output(input, output, ".png")
  file = encoded(reader.read(io.read(input)), options)
  save_bytes(output, file)
  print_summary(file)
}

fn encoded(scan: Scan, options: Encode) -> List<u8> {
  (limit, close_ups, name) = (options.worst_limit(), options.close_ups(scan), name_in(options.name))
  most = options.max_size else return swatch.encode(scan, limit, close_ups, name)
  swatch.encode_to_fit(scan, limit, most.bytes, close_ups, name)
}

fn restore(input: Path, output: Path, options: Restore) {
  // Nothing is written under a swatch file's name.
  claim before io.save_with(path, _, _) { not has_ending(path, ".swatch") }
  claim io.save never called

  // However a file is forged, no larger picture or tile is decoded than was allowed.
  claim before bands.decode(shape, _, _, _) {
    shape.width * shape.height <= options.max_megapixels * 1_000_000
  }

  // The PNG is given the restored scan's scale and color chunks, and its size or the close-up's.
  claim before writer.write(shape, details, _, _) {
    any read_swatch(_, _) returned stored {
      details == stored.whole.details
        and if options.close_up is some(number) {
          stored.close_ups.get(number - 1) is some(close_up)
            and shape == close_up.area.shape_in(stored.whole.shape)
        } else {
          shape == stored.whole.shape
        }
    }
  }

  refuse_output(input, output, ".swatch")
  stored = read_swatch(input, options.max_megapixels)
  (picture, details) = (picture_to_write(stored, options.close_up), stored.whole.details)
  save_pieces(output, add => {
    writer.write(picture.shape, details, (top, bottom) => copy picture.rows(top, bottom), add)
  })
}

fn picture_to_write(stored: Stored, close_up: Int?) -> Picture {
  number = close_up else return swatch.with_close_ups(stored)
  if not (1 <= number <= stored.close_ups.size) { fail NoSuchCloseUp { number } }
  swatch.with_close_ups(stored).cropped(stored.close_ups[number - 1].area)
}

fn make_length(input: Path, output: Path, options: Length) {
  claim before io.save_with(path, _, _) { not has_ending(path, ".swatch") }
  claim io.save never called

  claim before bands.decode(shape, _, _, _) {
    shape.width * shape.height <= options.max_megapixels * 1_000_000
  }

  // The PNG is given the size and the scale that were planned for these options.
  claim before writer.write(shape, details, _, _) {
    any preview.plan(_, request, must_mirror) returned planned {
      identical(request, Request { length: options.length, width: options.width, dpi: options.dpi })
        and must_mirror == options.mirror
        and shape == planned.shape
        and details == planned.details
    }
  }

  refuse_output(input, output, ".swatch")
  request = Request { length: options.length, width: options.width, dpi: options.dpi }

  // A close-up's sharper grain could be taken for a flaw or a label, so a length doesn't see any.
  planned = preview.plan(read_swatch(input, options.max_megapixels).whole, request, options.mirror)
  loom = Loom.new(planned.repeat, planned.shape)
  save_pieces(output, add => {
    writer.write(planned.shape, planned.details, (top, bottom) => loom.rows(top, bottom), add)
  })

  if planned.is_mirrored and not options.mirror {
    io.print_error("swatch: this cloth has no repeat, so the length mirrors the whole swatch")
  }
}

// A claim can see the bytes that `io.save` is handed, but not the pieces of an `io.save_with`. So
// that's only begun, to have it refuse a pipe or a device.
fn save_bytes(output: Path, file: [u8]) {
  cancel_on_signal(() => {
    io.save_with(output, _ => abandon_save()) catch Abandoned(_) {}
    io.save(output, file)
  })
}

// A save only gets as far as this if it has accepted its path.
fn abandon_save() { fail Abandoned {} }

fn save_pieces(output: Path, fill: fn(fn([u8]) fails io.Error) fails io.Error) {
  cancel_on_signal(() => io.save_with(output, add => fill(piece => {
    // A signal is only noticed at a wait, and adding a piece isn't one.
    if not tasks.yield_now() { fail io.error(output, :canceled) }
    add(piece)
  })))
}

// A save that's canceled removes its unfinished file. At any other time a signal ends the program
// at once, since the search never waits and so wouldn't notice a cancel.
fn cancel_on_signal(save: fn() fails io.Error) {
  (_, received) = sockets.until_signal([:int, :term, :hup], 5s, save)
  if received is some(signal) { Signals.exit_with_signal(signal) }
}

fn read_swatch(input: Path, allowed: Megapixels) -> Stored {
  stored = swatch_file.unpack(io.read(input))
  stored.refuse_over(allowed)
  stored
}

fn print_summary(file: [u8]) {
  Console.print(summary.describe(swatch_file.unpack(file), file.size))
}

// An output that ends as an input would is likely to be a second input, as in `encode *.png`.
fn refuse_output(input: Path, output: Path, input_ending: Str) {
  if io.is_same_file(input, output) { fail WouldOverwrite {} }
  if has_ending(output, input_ending) { fail NamedLikeInput { ending: input_ending } }
}

// `ending` is in small letters, and the path's may be in any case.
fn has_ending(path: Path, ending: Str) -> Bool {
  path.name() is some(name) and name.bytes.lower_ascii().ends_with(ending)
}

fn run(command: Command) {
  match command {
    :encode(scan, file, options) => encode(scan.path(), file.path(), options)
    :restore(file, png, options) => restore(file.path(), png.path(), options)
    :length(file, png, options) => make_length(file.path(), png.path(), options)
    :info(file) => print_summary(io.read(file.path()))
  }
}

fn Command.input(self) -> read cli.File {
  match self {
    :encode(file, _, _) | :restore(file, _, _) | :length(file, _, _) | :info(file) => file
  }
}

fn describe_misfit(worst: DoesNotFit) -> LogLine {
  bytes = system.unquoted_line(Int(worst.bytes).with_commas())
  "at limit {worst.limit} the file would be {bytes} bytes, which is over --max-size"
}

fn main() -> u8 {
  command = cli.read<Command>("swatch") catch e { return cli.report(e) }
  run(command) catch e {
    input = command.input()
    return match e {
      Unreadable(reason) => io.report(1, "swatch: {input}: {reason.message}")
      Damage(reason) => io.report(1, "swatch: {input}: {reason.message}")
      TooLarge(size) => io.report(
        1,
        "swatch: {input}: it's too large, at {size.megapixels} megapixels; if you trust it and have the memory, add --max-megapixels {size.megapixels}",
      )
      DoesNotFit(worst) => io.report(1, "swatch: {input}: {describe_misfit(worst)}")
      Impossible(reason) => io.report(2, "swatch: {input}: {reason.message}")
      Refused(area) => io.report(2, "swatch: {input}: close-up {area.number} {area.fault.message}")
      NoSuchCloseUp(asked) => io.report(2, "swatch: {input}: it has no close-up {asked.number}")
      WouldOverwrite(_) => io.report(2, "swatch: {input}: the output would overwrite this input")
      NamedLikeInput(output) => io.report(
        2,
        "swatch: {input}: the output's name can't end in {system.unquoted_line(output.ending)}, since it may be another input",
      )
      io.Error(reason) => io.report(2, "swatch: {reason}")
    }
  }

  0
}
