// Describes a swatch file for a person.
import ./picture { Scale, Shape, meters_per_inch }
import ./swatch_file { Contents, Stored, usual_megapixels }
import ./vector { Vector }

const channel_names = ["gray", "gray and alpha", "RGB", "RGB and alpha"]

pub fn describe(stored: Stored, file_size: Size) -> Text {
  claim if stored.name is some(name) {
    result.starts_with("name:    {name.text}\n")
  } else {
    result.starts_with("pixels:")
  }

  contents = stored.whole
  shape = contents.shape
  bits = 8.0 * F64(file_size) / F64(shape.width * shape.height)
  limit = contents.color_limit()
  var lines: List<Text> = [
    "pixels:  {shape.width} x {shape.height}, {channel_names[shape.channels - 1]}",
    "scale:   {describe_scale(shape, contents.details.scale)}",
    "limit:   {Int(limit).with_noun("level", "levels")} in each channel",
  ]

  for at, close_up in stored.close_ups {
    area = close_up.area
    place = "{area.width()} x {area.height()} at {area.left}, {area.top}"
    lines.push("close-up {at + 1}: {place}, limit {stored.limit_of(close_up)}")
  }

  lines.push("coding:  {describe_coding(contents)}")
  lines.push("file:    {Int(file_size).with_commas()} bytes, {bits.to_fixed(3)} bits a pixel")
  needed = stored.megapixels()
  if needed > usual_megapixels { lines.push("needs:   --max-megapixels {needed}") }
  if stored.name is some(name) { lines.insert(0, "name:    {name.text}") }
  lines.join("\n")
}

fn describe_coding(contents: Contents) -> Text {
  repeat = contents.repeat else return "direct blocks"
  (across, down) = repeat.directions() else return "a repeat with no area, and patches"

  parts = [
    "tile {repeat.tile_bytes().with_commas()}",
    "warp {Int(repeat.warp.coded.size).with_commas()}",
    "shading {Int(repeat.shading.coded.size).with_commas()}",
    "patches {contents.bands.sum(band => band.size).with_commas()}",
  ]

  "a repeat of {describe_direction(across)} by {describe_direction(down)}\nbytes:   {parts.join(", ")}"
}

// The angle is clockwise from the right, in whole tenths so that it's never shown as -0.0.
fn describe_direction(direction: Vector) -> Text {
  tenths = (10.0 * direction.y.atan2(direction.x).to_degrees()).round().to_int_clamped()
  "{direction.length().to_fixed(1)} px at {(F64(tenths) / 10.0).to_fixed(1)} degrees"
}

expect describe_direction(Vector { x: 30.0, y: -0.001 }) == "30.0 px at 0.0 degrees"
expect describe_direction(Vector { x: -3.0, y: 4.0 }) == "5.0 px at 126.9 degrees"

fn describe_scale(shape: Shape, recorded: Scale?) -> Text {
  (across, down) = recorded?.pixels_per_meter() else return "not recorded"
  (width, height) = (1000.0 * F64(shape.width) / across, 1000.0 * F64(shape.height) / down)
  dpi = if across == down { dpi_text(across) } else { "{dpi_text(across)} x {dpi_text(down)}" }
  "{dpi} dpi, {width.to_fixed(1)} x {height.to_fixed(1)} mm"
}

fn dpi_text(pixels_per_meter: F64) -> Text { (pixels_per_meter * meters_per_inch).to_fixed(0) }

const postcard = Shape { width: 1200, height: 1800, channels: 3 }

test describe_scale {
  postcard, Scale { across: 11811, down: 11811, is_metric: true } => "300 dpi, 101.6 x 152.4 mm"
  postcard, Scale { across: 11811, down: 23622, is_metric: true } => "300 x 600 dpi, 101.6 x 76.2 mm"
  postcard, Scale { across: 1, down: 1, is_metric: false } => "not recorded"
  postcard, Scale { across: 0, down: 1, is_metric: true } => "not recorded"
  postcard, none => "not recorded"
}
