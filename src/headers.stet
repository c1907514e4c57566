// Says how each block of a band is coded.
import ./damage { Damage }
import ./entropy { Decoder, Encoder, Odds }
import ./picture { Channels, Shape }
import ./predictor { run_length }

pub const block_side = run_length

pub type Kind =
  | clean   // The repeat meets the limit everywhere.
  | patch   // Each sample is predicted from the repeat, and corrected.
  | direct  // Each sample is predicted from its neighbors, and corrected.
  | flat    // One color meets the limit everywhere.

pub type Color = [u8; 4]

// The color only matters if the block is flat.
pub data Block { kind: Kind, color: Color }

// Codes each block's kind by the kinds to its left and above it, and a color by the last color.
pub type Headers {
  pub readonly channels: Channels,
  pub readonly last: Block,
  column: Size,
  above: List<Kind>,
  kind_odds: [Odds; 16],
  color_odds: Odds,
}
  claim @column < @above.size

pub fn Headers.new(shape: Shape) -> Headers {
  claim result.channels == shape.channels

  Headers {
    channels: shape.channels,
    last: Block { kind: :direct, color: [255; 4] },
    column: 0,
    above: List.filled(shape.width.ceil_div(block_side), Kind.direct),
    kind_odds: [Odds.new(); 16],
    color_odds: Odds.new(),
  }
}

fn Headers.context(self) -> Int { Int(@last.kind) * Kind.all.size + Int(@above[@column]) }

fn Headers.advance(edit self, block: Block) {
  @above[@column] = block.kind
  @column = (@column + 1) % @above.size
  @last = block
}

// A header only has the parts of a color that are used, so the rest have to stay as they were.
pub spec fn Headers.can_code(self, block: Block) -> Bool {
  every channel in 0..4 {
    (block.kind is :flat and channel < @channels) or block.color[channel] == @last.color[channel]
  }
}

pub fn Headers.put(edit self, edit encoder: Encoder, block: Block) {
  proved require @can_code(block)
  claim @channels == old @channels
  claim every input: List<u8> {
    if encoder.reader(input) is some(after) {
      (old encoder).reader(input) is some(before)
        and (old self).got(before) returns _
        and (old self).got(before) is some(got)
        and got == (block, self, after)
    }
  }

  context = @context()
  prove if block.kind is not :flat { block.color == @last.color }
  prove Kind.all.get(Int(block.kind)) == block.kind
  encoder.put(edit @kind_odds[context], Int(block.kind))
  if block.kind is :flat {
    put_color(edit encoder, edit @color_odds, @last.color, @channels, block.color)
  }

  @advance(block)
}

pub fn Headers.get(edit self, edit decoder: Decoder) -> Block {
  claim never panics
  claim terminates

  context = @context()
  kind = Kind.all.get(decoder.get(edit @kind_odds[context])) else fail Damage.malformed
  color = if kind is :flat {
    get_color(edit decoder, edit @color_odds, @last.color, @channels)
  } else {
    @last.color
  }

  block = Block { kind, color }
  @advance(block)
  block
}

// For claims: what `get` returns, and how it leaves its arguments.
pub fn Headers.got(self, decoder: Decoder) -> (Block, Headers, Decoder)? {
  var headers = self, after = decoder
  block = headers.get(edit after) catch _ { return none }
  (block, headers, after)
}

fn put_color(
  edit encoder: Encoder,
  edit odds: Odds,
  last: Color,
  channels: Channels,
  color: Color,
) {
  proved require every channel in channels..4 { color[channel] == last[channel] }
  claim every input: List<u8> {
    if encoder.reader(input) is some(after) {
      (old encoder).reader(input) is some(before)
        and got_color(before, old odds, last, channels) returns _
        and got_color(before, old odds, last, channels) is some(got)
        and got == (color, after, odds)
    }
  }

  for channel in 0..channels {
    invariant every input: List<u8> {
      if encoder.reader(input) is some(now) {
        (old encoder).reader(input) is some(before)
          and get_color.given(before, old odds, last, channels).after(channel).decoder == now
          and get_color.given(before, old odds, last, channels).after(channel).odds == odds
          and every k in 0..4 {
            get_color.given(before, old odds, last, channels).after(channel).color[k]
              == if k < channel { color[k] } else { last[k] }
          }
      }
    }

    encoder.put(edit odds, Int(color[channel]) - Int(last[channel]))
  }
}

fn get_color(edit decoder: Decoder, edit odds: Odds, last: Color, channels: Channels) -> Color {
  claim never panics
  claim terminates

  var color = last
  for channel in 0..channels {
    color[channel] = u8.of(Int(last[channel]) + decoder.get(edit odds)) else fail Damage.malformed
  }

  color
}

fn got_color(
  decoder: Decoder,
  odds: Odds,
  last: Color,
  channels: Channels,
) -> (Color, Decoder, Odds)? {
  var after = decoder, learned = odds
  color = get_color(edit after, edit learned, last, channels) catch _ { return none }
  (color, after, learned)
}
