// Pictures, and what a scan records besides its pixels.

// With sides of this size, positions in fixed point fit an Int. It's 22 m at 1200 dpi.
pub const max_side = 1 << 20

pub type Side = Int where 1 <= it <= max_side

// Gray, gray and alpha, RGB, or RGB and alpha.
pub type Channels = Int where 1 <= it <= 4

pub data Shape { width: Side, height: Side, channels: Channels }

pub fn Shape.row_size(self) -> Size { @width * @channels }

pub fn Shape.pixel_count(self) -> Size { @width * @height }

pub fn Shape.sample_count(self) -> Size { @width * @channels * @height }

// The samples go row by row from the top, with each pixel's channels together.
pub data Picture { shape: Shape, samples: List<u8> } where samples.size == shape.sample_count()

// Returns the samples of the rows from `top` up to `bottom`.
pub fn Picture.rows(self, top: Int, bottom: Int) -> [u8] {
  @samples[top * @shape.row_size()..bottom * @shape.row_size()]
}

// The sample that's `k` along row `y`.
pub spec fn Picture.in_row(self, y: Int, k: Int) -> Int {
  @samples.get(y * @shape.row_size() + k) else 0
}

// One channel of the pixel at `x` in a row.
pub spec fn sample_at(row: [u8], channels: Int, x: Int, channel: Int) -> Int {
  row.get(x * channels + channel) else 0
}

// A rectangle, which stops just short of `right` and `bottom`.
pub data Area { left: Int, top: Int, right: Int, bottom: Int }

pub fn Area.width(self) -> Int { @right - @left }

pub fn Area.height(self) -> Int { @bottom - @top }

pub fn Area.size(self) -> Int { @width() * @height() }

// Whether it has at least one pixel, and none outside a picture of this shape.
pub fn Area.is_inside(self, shape: Shape) -> Bool {
  0 <= @left < @right <= shape.width and 0 <= @top < @bottom <= shape.height
}

// Its shape as a piece of a picture.
pub fn Area.shape_in(self, whole: Shape) -> Shape {
  Shape { ..whole, width: @width(), height: @height() }
}

pub fn Picture.cropped(self, area: Area) -> Picture {
  require area.is_inside(@shape)
  claim result.is_cropped_from(self, area)

  channels = @shape.channels
  var samples = List<u8>()
  for y in area.top..area.bottom {
    invariant samples.size == (y - area.top) * area.shape_in(@shape).row_size()
    invariant every row in 0..y - area.top {
      every k in 0..area.shape_in(@shape).row_size() {
        samples.get(row * area.shape_in(@shape).row_size() + k) is some(sample)
          and sample == @in_row(area.top + row, area.left * channels + k)
      }
    }

    samples.extend(@rows(y, y + 1)[area.left * channels..area.right * channels])
  }

  Picture { shape: area.shape_in(@shape), samples }
}

pub spec fn Picture.is_cropped_from(self, whole: Picture, area: Area) -> Bool {
  area.is_inside(whole.shape)
    and @shape == area.shape_in(whole.shape)
    and every y in 0..@shape.height {
      every k in 0..@shape.row_size() {
        @in_row(y, k) == whole.in_row(area.top + y, area.left * @shape.channels + k)
      }
    }
}

// Replaces an area with a piece of the same size.
pub fn Picture.paste(edit self, area: Area, piece: Picture) {
  require area.is_inside(@shape), piece.shape == area.shape_in(@shape)
  claim never panics
  claim @shape == old @shape and @has_pasted(old self, area, piece, area.bottom)

  for y in area.top..area.bottom {
    invariant @shape == old @shape and @has_pasted(old self, area, piece, y)

    start = y * @shape.row_size() + area.left * @shape.channels
    row = piece.rows(y - area.top, y - area.top + 1)
    @samples[start..start + row.size].copy_from(row)
  }
}

// Whether it's the picture from before, but with the piece in the area's rows above `bottom`.
pub spec fn Picture.has_pasted(
  self,
  before: Picture,
  area: Area,
  piece: Picture,
  bottom: Int,
) -> Bool {
  (start, end) = (area.left * @shape.channels, area.right * @shape.channels)
  every y in 0..@shape.height {
    every k in 0..@shape.row_size() {
      @in_row(y, k)
        == if area.top <= y < bottom and start <= k < end {
          piece.in_row(y - area.top, k - start)
        } else {
          before.in_row(y, k)
        }
    }
  }
}

// Pixels per meter, kept as the whole numbers that PNG stores so that nothing is ever rounded. If
// `is_metric` is false, they only give the proportions of a pixel.
pub data Scale { across: u32, down: u32, is_metric: Bool }

pub const meters_per_inch = 0.0254

// Returns the scale across and down, or none if it doesn't give the picture a physical size.
pub fn Scale.pixels_per_meter(self) -> (F64, F64)? {
  if @is_metric and @across > 0 and @down > 0 { (F64(@across), F64(@down)) } else { none }
}

// The PNG chunks that say which colors the samples stand for.
pub table ColorChunkKind | tag: Str {
  gamma                  | "gAMA"
  primaries              | "cHRM"
  srgb                   | "sRGB"
  icc_profile            | "iCCP"
  code_points            | "cICP"
}

pub data ColorChunk { kind: ColorChunkKind, body: List<u8> }

// The facts that pass from a scan to its restored swatch unchanged.
pub data Details { scale: Scale? = none, color_chunks: List<ColorChunk> = [] }

pub data Scan { picture: Picture, details: Details }
