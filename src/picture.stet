// Pictures, and what a scan records besides its pixels.

// With sides of this size, positions in fixed point fit an Int. It's 22 m at 1200 dpi.
pub const max_side = 1 << 20

pub type Side = Int where 1 <= it <= max_side

// Gray, gray and alpha, RGB, or RGB and alpha.
pub type Channels = Int where 1 <= it <= 4

pub data Shape { width: Side, height: Side, channels: Channels }

pub fn Shape.row_size(self) -> Size { @width * @channels }

pub fn Shape.pixel_count(self) -> Size { @width * @height }

pub fn Shape.sample_count(self) -> Size { @width * @channels * @height }

// The samples go row by row from the top, with each pixel's channels together.
pub data Picture { shape: Shape, samples: List<u8> } where samples.size == shape.sample_count()

// Returns the samples of the rows from `top` up to `bottom`.
pub fn Picture.rows(self, top: Int, bottom: Int) -> [u8] {
  @samples[top * @shape.row_size()..bottom * @shape.row_size()]
}

pub fn Picture.sample(self, x: Int, y: Int, channel: Int) -> Int {
  require 0 <= x < @shape.width, 0 <= y < @shape.height, 0 <= channel < @shape.channels

  @samples[y * @shape.row_size() + x * @shape.channels + channel]
}

// One channel of the pixel at `x` in a row.
pub spec fn sample_at(row: [u8], channels: Int, x: Int, channel: Int) -> Int {
  row.get(x * channels + channel) else 0
}

// A rectangle, which stops just short of `right` and `bottom`.
pub data Area { left: Int, top: Int, right: Int, bottom: Int }

pub fn Area.width(self) -> Int { @right - @left }

pub fn Area.height(self) -> Int { @bottom - @top }

pub fn Area.size(self) -> Int { @width() * @height() }

// Whether it has at least one pixel, and none outside a picture of this shape.
pub fn Area.is_inside(self, shape: Shape) -> Bool {
  0 <= @left < @right <= shape.width and 0 <= @top < @bottom <= shape.height
}

// Its shape as a piece of a picture.
pub fn Area.shape_in(self, whole: Shape) -> Shape {
  Shape { ..whole, width: @width(), height: @height() }
}

pub fn Picture.cropped(self, area: Area) -> Picture {
  channels = @shape.channels
  var samples = List<u8>()
  for y in area.top..area.bottom {
    samples.extend(@rows(y, y + 1)[area.left * channels..area.right * channels])
  }

  Picture { shape: area.shape_in(@shape), samples }
}

// Replaces an area with a piece of the same size.
pub fn Picture.paste(edit self, area: Area, piece: Picture) {
  for y in area.top..area.bottom {
    start = y * @shape.row_size() + area.left * @shape.channels
    row = piece.rows(y - area.top, y - area.top + 1)
    @samples[start..start + row.size].copy_from(row)
  }
}

// Pixels per meter, kept as the whole numbers that PNG stores so that nothing is ever rounded. If
// `is_metric` is false, they only give the proportions of a pixel.
pub data Scale { across: u32, down: u32, is_metric: Bool }

pub const meters_per_inch = 0.0254

// Returns the scale across and down, or none if it doesn't give the picture a physical size.
pub fn Scale.pixels_per_meter(self) -> (F64, F64)? {
  if @is_metric and @across > 0 and @down > 0 { (F64(@across), F64(@down)) } else { none }
}

// The PNG chunks that say which colors the samples stand for.
pub table ColorChunkKind | tag: Str {
  gamma                  | "gAMA"
  primaries              | "cHRM"
  srgb                   | "sRGB"
  icc_profile            | "iCCP"
  code_points            | "cICP"
}

pub data ColorChunk { kind: ColorChunkKind, body: List<u8> }

// The facts that pass from a scan to its restored swatch unchanged.
pub data Details { scale: Scale? = none, color_chunks: List<ColorChunk> = [] }

pub data Scan { picture: Picture, details: Details }
