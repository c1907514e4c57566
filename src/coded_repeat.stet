// A repeat as it's stored in a swatch file.
import ./bands
import ./damage { Damage }
import ./grid { CodedGrid }
import ./limit { Limit, Limits, StoredLimits }
import ./picture { Shape, Side }
import ./repeat { Layout, Repeat, max_shading }
import ./vector { Vector }

// The tile is block coded like any picture, with an error limit of its own.
pub data CodedRepeat {
  tile_width: Side,
  tile_height: Side,
  tile_limit: StoredLimits,
  tile: List<List<u8>>,
  layout: Layout,
  warp: CodedGrid,
  shading: CodedGrid,
}

pub fn CodedRepeat.of(repeat: Repeat, tile_limit: Limit) -> CodedRepeat {
  claim never panics

  // So `as_restored` doesn't panic.
  claim every shape: Shape {
    if repeat.can_draw(shape) { result.decode(shape) succeeds }
  }

  limits = Limits(tile_limit, repeat.tile.shape.channels)
  CodedRepeat {
    tile_width: repeat.tile.shape.width,
    tile_height: repeat.tile.shape.height,
    tile_limit: limits.stored(),
    tile: bands.encode(repeat.tile, none, limits),
    layout: repeat.layout,
    warp: repeat.warp.encode(),
    shading: repeat.shading.encode(),
  }
}

// `shape` is the swatch's.
pub fn CodedRepeat.decode(self, shape: Shape) -> Repeat {
  claim never panics
  claim terminates
  claim if succeeds { result.can_draw(shape) }

  shading = @shading.decode(shape, shape.channels)
  if not shading.values.all(value => 0 <= value <= max_shading) { fail Damage.malformed }
  tile_shape = Shape { width: @tile_width, height: @tile_height, channels: shape.channels }
  Repeat {
    tile: bands.decode(tile_shape, @tile, none, Limits.from_stored(@tile_limit)),
    layout: @layout,
    warp: @warp.decode(shape, 2),
    shading,
  }
}

// For the encoder, whose patches have to correct the tile as it will be decoded.
pub fn CodedRepeat.as_restored(self, shape: Shape) -> Repeat {
  @decode(shape) catch _ { panic("a repeat that was just coded can be decoded") }
}

pub fn CodedRepeat.directions(self) -> (Vector, Vector)? {
  @layout.directions(@tile_width, @tile_height)
}

pub fn CodedRepeat.tile_bytes(self) -> Int { @tile.sum(band => band.size) }
