import random
import ../picture { Channels, Picture, Scan }
import ./reader

type SmallSide = Int where 1 <= it <= 20

fn written(scan: Scan) -> List<u8> {
  var file = List<u8>()
  write(
    scan.picture.shape,
    scan.details,
    (top, bottom) => copy scan.picture.rows(top, bottom),
    piece => file.extend(piece),
  )

  file
}

test "a scan reads back exactly" (
  width: SmallSide,
  height: SmallSide,
  channels: Channels,
  details: Details,
  seed: u32,
) {
  shape = Shape { width, height, channels }
  var rng = random.new(seed)
  scan = Scan { picture: Picture { shape, samples: rng.bytes(shape.sample_count()) }, details }
  expect reader.read(written(scan)) == scan
}

test "a picture of two bands reads back" {
  shape = Shape { width: 1000, height: 270, channels: 4 }
  samples = List.filled_by(shape.sample_count(), at => u8(at % 251))
  scan = Scan { picture: Picture { shape, samples }, details: Details {} }
  expect reader.read(written(scan)) == scan
}

expect chunk("IEND", []) == [0, 0, 0, 0, 'I', 'E', 'N', 'D', 0xAE, 0x42, 0x60, 0x82]
