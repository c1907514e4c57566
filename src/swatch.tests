import random
import ./picture { Channels, Details, Picture, Scale, Shape }

type SmallSide = Int where 1 <= it <= 24

fn noise(shape: Shape, seed: u32) -> Picture {
  var rng = random.new(seed)
  Picture { shape, samples: rng.bytes(shape.sample_count()) }
}

// This compares the scans without the encoder's own check.
fn expect_restored(file: [u8], scan: Scan, limit: Limit) {
  restored = restore(file)
  expect restored.details == scan.details
  expect restored.picture.shape == scan.picture.shape
  for at, sample in scan.picture.samples {
    expect (Int(restored.picture.samples[at]) - Int(sample)).abs() <= limit
  }
}

test "any scan is restored to within the limit, with its size and scale" (
  width: SmallSide,
  height: SmallSide,
  channels: Channels,
  details: Details,
  limit: Limit,
  seed: u32,
) {
  scan = Scan { picture: noise(Shape { width, height, channels }, seed), details }
  expect_restored(encode(scan, limit), scan, limit)
}

test "a scan that ends at or near the end of a band" {
  shape = Shape { width: 3, height: each(255, 256, 257, 513), channels: 3 }
  scan = Scan { picture: noise(shape, 1), details: Details {} }
  expect_restored(encode(scan, 2), scan, 2)
}

test "the final check refuses a looser file, another shape and another scale" {
  scan = Scan { picture: noise(Shape { width: 6, height: 4, channels: 1 }, 1), details: Details {} }
  file = encode(scan, 9)
  turned = Picture { ..scan.picture, shape: Shape { width: 4, height: 6, channels: 1 } }
  scaled = Details { scale: Scale { across: 1, down: 1, is_metric: true } }
  expect restores(file, scan, 9)
  expect not restores(file, scan, 2)
  expect not restores(file, Scan { ..scan, picture: turned }, 255)
  expect not restores(file, Scan { ..scan, details: scaled }, 9)
  expect not restores(file[1..], scan, 9)
}
