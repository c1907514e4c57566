import ./cloth { noise, paint }

test "cloth with no repeat is mirrored without its lid" {
  var scan = noise(Shape { width: 120, height: 100, channels: 1 }, 1)
  for edit sample in scan.samples { sample /= 2 }
  paint(edit scan, 0, 0, 120, 22, 245)
  paint(edit scan, 91, 0, 29, 100, 245)
  (source, is_mirrored) = source_of(scan)
  expect is_mirrored and source.tile.samples.all(sample => sample < 128)
}

test "a check on a ground as white as the lid is still found" {
  shape = Shape { width: 300, height: 260, channels: 1 }
  var scan = Picture { shape, samples: List.filled(shape.sample_count(), u8(245)) }
  for x in 64..240 by 36 { paint(edit scan, x, 40, 4, 180, 30) }
  for y in 52..220 by 36 { paint(edit scan, 52, y, 196, 4, 30) }
  (source, is_mirrored) = source_of(scan)
  expect not is_mirrored and source.tile.shape == Shape { width: 36, height: 36, channels: 1 }
}
