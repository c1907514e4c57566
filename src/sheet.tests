// 4 by 2 inches, at 300 dpi across and 600 down.
const oblong = Sheet {
  shape: Shape { width: 1200, height: 1200, channels: 3 },
  scale: Scale { across: 11811, down: 23622, is_metric: true },
}

fn size_of(length: Str, width: Str, dpi: Dpi?) -> (Int, Int) {
  distance = Distance.read(length) else panic("it's a distance")
  shape = sheet_for(Request { length: distance, width: Distance.read(width), dpi }, oblong).shape
  (shape.width, shape.height)
}

test size_of {
  "1in", "1in", none           => (300, 600)
  "1in", "", none              => (1200, 600)
  "1in", "", 100               => (400, 100)
  "7px", "9px", 100            => (9, 7)
  "1048576.4px", "0.5px", none => (1, 1_048_576)
}

expect size_of("1048576.5px", "", none) fails :bad_size
expect size_of("1px", "0.49px", none) fails :bad_size
