// A picture with its smaller copies. Level 0 is the picture, and each level is half the one before.
import ../picture { Picture, Shape }

// There's too little in a smaller copy than this to find a repeat in.
const least_side = 48

// A picture this small needs no copy, since one window already sees every repeat that it can hold.
const small_enough = 160

pub type Pyramid { picture: read Picture, copies: List<Picture> }

pub fn Pyramid.of(picture: Picture) -> Pyramid {
  var pyramid = Pyramid { picture, copies: [] }
  loop {
    Shape { width, height, .. } = pyramid.level(pyramid.size() - 1).shape
    if min(width, height) < 2 * least_side or max(width, height) <= small_enough { return pyramid }
    smaller = halved(pyramid.level(pyramid.size() - 1))
    pyramid.copies.push(smaller)
  }
}

pub fn Pyramid.size(self) -> Int { 1 + @copies.size }

pub fn Pyramid.level(self, level: Int) -> read Picture {
  if level == 0 { @picture } else { @copies[level - 1] }
}

// Weighs four pixels by 1, 3, 3 and 1 each way. Averaging just two would turn a weave into moire.
fn halved(picture: Picture) -> Picture {
  Shape { width, height, channels } = picture.shape
  shape = Shape { width: width / 2, height: height / 2, channels }
  var samples = List.filled(shape.sample_count(), u8(0))
  samples.parallel_chunks(shape.row_size(), (start, edit out) => {
    y = 2 * (start / shape.row_size())
    (first, last) = (max(y - 1, 0), min(y + 2, height - 1))
    sums = weigh_rows(
      picture.rows(first, first + 1),
      picture.rows(y, y + 2),
      picture.rows(last, last + 1),
    )
    for x in 0..shape.width {
      (before, after) = (max(2 * x - 1, 0) * channels, min(2 * x + 2, width - 1) * channels)
      for channel in 0..channels {
        inner = sums[2 * x * channels + channel] + sums[(2 * x + 1) * channels + channel]
        out[x * channels + channel] =
          u8((sums[before + channel] + 3 * inner + sums[after + channel] + 32) / 64)
      }
    }
  })

  Picture { shape, samples }
}

simd fn weigh_rows(first: [u8], middle: [u8], last: [u8]) -> List<u16> {
  require middle.size == 2 * first.size, last.size == first.size

  List.filled_by(first.size, at => {
    u16(first[at]) + 3 * (u16(middle[at]) + u16(middle[first.size + at])) + u16(last[at])
  })
}

test "halving weighs the neighbors, and drops an odd edge" {
  samples: List<u8> = [0, 0, 64, 0, 8, 0, 0, 64, 0, 8]
  picture = Picture { shape: Shape { width: 5, height: 2, channels: 1 }, samples }
  expect halved(picture).samples == [8, 25]
}
