import ../cloth { Cloth, noise, paint }
import ../picture { Shape }

const shape = Shape { width: 200, height: 160, channels: 3 }
const woven = Cloth { shape, noise: 20 }

// A pixel is half a millimeter.
const scale = Scale { across: 2000, down: 2000, is_metric: true }

fn border_of(picture: Picture) -> Border { find_border(picture, scale, 0) }

fn plain(gray: u8) -> Picture {
  Picture { shape, samples: List.filled(shape.sample_count(), gray) }
}

// Paints everything but the cloth.
fn on_lid(gray: u8, is_cloth: fn(Int, Int) -> Bool) -> Picture {
  var picture = woven.picture()
  for at in 0..shape.pixel_count() {
    if not is_cloth(at % 200, at / 200) { paint(edit picture, at % 200, at / 200, 1, 1, gray) }
  }

  picture
}

test "a white or a black lid is left out, on some sides or on all" {
  (left, top, right, bottom) = each((21, 30, 170, 139), (0, 0, 150, 160), (0, 45, 123, 160))
  picture = on_lid(each(245, 15), (x, y) => left <= x < right and top <= y < bottom)
  :lid(area, _) = border_of(picture) else panic("the lid wasn't found")
  expect left <= area.left <= left + 12 and right - 12 <= area.right <= right
  expect top <= area.top <= top + 12 and bottom - 12 <= area.bottom <= bottom
}

test "cloth that lies askew is trimmed until no corner has lid in it" {
  picture = on_lid(245, is_askew_cloth)
  :lid(area, _) = border_of(picture) else panic("the lid wasn't found")
  expect is_askew_cloth(each(area.left, area.right), each(area.top, area.bottom))
  expect area.width() >= 120 and area.height() >= 80
}

fn is_askew_cloth(x: Int, y: Int) -> Bool { 20 <= x + y / 14 < 180 and 15 <= y - x / 14 < 135 }

test "cloth that fills the scan has no border, even with a label in its corner" {
  var picture = woven.picture()
  expect border_of(picture) is :absent
  paint(edit picture, 0, 0, 14, 12, 245)
  expect border_of(picture) is :absent
  expect border_of(noise(Shape { width: each(1, 200), height: 3, channels: 1 }, 1)) is :absent
}

test "smooth cloth isn't taken for the lid around its label, or around its stripes" {
  var labeled = plain(60), striped = plain(245)
  paint(edit labeled, 60, 50, 70, 50, 240)
  for x in 30..200 by 60 { paint(edit striped, x, 0, 4, 160, 30) }
  expect border_of(labeled) is not :lid(_, _)
  expect border_of(striped) is :absent
}

test "a check on a ground like the lid's has a doubtful border" {
  var picture = plain(245)
  for x in 44..160 by 36 { paint(edit picture, x, 24, 4, 112, 30) }
  for y in 32..136 by 36 { paint(edit picture, 32, y, 128, 4, 30) }
  :doubtful(areas) = border_of(picture) else panic("it should be doubtful")
  expect areas.first() == Area { left: 40, top: 32, right: 152, bottom: 128 }
  expect areas.last() == Area { left: 0, top: 0, right: 200, bottom: 160 }
}

test "the smooth, dark squares of a check aren't taken for wedges of lid" {
  var picture = woven.picture()
  for at in 0..9 { paint(edit picture, at % 3 * 68, at / 3 * 56, 16, 16, 20) }
  expect border_of(picture) is not :lid(_, _)
}

test "a ground is only lid if its red, green and blue are within 20 levels" {
  (blue, is_lid) = each((225, true), (224, false), (40, false))
  var picture = on_lid(245, (x, y) => 21 <= x < 170 and 30 <= y < 139)
  for at in 0..shape.pixel_count() {
    if picture.samples[3 * at..][..3] == [245, 245, 245] { picture.samples[3 * at + 2] = u8(blue) }
  }

  expect if is_lid { border_of(picture) is :lid(_, _) } else { border_of(picture) is :absent }
}

type Rgb = [u8; 3]

const white: Rgb = [245; 3]
const mid_gray: Rgb = [128; 3]
const black: Rgb = [15; 3]
const red: Rgb = [185, 40, 40]
const navy: Rgb = [30, 40, 100]

fn painted(color_at: fn(Int, Int) -> Rgb) -> Picture {
  Picture {
    shape,
    samples: List.filled_by(shape.sample_count(), at => color_at(at / 3 % 200, at / 600)[at % 3]),
  }
}

fn is_piece(x: Int, y: Int) -> Bool { 20 <= x < 160 and 20 <= y < 140 }

// That piece, less a sliver.
const piece = Area { left: 28, top: 28, right: 152, bottom: 132 }

test "a colored band isn't lid, however pale or dark it is" {
  (lid, band): (Rgb, Rgb) = each((white, [245, 220, 222]), (black, [15, 18, 42]))
  picture = painted((x, y) => if not is_piece(x, y) { lid } else if x < 40 { band } else { red })
  expect find_border(picture, scale, each(0, 16)) == :lid(piece, piece)
}

test "a piece may differ by only 30 levels from a lid that's evenly lit" {
  (lid, cloth): (Rgb, Rgb) = each((white, [215; 3]), (black, [45; 3]))
  expect border_of(painted((x, y) => if is_piece(x, y) { cloth } else { lid }))
    == :lid(piece, piece)
}

test "a clear ground is lid, whatever colors are hidden in it" {
  var picture = noise(Shape { ..shape, channels: each(2, 4) }, 1)
  for at in 0..shape.pixel_count() {
    picture.samples[(at + 1) * picture.shape.channels - 1] = if is_piece(at % 200, at / 200) {
      255
    } else {
      0
    }
  }

  expect border_of(picture) == :lid(piece, piece)
}

test "on gray or black, a piece is cloth if it's 50 mm each way, and a label if it isn't" {
  (lid, left) = (each(mid_gray, black), each(0..4))
  (width, height) = each((100, 100), (98, 140), (180, 98))
  picture = painted((x, y) => if 0 <= x - left < width and 7 <= y < 7 + height { red } else { lid })
  expect if min(width, height) == 100 {
    border_of(picture) is :lid(_, _)
  } else {
    border_of(picture) is :absent
  }
}

test "a scan with no physical scale counts as 200 dpi" {
  side = each(386, 394)
  large = Shape { width: 420, height: 420, channels: 1 }
  var picture = Picture { shape: large, samples: List.filled(large.sample_count(), u8(15)) }
  paint(edit picture, 9, 14, side, side, 130)
  border = find_border(picture, each(none, Scale { ..scale, is_metric: false }), 0)
  expect if side == 394 { border is :lid(_, _) } else { border is :absent }
}

test "a band is kept though a stripe like the lid parts it from the rest" {
  lid = each(white, mid_gray)
  picture = painted((x, y) => if not is_piece(x, y) or 32 <= x < 52 {
    lid
  } else if x < 32 {
    red
  } else {
    navy
  })

  expect border_of(picture) == :lid(piece, piece)
}

test "a label in the corner doesn't cost the cloth a band" {
  picture = painted((x, y) => if x < 82 and y < 50 { white } else if y < 40 { red } else { navy })
  expect border_of(picture) is :absent
}

test "a stray label, specks and a loose thread don't count as part of a piece" {
  picture = painted((x, y) => {
    is_stray = (x >= 170 and y >= 120) or (x % 70 == 9 and y % 70 == 9) or (x == 90 and y >= 140)
    if is_piece(x, y) or is_stray { red } else { black }
  })

  expect border_of(picture) == :lid(piece, piece)
}

test "white cloth in the corner isn't taken for the lid around a black one" {
  (cloth, lid) = each((white, black), (black, white))
  picture = painted((x, y) => if x < 184 and y < 104 { cloth } else { lid })
  area = Area { left: 8, top: 8, right: 176, bottom: 96 }
  expect border_of(picture) == :lid(area, area)
}

test "teeth are trimmed from cloth whose own threads have the lid's color" {
  (lid, pitch) = (each(white, black), each(10, 20))
  picture = painted((x, y) => {
    is_gap = y < 20 + 10 * (2 * (x % pitch) - pitch).abs() / pitch
    if not is_piece(x, y) or is_gap or (x + y) % 2 == 0 { lid } else { red }
  })

  :lid(clean, _) = border_of(picture) else panic("the lid wasn't found")
  expect 30 <= clean.top <= 40
}

test "teeth are trimmed though their tips touch the page's edges" {
  lid = each(white, black)
  picture = painted((x, y) => {
    if min(x, 199 - x) >= (y % 20 - 10).abs() and min(y, 159 - y) >= (x % 20 - 10).abs() {
      red
    } else {
      lid
    }
  })

  :lid(clean, _) = border_of(picture) else panic("the lid wasn't found")
  expect 10 <= each(clean.left, clean.top, 200 - clean.right, 160 - clean.bottom) <= 20
}

test "lid is trimmed from an edge that's bowed by more than any teeth" {
  picture = painted((x, y) => if is_piece(x, y) and y >= 38 - (x - 90) * (x - 90) / 280 {
    red
  } else {
    white
  })

  :lid(clean, _) = border_of(picture) else panic("the lid wasn't found")
  expect 38 <= clean.top <= 46
}

type Side = Int where 1 <= it <= 90

test "whatever is on a page, and at any scale, the areas that are found are inside it" (
  sides: (Side, Side),
  ground: u8,
  marks: List<(Side, Side, Side, Side, u8)>,
  any_scale: Scale?,
  limit: Limit,
) {
  page = Shape { width: 20 + sides.0, height: 20 + sides.1, channels: 1 }
  var picture = Picture { shape: page, samples: List.filled(page.sample_count(), ground) }
  for (x, y, width, height, gray) in marks {
    (left, top) = (x % page.width, y % page.height)
    paint(
      edit picture,
      left,
      top,
      min(30 + width, page.width - left),
      min(height, page.height - top),
      gray,
    )
  }

  match find_border(
    picture,
    each(any_scale, Scale { across: 500, down: 400, is_metric: true }),
    limit,
  ) {
    :absent => {}
    :lid(clean, searched) => { expect clean.is_inside(page) and searched.is_inside(page) }
    :doubtful(areas) => { expect areas.all(area => area.is_inside(page)) }
  }
}
