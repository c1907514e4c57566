// Lemmas that take a limit from a piece to its area, and from the whole picture's area back.
part of close_up

pub spec fn all_of(shape: Shape) -> Area {
  Area { left: 0, top: 0, right: shape.width, bottom: shape.height }
}

pub spec fn meets_limit(restored: Picture, scan: Picture, limit: Limit) -> Bool {
  channels = scan.shape.channels
  restored.shape == scan.shape
    and meets_limits(restored.samples, scan.samples, channels, Limits(limit, channels))
}

pub proof fn rows_add_up(restored: Picture, scan: Picture, limit: Limit) {
  require meets_limit_in(restored, scan, all_of(scan.shape), limit)
  claim meets_limit(restored, scan, limit)

  (channels, row_size) = (scan.shape.channels, scan.shape.row_size())
  prove every at in 0..scan.samples.size {
    (y, k) = (at / row_size, at % row_size)
    0 <= y < scan.shape.height
      and k % channels == at % channels
      and restored.in_row(y, k) == restored.samples[at]
      and scan.in_row(y, k) == scan.samples[at]
  }
}

// Whether a piece is the area of the scan, to within the limit.
pub spec fn is_piece_of(piece: Picture, scan: Picture, area: Area, limit: Limit) -> Bool {
  channels = scan.shape.channels
  every y in area.top..area.bottom {
    every k in area.left * channels..area.right * channels {
      (piece.in_row(y - area.top, k - area.left * channels) - scan.in_row(y, k)).abs()
        <= Limits(limit, channels).at(k % channels, channels)
    }
  }
}

pub proof fn pieces_meet_limit(scan: Picture, alone: Picture, area: Area, limit: Limit) {
  require alone.is_cropped_from(scan, area)
  claim every piece: Picture {
    if meets_limit(piece, alone, limit) { is_piece_of(piece, scan, area, limit) }
  }
}
