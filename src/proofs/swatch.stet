// Terms and a lemma that take the limits from the coded pieces to the restored swatch, and a
// term for fitting a size.
part of swatch

// Decoding could run out of memory, so the terms only say what this gives if it returns.
fn decoded(contents: Contents) -> Picture? {
  picture_of(contents) catch _ { return none }
}

spec fn is_coding_of(contents: Contents, scan: Picture, limit: Limit) -> Bool {
  contents.shape == scan.shape
    and contents.color_limit() == limit
    and (if decoded(contents) returns found {
      found is some(restored) and meets_limit(restored, scan, limit)
    })
}

spec fn has_sharp_piece(close_up: CodedCloseUp, scan: Picture, limit: Limit) -> Bool {
  close_up.area.is_inside(scan.shape)
    and close_up.piece is some(piece)
    and piece.shape == close_up.area.shape_in(scan.shape)
    and piece.color_limit() == limit
    and (if decoded(piece) returns found {
      found is some(restored) and is_piece_of(restored, scan, close_up.area, limit)
    })
}

// Whether each close-up has its area, and a piece just if the whole swatch's limit is too loose.
spec fn are_coded(made: [CodedCloseUp], scan: Picture, limit: Limit, asked: CloseUps) -> Bool {
  made.size == asked.areas.size and every at, close_up in made {
    close_up.area == asked.areas[at]
      and if limit <= asked.limit {
        close_up.piece is none
      } else {
        has_sharp_piece(close_up, scan, asked.limit)
      }
  }
}

spec fn has_sharp_pieces(stored: Stored, scan: Picture, sharp: Limit) -> Bool {
  limit = stored.whole.color_limit()
  sharp <= limit
    and (if decoded(stored.whole) returns found {
      found is some(whole) and meets_limit_in(whole, scan, all_of(scan.shape), limit)
    })
    and every close_up in stored.close_ups {
      close_up.piece is none or has_sharp_piece(close_up, scan, sharp)
    }
}

// Whether a picture meets the whole swatch's limit, and the pieces' in the first `count` close-ups.
spec fn is_sharp_so_far(
  picture: Picture,
  stored: Stored,
  count: Int,
  scan: Picture,
  sharp: Limit,
) -> Bool {
  meets_limit_in(picture, scan, all_of(scan.shape), stored.whole.color_limit())
    and every at, close_up in stored.close_ups {
      at >= count or close_up.piece is none or meets_limit_in(picture, scan, close_up.area, sharp)
    }
}

proof fn close_ups_restore(stored: Stored, scan: Picture, limit: Limit, asked: CloseUps) {
  require is_coding_of(stored.whole, scan, limit), are_coded(stored.close_ups, scan, limit, asked)
  claim with_close_ups(stored) succeeds
  claim if with_close_ups(stored) returns restored {
    meets_limit(restored, scan, limit) and every area in asked.areas {
      area.is_inside(scan.shape) and meets_limit_in(restored, scan, area, min(asked.limit, limit))
    }
  }

  prove has_sharp_pieces(stored, scan, min(asked.limit, limit))

  if with_close_ups(stored) returns restored { rows_add_up(restored, scan, limit) }
}

spec fn is_over(
  scan: Scan,
  limit: Limit,
  close_ups: CloseUps,
  name: Name?,
  max_bytes: Size,
) -> Bool {
  close_ups.are_inside(scan.picture.shape)
    and file_at(scan, limit, close_ups, name) returns _
    and file_at(scan, limit, close_ups, name).size > max_bytes
}
