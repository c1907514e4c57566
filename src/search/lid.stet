// Finds the cloth in a scan that also shows the scanner's lid.
import ../limit { Limit }
import ../picture { Area, Picture }
import ./mask { Edge, Mask }
import ./patches { Lid, Page, least_patches }

// The cloth is inside the area. A doubtful border may be lid, or the plain ground of a pattern.
pub type Border = absent | lid(Area) | doubtful(Area)

// `limit` is the one that the picture was restored to.
pub fn find_border(picture: Picture, limit: Limit) -> Border {
  page = Page.of(picture) else return :absent
  (whole, lids) = (page.whole, page.lids(limit))
  for lid in lids {
    // Cloth that lies askew has wedges of lid along its sides, so this trims some cloth too.
    mask = page.mask(lid)
    inner = mask.trimmed(0.1)
    if inner != whole and is_cloth(page, lid, mask, inner) { return :lid(less_sliver(page, inner)) }
  }

  // Stripes can have a plain margin on two opposite sides, but not around a corner.
  outer = page.mask(lids.first() else return :absent).trimmed(0.99)
  is_cornered = outer.width() < whole.width() and outer.height() < whole.height()
  if is_cornered and min(outer.width(), outer.height()) >= least_patches {
    return :doubtful(less_sliver(page, outer))
  }

  :absent
}

// Whether an area is a piece of cloth on a lid, rather than a label or a motif on smooth cloth.
fn is_cloth(page: Page, lid: Lid, mask: Mask, area: Area) -> Bool {
  if min(area.width(), area.height()) < least_patches { return false }
  if 10 * mask.cloth_in(area) < 6 * mask.cloth_in(page.whole) { return false }

  // A white label inside looks like lid too. Any other color that's also inside is the pattern's,
  // unless it's along the whole of an edge.
  plain_edges = Edge.all.count(edge => mask.share(edge.strip(page.whole)) >= 0.9)
  is_white = lid.is_white_or_clear()
  most_inside = if plain_edges > 0 { 0.25 } else if is_white { 0.1 } else { 0.005 }
  if mask.share(area) >= most_inside { return false }

  // A label is small and mostly smooth. A cloth's own plain stripe runs along only one edge.
  is_woven = page.is_woven(area, lid)
  is_large = 4 * area.size() >= page.whole.size()
  if is_large { is_woven or is_white or plain_edges >= 2 } else { is_woven and is_white }
}

// Returns pixels. Each edge loses two more patches, for the cloth's cut edge and its shadow, or a
// sliver of lid.
fn less_sliver(page: Page, area: Area) -> Area {
  var less = area
  for edge in Edge.all { less = edge.cut(less, 2) }
  page.in_pixels(less)
}
