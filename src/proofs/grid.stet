// Lemmas that show that interpolating a grid never overflows.
part of grid

proof fn spacing_as_bits(spacing: Spacing, x: Int, y: Int) {
  require x >= 0, y >= 0
  claim x >> spacing.trailing_zeros() == x / spacing
    and y >> spacing.trailing_zeros() == y / spacing
  claim spacing == 1 << spacing.trailing_zeros() and 5 <= spacing.trailing_zeros() <= 12
}

proof fn blend_is_bounded(one: Int, other: Int, share: Int, whole: Int, most: Int) {
  require one.abs() <= most, other.abs() <= most, 0 <= share <= whole
  claim (one * (whole - share)).abs() <= most * whole and (other * share).abs() <= most * whole
  claim (one * (whole - share) + other * share).abs() <= most * whole
}

proof fn scaling_is_bounded(value: Int, spacing: Spacing, bits: Int, most: Int) {
  require 0 <= bits <= 12, 0 <= most <= 1 << 25, value.abs() <= most * spacing * spacing
  claim (value << bits).abs() <= 1 << 61
  claim ((value << bits) >> (2 * spacing.trailing_zeros())).abs() <= most << 12

  spacing_as_bits(spacing, 0, 0)
}
