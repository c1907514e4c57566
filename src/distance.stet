// A distance on the command line, such as 2.5m or 800px.
import ./amount { Amount }
import ./picture { meters_per_inch }

// A unit that ends with another's name comes before it.
table Unit   | suffix: Str | meters: F64?           | tenths_of_mm: Int? {
  millimeter | "mm"        | 0.001                  | 10
  centimeter | "cm"        | 0.01                   | 100
  meter      | "m"         | 1.0                    | 10_000
  inch       | "in"        | meters_per_inch        | 254
  yard       | "yd"        | 36.0 * meters_per_inch | 36 * 254
  pixel      | "px"        | none                   | none
}

fn Unit.at_end_of(text: Str) -> Unit? { Unit.all.first_where(unit => text.ends_with(unit.suffix)) }

pub type Distance { amount: F64, unit: Unit }

pub Distance is Shown {
  fn text(self) -> Text { "{@amount}{@unit.suffix}" }
}

pub Distance is FromText {
  misfit = "must be a distance in mm, cm, m, in, yd or px, such as 2.5m"

  fn read(text: Str) -> Distance? {
    unit = try Unit.at_end_of(text)
    amount = try text.trim_suffix(unit.suffix).to_float()
    if amount > 0.0 and amount.is_finite() { Distance { amount, unit } } else { none }
  }
}

// Returns none if it's a physical distance and there's no scale.
pub fn Distance.in_pixels(self, pixels_per_meter: F64?) -> F64? {
  claim (result is none) == (@is_physical() and pixels_per_meter is none)
  claim if result is some(pixels) { identical(pixels, @exact_pixels(pixels_per_meter else 0.0)) }

  meters = @unit.meters else return @amount
  @amount * meters * try pixels_per_meter
}

pub spec fn Distance.is_physical(self) -> Bool { @unit is not :pixel }

// How many pixels it is at a scale. This has the units' sizes again, to check the table's.
pub spec fn Distance.exact_pixels(self, pixels_per_meter: F64) -> F64 {
  match @unit {
    :millimeter => @amount * 0.001 * pixels_per_meter
    :centimeter => @amount * 0.01 * pixels_per_meter
    :meter => @amount * 1.0 * pixels_per_meter
    :inch => @amount * 0.0254 * pixels_per_meter
    :yard => @amount * (36.0 * 0.0254) * pixels_per_meter
    :pixel => @amount
  }
}

// A distance within a scan. It may be zero, and it's exact, so that a half is always rounded up.
pub type Offset { amount: Amount, unit: Unit }

pub fn Offset.read(text: Str) -> Offset? {
  unit = try Unit.at_end_of(text)
  Offset { amount: try Amount.read(text.trim_suffix(unit.suffix)), unit }
}

// Returns none if it's a physical distance and there's no scale.
pub fn Offset.nearest_pixel(self, pixels_per_meter: u32?) -> Size? {
  tenths = @unit.tenths_of_mm else return (@amount.times(2) + 1) / 2
  (@amount.times(2 * tenths * try pixels_per_meter) + 10_000) / 20_000
}

fn pixels_at_254_dpi(text: Str) -> Int? {
  Distance.read(text)?.in_pixels(10_000.0)?.round().to_int()
}

test pixels_at_254_dpi {
  "3mm"   => 30
  "1.5cm" => 150
  "2m"    => 20_000
  "1in"   => 254
  "1yd"   => 9144
  "640px" => 640
  "2"     => none
  "0m"    => none
  "-1m"   => none
  "infm"  => none
  "2km"   => none
}

fn offset_at_254_dpi(text: Str) -> Int? { Offset.read(text)?.nearest_pixel(10_000) }

test offset_at_254_dpi {
  "0mm"                      => 0
  "3mm"                      => 30
  "1.5cm"                    => 150
  "2m"                       => 20_000
  "1in"                      => 254
  "1yd"                      => 9144
  "1e2px"                    => 100
  "2.5px"                    => 3
  "0.49999999999999999999px" => 0
  "0.25in"                   => 64
  "2"                        => none
  "-1m"                      => none
  "infm"                     => none
  "2km"                      => none
}

test "every half of a pixel is rounded up" (pixels: u16) {
  expect offset_at_254_dpi("{pixels / 10}.{pixels % 10}5mm") == Int(pixels) + 1
  expect offset_at_254_dpi("{pixels / 10}.{pixels % 10}4999999999999999999mm") == Int(pixels)
}
