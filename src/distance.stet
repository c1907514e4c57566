// A distance on the command line, such as 2.5m or 800px.
import ./picture { meters_per_inch }

// A unit that ends with another's name comes before it.
table Unit   | suffix: Str | meters: F64? {
  millimeter | "mm"        | 0.001
  centimeter | "cm"        | 0.01
  meter      | "m"         | 1.0
  inch       | "in"        | meters_per_inch
  yard       | "yd"        | 36.0 * meters_per_inch
  pixel      | "px"        | none
}

pub type Distance { amount: F64, unit: Unit }

pub Distance is Shown {
  fn text(self) -> Text { "{@amount}{@unit.suffix}" }
}

pub Distance is FromText {
  misfit = "must be a distance in mm, cm, m, in, yd or px, such as 2.5m"

  fn read(text: Str) -> Distance? {
    unit = try Unit.all.first_where(unit => text.ends_with(unit.suffix))
    amount = try text.trim_suffix(unit.suffix).to_float()
    if amount > 0.0 and amount.is_finite() { Distance { amount, unit } } else { none }
  }
}

// Returns none if it's a physical distance and there's no scale.
pub fn Distance.in_pixels(self, pixels_per_meter: F64?) -> F64? {
  claim (result is none) == (@is_physical() and pixels_per_meter is none)
  claim if result is some(pixels) { identical(pixels, @exact_pixels(pixels_per_meter else 0.0)) }

  meters = @unit.meters else return @amount
  @amount * meters * try pixels_per_meter
}

pub spec fn Distance.is_physical(self) -> Bool { @unit is not :pixel }

// How many pixels it is at a scale. This has the units' sizes again, to check the table's.
pub spec fn Distance.exact_pixels(self, pixels_per_meter: F64) -> F64 {
  match @unit {
    :millimeter => @amount * 0.001 * pixels_per_meter
    :centimeter => @amount * 0.01 * pixels_per_meter
    :meter => @amount * 1.0 * pixels_per_meter
    :inch => @amount * 0.0254 * pixels_per_meter
    :yard => @amount * (36.0 * 0.0254) * pixels_per_meter
    :pixel => @amount
  }
}

fn pixels_at_254_dpi(text: Str) -> Int? {
  Distance.read(text)?.in_pixels(10_000.0)?.round().to_int()
}

test pixels_at_254_dpi {
  "3mm"   => 30
  "1.5cm" => 150
  "2m"    => 20_000
  "1in"   => 254
  "1yd"   => 9144
  "640px" => 640
  "2"     => none
  "0m"    => none
  "-1m"   => none
  "infm"  => none
  "2km"   => none
}
