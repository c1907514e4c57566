// A file's size on the command line, such as 2MB.
import ./amount { Amount, Factor }

// A unit that ends with another's name comes before it.
table Unit | suffix: Str | bytes: Factor {
  kilobyte | "kB"        | 1000
  megabyte | "MB"        | 1_000_000
  byte     | "B"         | 1
}

pub data FileSize { bytes: Size }

pub FileSize is Shown {
  fn text(self) -> Text { "{@bytes}B" }
}

pub FileSize is FromText {
  misfit = "must be a size of at least one byte in B, kB or MB, such as 1.5MB"

  fn read(text: Str) -> FileSize? {
    unit = try Unit.all.first_where(unit => text.ends_with(unit.suffix))
    number = text.trim_suffix(unit.suffix)
    if not number.bytes.all(byte => byte is '0'..='9' | '.') { return none }
    bytes = (try Amount.read(number)).times(unit.bytes)
    if bytes >= 1 { FileSize { bytes } } else { none }
  }
}

fn bytes_in(text: Str) -> Int? { FileSize.read(text)?.bytes }

test bytes_in {
  "2MB"                         => 2_000_000
  "0.1MB"                       => 100_000
  "100kB"                       => 100_000
  "95318B"                      => 95_318
  "95.3179kB"                   => 95_317
  "1.001kB"                     => 1001
  "1.9999999999999999999999B"   => 1
  ".000001MB"                   => 1
  "9999999999999999999999999MB" => 72_057_594_037_927_936
  "0.9B"                        => none
  "0MB"                         => none
  "2000000"                     => none
  "MB"                          => none
  ".MB"                         => none
  "1.2.3MB"                     => none
  "-2MB"                        => none
  "+2MB"                        => none
  "2e6B"                        => none
  "2 MB"                        => none
  "2mb"                         => none
  "2KB"                         => none
  "2GB"                         => none
}
