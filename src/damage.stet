// The ways in which a swatch file can be unreadable.

pub table Damage | message: LogLine {
  not_a_swatch   | "it isn't a swatch file"
  bad_checksum   | "the swatch file is damaged or incomplete"
  malformed      | "the swatch file's contents are malformed"
}
