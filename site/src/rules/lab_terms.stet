// What one cell of a lab's table can say: a heading, a figure or a unit.
import ./oxides { Oxide }

// Iron may be given as a total in either form, or as the two forms apart.
pub type Heading = sample | oxide(Oxide) | ferric | total_ferrous | total_ferric | other

pub fn Heading.has_figures(self) -> Bool { self is not :sample | :other }

pub fn heading_of(cell: Str) -> Heading {
  var plain = cell.lower_ascii()
  for (written, meant) in [
    ("₂", "2"), ("₃", "3"), ("₅", "5"), ("*", "t"), ("total", "t"), ("tot", "t"),
  ] {
    plain = plain.replace(written, meant)
  }

  for noise in [" ", "_", ".", "(", ")", "[", "]", "wt%", "%"] { plain = plain.replace(noise, "") }

  match plain {
    "sample" | "name" | "samplename" | "sampleid" | "sampleno" | "sample#" | "samplenumber" =>
      :sample
    "feot" | "tfeo" => :total_ferrous
    "fe2o3t" | "tfe2o3" => :total_ferric
    "fe2o3" => :ferric
    else => :oxide(Oxide.from_name(plain) else return :other)
  }
}

pub fn has_silica(cells: [Text]) -> Bool { cells.any(cell => heading_of(cell) == :oxide(:sio2)) }

// An oxide that was too scarce to detect counts as zero.
pub fn number_in(cell: Str) -> F64? {
  if cell.starts_with("<")
      or cell.lower_ascii().replace(".", "") is "nd" | "bd" | "bdl" | "tr" | "-" | "–" | "—" {
    return 0.0
  }

  number = try cell.replace(",", ".").to_float()
  if 0.0 <= number <= 100.0 { number } else { none }
}

pub fn is_unit(cell: Str) -> Bool {
  var plain = cell.lower_ascii()
  for noise in [" ", "\u{a0}", "_", "-", ".", "(", ")", "[", "]"] {
    plain = plain.replace(noise, "")
  }

  for weight in ["weight", "mass", "m/m", "w/w"] { plain = plain.replace(weight, "wt") }
  for percent in ["percent", "pct", "g/100g"] { plain = plain.replace(percent, "%") }
  plain is "%" | "wt%" | "%wt" | "ppm"
}
