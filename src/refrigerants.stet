// The refrigerants that the logger knows, and how dense each is as a liquid.

// A liquid's density as a percentage of water's, so 119 is a density factor of 1.19.
pub type DensityPercent = Int where 1 <= it <= 200

// The densities are those of the saturated liquids at 25 °C, rounded down. cylinders.tests has the
// limit that each one gives.
pub table Refrigerant | number: Str | density_percent: DensityPercent {
  r11                 | "R-11"      | 147
  r12                 | "R-12"      | 131
  r22                 | "R-22"      | 119
  r32                 | "R-32"      | 96
  r123                | "R-123"     | 146
  r134a               | "R-134a"    | 120
  r404a               | "R-404A"    | 104
  r407c               | "R-407C"    | 113
  r410a               | "R-410A"    | 105
  r454b               | "R-454B"    | 98
  r500                | "R-500"     | 115
  r502                | "R-502"     | 121
  r507a               | "R-507A"    | 104
  r513a               | "R-513A"    | 113
  r1233zd             | "R-1233zd"  | 126
  r1234yf             | "R-1234yf"  | 109
  r1234ze             | "R-1234ze"  | 116
}

// Reads a refrigerant's number in either case, and with or without its hyphen.
pub fn parse(text: Str) -> Refrigerant? {
  Refrigerant.from_name(text.lower_ascii().replace("r-", "r"))
}

test parse {
  "R-410A" => some(:r410a)
  "r410a"  => some(:r410a)
  "R134A"  => some(:r134a)
  "R-410"  => none
  "R-1-1"  => none
  ""       => none
}

test "each refrigerant is found by the number that's printed for it" {
  refrigerant = each(Refrigerant.all)
  expect parse(refrigerant.number) == refrigerant
}
