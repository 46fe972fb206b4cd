// A recovery cylinder's label, and how much the cylinder may hold.
import ./refrigerants { Refrigerant }

// A thousand tonnes. Anything heavier is a misreading.
const max_grams = 1_000_000_000

pub type Grams = Int where 0 <= it <= max_grams

// An id has one spelling, so that a cylinder can't pass for another by being typed in lower case.
pub type CylinderId = Text where is_id(it)

fn is_id(text: Str) -> Bool {
  not text.is_empty() and text.bytes.all(byte => byte is '!'..='~' and byte is not 'a'..='z')
}

pub data Label {
  id: CylinderId,
  tare: Grams,
  water_capacity: Grams,
  // The refrigerant that it's said to hold, which may be one we don't know.
  contents: Text? = none,
}

// Reads a scan such as "C-17 12700 21600", which may end with a refrigerant's number.
pub fn parse_label(scan: Str) -> Label? {
  words = scan.words().list()
  if words.size is not 3 | 4 { return none }
  Label {
    id: try CylinderId.of(words[0].upper_ascii()),
    tare: try parse_weight(words[1]),
    water_capacity: try parse_weight(words[2]),
    contents: words.get(3).map(word => copy word),
  }
}

fn parse_weight(digits: Str) -> Grams? {
  grams = try Grams.of(try digits.parse_digits(10))
  if grams > 0 { grams } else { none }
}

// The most refrigerant that a cylinder may hold, in grams.
pub fn allowed_net(water_capacity: Grams, refrigerant: Refrigerant) -> Size {
  // It's 80% of the water capacity times the density factor, rounded down to whole grams.
  claim result * 100 * 100 <= 80 * water_capacity * refrigerant.density_percent
  claim (result + 1) * 100 * 100 > 80 * water_capacity * refrigerant.density_percent

  // At least a fifth of the cylinder's volume is left for the liquid to expand into.
  claim 5 * (result * 100 / refrigerant.density_percent) <= 4 * water_capacity

  water_capacity * refrigerant.density_percent * 4 / 500
}
