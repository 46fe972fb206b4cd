// A recovery cylinder's label, and how much the cylinder may hold.
import ./refrigerants { Refrigerant }

// A thousand tonnes. Anything heavier is a misreading.
pub const max_grams = 1_000_000_000

pub type Grams = Int where 0 <= it <= max_grams

// An id has one spelling, so that a cylinder can't pass for another by being typed in lower case.
pub type CylinderId = Text where is_id(it)

fn is_id(text: Str) -> Bool {
  not text.is_empty() and text.bytes.all(byte => byte is '!'..='~' and byte is not 'a'..='z')
}

pub data Label {
  id: CylinderId,
  tare: Grams,
  water_capacity: Grams,
  // The refrigerant that it's said to hold, which may be one we don't know.
  contents: Text? = none,
}

// The two weights that a cylinder's limit is worked out from.
pub data Rating { tare: Grams, water_capacity: Grams }

pub fn Rating.text(self) -> Text { "{@tare} {@water_capacity}" }

pub fn Label.rating(self) -> Rating { Rating { tare: @tare, water_capacity: @water_capacity } }

// Reads a scan such as "C-17 12700 21600", which may end with a refrigerant's number.
pub fn parse_label(scan: Str) -> Label? {
  words = scan.words().list()
  if words.size is not 3 | 4 { return none }

  // The words end up in the job record, where a control character could hide or fake a line.
  if not words.all(word => word.bytes.all(byte => byte is '!'..='~')) { return none }
  Label {
    id: try CylinderId.of(words[0].upper_ascii()),
    tare: try parse_weight(words[1]),
    water_capacity: try parse_weight(words[2]),
    contents: words.get(3).map(word => copy word),
  }
}

// What the label says that the cylinder holds, unless that's nothing or this refrigerant.
pub fn Label.other_contents(self, refrigerant: Refrigerant) -> Text? {
  name = try @contents
  held = refrigerants.parse(name) else return name
  if held == refrigerant { none } else { held.number }
}

// Whether it gives the same cylinder another rating.
pub fn Label.corrects(self, other: Label) -> Bool {
  @id == other.id and @rating() != other.rating()
}

fn parse_weight(digits: Str) -> Grams? {
  grams = try Grams.of(try digits.parse_digits(10))
  if grams > 0 { grams } else { none }
}

// The most refrigerant that a cylinder may hold, in grams.
pub fn allowed_net(water_capacity: Grams, refrigerant: Refrigerant) -> Size {
  // It's 80% of the water capacity times the density factor, rounded down to whole grams.
  claim result * 100 * 100 <= 80 * water_capacity * refrigerant.density_percent
  claim (result + 1) * 100 * 100 > 80 * water_capacity * refrigerant.density_percent

  // At least a fifth of the cylinder's volume is left for the liquid to expand into.
  claim 5 * (result * 100 / refrigerant.density_percent) <= 4 * water_capacity

  water_capacity * refrigerant.density_percent * 4 / 500
}

// How far below the limit the inlet is told to close, as a percentage of the limit. It has to cover
// what flows between the last reading and the valve's closing.
pub type Margin = Int where 1 <= it <= 50

// How far a weight may be from the one that we expect, because of the hose or a rounded tare.
pub const tolerance = 200

// The rating with which a job filled a cylinder, or to which it corrected it.
pub data PastRating { job: Size, rating: Rating }

pub fn PastRating.text(self) -> Text { "{@rating.text()} in job {@job}" }

// A cylinder on the scale, with the gross weight that it had before this fill.
pub data Cylinder {
  label: Label,
  refrigerant: Refrigerant,
  start: Grams,
  earlier_fills: Size = 0,     // How many fills the logbook had for it, in any job.
  earlier_low: Grams? = none,  // The lowest start of its earlier fills in this job.
}

// The least that it has weighed at the start of a fill in this job.
pub fn Cylinder.lowest_start(self) -> Grams {
  claim result == if @earlier_low is some(low) and low < @start { low } else { @start }

  min(@start, @earlier_low else @start)
}

pub fn Cylinder.allowed(self) -> Size {
  claim result == 80 * @label.water_capacity * @refrigerant.density_percent / (100 * 100)

  allowed_net(@label.water_capacity, @refrigerant)
}

// Whether the label names another cylinder or another refrigerant, or corrects this one's rating.
pub fn Cylinder.is_contradicted_by(self, label: Label) -> Bool {
  label.id != @label.id or label.corrects(@label) or label.other_contents(@refrigerant) is not none
}

// A cylinder that started lighter than its label's tare holds more than the label would suggest.
fn Cylinder.empty_weight(self) -> Grams { min(@label.tare, @lowest_start()) }

// All that it holds at this gross weight, including what it came with.
pub fn Cylinder.held(self, gross: Grams) -> Int { gross - @empty_weight() }

pub fn Cylinder.is_overfilled(self, gross: Grams) -> Bool { @held(gross) > @allowed() }

// The gross weight at which the inlet is told to close.
pub fn Cylinder.cutoff(self, margin: Margin) -> Size {
  // The whole margin is still free there, whether we go by the label's tare or by the scale.
  claim (result - @label.tare) * 100 <= @allowed() * (100 - margin)
  claim (result - @lowest_start()) * 100 <= @allowed() * (100 - margin)

  // No more than the margin is given up.
  claim (result + 1 - min(@label.tare, @lowest_start())) * 100 > @allowed() * (100 - margin)

  @empty_weight() + @allowed() * (100 - margin) / 100
}

// What the scale has shown of a cylinder during a fill. A weight is reached once one steady
// reading, or three in a row, have been at or above it, so a short knock doesn't count.
pub type Weights {
  pub readonly latest: Grams,  // The last reading that hadn't fallen.
  pub readonly reached: Grams,
  pub readonly last_two: (Grams, Grams),
}
  claim @latest >= @reached - tolerance

pub fn Weights.new(start: Grams) -> Weights {
  Weights { latest: start, reached: start, last_two: (start, start) }
}

// Returns false if the reading has fallen well below a weight that was reached. Recovery only adds
// weight, so then the cylinder was knocked or lifted, it's resting on something, or the scale was
// zeroed.
pub fn Weights.add(edit self, gross: Grams, is_steady: Bool) -> Bool {
  held = if is_steady { gross } else { min(gross, min(@last_two.0, @last_two.1)) }
  @last_two = (@last_two.1, gross)
  if gross < @reached - tolerance { return false }
  (@latest, @reached) = (gross, max(@reached, held))
  true
}
