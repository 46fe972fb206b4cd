// A job's record as it's printed and kept. A page has every figure that it shows, so it reads the
// same later, even if a density factor has been corrected.
import time
import unicode
import ./cylinders { CylinderId, Grams, Label, Rating }
import ./refrigerants { Refrigerant }

pub data Page {
  number: Size,
  unit: Text,
  refrigerant: Refrigerant,
  started: Moment,
  ended: Ended? = none,
  rows: List<Row>,
  remarks: Text,
  corrections: List<Correction> = [],
}

pub data Ended { at: Moment, reason: Text }

// One fill of a cylinder. It has no final weight until it has been weighed.
pub data Row {
  id: CylinderId,
  tare: Grams,
  water_capacity: Grams,
  limit: Size,
  weighed: Weighed? = none,
}

pub fn Row.rating(self) -> Rating { Rating { tare: @tare, water_capacity: @water_capacity } }

pub data Weighed { holds: Net, recovered: Net, is_confirmed: Bool }

// A cylinder's new rating, which stands until it's next filled. Jobs can run at once, so their
// numbers don't say when that has happened. `fills` does: it's how many the cylinder had had.
pub data Correction { id: CylinderId, tare: Grams, water_capacity: Grams, fills: Size }

pub fn Correction.new(label: Label, fills: Size) -> Correction {
  Correction { id: label.id, tare: label.tare, water_capacity: label.water_capacity, fills }
}

pub fn Correction.rating(self) -> Rating { Rating { tare: @tare, water_capacity: @water_capacity } }

// Whether the label gives this cylinder this rating.
pub fn Correction.agrees_with(self, label: Label) -> Bool {
  @id == label.id and @rating() == label.rating()
}

// The difference of two weights. A drifting scale can make it slightly negative.
pub type Net = Int where -cylinders.max_grams <= it <= cylinders.max_grams

// What the row adds to a total.
pub fn Row.recovered(self) -> Net { @weighed?.recovered else 0 }

pub fn Page.total(self) -> Int { @rows.sum(row => row.recovered()) }

// A cylinder's line in the record. `recovered` is none if none of its fills has been weighed.
data Line { latest: Row, recovered: Int? = none }

// They're in the order that their cylinders were first filled.
fn Page.lines(self) -> List<Line> {
  // The Recovered column adds up to the job's total.
  claim result.sum(line => line.recovered else 0) == @total()

  // Each cylinder has one line, with its latest fill and the sum of what its fills added.
  claim every row in @rows {
    any line in result { line.latest.id == row.id }
  }

  claim every at in 0..result.size {
    every earlier in 0..at { result[earlier].latest.id != result[at].latest.id }
  }

  claim every line in result { sums_up(line, @rows) }

  var lines = Map<CylinderId, Line>()
  for at, row in @rows {
    invariant lines.values().sum(line => line.recovered else 0)
      == @rows[..at].sum(done => done.recovered())
    invariant every done in @rows[..at] { lines.has(done.id) }
    invariant every id: CylinderId { lines.has(id) or added_to(id, @rows[..at]) == 0 }
    invariant every id, line in lines { line.latest.id == id and sums_up(line, @rows[..at]) }

    edit line = lines.get_or_insert(row.id, Line { latest: row })
    line.latest = row
    if row.weighed is not none { line.recovered = (line.recovered else 0) + row.recovered() }
  }

  lines.values()
}

spec fn sums_up(line: Line, rows: [Row]) -> Bool {
  rows.last_where(row => row.id == line.latest.id) == line.latest
    and (line.recovered else 0) == added_to(line.latest.id, rows)
}

spec fn added_to(id: CylinderId, rows: [Row]) -> Int {
  rows.sum(row => if row.id == id { row.recovered() } else { 0 })
}

fn Line.cells(self) -> List<Text> {
  Row { id, tare, water_capacity, limit, .. } = @latest
  cells: List<Text> = [id, grams(tare), grams(water_capacity), grams(limit)]
  cells + @latest.outcome(@recovered)
}

pub fn Page.text(self) -> Text {
  ended = @ended.map(end => "{to_the_second(end.at)}, {end.reason}") else "not finished"
  heading: List<List<Text>> = [
    ["Job:", "{@number}"],
    ["Unit:", @unit],
    ["Refrigerant:", @refrigerant.number],
    ["Started:", to_the_second(@started)],
    ["Ended:", ended],
  ]

  var cells: List<List<Text>> = [
    ["Cylinder", "Tare", "Water capacity", "Limit", "Holds", "Recovered"],
  ]
  for line in @lines() { cells.push(line.cells()) }
  cells.push(["Total", "", "", "", "", grams(@total())])

  var text = "Refrigerant recovery record\n{unicode.format_table(heading, [])}\n"
  text.add(unicode.format_table(cells, [:left, :right, :right, :right, :right, :right]))
  if not @remarks.is_empty() { text.add("\n{@remarks}") }
  text
}

// The cells under Holds and Recovered, and then any marks. `recovered` may count earlier fills too.
pub fn Row.outcome(self, recovered: Int?) -> List<Text> {
  added = recovered.map(weight => grams(weight)) else "?"
  weighed = @weighed else return ["?", added, "NOT WEIGHED"]
  var cells: List<Text> = [grams(weighed.holds), added]
  if weighed.holds > @limit { cells.push("OVER LIMIT") }
  if not weighed.is_confirmed { cells.push("UNCONFIRMED: weigh it again") }
  cells
}

pub fn grams(weight: Int) -> Text { "{weight.with_commas()} g" }

fn to_the_second(moment: Moment) -> Text {
  "{time.date(moment)} {time.time_of_day(Moment.from_seconds(moment.seconds()))} UTC"
}
