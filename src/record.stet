// The record of a job: what went into each cylinder, and which cylinders were flagged.
import time
import unicode
import ./cylinders { CylinderId, Label }
import ./filling { Ending, Fill }
import ./refrigerants { Refrigerant }

// A cylinder, and another refrigerant that it holds.
pub data Flag { id: CylinderId, holds: Text }

pub type Record {
  pub readonly unit: Text,
  pub readonly refrigerant: Refrigerant,
  started: Moment,
  pub readonly fills: List<Fill> = [],
  pub readonly flagged: List<Flag> = [],
}

pub fn Record.new(unit: Str, refrigerant: Refrigerant, started: Moment) -> Record {
  Record { unit, refrigerant, started }
}

pub fn Record.add(edit self, take fill: Fill) { @fills.push(fill) }

pub fn Record.flag(edit self, id: CylinderId, holds: Str) {
  @flagged.push_unique(Flag { id, holds })
}

// The net weight that this job put in. A drifting scale can make it slightly negative.
fn recovered(fill: Fill) -> Int { fill.end - fill.cylinder.start }

fn Record.total(self) -> Int {
  // The job total is the sum of the cylinders' net weights.
  claim result == @fills.sum(fill => fill.end - fill.cylinder.start)

  @fills.sum(fill => recovered(fill))
}

pub fn Record.text(self, ended: Moment, ending: Ending) -> Text {
  heading: List<List<Text>> = [
    ["Unit:", @unit],
    ["Refrigerant:", @refrigerant.number],
    ["Started:", to_the_second(@started)],
    ["Ended:", "{to_the_second(ended)}, {ending.explanation}"],
  ]

  var rows: List<List<Text>> = [
    ["Cylinder", "Tare", "Water capacity", "Limit", "Holds", "Recovered"],
  ]
  for fill in @fills { rows.push(row(fill)) }
  rows.push(["Total", "", "", "", "", grams(@total())])

  var text = "Refrigerant recovery record\n{unicode.format_table(heading, [])}\n"
  text.add(unicode.format_table(rows, [:left, :right, :right, :right, :right, :right]))
  remarks = @remarks()
  if not remarks.is_empty() { text.add("\n{remarks}") }
  text
}

fn Record.remarks(self) -> Text {
  var text = ""
  for fill in @fills {
    id = fill.cylinder.label.id
    for label in fill.corrections {
      text.add("CHECK: {label_text(label)} was scanned while {id} was filling.\n")
    }
  }

  for flag in @flagged { text.add("FLAGGED: {flag.id} already holds {flag.holds}.\n") }
  text
}

fn label_text(label: Label) -> Text {
  cylinder = "{label.id} {label.tare} {label.water_capacity}"
  if label.contents is some(name) { "{cylinder} {name}" } else { cylinder }
}

fn row(fill: Fill) -> List<Text> {
  cylinder = fill.cylinder
  weights = [
    cylinder.label.tare,
    cylinder.label.water_capacity,
    cylinder.allowed(),
    cylinder.held(fill.end),
    recovered(fill),
  ]
  var cells: List<Text> = [cylinder.label.id]
  for weight in weights { cells.push(grams(weight)) }
  if cylinder.is_overfilled(fill.end) { cells.push("OVER LIMIT") }
  if not fill.is_confirmed { cells.push("UNCONFIRMED: weigh it again") }
  cells
}

// Says how a fill turned out, while the job is still going on.
pub fn summary(fill: Fill) -> Text {
  "{fill.cylinder.label.id}: {grams(recovered(fill))} recovered."
}

pub fn grams(weight: Int) -> Text { "{weight.with_commas()} g" }

fn to_the_second(moment: Moment) -> Text {
  "{time.date(moment)} {time.time_of_day(Moment.from_seconds(moment.seconds()))} UTC"
}
