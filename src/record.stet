// The record of a job: what went into each cylinder, and which cylinders were flagged.
import ./cylinders { Cylinder, CylinderId, Label, PastRating }
import ./filling { Ending, Fill }
import ./pages { Correction, Ended, Net, Page, Row, Weighed, grams }
import ./refrigerants { Refrigerant }

// A cylinder, and a refrigerant that it holds. That's the job's own only if it holds another too.
pub data Flag { id: CylinderId, holds: Text }

// The correction that a label would make, and the rating that it differs from.
pub data Change { correction: Correction, was: PastRating }

pub type Record {
  pub number: Size = 0,  // It's 0 until the logbook has given it one.
  pub readonly unit: Text,
  pub readonly refrigerant: Refrigerant,
  started: Moment,
  pub readonly fills: List<Fill> = [],
  pub readonly flagged: List<Flag> = [],
  pub readonly corrections: List<Correction> = [],
  checks: List<Text> = [],  // What each CHECK line says.
  pub readonly has_lost_logbook: Bool = false,
}

pub fn Record.new(unit: Str, refrigerant: Refrigerant, started: Moment) -> Record {
  Record { unit, refrigerant, started }
}

pub fn Record.add(edit self, take fill: Fill) {
  claim @fills == old @fills + [fill]
  claim if fill.contradictions.is_empty() { Record.note_contradiction never called }

  for label in fill.contradictions { @note_contradiction(fill.cylinder, label) }
  @fills.push(fill)
}

// Notes a label that counts against this cylinder's fill.
pub fn Record.note_contradiction(edit self, cylinder: Cylinder, label: Label) {
  @checks.push_unique("{label_text(label)} was scanned while {cylinder.label.id} was filling")
  if label.corrects(cylinder.label) {
    // This fill is counted too. Otherwise it would seem to follow the correction, and so end it.
    @corrections.push(Correction.new(label, cylinder.earlier_fills + 1))
  }
}

// Notes a changed label that has been scanned again. A third scan gets no line of its own.
pub fn Record.correct(edit self, change: Change) {
  Change { correction, was } = change
  if not @corrections.has(correction) { @checks.push("{correction.id} was {was.text()}") }
  @corrections.push(correction)
}

pub fn Record.note_excess(edit self, label: Label, held: Int, allowed: Int) {
  @checks.push_unique("{label_text(label)} holds {grams(held)}, over its limit of {grams(allowed)}")
}

pub fn Record.latest_fill(self, id: CylinderId) -> read Fill? {
  @fills.last_where(fill => fill.cylinder.label.id == id)
}

pub fn Record.flag(edit self, id: CylinderId, holds: Str) {
  @flagged.push_unique(Flag { id, holds })
}

pub fn Record.lose_logbook(edit self) { @has_lost_logbook = true }

// Why the job ended. A logbook that has failed is a reason besides any other.
pub fn Record.reason(self, ending: Ending) -> Text {
  if @has_lost_logbook and ending is not :no_logbook {
    "{ending.explanation}, and {Ending.no_logbook.explanation}"
  } else {
    ending.explanation
  }
}

// The net weight that this fill put in.
fn recovered(fill: Fill) -> Net { fill.end - fill.cylinder.start }

pub spec fn names(row: Row, cylinder: Cylinder) -> Bool {
  row.id == cylinder.label.id
    and row.tare == cylinder.label.tare
    and row.water_capacity == cylinder.label.water_capacity
}

pub spec fn shows(row: Row, fill: Fill) -> Bool {
  names(row, fill.cylinder)
    and row.weighed is some(weighed)
    and weighed.recovered == fill.end - fill.cylinder.start
    and weighed.is_confirmed == fill.is_confirmed
}

// The job so far. `filling` is a cylinder whose inlet is about to open.
pub fn Record.page(self, filling: Cylinder? = none) -> Page {
  // The job total is the sum of the cylinders' net weights.
  claim result.total() == @fills.sum(fill => fill.end - fill.cylinder.start)

  // It has a row for each fill, in order, and then one for the cylinder that's filling.
  claim result.number == @number
  claim every at, fill in @fills { result.rows.get(at) is some(row) and shows(row, fill) }
  claim if filling is some(cylinder) {
    result.rows.size == @fills.size + 1 and names(result.rows[@fills.size], cylinder)
  } else {
    result.rows.size == @fills.size
  }

  var rows = @fills.map(fill => weighed_row(fill))
  if filling is some(cylinder) { rows.push(unweighed_row(cylinder)) }
  Page {
    number: @number,
    unit: @unit,
    refrigerant: @refrigerant,
    started: @started,
    rows,
    remarks: @remarks(),
    corrections: @corrections,
  }
}

pub fn Record.last_page(self, ended: Moment, ending: Ending) -> Page {
  Page { ..@page(), ended: Ended { at: ended, reason: @reason(ending) } }
}

pub fn Record.text(self, ended: Moment, ending: Ending) -> Text { @last_page(ended, ending).text() }

fn Record.remarks(self) -> Text {
  var text = ""
  for check in @checks { text.add("CHECK: {check}.\n") }
  for flag in @flagged { text.add("FLAGGED: {flag.id} already holds {flag.holds}.\n") }
  text
}

fn label_text(label: Label) -> Text {
  cylinder = "{label.id} {label.rating().text()}"
  if label.contents is some(name) { "{cylinder} {name}" } else { cylinder }
}

fn unweighed_row(cylinder: Cylinder) -> Row {
  Label { id, tare, water_capacity, .. } = cylinder.label
  Row { id, tare, water_capacity, limit: cylinder.allowed() }
}

fn weighed_row(fill: Fill) -> Row {
  holds = fill.cylinder.held(fill.end)
  weighed = Weighed { holds, recovered: recovered(fill), is_confirmed: fill.is_confirmed }
  Row { ..unweighed_row(fill.cylinder), weighed }
}

// Says how a fill turned out, while the job is still going on.
pub fn summary(fill: Fill) -> Text {
  "{fill.cylinder.label.id}: {grams(recovered(fill))} recovered."
}
