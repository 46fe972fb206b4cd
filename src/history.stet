// The history: a line for each fill in the logbook, and a total for each refrigerant.
import time { Date }
import unicode
import ./pages { Page, Row, grams }
import ./refrigerants { Refrigerant }

// A line has to pass each of these that's given.
pub data Filter { unit: Text? = none, cylinder: Text? = none, from: Date? = none, to: Date? = none }

fn Filter.passes(self, line: Line) -> Bool {
  (if @unit is some(name) { is_same_name(name, line.unit) } else { true })
    and (if @cylinder is some(id) { is_same_name(id, line.row.id) } else { true })
    and (@from else line.date) <= line.date <= (@to else line.date)
}

fn is_same_name(a: Str, b: Str) -> Bool { a.trim().equals_no_case_ascii(b.trim()) }

// `date` is the day, in UTC, on which the job started.
data Line { job: Size, date: Date, unit: Text, refrigerant: Refrigerant, row: Row }

data Total { refrigerant: Refrigerant, recovered: Int, is_incomplete: Bool }

pub fn text(jobs: [Page], filter: Filter) -> Text {
  lines = select(jobs, filter)
  if lines.is_empty() { return "No fills.\n" }

  var cells: List<List<Text>> = [
    ["Job", "Date", "Unit", "Refrigerant", "Cylinder", "Holds", "Recovered"],
  ]
  for line in lines { cells.push(line.cells()) }
  for total in totals(lines) { cells.push(total.cells()) }
  unicode.format_table(cells, [:left, :left, :left, :left, :left, :right, :right])
}

fn select(jobs: [Page], filter: Filter) -> List<Line> {
  // With no filter, a job's lines add up to the total in its record.
  claim if filter == (Filter {}) {
    every number: Size { listed_for(number, result) == recorded_for(number, jobs) }
  }

  var lines = List<Line>()
  for at, page in jobs {
    invariant if filter == (Filter {}) {
      every number: Size {
        listed_for(number, lines) == recorded_for(number, jobs[..at])
      }
    }

    date = time.date(page.started)
    for place, row in page.rows {
      invariant if filter == (Filter {}) {
        so_far = page.rows[..place].sum(done => done.recovered())
        every number: Size {
          listed_for(number, lines)
            == recorded_for(number, jobs[..at]) + if number == page.number { so_far } else { 0 }
        }
      }

      line = Line { job: page.number, date, unit: page.unit, refrigerant: page.refrigerant, row }
      if filter.passes(line) { lines.push(line) }
    }
  }

  lines
}

spec fn listed_for(job: Int, lines: [Line]) -> Int {
  lines.sum(line => if line.job == job { line.row.recovered() } else { 0 })
}

spec fn recorded_for(job: Int, jobs: [Page]) -> Int {
  jobs.sum(page => if page.number == job { page.rows.sum(row => row.recovered()) } else { 0 })
}

// They're in the order that their refrigerants first appear.
fn totals(lines: [Line]) -> List<Total> {
  // Each total is the sum of the weights recovered on its refrigerant's lines.
  claim every total in result {
    total.recovered
      == lines
        .filter(line => line.refrigerant == total.refrigerant)
        .sum(line => if line.row.weighed is some(weighed) { weighed.recovered } else { 0 })
  }

  // It's marked if, and only if, any of those lines is unconfirmed or wasn't weighed.
  claim every total in result {
    total.is_incomplete == any line in lines {
      line.refrigerant == total.refrigerant
        and not (line.row.weighed is some(weighed) and weighed.is_confirmed)
    }
  }

  // No line is left out of the totals, or counted in two.
  claim every line in lines {
    any total in result { total.refrigerant == line.refrigerant }
  }

  claim every at in 0..result.size {
    every earlier in 0..at { result[earlier].refrigerant != result[at].refrigerant }
  }

  var seen = List<Refrigerant>()
  for at, line in lines {
    invariant every earlier in lines[..at] { seen.has(earlier.refrigerant) }
    invariant every later in 0..seen.size {
      every earlier in 0..later { seen[earlier] != seen[later] }
    }

    seen.push_unique(line.refrigerant)
  }

  seen.map(refrigerant => total_of(lines, refrigerant))
}

fn total_of(lines: [Line], refrigerant: Refrigerant) -> Total {
  own = lines.filter(line => line.refrigerant == refrigerant)
  Total {
    refrigerant,
    recovered: own.sum(line => line.row.recovered()),
    is_incomplete: own.any(line => line.row.weighed?.is_confirmed != true),
  }
}

fn Line.cells(self) -> List<Text> {
  cells: List<Text> = ["{@job}", "{@date}", @unit, @refrigerant.number, @row.id]
  cells + @row.outcome(@row.weighed?.recovered)
}

fn Total.cells(self) -> List<Text> {
  var cells: List<Text> = ["Total", "", "", @refrigerant.number, "", "", grams(@recovered)]
  if @is_incomplete { cells.push("INCOMPLETE") }
  cells
}
