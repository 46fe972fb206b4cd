// Whole jobs in which a label's tare or capacity has changed.
import sim
import system { FakeDisk }
import tasks
import ./alarm { Alarm }
import ./filling { Ending }
import ./logbook
import ./pump { Pump }
import ./record { Record }
import ./rig { Entry, Rig, Swap }
import ./scale { Scale }
import ./shop { filled_ids, knocked, run_elsewhere, run_job }
import ./technician { Technician }

with Scale, Pump, Alarm, Technician = Rig.new(), Fs, Disk, FileInfo, FileControl = FakeDisk.new()

fn run_with_scans(scans: [Str]) -> Record {
  Pump.said.clear()
  Pump.swaps = scans.map(scan => Swap { scan, gross: 5000 })
  run_job().0
}

test "a label that differs from the latest fill's is believed only if it's scanned twice" {
  _ = run_with_scans(["C1 5000 10000"])
  job = run_with_scans(["C1 5000 100000", "C1 5000 9000", "hello", "c1 5000 9000 R-410A"])
  expect Pump.said[1]
    == "C1 can't be filled: its label says 5000 100000, but it was 5000 10000 in "
      + "job 1. If the label is right, scan it again."
  expect job.fills.map(fill => fill.cylinder.label.water_capacity) == [9000]
  expect job.page().remarks == "CHECK: C1 was 5000 10000 in job 1.\n"

  // The line is there while it's still filling, too.
  expect job.page(filling: job.fills[0].cylinder).remarks == job.page().remarks

  later = run_with_scans(["C1 5000 10000", "C1 5000 9000"])
  expect Pump.said[1].contains("5000 9000 in job 2")
  expect filled_ids(later) == ["C1"] and later.page().remarks == ""
}

test "a correction gets one CHECK line, though its cylinder is then refused" {
  _ = run_with_scans(["C1 5000 10000"])
  (check, flag) = ("CHECK: C1 was 5000 10000 in job 1.\n", "FLAGGED: C1 already holds R-22.\n")
  (first, again, remarks) = each<(Str, Str, Text)>(
    ("C1 6000 10000", "C1 6000 10000", check),
    ("C1 5000 9000", "C1 5000 9000 R-22", check + flag),
    ("C1 5000 9000 R-22", "C1 5000 9000 R-22", flag),  // This one is never asked for again.
  )
  job = run_with_scans([first, again, again])
  expect job.fills.is_empty() and job.page().remarks == remarks
}

test "a correction and its CHECK line are in the logbook while the cylinder is first weighed" {
  _ = run_with_scans(["C1 5000 10000"])
  for _ in 0..20 { Scale.weigh.answer_next(:no_weight) }
  (_, kept) = tasks.all(
    () => run_with_scans(["C1 5000 9000", "C1 5000 9000"]),
    () => {
      _ = tasks.sleep(1s)
      copy logbook.read("shop")[1]
    },
  )

  expect kept.rows.is_empty() and kept.corrections.map(one => one.water_capacity) == [9000]
  expect kept.remarks == "CHECK: C1 was 5000 10000 in job 1.\n"
}

test "a scan that wasn't asked for doesn't make a label believed" {
  sim.set_max_delay(0ms)
  _ = run_with_scans(["C1 5000 10000"])
  Pump.entries = [(:stage(:weighing), :scan("C1 5000 9000"))]
  expect filled_ids(run_with_scans(["C2 5000 10000", "C1 5000 9000"])) == ["C2"]
  expect Pump.entries.is_empty()
}

// There are few labels, so that they often come back.
data Numbers { has_other_tare: Bool, has_other_capacity: Bool }

fn Numbers.words(self) -> Text {
  "{if @has_other_tare { 5001 } else { 5000 }} {if @has_other_capacity { 1001 } else { 1000 }}"
}

// A label at a prompt. With nothing on the scale, it's refused even if it's believed.
data Scanned {
  is_first_cylinder: Bool,
  numbers: Numbers,
  is_scanned_twice: Bool,
  is_off_the_scale: Bool,
  during_fill: Numbers?,
}

fn Scanned.id(self) -> Text {
  if @is_first_cylinder { "C1" } else { "C2" }
}

// `known` has each cylinder's label at its latest fill, then each correction since, and their jobs.
// Returns the one that a label is shown against.
fn contradiction(known: Map<Text, List<(Text, Int)>>, id: Str, numbers: Str) -> (Text, Int)? {
  labels = try known.get(id)
  if labels[0].0 != numbers { labels[0] } else { labels.last_where(((was, _)) => was != numbers) }
}

test "over any run of jobs, labels are checked as a slow model says" (jobs: List<List<Scanned>>) {
  set_time_limit(120s)
  Pump.closing_ticks = 1
  var known = Map<Text, List<(Text, Int)>>()
  for at, drawn in jobs.first_items(4) {
    scans = drawn.first_items(5)
      .flat_map(scanned => List.filled(if scanned.is_scanned_twice { 2 } else { 1 }, scanned))
    var filled = List<Text>(), checks = "", expected: Ending = :done
    var previous = "", checked = List<(Text, Text)>()
    for scanned in scans {
      (id, numbers) = (scanned.id(), scanned.numbers.words())
      is_repeated = replace(edit previous, "{id} {numbers}") == "{id} {numbers}"

      // The scale will read 10 g more for each of its fills, and never the other cylinder's weight.
      start = 10 * filled.count(other => other == id) + if id == "C1" { 4850 } else { 5150 }
      gross = if scanned.is_off_the_scale { 0 } else { start }
      Pump.swaps.push(Swap { scan: "{id} {numbers}", gross, knocked_at: start + 10 })
      if contradiction(known, id, numbers) is some((was, number)) {
        if not is_repeated { continue }
        if not checked.has((id, numbers)) { checks.add("CHECK: {id} was {was} in job {number}.\n") }
        checked.push((id, numbers))
        known.get_or_insert(id, []).push((numbers, at + 1))
      }

      if scanned.is_off_the_scale { continue }
      filled.push(id)
      checked.retain(((other, _)) => other != id)
      known[id] = [(numbers, at + 1)]
      if scanned.during_fill is some(other) and other != scanned.numbers {
        opening = Pump.open_inlet.calls.size + filled.size
        Pump.entries = [(:opening(opening), :scan("{id} {other.words()}"))]
        checks.add("CHECK: {id} {other.words()} was scanned while {id} was filling.\n")
        known.get_or_insert(id, []).push((other.words(), at + 1))
        expected = :contradicted
        break
      }
    }

    (job, ending) = run_job()
    expect ending == expected and filled_ids(job) == filled and job.page().remarks == checks
  }
}

// Waits at the prompt with this number, from 0, while another job runs from start to finish.
data Overtaken { prompt: Int, swap: Swap, entries: List<Entry> }

Overtaken is Technician {
  forward say

  fn listen(edit self, wait: Duration) -> Technician.listen {
    if wait == forever {
      if @prompt == 0 {
        _ = run_elsewhere(@swap, @entries) catch _ { panic("the logbook is whole") }
      }

      @prompt -= 1
    }

    Technician.listen(wait)
  }
}

const correction: List<Entry> = [(:stage(:filling), :scan("C1 5000 9000"))]

test "a job heeds a correction in a job that started after it" {
  wrong = knocked("C1", 5000, 5010)
  fills_before = each(0, 1)
  Pump.swaps = List.filled(fills_before + 1, wrong)
  other = Overtaken { prompt: fills_before, swap: wrong, entries: correction }
  expect (with Technician = take other { run_job() }).0.fills.size == fills_before
  expect Pump.said.any(line => line.contains("says 5000 10000, but it was 5000 9000 in job 2."))
}

test "only a fill that comes after a correction ends it, whichever job started first" {
  wrong = knocked("C1", 5000, 5010)
  is_corrected_last = each(false, true)
  Pump.swaps = if is_corrected_last { [wrong] } else { [wrong, wrong] }
  Pump.entries = if is_corrected_last { correction } else { [] }
  other = Overtaken {
    prompt: 0,
    swap: wrong,
    entries: if is_corrected_last { [] } else { correction },
  }

  expect filled_ids((with Technician = take other { run_job() }).0) == ["C1"]
  expect run_elsewhere(wrong).0.fills.is_empty() == is_corrected_last
}
