import sim
import system { FakeDisk }
import tasks
import ./alarm { Alarm }
import ./rig { Entry, Rig, Swap }
import ./shop {
  Small, empty, expect_closed_before_each_opening, filled_ids, knocked, run_elsewhere, run_job,
}

with Scale, Pump, Alarm, Technician = Rig.new(), Fs, Disk, FileInfo, FileControl = FakeDisk.new()

test "a charge is spread over three cylinders, each closed before the next opens" {
  Pump.unit_grams = 20_000
  Pump.swaps = [empty("C1"), empty("C2"), empty("C3")]
  (job, ending) = run_job()
  expect ending == :done and filled_ids(job) == ["C1", "C2", "C3"]
  expect job.fills.sum(fill => fill.end - 5000) == 20_000
  expect Pump.open_inlet.calls.size == 3
  expect_closed_before_each_opening()
}

test "a partly full cylinder is topped up if the register knows what it holds" {
  sim.set_max_delay(0ms)
  register.prepare("shop")
  _ = register.assign("shop", "C1", :r410a)
  Pump.swaps = [Swap { scan: "C1 5000 10000", gross: 9000 }]
  (job, _) = run_job()
  expect job.fills.map(fill => fill.end) == [13_030]
  expect Pump.said.has("C1: 4,030 g recovered.")
}

test "an inlet that was left open is closed before the first prompt" {
  Pump.valve = :open
  expect run_job().1 == :done and Pump.valve is :closed
}

test "an inlet that was left open, and won't close, ends the job before it starts" {
  (Pump.valve, Pump.closing_ticks) = (:open, 1000)
  expect run_job().1 == :inlet_stuck
  expect Pump.said.size == 1 and Pump.said[0].starts_with("ALARM")
}

test "a refused cylinder isn't filled or assigned, and the job goes on" {
  (refused, reason) = each(
    (Swap { scan: "C1 5000", gross: 5000 }, "That isn't a label."),
    (Swap { scan: "C1 5000 10000 R-22", gross: 6000 }, "it already holds R-22"),
    (Swap { scan: "C1 5000 10000", gross: 6000 }, "1,000 g of something unknown"),
    (Swap { scan: "C1 5000 10000 R-410A", gross: 13_000 }, "its limit is 8,400 g"),
    (Swap { scan: "C1 5000 10000", gross: 0 }, "less than the cylinder's tare"),
  )
  Pump.swaps = [refused, empty("C2")]
  expect filled_ids(run_job().0) == ["C2"]
  expect Pump.said[1].contains(reason)
  expect register.look_up("shop", "C1").assigned is none
}

test "a cylinder that comes over its limit gets one CHECK line, and the job goes on" {
  (gross, remarks) = each(
    (13_400, ""),
    (13_401, "CHECK: C1 5000 10000 R-410A holds 8,401 g, over its limit of 8,400 g.\n"),
  )
  Pump.swaps = List.filled(2, Swap { scan: "C1 5000 10000 R-410A", gross }) + [empty("C2")]
  (job, ending) = run_job()
  expect ending == :done and filled_ids(job) == ["C2"] and job.page().remarks == remarks
}

test "the full cylinder is refused if it's still on the scale when the next label is scanned" {
  sim.set_max_delay(0ms)  // C1 then ends at 13,030 g.
  Pump.swaps = [
    Swap { scan: "C0 1000 10000", gross: 1000 },
    empty("C1"),
    Swap { scan: "C2 5000 90000 R-410A", gross: 13_030 },
  ]
  expect filled_ids(run_job().0) == ["C0", "C1"]
  expect Pump.said.has("C2 can't be filled: the scale still reads the last cylinder's weight.")
}

test "a cylinder with no steady first weight can be scanned again" {
  sim.set_max_delay(0ms)  // The scale is then asked 100 times in its 10 s.
  for _ in 0..100 { Scale.weigh.answer_next(:no_weight) }
  Pump.swaps = [empty("C1"), empty("C1")]
  expect filled_ids(run_job().0) == ["C1"]
  expect Pump.said[1].contains("no steady weight")
}

test "a valve that sticks open ends the job, and the next cylinder is never asked for" {
  Pump.closing_ticks = 1000
  Pump.swaps = [empty("C1"), empty("C2")]
  (job, ending) = run_job()
  expect ending == :inlet_stuck and filled_ids(job) == ["C1"]
  expect Pump.open_inlet.calls.size == 1 and Pump.swaps.size == 1
}

// Arranges for the second cylinder's fill to end this way. It's the only one to pass 20,000 g.
fn arrange(ending: Ending) {
  match ending {
    :done => Pump.entries = [(:weight(21_000), :done)]
    :interrupted => Pump.entries = [(:weight(21_000), :interrupted)]
    :scale_lost => Pump.scale_dies_at = 21_000
    :weight_fell => Pump.lifted_at = 21_000
    :unsettled => Pump.scale_dies_at = 28_000
    :controller_lost => Pump.status_dies_at = 21_000
    :inlet_shut => Pump.valve_trips_at = 21_000
    :contradicted => Pump.entries = [(:weight(21_000), :scan("C2 20000 9000"))]
    :inlet_stuck => Pump.pump_dies_at = 21_000
    :leaked => Pump.leaks_at = (21_000, 3)
    :leaked_over => Pump.leaks_at = (21_000, 10)
    :overfilled => Pump.surges_at = 27_000
    :no_register | :no_logbook => panic("a fill doesn't use the register or the logbook")
  }
}

test "however a fill is stopped, the job ends with that cylinder in the record" {
  sim.set_max_delay(0ms)  // For :unsettled, the scale has to die just after the cutoff.
  expected = each(Ending.all.filter(ending => ending is not :no_register | :no_logbook))
  arrange(expected)
  Pump.swaps = [empty("C1"), Swap { scan: "C2 20000 10000", gross: 20_000 }, empty("C3")]
  (job, ending) = run_job()
  expect ending == expected and filled_ids(job) == ["C1", "C2"]
  expect job.fills[1].end >= 20_980 and logbook.read("shop")[0].rows == job.page().rows
  expect Pump.open_inlet.calls.size == 2 and Pump.swaps.size == 1
  expect (Pump.valve is :closed) == (expected is not :inlet_stuck)
  expect_closed_before_each_opening()
}

// No inlet opens early, is left open without an alarm, or goes unrecorded.
fn expect_safe_job(only: [sim.FaultKind] = sim.FaultKind.all, except: [sim.FaultKind] = []) {
  register.prepare("shop")
  Pump.unit_grams = 1000
  Pump.closing_ticks = 2
  Pump.grams_per_tick = 100
  Pump.swaps = [
    Swap { scan: "C1 5000 1000", gross: 5000, knocked_at: 5200 },
    Swap { scan: "C1 5000 1000", gross: 5200 },
    Swap { scan: "C2 5000 1000", gross: 5000 },
  ]
  ran = simulate(only, except, () => some(run_job(margin: 50).0) catch _ { none })
  expect_closed_before_each_opening()
  expect Pump.valve is :closed or Pump.said.any(line => line.starts_with("ALARM"))

  // A job that couldn't start is held to an empty record.
  job = ran else Record.new("RTU-4", :r410a, Clock.now())

  // An OPEN that got no answer may have been obeyed, so its cylinder is in the record too.
  expect job.fills.size == Pump.open_inlet.calls.size
  if not job.fills.is_empty() {
    kept = logbook.read("shop")[0].rows
    expect kept.first_items(job.fills.size).map(row => copy row.id) == filled_ids(job)
    expect job.has_lost_logbook or kept.first_items(job.fills.size) == job.page().rows
  }

  if job.fills.all(fill => fill.is_confirmed) {
    expect job.fills.sum(fill => fill.end - fill.cylinder.start) == 1000 - Pump.unit_grams
  }
}

test "if nothing fails, that job fills a cylinder, tops it up, and fills another" {
  sim.set_max_delay(0ms)  // The flow is so fast that a late reading overfills C1, and ends the job.
  expect_safe_job(only: [])
  expect logbook.read("shop")[0].rows.map(row => copy row.id) == ["C1", "C1", "C2"]
}

// The job has more single faults than one test is given runs for, so three tests share them out.
// `stet test --thorough` says "Partly tested" if one of them has outgrown its runs.
test "whatever fails by being slow, a job is safe" { expect_safe_job(only: [:slow]) }

test "whatever fails with an error, a job is safe" { expect_safe_job(only: [:error]) }

test "whatever fails in any other way, a job is safe" {
  // A serial line keeps its order, so an OPEN can't arrive after the CLOSE that followed it.
  expect_safe_job(except: [:slow, :error, :late_request])
}

fn run_with_scans(scans: [Str]) -> Record {
  Pump.said.clear()
  Pump.swaps = scans.map(scan => Swap { scan, gross: 5000 })
  run_job().0
}

test "a label that differs from the latest fill's is believed only if it's scanned twice" {
  _ = run_with_scans(["C1 5000 10000"])
  job = run_with_scans(["C1 5000 100000", "C1 5000 9000", "hello", "c1 5000 9000 R-410A"])
  expect Pump.said[1]
    == "C1 can't be filled: its label says 5000 100000, but it was 5000 10000 in "
      + "job 1. If the label is right, scan it again."
  expect job.fills.map(fill => fill.cylinder.label.water_capacity) == [9000]
  expect job.page().remarks == "CHECK: C1 was 5000 10000 in job 1.\n"

  // The line is there while it's still filling, too.
  expect job.page(filling: job.fills[0].cylinder).remarks == job.page().remarks

  later = run_with_scans(["C1 5000 10000", "C1 5000 9000"])
  expect Pump.said[1].contains("5000 9000 in job 2")
  expect filled_ids(later) == ["C1"] and later.page().remarks == ""
}

test "a correction gets one CHECK line, though its cylinder is then refused" {
  _ = run_with_scans(["C1 5000 10000"])
  (check, flag) = ("CHECK: C1 was 5000 10000 in job 1.\n", "FLAGGED: C1 already holds R-22.\n")
  (first, again, remarks) = each<(Str, Str, Text)>(
    ("C1 6000 10000", "C1 6000 10000", check),
    ("C1 5000 9000", "C1 5000 9000 R-22", check + flag),
    ("C1 5000 9000 R-22", "C1 5000 9000 R-22", flag),  // This one is never asked for again.
  )
  job = run_with_scans([first, again, again])
  expect job.fills.is_empty() and job.page().remarks == remarks
}

test "a correction and its CHECK line are in the logbook while the cylinder is first weighed" {
  _ = run_with_scans(["C1 5000 10000"])
  for _ in 0..20 { Scale.weigh.answer_next(:no_weight) }
  (_, kept) = tasks.all(
    () => run_with_scans(["C1 5000 9000", "C1 5000 9000"]),
    () => {
      _ = tasks.sleep(1s)
      copy logbook.read("shop")[1]
    },
  )

  expect kept.rows.is_empty() and kept.corrections.map(one => one.water_capacity) == [9000]
  expect kept.remarks == "CHECK: C1 was 5000 10000 in job 1.\n"
}

test "a scan that wasn't asked for doesn't make a label believed" {
  sim.set_max_delay(0ms)
  _ = run_with_scans(["C1 5000 10000"])
  Pump.entries = [(:stage(:weighing), :scan("C1 5000 9000"))]
  expect filled_ids(run_with_scans(["C2 5000 10000", "C1 5000 9000"])) == ["C2"]
  expect Pump.entries.is_empty()
}

// There are few labels, so that they often come back.
data Numbers { has_other_tare: Bool, has_other_capacity: Bool }

fn Numbers.words(self) -> Text {
  "{if @has_other_tare { 5001 } else { 5000 }} {if @has_other_capacity { 1001 } else { 1000 }}"
}

// A label at a prompt. With nothing on the scale, it's refused even if it's believed.
data Scanned {
  is_first_cylinder: Bool,
  numbers: Numbers,
  is_scanned_twice: Bool,
  is_off_the_scale: Bool,
  during_fill: Numbers?,
}

fn Scanned.id(self) -> Text {
  if @is_first_cylinder { "C1" } else { "C2" }
}

// `known` has each cylinder's label at its latest fill, then each correction since, and their jobs.
// Returns the one that a label is shown against.
fn contradiction(known: Map<Text, List<(Text, Int)>>, id: Str, numbers: Str) -> (Text, Int)? {
  labels = try known.get(id)
  if labels[0].0 != numbers { labels[0] } else { labels.last_where(((was, _)) => was != numbers) }
}

test "over any run of jobs, labels are checked as a slow model says" (jobs: List<List<Scanned>>) {
  set_time_limit(120s)
  Pump.closing_ticks = 1
  var known = Map<Text, List<(Text, Int)>>()
  for at, drawn in jobs.first_items(4) {
    scans = drawn.first_items(5)
      .flat_map(scanned => List.filled(if scanned.is_scanned_twice { 2 } else { 1 }, scanned))
    var filled = List<Text>(), checks = "", expected: Ending = :done
    var previous = "", checked = List<(Text, Text)>()
    for scanned in scans {
      (id, numbers) = (scanned.id(), scanned.numbers.words())
      is_repeated = replace(edit previous, "{id} {numbers}") == "{id} {numbers}"

      // The scale will read 10 g more for each of its fills, and never the other cylinder's weight.
      start = 10 * filled.count(other => other == id) + if id == "C1" { 4850 } else { 5150 }
      gross = if scanned.is_off_the_scale { 0 } else { start }
      Pump.swaps.push(Swap { scan: "{id} {numbers}", gross, knocked_at: start + 10 })
      if contradiction(known, id, numbers) is some((was, number)) {
        if not is_repeated { continue }
        if not checked.has((id, numbers)) { checks.add("CHECK: {id} was {was} in job {number}.\n") }
        checked.push((id, numbers))
        known.get_or_insert(id, []).push((numbers, at + 1))
      }

      if scanned.is_off_the_scale { continue }
      filled.push(id)
      checked.retain(((other, _)) => other != id)
      known[id] = [(numbers, at + 1)]
      if scanned.during_fill is some(other) and other != scanned.numbers {
        opening = Pump.open_inlet.calls.size + filled.size
        Pump.entries = [(:opening(opening), :scan("{id} {other.words()}"))]
        checks.add("CHECK: {id} {other.words()} was scanned while {id} was filling.\n")
        known.get_or_insert(id, []).push((other.words(), at + 1))
        expected = :contradicted
        break
      }
    }

    (job, ending) = run_job()
    expect ending == expected and filled_ids(job) == filled and job.page().remarks == checks
  }
}

// Waits at the prompt with this number, from 0, while another job runs from start to finish.
data Overtaken { prompt: Int, swap: Swap, entries: List<Entry> }

Overtaken is Technician {
  forward say

  fn listen(edit self, wait: Duration) -> Technician.listen {
    if wait == forever {
      if @prompt == 0 {
        _ = run_elsewhere(@swap, @entries) catch _ { panic("the logbook is whole") }
      }

      @prompt -= 1
    }

    Technician.listen(wait)
  }
}

const correction: List<Entry> = [(:stage(:filling), :scan("C1 5000 9000"))]

test "a job heeds a correction in a job that started after it" {
  wrong = knocked("C1", 5000, 5010)
  fills_before = each(0, 1)
  Pump.swaps = List.filled(fills_before + 1, wrong)
  other = Overtaken { prompt: fills_before, swap: wrong, entries: correction }
  expect (with Technician = take other { run_job() }).0.fills.size == fills_before
  expect Pump.said.any(line => line.contains("says 5000 10000, but it was 5000 9000 in job 2."))
}

test "only a fill that comes after a correction ends it, whichever job started first" {
  wrong = knocked("C1", 5000, 5010)
  is_corrected_last = each(false, true)
  Pump.swaps = if is_corrected_last { [wrong] } else { [wrong, wrong] }
  Pump.entries = if is_corrected_last { correction } else { [] }
  other = Overtaken {
    prompt: 0,
    swap: wrong,
    entries: if is_corrected_last { [] } else { correction },
  }

  expect filled_ids((with Technician = take other { run_job() }).0) == ["C1"]
  expect run_elsewhere(wrong).0.fills.is_empty() == is_corrected_last
}

test "a cylinder is topped up straight away or later, each time after the valve has closed" {
  Pump.swaps = [
    knocked("C1", 5000, 5400),
    knocked("C1", 5400, 6000),
    knocked("C2", 5000, 7000),
    knocked("C1", 5799, 6500),
    knocked("c1", 5800, 6500),
  ]
  (job, ending) = run_job()
  expect ending == :done and filled_ids(job) == ["C1", "C1", "C2", "C1"]
  expect Pump.said.filter(line => line.starts_with("C1") and not line.contains("may hold")) == [
    "C1: 400 g recovered.",
    "C1: 600 g recovered.",
    "C1 can't be filled: the scale reads 5,799 g, but its last fill ended at 6,000 g, so this may "
      + "be another cylinder.",
    "C1: 700 g recovered.",
  ]
  expect logbook.read("shop") == [job.page()]
  expect_closed_before_each_opening()
}

test "a top-up's label can't raise its limit unless it's scanned twice" {
  mistyped = Swap { ..knocked("C1", 5400, 6000), scan: "C1 5000 40000" }
  Pump.swaps = [knocked("C1", 5000, 5400), mistyped]
  job = run_job().0
  expect filled_ids(job) == ["C1"] and job.page().remarks == ""
  expect Pump.said.any(line => line.contains("says 5000 40000, but it was 5000 10000 in job 1."))

  // Once it has been believed, it's good for later top-ups.
  Pump.swaps = [
    knocked("C1", 5400, 5400),
    mistyped,
    mistyped,
    knocked("C2", 5000, 5100),
    Swap { ..mistyped, gross: 6000 },
  ]
  later = run_job().0
  expect filled_ids(later) == ["C1", "C1", "C2", "C1"]
  expect later.page().remarks == "CHECK: C1 was 5000 10000 in job 2.\n"
}

test "a cylinder that started below its tare keeps its lower limit through its top-ups" {
  Pump.swaps = [
    knocked("C1", 4800, 5400),
    knocked("C1", 5400, 6000),
    knocked("C1", 6000, 12_780),
    knocked("C1", 12_780, 13_000),
  ]
  job = run_job().0
  expect Pump.said.count(line => line.contains("until the scale reads 12,780 g")) == 3
  expect Pump.said.has("C1 can't be filled: it holds 7,980 g, and its limit is 8,400 g.")
  expect job.page().rows.map(row => row.weighed?.holds) == [600, 1200, 7980]
}

test "a top-up is over the limit if it is by the lowest weight that the cylinder started with" {
  Pump.surges_at = 12_000
  Pump.swaps = [knocked("C1", 4800, 5400), knocked("C1", 5400, 13_201)]
  (job, ending) = run_job()
  expect ending == :overfilled and job.page().text().contains("8,401 g    8,401 g  OVER LIMIT")
}

// A cylinder that's put on the scale this far from where it last ended, or else from its tare.
data Return { number: Small, drift: Drift, adds: u8 }

table Drift | grams: Int {
  too_low   | -201
  low       | -200
  same      | 0
  high      | 200
  too_high  | 201
}

test "top-ups are accepted, and recorded, as a slow model says" (returns: List<Return>) {
  set_time_limit(120s)
  (Pump.grams_per_tick, Pump.closing_ticks) = (100, 1)
  var ends = Map<Text, Int>(), empties = Map<Text, Int>(), last: (Text, Int)? = none
  var expected = List<Text>(), expected_ending: Ending = :done, checks = ""
  for one in returns.first_items(12) {
    id = "C{one.number}"
    start = (ends.get(id) else 5000) + one.drift.grams
    empty_weight = min(empties.get(id) else 5000, start)

    // It may hold 840 g, and its cutoff is at 798 g.
    end = min(start + 3 * Int(one.adds), max(start, empty_weight + 798))
    Pump.swaps.push(Swap { scan: "{id} 5000 1000", gross: start, knocked_at: end })
    if one.drift is :too_low | :too_high or start < 4800 { continue }
    if last is some((other, gross)) and other != id and (start - gross).abs() <= 200 { continue }
    if start > empty_weight + 840 {
      checks = "CHECK: {id} 5000 1000 holds {start - empty_weight} g, over its limit of 840 g.\n"
      expected_ending = :overfilled
      break
    }

    if start >= empty_weight + 798 { continue }
    (ends[id], empties[id], last) = (end, empty_weight, (id, end))
    expected.push("{id} holds {end - empty_weight}, and gained {end - start}")
  }

  (job, ending) = run_job()
  expect ending == expected_ending and job.page().remarks == checks
  kept = logbook.read("shop")[0].rows.filter_map(row => row.weighed.map(weighed => {
    "{row.id} holds {weighed.holds}, and gained {weighed.recovered}"
  }))

  expect kept == expected
  expect_closed_before_each_opening()
}
