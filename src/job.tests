// Whole jobs: how they start, what they refuse, how they end, and what faults can't make them do.
// Others are in unprompted.tests, flags.tests, corrections.tests, top_ups.tests and
// bookkeeping.tests.
import sim
import system { FakeDisk }
import ./alarm { Alarm }
import ./rig { Rig, Swap }
import ./shop { empty, expect_closed_before_each_opening, filled_ids, run_job }

with Scale, Pump, Alarm, Technician = Rig.new(), Fs, Disk, FileInfo, FileControl = FakeDisk.new()

test "a charge is spread over three cylinders, each closed before the next opens" {
  Pump.unit_grams = 20_000
  Pump.swaps = [empty("C1"), empty("C2"), empty("C3")]
  (job, ending) = run_job()
  expect ending == :done and filled_ids(job) == ["C1", "C2", "C3"]
  expect job.fills.sum(fill => fill.end - 5000) == 20_000
  expect Pump.open_inlet.calls.size == 3
  expect_closed_before_each_opening()
}

test "a partly full cylinder is topped up if the register knows what it holds" {
  sim.set_max_delay(0ms)
  register.prepare("shop")
  _ = register.assign("shop", "C1", :r410a)
  Pump.swaps = [Swap { scan: "C1 5000 10000", gross: 9000 }]
  (job, _) = run_job()
  expect job.fills.map(fill => fill.end) == [13_030]
  expect Pump.said.has("C1: 4,030 g recovered.")
}

test "an inlet that was left open is closed before the first prompt" {
  Pump.valve = :open
  expect run_job().1 == :done and Pump.valve is :closed
}

test "an inlet that was left open, and won't close, ends the job before it starts" {
  (Pump.valve, Pump.closing_ticks) = (:open, 1000)
  expect run_job().1 == :inlet_stuck
  expect Pump.said.size == 1 and Pump.said[0].starts_with("ALARM")
}

test "a refused cylinder isn't filled or assigned, and the job goes on" {
  (refused, reason) = each(
    (Swap { scan: "C1 5000", gross: 5000 }, "That isn't a label."),
    (Swap { scan: "C1 5000 10000 R-22", gross: 6000 }, "it already holds R-22"),
    (Swap { scan: "C1 5000 10000", gross: 6000 }, "1,000 g of something unknown"),
    (Swap { scan: "C1 5000 10000 R-410A", gross: 13_000 }, "its limit is 8,400 g"),
    (Swap { scan: "C1 5000 10000", gross: 0 }, "less than the cylinder's tare"),
  )
  Pump.swaps = [refused, empty("C2")]
  expect filled_ids(run_job().0) == ["C2"]
  expect Pump.said[1].contains(reason)
  expect register.look_up("shop", "C1").assigned is none
}

test "a cylinder that comes over its limit gets one CHECK line, and the job goes on" {
  (gross, remarks) = each(
    (13_400, ""),
    (13_401, "CHECK: C1 5000 10000 R-410A holds 8,401 g, over its limit of 8,400 g.\n"),
  )
  Pump.swaps = List.filled(2, Swap { scan: "C1 5000 10000 R-410A", gross }) + [empty("C2")]
  (job, ending) = run_job()
  expect ending == :done and filled_ids(job) == ["C2"] and job.page().remarks == remarks
}

test "the full cylinder is refused if it's still on the scale when the next label is scanned" {
  sim.set_max_delay(0ms)  // C1 then ends at 13,030 g.
  Pump.swaps = [
    Swap { scan: "C0 1000 10000", gross: 1000 },
    empty("C1"),
    Swap { scan: "C2 5000 90000 R-410A", gross: 13_030 },
  ]
  expect filled_ids(run_job().0) == ["C0", "C1"]
  expect Pump.said.has("C2 can't be filled: the scale still reads the last cylinder's weight.")
}

test "a cylinder with no steady first weight can be scanned again" {
  sim.set_max_delay(0ms)  // The scale is then asked 100 times in its 10 s.
  for _ in 0..100 { Scale.weigh.answer_next(:no_weight) }
  Pump.swaps = [empty("C1"), empty("C1")]
  expect filled_ids(run_job().0) == ["C1"]
  expect Pump.said[1].contains("no steady weight")
}

test "a valve that sticks open ends the job, and the next cylinder is never asked for" {
  Pump.closing_ticks = 1000
  Pump.swaps = [empty("C1"), empty("C2")]
  (job, ending) = run_job()
  expect ending == :inlet_stuck and filled_ids(job) == ["C1"]
  expect Pump.open_inlet.calls.size == 1 and Pump.swaps.size == 1
}

// Arranges for the second cylinder's fill to end this way. It's the only one to pass 20,000 g.
fn arrange(ending: Ending) {
  match ending {
    :done => Pump.entries = [(:weight(21_000), :done)]
    :interrupted => Pump.entries = [(:weight(21_000), :interrupted)]
    :scale_lost => Pump.scale_dies_at = 21_000
    :weight_fell => Pump.lifted_at = 21_000
    :unsettled => Pump.scale_dies_at = 28_000
    :controller_lost => Pump.status_dies_at = 21_000
    :inlet_shut => Pump.valve_trips_at = 21_000
    :contradicted => Pump.entries = [(:weight(21_000), :scan("C2 20000 9000"))]
    :inlet_stuck => Pump.pump_dies_at = 21_000
    :leaked => Pump.leaks_at = (21_000, 3)
    :leaked_over => Pump.leaks_at = (21_000, 10)
    :overfilled => Pump.surges_at = 27_000
    :no_register | :no_logbook => panic("a fill doesn't use the register or the logbook")
  }
}

test "however a fill is stopped, the job ends with that cylinder in the record" {
  sim.set_max_delay(0ms)  // For :unsettled, the scale has to die just after the cutoff.
  expected = each(Ending.all.filter(ending => ending is not :no_register | :no_logbook))
  arrange(expected)
  Pump.swaps = [empty("C1"), Swap { scan: "C2 20000 10000", gross: 20_000 }, empty("C3")]
  (job, ending) = run_job()
  expect ending == expected and filled_ids(job) == ["C1", "C2"]
  expect job.fills[1].end >= 20_980 and logbook.read("shop")[0].rows == job.page().rows
  expect Pump.open_inlet.calls.size == 2 and Pump.swaps.size == 1
  expect (Pump.valve is :closed) == (expected is not :inlet_stuck)
  expect_closed_before_each_opening()
}

// No inlet opens early, is left open without an alarm, or goes unrecorded.
fn expect_safe_job(only: [sim.FaultKind] = sim.FaultKind.all, except: [sim.FaultKind] = []) {
  register.prepare("shop")
  Pump.unit_grams = 1000
  Pump.closing_ticks = 2
  Pump.grams_per_tick = 100
  Pump.swaps = [
    Swap { scan: "C1 5000 1000", gross: 5000, knocked_at: 5200 },
    Swap { scan: "C1 5000 1000", gross: 5200 },
    Swap { scan: "C2 5000 1000", gross: 5000 },
  ]
  ran = simulate(only, except, () => some(run_job(margin: 50).0) catch _ { none })
  expect_closed_before_each_opening()
  expect Pump.valve is :closed or Pump.said.any(line => line.starts_with("ALARM"))

  // A job that couldn't start is held to an empty record.
  job = ran else Record.new("RTU-4", :r410a, Clock.now())

  // An OPEN that got no answer may have been obeyed, so its cylinder is in the record too.
  expect job.fills.size == Pump.open_inlet.calls.size
  if not job.fills.is_empty() {
    kept = logbook.read("shop")[0].rows
    expect kept.first_items(job.fills.size).map(row => copy row.id) == filled_ids(job)
    expect job.has_lost_logbook or kept.first_items(job.fills.size) == job.page().rows
  }

  if job.fills.all(fill => fill.is_confirmed) {
    expect job.fills.sum(fill => fill.end - fill.cylinder.start) == 1000 - Pump.unit_grams
  }
}

test "if nothing fails, that job fills a cylinder, tops it up, and fills another" {
  sim.set_max_delay(0ms)  // The flow is so fast that a late reading overfills C1, and ends the job.
  expect_safe_job(only: [])
  expect logbook.read("shop")[0].rows.map(row => copy row.id) == ["C1", "C1", "C2"]
}

// The job has more single faults than one test is given runs for, so three tests share them out.
// `stet test --thorough` says "Partly tested" if one of them has outgrown its runs.
test "whatever fails by being slow, a job is safe" { expect_safe_job(only: [:slow]) }

test "whatever fails with an error, a job is safe" { expect_safe_job(only: [:error]) }

test "whatever fails in any other way, a job is safe" {
  // A serial line keeps its order, so an OPEN can't arrive after the CLOSE that followed it.
  expect_safe_job(except: [:slow, :error, :late_request])
}
