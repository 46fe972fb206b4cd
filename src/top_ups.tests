// Whole jobs that fill a cylinder more than once.
import system { FakeDisk }
import ./alarm { Alarm }
import ./filling { Ending }
import ./logbook
import ./pump { Pump }
import ./rig { Rig, Swap }
import ./scale { Scale }
import ./shop { Small, expect_closed_before_each_opening, filled_ids, knocked, run_job }
import ./technician { Technician }

with Scale, Pump, Alarm, Technician = Rig.new(), Fs, Disk, FileInfo, FileControl = FakeDisk.new()

test "a cylinder is topped up straight away or later, each time after the valve has closed" {
  Pump.swaps = [
    knocked("C1", 5000, 5400),
    knocked("C1", 5400, 6000),
    knocked("C2", 5000, 7000),
    knocked("C1", 5799, 6500),
    knocked("c1", 5800, 6500),
  ]
  (job, ending) = run_job()
  expect ending == :done and filled_ids(job) == ["C1", "C1", "C2", "C1"]
  expect Pump.said.filter(line => line.starts_with("C1") and not line.contains("may hold")) == [
    "C1: 400 g recovered.",
    "C1: 600 g recovered.",
    "C1 can't be filled: the scale reads 5,799 g, but its last fill ended at 6,000 g, so this may "
      + "be another cylinder.",
    "C1: 700 g recovered.",
  ]
  expect logbook.read("shop") == [job.page()]
  expect_closed_before_each_opening()
}

test "a top-up's label can't raise its limit unless it's scanned twice" {
  mistyped = Swap { ..knocked("C1", 5400, 6000), scan: "C1 5000 40000" }
  Pump.swaps = [knocked("C1", 5000, 5400), mistyped]
  job = run_job().0
  expect filled_ids(job) == ["C1"] and job.page().remarks == ""
  expect Pump.said.any(line => line.contains("says 5000 40000, but it was 5000 10000 in job 1."))

  // Once it has been believed, it's good for later top-ups.
  Pump.swaps = [
    knocked("C1", 5400, 5400),
    mistyped,
    mistyped,
    knocked("C2", 5000, 5100),
    Swap { ..mistyped, gross: 6000 },
  ]
  later = run_job().0
  expect filled_ids(later) == ["C1", "C1", "C2", "C1"]
  expect later.page().remarks == "CHECK: C1 was 5000 10000 in job 2.\n"
}

test "a cylinder that started below its tare keeps its lower limit through its top-ups" {
  Pump.swaps = [
    knocked("C1", 4800, 5400),
    knocked("C1", 5400, 6000),
    knocked("C1", 6000, 12_780),
    knocked("C1", 12_780, 13_000),
  ]
  job = run_job().0
  expect Pump.said.count(line => line.contains("until the scale reads 12,780 g")) == 3
  expect Pump.said.has("C1 can't be filled: it holds 7,980 g, and its limit is 8,400 g.")
  expect job.page().rows.map(row => row.weighed?.holds) == [600, 1200, 7980]
}

test "a top-up is over the limit if it is by the lowest weight that the cylinder started with" {
  Pump.surges_at = 12_000
  Pump.swaps = [knocked("C1", 4800, 5400), knocked("C1", 5400, 13_201)]
  (job, ending) = run_job()
  expect ending == :overfilled and job.page().text().contains("8,401 g    8,401 g  OVER LIMIT")
}

// A cylinder that's put on the scale this far from where it last ended, or else from its tare.
data Return { number: Small, drift: Drift, adds: u8 }

table Drift | grams: Int {
  too_low   | -201
  low       | -200
  same      | 0
  high      | 200
  too_high  | 201
}

test "top-ups are accepted, and recorded, as a slow model says" (returns: List<Return>) {
  set_time_limit(120s)
  (Pump.grams_per_tick, Pump.closing_ticks) = (100, 1)
  var ends = Map<Text, Int>(), empties = Map<Text, Int>(), last: (Text, Int)? = none
  var expected = List<Text>(), expected_ending: Ending = :done, checks = ""
  for one in returns.first_items(12) {
    id = "C{one.number}"
    start = (ends.get(id) else 5000) + one.drift.grams
    empty_weight = min(empties.get(id) else 5000, start)

    // It may hold 840 g, and its cutoff is at 798 g.
    end = min(start + 3 * Int(one.adds), max(start, empty_weight + 798))
    Pump.swaps.push(Swap { scan: "{id} 5000 1000", gross: start, knocked_at: end })
    if one.drift is :too_low | :too_high or start < 4800 { continue }
    if last is some((other, gross)) and other != id and (start - gross).abs() <= 200 { continue }
    if start > empty_weight + 840 {
      checks = "CHECK: {id} 5000 1000 holds {start - empty_weight} g, over its limit of 840 g.\n"
      expected_ending = :overfilled
      break
    }

    if start >= empty_weight + 798 { continue }
    (ends[id], empties[id], last) = (end, empty_weight, (id, end))
    expected.push("{id} holds {end - empty_weight}, and gained {end - start}")
  }

  (job, ending) = run_job()
  expect ending == expected_ending and job.page().remarks == checks
  kept = logbook.read("shop")[0].rows.filter_map(row => row.weighed.map(weighed => {
    "{row.id} holds {weighed.holds}, and gained {weighed.recovered}"
  }))

  expect kept == expected
  expect_closed_before_each_opening()
}
