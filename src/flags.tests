// Whole jobs that assign and flag cylinders, so that none takes two refrigerants.
import system { FakeDisk }
import tasks
import ./alarm { Alarm }
import ./logbook
import ./pump { Pump }
import ./record { Flag }
import ./refrigerants { Refrigerant }
import ./register
import ./rig { Rig, Swap }
import ./scale { Scale }
import ./shop {
  Small, empty, expect_closed_before_each_opening, filled_ids, run_elsewhere, run_job,
}
import ./technician { Technician }

with Scale, Pump, Alarm, Technician = Rig.new(), Fs, Disk, FileInfo, FileControl = FakeDisk.new()

test "a cylinder that an earlier job gave another refrigerant is flagged, even when it's empty" {
  Pump.swaps = [empty("C1")]
  _ = run_job(:r22)
  Pump.swaps = [empty("c1"), empty("C2")]
  (job, _) = run_job(:r410a)
  expect job.flagged == [Flag { id: "C1", holds: "R-22" }] and filled_ids(job) == ["C2"]
  expect register.look_up("shop", "C1").assigned == :r22
}

test "a flagged cylinder isn't filled when it's scanned again without its contents" {
  Pump.swaps = [Swap { scan: "C1 5000 10000 R-22", gross: 5000 }, empty("C1"), empty("C2")]
  (job, _) = run_job()
  expect filled_ids(job) == ["C2"] and job.flagged == [Flag { id: "C1", holds: "R-22" }]
}

test "a label's refrigerant is flagged as well as the one that the register has" {
  register.prepare("shop")
  _ = register.assign("shop", "C1", :r22)
  Pump.swaps = [Swap { scan: "C1 5000 10000 R-32", gross: 5000 }]
  expect run_job(:r410a).0.flagged.map(kept => copy kept.holds) == ["R-32", "R-22"]
  Pump.swaps = [empty("C1")]
  expect run_job(:r22).0.flagged == [Flag { id: "C1", holds: "R-32" }]
}

test "of jobs that scan one cylinder at once, one fills it and the others flag it" {
  register.prepare("shop")
  wanted: [Refrigerant] = [:r22, :r32, :r410a]
  swap = Swap { scan: "C1 5000 1000", gross: 5000 }
  jobs = simulate(only: [], () => tasks.map(wanted, refrigerant => {
    (job, ending) = run_elsewhere(swap, refrigerant: refrigerant, margin: 50)
    expect ending == :done
    job
  }))

  assigned = register.look_up("shop", "C1").assigned else panic("one job gets the cylinder")
  expect logbook.read("shop") == jobs.map(job => job.page()).sorted_by(page => page.number)
  for job in jobs {
    if job.refrigerant == assigned {
      expect filled_ids(job) == ["C1"] and job.flagged.is_empty()
    } else {
      expect job.fills.is_empty() and job.flagged == [Flag { id: "C1", holds: assigned.number }]
    }
  }
}

test "a cylinder that another job flags while it's first weighed isn't filled or assigned" {
  for _ in 0..10 { Scale.weigh.answer_next(:no_weight) }
  Pump.swaps = [empty("C1")]
  ((job, _), _) = tasks.all(
    () => run_job(),
    () => {
      _ = tasks.sleep(500ms)
      register.flag("shop", "C1", "R-22")
    },
  )

  expect Scale.weigh called and Pump.open_inlet never called
  expect job.flagged == [Flag { id: "C1", holds: "R-22" }]
  expect register.look_up("shop", "C1").assigned is none
}

// Another job flags C1 just after it has been assigned.
data Rival {}

Rival is Technician {
  forward say

  fn listen(self, wait: Duration) -> Technician.listen {
    if wait != forever {
      register.flag("shop", "C1", "R-22") catch _ { panic("no room") }
    }

    Technician.listen(wait)
  }
}

test "a cylinder that another job flags before it's saved in the logbook isn't filled" {
  Pump.swaps = [empty("C1")]
  (job, ending) = with Technician = (Rival {}) { run_job() }
  expect ending == :done and Pump.open_inlet never called
  expect job.flagged == [Flag { id: "C1", holds: "R-22" }] and logbook.read("shop") == [job.page()]
}

// The limits were worked out by hand, for each 10 kg of water capacity.
table Contents | refrigerant: Refrigerant | limit: Int {
  dense        | :r22                     | 9520
  light        | :r32                     | 7680
}

// A cylinder that's brought to a job. There are few ids, so that they often come back.
data Brought { number: Small, size: Small, quarters_full: Small, label_says: Contents? }
data Visit { contents: Contents, charge_steps: u8, cylinders: List<Brought> }

fn Brought.swap(self) -> Swap {
  water_capacity = 10_000 * (@size + 1)
  said = @label_says.map(contents => contents.refrigerant.number) else ""
  Swap {
    scan: "C{@number} 5000 {water_capacity} {said}",
    gross: 5000 + water_capacity * @quarters_full / 4,
  }
}

test "over any run of jobs, nothing is overfilled, mixed or lost" (visits: List<Visit>) {
  set_time_limit(120s)
  Pump.grams_per_tick = 40
  var given = Map<Text, Refrigerant>()
  for visit in visits.first_items(3) {
    charge = 200 * Int(visit.charge_steps)
    Pump.unit_grams = charge

    // Each is scanned twice, since an earlier job may have filled it with another capacity.
    Pump.swaps = visit.cylinders.first_items(5).flat_map(brought => List.filled(2, brought.swap()))
    (job, ending) = run_job(visit.contents.refrigerant)
    expect ending == :done and Pump.valve is :closed
    expect job.fills.sum(fill => fill.end - fill.cylinder.start) == charge - Pump.unit_grams
    for fill in job.fills {
      label = fill.cylinder.label
      expect fill.end - 5000 <= label.water_capacity / 10_000 * visit.contents.limit
      expect given.get_or_insert(label.id, job.refrigerant) == job.refrigerant
      expect label.contents is none or label.contents == job.refrigerant.number
    }
  }

  expect_closed_before_each_opening()
}

// A job for one cylinder. Its label may name its contents at the prompt, or in a second scan.
data Errand {
  contents: Contents,
  is_first_cylinder: Bool,
  is_part_full: Bool,
  label_says: Named?,
  says_it_late: Bool,
}

table Named | spelling: Str | number: Str {
  r22       | "r22"         | "R-22"
  r32       | "R-32"        | "R-32"
  unknown   | "R-448A"      | "R-448A"
}

test "a cylinder is filled only if all that any job has learned of it agrees" (
  errands: List<Errand>,
) {
  set_time_limit(120s)
  var learned = Map<Text, Set<Text>>()
  for errand in errands.first_items(6) {
    (id, gross) = (
      if errand.is_first_cylinder { "C1" } else { "C2" },
      if errand.is_part_full { 6000 } else { 5000 },
    )
    label = "{id} 5000 10000 {errand.label_says?.spelling else ""}"
    Pump.unit_grams = 100
    Pump.swaps = [Swap { scan: if errand.says_it_late { "{id} 5000 10000" } else { label }, gross }]
    Pump.entries = if errand.says_it_late { [(:weight(gross + 10), :scan(label))] } else { [] }
    (job, _) = run_job(errand.contents.refrigerant)

    own = job.refrigerant.number
    said = errand.label_says?.number
    edit held = learned.get_or_insert(id, Set())
    if not errand.says_it_late and said is some(name) and name != own { held.add(name) }
    is_mixed = held.any(name => name != own)
    is_known = not held.is_empty() or (said is not none and not errand.says_it_late)
    is_filled = not is_mixed and (is_known or not errand.is_part_full)
    expect job.fills.is_empty() != is_filled
    if is_filled {
      held.add(own)
      if said is some(name) { held.add(name) }
    }

    expect job.text(Clock.now(), :done).contains("FLAGGED: {id}") == held.any(name => name != own)
  }
}

// An R-32 job is filling C1, but the cylinder on the scale may really be C2.
test "no job fills a cylinder that may have been mixed under another's label" (
  assigned: Contents?,
  flagged: Named?,
  label_says: Named?,
  is_scanned_late: Bool,
  is_stuck: Bool,
  later: Contents,
) {
  set_time_limit(120s)
  register.prepare("shop")
  var held = Set<Text>()
  if assigned is some(contents) {
    _ = register.assign("shop", "C2", contents.refrigerant)
    held.add(contents.refrigerant.number)
  }

  if flagged is some(named) {
    register.flag("shop", "C2", named.number)
    held.add(named.number)
  }

  if label_says is some(named) and named is not :r32 { held.add(named.number) }
  scan = "C2 5000 1000 {label_says?.spelling else ""}"
  Pump.entries = [(:stage(if is_scanned_late { :weighing } else { :filling }), :scan(scan))]
  Pump.swaps = [Swap { scan: "C1 5000 1000", gross: 5000 }]
  if is_stuck { Pump.closing_ticks = 1000 }
  (job, _) = run_job(:r32)

  is_mixed = (is_stuck or not is_scanned_late) and held.any(name => name != "R-32")
  expect job.flagged.has(Flag { id: "C2", holds: "R-32" }) == is_mixed
  if is_mixed { held.add("R-32") }
  next = run_elsewhere(Swap { scan: "C2 5000 1000", gross: 5000 }, refrigerant: later.refrigerant).0
  expect next.fills.is_empty() == held.any(name => name != later.refrigerant.number)
}
