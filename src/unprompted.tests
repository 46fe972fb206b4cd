// Whole jobs in which something is entered without being asked for, in the order of its stage.
import sim
import system { FakeDisk }
import ./alarm { Alarm }
import ./logbook
import ./pump { Pump }
import ./record { Flag }
import ./rig { Cue, Rig, Stage, Swap }
import ./scale { Scale }
import ./shop { empty, filled_ids, run_job }

with Scale, Pump, Alarm, Technician = Rig.new(), Fs, Disk, FileInfo, FileControl = FakeDisk.new()

test "a label that the scanner reads twice is filled" {
  Pump.swaps = [empty("C1")]
  Pump.entries = [(:stage(:starting), :scan("C1 5000 10000"))]
  expect filled_ids(run_job().0) == ["C1"]
}

test "a label that's corrected while the cylinder is first weighed isn't the one that's filled" {
  later = each("C2 5000 10000", "C1 5000 10000", "C1 5000 90000 R-22")
  Pump.swaps = [Swap { scan: "C1 5000 90000", gross: 5000 }, empty("C3")]
  Pump.entries = [(:stage(:starting), :scan(later))]
  expect filled_ids(run_job().0) == ["C3"]
  expect Pump.open_inlet.calls.size == 1
  expect Pump.said.has("C1 wasn't filled, since another label was scanned after it.")
}

test "another cylinder's flag doesn't keep the one that's scanned again from being filled" {
  Pump.swaps = [empty("C1")]
  Pump.entries = [
    (:stage(:starting), :scan("C2 5000 10000 R-22")),
    (:stage(:starting), :scan("C1 5000 10000")),
  ]
  (job, _) = run_job()
  expect filled_ids(job) == ["C1"] and job.flagged == [Flag { id: "C2", holds: "R-22" }]
}

test "a label that's scanned during the first weighing is flagged, whatever follows it" {
  next = each<Technician.listen?>(none, :done, :interrupted, :scan("C1 5000 10000"), :scan("hi"))
  Pump.swaps = [empty("C1"), empty("C1")]
  Pump.entries = [(:stage(:starting), :scan("C1 5000 10000 R-22"))]
  if next is some(heard) { Pump.entries.push((:stage(:starting), heard)) }
  expect run_job().0.flagged == [Flag { id: "C1", holds: "R-22" }]
  Pump.swaps = [empty("C1")]
  expect run_job().0.flagged == [Flag { id: "C1", holds: "R-22" }]
  expect Pump.open_inlet never called
}

test "stopping the job while a cylinder is first weighed keeps the inlet closed" {
  (heard, expected) =
    each<(Technician.listen, Ending)>((:done, :done), (:interrupted, :interrupted))
  Pump.swaps = [empty("C1")]
  Pump.entries = [(:stage(:starting), heard)]
  expect run_job().1 == expected
  expect Pump.open_inlet never called
}

test "a label that's waiting behind the end of the job is flagged" {
  Pump.swaps = [empty("C1")]
  Pump.entries = [
    (:stage(:starting), each(:done, :interrupted)),
    (:stage(:starting), each(:interrupted, :scan("hello"))),
    (:stage(:starting), :scan("C1 5000 10000 R-22")),
  ]
  expect run_job().0.flagged == [Flag { id: "C1", holds: "R-22" }]
  expect register.look_up("shop", "C1").flags == ["R-22"]
}

// Scans this just as a cylinder has been saved in the logbook.
data Latecomer { scan: Text, has_told: Bool = false }

Latecomer is Technician {
  forward say

  fn listen(edit self, wait: Duration) -> Technician.listen {
    kept = logbook.read("shop") catch _ { panic("the logbook is whole") }
    if @has_told or kept[0].rows.is_empty() { return Technician.listen(wait) }
    @has_told = true
    :scan(@scan)
  }
}

test "a cylinder that's corrected while it's being saved isn't filled, and is taken out again" {
  Pump.swaps = [empty("C1")]
  ending = (with Technician = (Latecomer { scan: "C1 5000 9000" }) { run_job() }).1
  expect ending == :done and Pump.open_inlet never called
  expect logbook.read("shop")[0].rows.is_empty()
}

test "a label that's scanned during a fill flags its own cylinder, and doesn't open the inlet" {
  Pump.swaps = [empty("C1"), empty("C3")]
  Pump.entries = [(:weight(6000), :scan("c2 5000 10000 r22"))]
  (job, ending) = run_job()
  expect ending == :contradicted and filled_ids(job) == ["C1"]
  expect job.text(Clock.now(), ending).ends_with("""
    CHECK: C2 5000 10000 r22 was scanned while C1 was filling.
    FLAGGED: C2 already holds R-22.
    FLAGGED: C2 already holds R-410A.

    """)
}

test "a label that's scanned after the valve has closed, but before the prompt, is only flagged" {
  sim.set_max_delay(0ms)
  Pump.swaps = [empty("C1")]
  Pump.entries = [(:stage(:weighing), :scan("C2 5000 90000 R-22"))]
  (job, ending) = run_job()
  expect ending == :done and filled_ids(job) == ["C1"] and Pump.entries.is_empty()
  expect job.fills[0].contradictions.is_empty()
    and job.flagged == [Flag { id: "C2", holds: "R-22" }]
  expect register.look_up("shop", "C2").flags == ["R-22"]
}

test "a label that's scanned during the last weighing of a job is flagged" {
  (heard, expected) =
    each<(Technician.listen, Ending)>((:done, :done), (:interrupted, :interrupted))
  Pump.swaps = [empty("C1")]
  Pump.entries = [(:weight(6000), heard), (:stage(:weighing), :scan("C1 5000 10000 R-22"))]
  (job, ending) = run_job()
  expect ending == expected and job.fills[0].contradictions.is_empty()
  expect job.flagged == [Flag { id: "C1", holds: "R-22" }]
  expect register.look_up("shop", "C1").flags == ["R-22"]
}

// What may be entered around a fill of C1 5000 1000.
table Entered    | line: Str           | contradicts: Bool | corrects: Bool {
  done           | "done"              | false             | false
  signal         | ""                  | false             | false
  noise          | "hello"             | false             | false
  same           | "C1 5000 1000"      | false             | false
  other_tare     | "C1 5001 1000"      | true              | true
  other_capacity | "C1 5000 900"       | true              | true
  other_contents | "C1 5000 1000 R-22" | true              | false
  other_id       | "C2 5000 900"       | true              | false
}

fn Entered.heard(self) -> Technician.listen {
  match self {
    :done => :done
    :signal => :interrupted
    else => :scan(@line)
  }
}

test "a contradicting label counts, whenever it comes and whatever comes with it" (
  drawn: List<(Stage, Entered)>,
  is_stuck: Bool,
) {
  set_time_limit(120s)
  entries = drawn
    .filter(((stage, _)) => stage is not :starting)
    .first_items(6)
    .sorted_by(((stage, _)) => Int(stage))
  (Pump.grams_per_tick, Pump.closing_ticks) = (5, if is_stuck { 1000 } else { 2 })
  Pump.swaps = [Swap { scan: "C1 5000 1000", gross: 5000 }]
  Pump.entries = entries.map(((stage, entered)) => (Cue.stage(stage), entered.heard()))
  (job, ending) = run_job()

  var counted = List<Entered>()
  for (stage, entered) in entries {
    is_open = is_stuck or stage is :filling | :closing
    if entered.corrects or (is_open and entered.contradicts) { counted.push_unique(entered) }
  }

  var remarks = counted.map(entered => "CHECK: {entered.line} was scanned while C1 was filling.\n")
  if entries.any(((_, entered)) => entered is :other_contents) {
    remarks.push("FLAGGED: C1 already holds R-22.\n")
  }

  expect job.page().remarks == remarks.join("") and Pump.entries.is_empty()
  expect job.page().corrections.is_empty() != counted.any(entered => entered.corrects)

  // Of `done` and a signal, the first is the one that ends the job.
  stop = entries.first_where(((_, entered)) => entered is :done | :signal)
  expect (ending is :done)
    == (counted.is_empty() and not is_stuck and stop is not some((_, :signal)))
}
