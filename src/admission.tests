import ./filling { Fill }

// It may hold 8,400 g, and with a margin of 5% its cutoff is at 12,980 g.
fn label(id: Str = "C1", contents: Text? = none) -> Label {
  Label { id, tare: 5000, water_capacity: 10_000, contents }
}

fn new_job() -> Record { Record.new("RTU-4", :r410a, Moment.epoch()) }

fn job_after_c0(end: Grams) -> Record {
  var job = new_job()
  cylinder = Cylinder { label: label("C0"), refrigerant: :r410a, start: 5000 }
  job.add(Fill { cylinder, end, is_confirmed: true })
  job
}

fn judge_label(contents: Text?, registered: Refrigerant?) -> Refusal? {
  label_refusal(new_job(), label("C1", contents), Entry { assigned: registered })
}

test judge_label {
  none, none      => none
  "r410a", :r410a => none
  none, :r22      => some(:holds_other("R-22"))
  "R-410A", :r22  => some(:holds_other("R-22"))
  "r22", :r410a   => some(:holds_other("R-22"))
  "R-290", none   => some(:holds_other("R-290"))
}

test "a flag lasts for the job" {
  var job = new_job()
  job.flag("C1", "R-22")
  expect label_refusal(job, label("C1", "R-410A"), Entry {}) == :holds_other("R-22")
}

test "a cylinder isn't refused for having been filled in this job" {
  expect label_refusal(job_after_c0(9000), label("C0"), Entry { assigned: :r410a }) is none
}

// The cylinder before this one ended at 9,000 g.
fn judge_weight(start: Grams, contents: Text?, is_registered: Bool) -> Refusal? {
  cylinder = Cylinder { label: label("C1", contents), refrigerant: :r410a, start }
  weight_refusal(job_after_c0(9000), cylinder, is_registered, 5)
}

test judge_weight {
  0, none, false        => some(:too_light(0))
  4799, none, false     => some(:too_light(4799))
  4800, none, false     => none
  5200, none, false     => none
  5201, none, false     => some(:unknown_contents(201))
  5201, "R-410A", false => none
  5201, none, true      => none
  8799, none, true      => none
  8800, none, true      => some(:not_swapped)
  9200, none, true      => some(:not_swapped)
  9201, none, true      => none
  12_979, none, true    => none
  12_980, none, true    => some(:no_room(7980, 8400))
}

// C0 ended at 9,000 g, and then this cylinder was filled.
fn judge_top_up(start: Grams, last_id: Str, last_end: Grams) -> Refusal? {
  var job = job_after_c0(9000)
  cylinder = Cylinder { label: label(last_id), refrigerant: :r410a, start: 9000 }
  job.add(Fill { cylinder, end: last_end, is_confirmed: true })
  weight_refusal(job, Cylinder { label: label("C0"), refrigerant: :r410a, start }, true, 5)
}

test judge_top_up {
  0, "C1", 12_000      => some(:weight_changed(0, 9000))
  8799, "C1", 12_000   => some(:weight_changed(8799, 9000))
  8800, "C1", 12_000   => none
  9200, "C1", 12_000   => none
  9201, "C1", 12_000   => some(:weight_changed(9201, 9000))
  12_000, "C1", 12_000 => some(:weight_changed(12_000, 9000))
  9099, "C1", 9300     => none
  9100, "C1", 9300     => some(:not_swapped)
  9000, "C0", 12_000   => some(:weight_changed(9000, 12_000))
  12_000, "C0", 12_000 => none
  12_980, "C0", 12_980 => some(:no_room(7980, 8400))
}
