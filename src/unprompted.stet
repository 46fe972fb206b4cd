// What a line does if it wasn't asked for. A label is never filled then, since nothing says that
// its cylinder is on the scale. But it flags that cylinder if it names another refrigerant, and it
// stops the job if it counts against a fill. There's a function for each stage of a job, in order.
import tasks
import ./admission { Refusal }
import ./bookkeeping { is_carried_forward, saves_each_flag }
import ./cylinders { Cylinder, Label }
import ./filling { Ending, Fill }
import ./record { Record }
import ./refrigerants
import ./register
import ./scale
import ./technician { Heard, Technician }

// After this much silence, no line is taken to be waiting. It lets one that's on its way arrive,
// and is too short for the technician to notice.
const quiet_time = 20ms

// This only reads the lines that have already come, since a later one came with the inlet closed.
const quiet_time_at_closing = 1ms

// An input that has failed interrupts at once every time, so this keeps a loop from spinning on it.
const pause_after_ending = 1ms

// Once the inlet has closed, another id is more likely to be the next cylinder's, so only a
// correction still counts.
fn counts_against(cylinder: Cylinder, label: Label, is_inlet_open: Bool) -> Bool {
  if is_inlet_open { cylinder.is_contradicted_by(label) } else { label.corrects(cylinder.label) }
}

pub type Verdict = fill(Cylinder) | ask_again | end(Ending)

// Decides whether a cylinder is still to be filled, given what has been entered since its scan.
pub fn before_fill(folder: Path, edit job: Record, scan: Str, cylinder: Cylinder) -> Verdict {
  claim saves_each_flag(folder)
  claim is_carried_forward(old job, job)
  claim result is :end(:no_register) or register.flag never failed _
  claim if result is :fill(ready) {
    ready == cylinder and every kept in job.flagged { kept.id != cylinder.label.id }
  }

  claim if result is :fill(_) {
    after Technician.listen(_) returned :scan(heard) {
      Technician.listen returned :scan(_) or heard == scan
    }
  }

  id = cylinder.label.id
  match catch_up(folder, edit job, just_filled: none) {
    :end(ending) => return :end(ending)
    :scan(latest) if latest != scan => {
      Technician.say("{id} wasn't filled, since another label was scanned after it.")
      return :ask_again
    }
    :scan(_) | :quiet => {}
  }

  kept = job.flagged.first_where(kept => kept.id == id) else return :fill(cylinder)
  Technician.say(Refusal.holds_other(kept.holds).message(id))
  :ask_again
}

// Whether every label that has been heard so far is this cylinder's, with its refrigerant or none.
pub spec fn has_one_label(cylinder: Cylinder) -> Bool {
  every Technician.listen(_) returned heard {
    if heard is :scan(text) and cylinders.parse_label(text) is some(label) {
      label == Label { ..cylinder.label, contents: label.contents }
        and if label.contents is some(name) { refrigerants.parse(name) == cylinder.refrigerant }
    }
  }
}

// Listens until the next weighing is due, and returns an ending if the inlet should close. Nothing
// may be saved during a fill, so `contradictions` are only flagged once the job has stopped.
pub fn during_fill(cylinder: Cylinder, edit contradictions: List<Label>) -> Ending? {
  claim if not has_one_label(cylinder) { result == :contradicted and not contradictions.is_empty() }

  match technician.hear(scale.poll_interval) {
    :quiet => none
    :end(ending) => ending
    :scan(text) => {
      collect(cylinder, try cylinders.parse_label(text), edit contradictions)
      if contradictions.is_empty() { none } else { :contradicted }
    }
  }
}

// Hears what was entered before the valve reported closed, since the inlet was still open then.
// Returns an ending if that asks for one.
pub fn once_closed(cylinder: Cylinder, edit contradictions: List<Label>) -> Ending? {
  claim if contradictions.is_empty() { (old contradictions).is_empty() and has_one_label(cylinder) }

  (labels, ending) = hear_waiting(quiet_time_at_closing)
  for at, label in labels {
    invariant if contradictions.is_empty() {
      (old contradictions).is_empty()
        and every earlier in labels[..at] { not cylinder.is_contradicted_by(earlier) }
    }

    collect(cylinder, label, edit contradictions)
  }

  ending
}

fn collect(cylinder: Cylinder, label: Label, edit contradictions: List<Label>) {
  if counts_against(cylinder, label, is_inlet_open: true) { contradictions.push_unique(label) }
}

// Right up to the next prompt, a label may still count against the cylinder that was just filled.
pub fn before_prompt(folder: Path, edit job: Record, just_filled: Fill) -> Heard {
  catch_up(folder, edit job, just_filled.cylinder)
}

// Why a job stopped. `just_filled` is its last fill, unless there has been a prompt since.
pub data Stop { ending: Ending, just_filled: Fill? = none }

// Once a job has stopped, heeds the labels that are still waiting to be read. Returns its ending,
// which is no longer `done` if one corrects the last fill, or has a flag that couldn't be saved.
pub fn before_record(folder: Path, edit job: Record, stop: Stop) -> Ending {
  claim job.fills == (old job).fills
  claim saves_each_flag(folder)
  claim (result is :done)
    == (stop.ending is :done
      and (if stop.just_filled is some(fill) { fill.contradictions.is_empty() })
      and Record.note_contradiction never called
      and register.flag never failed _)
  claim stop.ending is :done or result == stop.ending

  var contradictions = copy stop.just_filled?.contradictions else []
  _ = flag_labels(folder, edit job, contradictions)

  (labels, _) = hear_waiting(quiet_time)
  are_saved = flag_labels(folder, edit job, labels)
  if stop.just_filled?.cylinder is some(cylinder) {
    for label in labels {
      if not counts_against(cylinder, label, is_inlet_open: stop.ending is :inlet_stuck) {
        continue
      }

      job.note_contradiction(cylinder, label)
      contradictions.push_unique(label)
    }

    for label in contradictions {
      if label.id != cylinder.label.id { flag_if_mixed(folder, edit job, label) }
    }
  }

  if stop.ending is not :done { return stop.ending }
  if not contradictions.is_empty() { return :contradicted }
  if are_saved { :done } else { :no_register }
}

// A contradicting label with another id may be the true one. If that cylinder held something else,
// it now holds the job's refrigerant too.
fn flag_if_mixed(folder: Path, edit job: Record, label: Label) {
  registered = register.other_contents(folder, label.id, job.refrigerant) catch e {
    _ = bookkeeping.give_up_on(edit job, e)
    none
  }

  other = registered else label.other_contents(job.refrigerant) else return
  _ = bookkeeping.flag(folder, edit job, label.id, other)
  _ = bookkeeping.flag(folder, edit job, label.id, job.refrigerant.number)
}

// Returns false if any of their flags couldn't be saved.
fn flag_labels(folder: Path, edit job: Record, labels: [Label]) -> Bool {
  claim job.fills == (old job).fills
  claim if labels.is_empty() { register.flag never called }
  claim saves_each_flag(folder)

  var are_saved = true
  for label in labels {
    if not bookkeeping.flag_contents(folder, edit job, label) { are_saved = false }
  }

  are_saved
}

spec fn is_last_scan(heard: Heard) -> Bool {
  (heard is not :scan(_) or Technician.listen returned :scan(_))
    and after Technician.listen(_) returned :scan(text) {
      Technician.listen returned :scan(_) or (heard is :scan(latest) and latest == text)
    }
}

// Heeds each line in turn while the inlet is closed, until it's quiet or the job has to end. Of
// several scans, it returns the last.
fn catch_up(folder: Path, edit job: Record, just_filled: Cylinder?) -> Heard {
  claim result is :end(_) or is_last_scan(result)
  claim saves_each_flag(folder)
  claim is_carried_forward(old job, job)
  claim result is :end(:no_register) or register.flag never failed _
  claim (just_filled is not none and result is :end(:no_register | :contradicted))
    or Record.note_contradiction never called

  var heard: Heard = :quiet
  loop {
    text = match technician.hear(quiet_time) {
      :scan(line) => line
      :quiet => return heard
      :end(ending) => return :end(ending)
    }

    heard = :scan(text)
    label = cylinders.parse_label(text) else continue
    is_saved = bookkeeping.flag_contents(folder, edit job, label)
    if just_filled is some(cylinder) and counts_against(cylinder, label, is_inlet_open: false) {
      job.note_contradiction(cylinder, label)
      if is_saved { return :end(:contradicted) }
    }

    if not is_saved { return :end(:no_register) }
  }
}

// Hears all that has been entered, even behind `done` or a signal, until it's quiet for this long.
// Returns the labels, and the first ending that was asked for.
fn hear_waiting(wait: Duration) -> (List<Label>, Ending?) {
  claim before Technician.listen(limit) { limit == wait }
  claim result.1 is none | some(:done | :interrupted)
  claim every Technician.listen(_) returned heard {
    if heard is :scan(text) and cylinders.parse_label(text) is some(label) { result.0.has(label) }
  }

  // Endless input mustn't keep the cylinder from being weighed, or the record from being printed.
  deadline = Clock.monotonic() + scale.poll_interval
  var labels = List<Label>(), ending: Ending? = none
  while Clock.monotonic() < deadline {
    match technician.hear(wait) {
      :quiet => break
      :scan(text) => if cylinders.parse_label(text) is some(label) { labels.push_unique(label) }
      :end(asked_for) => {
        ending = ending else asked_for
        _ = tasks.sleep(pause_after_ending)
      }
    }
  }

  (labels, ending)
}
