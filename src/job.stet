// Runs a job: asks for a cylinder, fills it, and asks for the next, until the job ends.
part job_rules

import ./admission { Refusal }
import ./bookkeeping { has_each_flag, is_carried_forward, keeps_flags, saves_each_flag }
import ./cylinders { Cylinder, CylinderId, Label, Margin }
import ./filling { Devices, Ending, Fill }
import ./logbook
import ./pages { Page, grams }
import ./pump { Pump }
import ./record { Change, Record }
import ./refrigerants { Refrigerant }
import ./register
import ./scale { Scale }
import ./storage { Unusable }
import ./technician { Technician }
import ./unprompted { Stop, Verdict }

// `folder` has the cylinder register and the logbook.
pub data Setup { devices: Devices, folder: Path, margin: Margin }

// Fails if the job can't be given a page in the logbook. The caller still has to heed the labels
// that are waiting, and keep its last page.
pub fn run(setup: Setup, edit job: Record) -> Stop {
  // An inlet opens only once the valve has reported closed, and has done so since it last opened.
  // Nor is anyone asked to swap cylinders until then.
  claim before Pump.open_inlet(_) { has_reported_closed() }
  claim before Pump.open_inlet(_) { has_closed_since_opening() }
  claim before Technician.listen(wait) {
    if wait == forever { has_reported_closed() }
  }

  claim never uses Pump.open_inlet except [filling.fill]

  // A broken line is opened again by its path, so each request has to name the right device.
  claim before Pump.open_inlet(device) { identical(device, setup.devices.pump) }
  claim before Pump.close_inlet(device) { identical(device, setup.devices.pump) }
  claim before Pump.status(device) { identical(device, setup.devices.pump) }
  claim before Scale.weigh(device) { identical(device, setup.devices.scale) }

  // What's filled is the cylinder that was last scanned, at a prompt, from its last steady weight.
  claim before cylinders.parse_label(scan) { was_just_heard(scan) }
  claim before admit(_, _, label, _) { was_scanned_at_prompt(label) }
  claim before filling.fill(_, cylinder, _) { was_last_admitted(cylinder) }
  claim before filling.fill(_, cylinder, _) { was_last_scanned(cylinder) }
  claim before filling.fill(_, cylinder, _) { was_last_weighed(cylinder) }

  // It's below its limit, and has the job's margin.
  claim before filling.fill(_, cylinder, _) { is_below_limit(cylinder) }
  claim before filling.fill(_, _, margin) { margin == setup.margin }

  // Its label is compared with the logbook. One that has changed was refused for that, and was then
  // scanned again and put in the record.
  claim before filling.fill(_, cylinder, _) {
    last admission.change_in(_, _, label) returned found
      and label == cylinder.label
      and if found is some(change) {
        was_questioned(change) and last Record.correct(_, noted) returned _ and noted == change
      }
  }

  // Nothing that's known of it names another refrigerant.
  claim before filling.fill(_, cylinder, _) { is_assigned(setup, cylinder, (old job).refrigerant) }
  claim before filling.fill(_, cylinder, _) { names_no_other_refrigerant(cylinder) }
  claim before filling.fill(_, cylinder, _) { is_unflagged(cylinder) }
  claim before filling.fill(_, cylinder, _) { has_known_contents(cylinder) }

  // A top-up carries on from its cylinder's earlier fills.
  claim before filling.fill(_, cylinder, _) { starts_where_it_ended(cylinder) }
  claim before filling.fill(_, cylinder, _) { keeps_rating_unless_changed(cylinder) }
  claim before filling.fill(_, cylinder, _) { counts_from_lowest_start(cylinder) }

  // Each flag goes to the register. If one can't be saved, the job doesn't go on or end normally.
  claim saves_each_flag(setup.folder)
  claim before filling.fill(_, _, _) { register.flag never failed _ }
  claim if succeeds and result.ending is :done { register.flag never failed _ }

  // The job doesn't go on after an overfill or a doubtful weight, or end normally once a label has
  // counted against a fill.
  claim before filling.fill(_, _, _) { has_filled_safely() }
  claim not has_found_overfill() or (succeeds and result.ending == :overfilled)
  claim if succeeds and result.ending is :done { Record.note_contradiction never called }

  // Whatever stops a fill ends the job, and is the reason that's given.
  claim after filling.fill returned (_, some(_)) { Technician.listen never called }
  claim every filling.fill(_, _, _) returned outcome {
    outcome.1 is none or (succeeds and outcome.1 == result.ending)
  }

  // Each fill is added to the record once, in order and as it was weighed, and nothing else is.
  claim job.fills.size == fill_count(old job)
  claim job.fills[..(old job).fills.size] == (old job).fills
  claim has_each_fill(old job, job)

  // The logbook has each cylinder before its inlet opens, and just the fills so far at a prompt.
  claim before filling.fill(_, cylinder, _) { has_saved_after(fill_count(old job), cylinder) }
  claim before logbook.update(folder, page) { is_own_page(setup, folder, page) }
  claim before logbook.update(_, page) { shows_each_fill(old job, page) }
  claim before Technician.listen(wait) {
    if wait == forever { has_saved_only_fills(old job) }
  }

  // Once the logbook has failed, nothing more is filled, and the record says so.
  claim before filling.fill(_, _, _) { not has_logbook_failed() }
  claim not has_logbook_failed() or job.has_lost_logbook

  // The logbook isn't touched while the inlet may be open, unless the alarm has been raised.
  claim before logbook.start(_, _) { has_seen_to_inlet() }
  claim before logbook.update(_, _) { has_seen_to_inlet() }
  claim before logbook.read_with(_, _) { has_seen_to_inlet() }

  // An earlier run may have been killed with the inlet open, and that can't wait for the logbook.
  is_closed = pump.close_and_wait(setup.devices.pump)
  job.number = logbook.start(setup.folder, job.page()) catch e {
    if not is_closed { Technician.say("{Ending.inlet_stuck.explanation}.") }
    fail e
  }

  if not is_closed { return Stop { ending: :inlet_stuck } }

  var just_filled: Fill? = none
  var questioned: Change? = none
  loop {
    invariant has_reported_closed() and not has_found_overfill()
    invariant saves_each_flag(setup.folder) and register.flag never failed _
    invariant not has_logbook_failed() or job.has_lost_logbook
    invariant Record.note_contradiction never called
    invariant if questioned is some(change) { was_questioned(change) }
    invariant has_filled_safely()
    invariant job.refrigerant == (old job).refrigerant
    invariant job.fills.size == fill_count(old job)
    invariant has_each_fill(old job, job)
    invariant job.fills[..(old job).fills.size] == (old job).fills
    invariant has_each_flag(job)
    invariant has_lowest_starts(job.fills)

    // This saves any new flag, and takes out a cylinder that was saved but then not filled.
    if not job.has_lost_logbook { _ = bookkeeping.keep(setup.folder, edit job, job.page()) }
    if just_filled is some(fill) {
      match unprompted.before_prompt(setup.folder, edit job, fill) {
        :end(ending) => return Stop { ending, just_filled }
        :scan(_) => continue
        :quiet => just_filled = none
      }
    }

    if job.has_lost_logbook { return Stop { ending: :no_logbook } }
    cylinder = match ask_for_cylinder(setup, edit job, edit questioned) {
      :fill(ready) => ready
      :ask_again => continue
      :end(ending) => return Stop { ending }
    }

    // The rules speak of the job's calls, and the code goes by its record. These steps link them.
    spec calls_before = filling.fill.calls
    spec fills_before = job.fills
    proof finds_latest_fill(calls_before, (old job).fills.size, fills_before, cylinder.label.id)
    prove keeps_lowest_start(fills_before, cylinder)
    prove counts_from_lowest_start(cylinder)

    (fill, stop) = filling.fill(setup.devices, cylinder, setup.margin)
    record_fill(setup, edit job, fill)
    proof adds_fill(calls_before, filling.fill.calls, (old job).fills.size, fills_before, fill)
    prove has_lowest_starts(fills_before + [fill])

    (just_filled, questioned) = (fill, none)
    if stop is some(ending) { return Stop { ending, just_filled } }
  }
}

fn record_fill(setup: Setup, edit job: Record, fill: Fill) {
  claim job.fills == (old job).fills + [fill] and job.flagged == (old job).flagged

  job.add(fill)

  // The weight is saved before anything is printed, since a paused terminal would hold that up.
  _ = bookkeeping.keep(setup.folder, edit job, job.page())
  Technician.say(record.summary(fill))
}

// Prompts once, and gets the cylinder ready if it's to be filled. `questioned` is the change that
// the technician has been told to scan again. It stands until another label comes, or a fill.
fn ask_for_cylinder(setup: Setup, edit job: Record, edit questioned: Change?) -> Verdict {
  claim job.fills == (old job).fills and job.refrigerant == (old job).refrigerant
  claim saves_each_flag(setup.folder)
  claim keeps_flags(old job, job)
  claim Record.note_contradiction never called
  claim result is :end(:no_register) or register.flag never failed _
  claim if result is :fill(cylinder) {
    was_last_admitted(cylinder)
      and was_last_scanned(cylinder)
      and was_last_weighed(cylinder)
      and is_below_limit(cylinder)
      and is_assigned(setup, cylinder, job.refrigerant)
      and names_no_other_refrigerant(cylinder)
      and has_known_contents(cylinder)
      and keeps_lowest_start(job.fills, cylinder)
      and has_saved_after(job.fills.size, cylinder)
      and every kept in job.flagged { kept.id != cylinder.label.id }
  }

  claim if result is :fill(cylinder) and latest_of(job.fills, cylinder.label.id) is some(own) {
    -200 <= cylinder.start - own.end <= 200
      and (cylinder.label == Label { ..own.cylinder.label, contents: cylinder.label.contents }
        or last admission.change_in returned some(_))
  }

  Technician.say("Connect a cylinder on the scale and scan its label, or type done.")
  scan = match technician.hear(forever) {
    :scan(text) => text
    :quiet => return :ask_again
    :end(ending) => return :end(ending)
  }

  label = cylinders.parse_label(scan) else {
    Technician.say(
      "That isn't a label. Expected ID TARE CAPACITY in grams, as in C-17 12700 21600."
    )
    return :ask_again
  }

  // What the label names is flagged whatever the register says, and even if that can't be read.
  if not bookkeeping.flag_contents(setup.folder, edit job, label) { return :end(:no_register) }

  // A correction is saved at once, whatever then becomes of its cylinder.
  confirmed = confirmed_by(label, questioned)
  if confirmed is some(change) {
    job.correct(change)
    if not bookkeeping.keep(setup.folder, edit job, job.page()) { return :end(:no_logbook) }
  } else {
    questioned = none
  }

  cylinder = admit(setup, job, label, confirmed) catch e {
    return match e {
      Refusal(refusal) => {
        if refusal is :relabeled(change) { questioned = change }
        refuse(setup, edit job, label, refusal)
      }
      Unusable(problem) => :end(bookkeeping.give_up_on(edit job, problem))
    }
  }

  Technician.say(announcement(cylinder, setup.margin))
  prepare_fill(setup, edit job, scan, cylinder)
}

// The change that was questioned, if this label repeats it.
fn confirmed_by(label: Label, questioned: Change?) -> Change? {
  change = try questioned
  if change.correction.agrees_with(label) { change } else { none }
}

// Weighs a cylinder and assigns it the job's refrigerant, or fails with the reason not to.
// `confirmed` is the change that this scan has confirmed, if any.
fn admit(setup: Setup, job: Record, label: Label, confirmed: Change?) -> Cylinder {
  claim logbook.read_with never failed _ or fails Unusable { file: :logbook, .. }

  claim not has_found_overfill()
    or (job.latest_fill(label.id) is not none
      and fails Refusal.no_room(held, allowed)
      and held > allowed)

  claim if succeeds {
    last admission.change_in(_, _, checked) returned found
      and checked == label
      and (found is none or found == confirmed)
  }

  // A top-up's label is compared with that of its latest fill in this job.
  claim if succeeds and job.latest_fill(label.id) is some(fill) {
    label == Label { ..fill.cylinder.label, contents: label.contents }
      or last admission.change_in returned some(_)
  }

  registered = register.look_up(setup.folder, label.id)
  if admission.label_refusal(job, label, registered) is some(refusal) { fail refusal }

  // This job's own fills count too, or a mistyped label could raise a top-up's limit.
  jobs = logbook.read_with(setup.folder, job.page())
  if admission.change_in(jobs, job.number, label) is some(change) and change != confirmed {
    fail Refusal.relabeled(change)
  }

  earlier_fills = admission.count_fills(jobs, label.id)
  start = scale.read_steady(setup.devices.scale) else fail Refusal.no_weight
  earlier_low = job.latest_fill(label.id).map(fill => fill.cylinder.lowest_start())
  cylinder = Cylinder { label, refrigerant: job.refrigerant, start, earlier_fills, earlier_low }
  if admission.weight_refusal(job, cylinder, not registered.is_blank(), setup.margin)
      is some(refusal) {
    fail refusal
  }

  // Another job may have taken or flagged the cylinder since it was looked up.
  entry = register.assign(setup.folder, label.id, job.refrigerant)
  if entry.other_contents(job.refrigerant) is some(name) { fail Refusal.holds_other(name) }
  cylinder
}

// Saves the cylinder in the logbook, unless it's no longer to be filled.
fn prepare_fill(setup: Setup, edit job: Record, scan: Str, cylinder: Cylinder) -> Verdict {
  claim is_carried_forward(old job, job)
  claim if result is :fill(ready) { ready == cylinder }

  id = cylinder.label.id
  verdict = unprompted.before_fill(setup.folder, edit job, scan, cylinder)
  if verdict is not :fill(_) { return verdict }
  if not bookkeeping.keep(setup.folder, edit job, job.page(filling: cylinder)) {
    return :end(:no_logbook)
  }

  // The save may have taken a while, so another job or the technician may have news by now.
  other = register.other_contents(setup.folder, id, job.refrigerant) catch e {
    return :end(bookkeeping.give_up_on(edit job, e))
  }

  if other is some(name) and not bookkeeping.flag(setup.folder, edit job, id, name) {
    return :end(:no_register)
  }

  unprompted.before_fill(setup.folder, edit job, scan, cylinder)
}

// Tells the technician why, and notes a flag or an overfill that the refusal shows.
fn refuse(setup: Setup, edit job: Record, label: Label, refusal: Refusal) -> Verdict {
  claim saves_each_flag(setup.folder)
  claim is_carried_forward(old job, job)
  claim result is :end(:no_register) or register.flag never failed _
  claim result is not :fill(_) | :end(:done)
  claim if refusal is :no_room(held, allowed) and held > allowed {
    (old job).latest_fill(label.id) is none or result is :end(:overfilled)
  }

  id = label.id
  if refusal is :holds_other(name) and not bookkeeping.flag(setup.folder, edit job, id, name) {
    return :end(:no_register)
  }

  Technician.say(refusal.message(id))
  if refusal is :no_room(held, allowed) and held > allowed {
    job.note_excess(label, held, allowed)
    if job.latest_fill(id) is not none { return :end(:overfilled) }
  }

  :ask_again
}

fn announcement(cylinder: Cylinder, margin: Margin) -> Text {
  "{cylinder.label.id} may hold {grams(cylinder.allowed())}. Filling until the scale reads "
    + "{grams(cylinder.cutoff(margin))}. Type done to end the job."
}
