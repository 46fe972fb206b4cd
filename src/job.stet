// Runs a job: asks for a cylinder, fills it, and asks for the next, until the job ends.
import ./admission { Refusal }
import ./bookkeeping { is_carried_forward, saves_each_flag }
import ./cylinders { Cylinder, Label, Margin }
import ./filling { Devices, Ending, Fill }
import ./logbook
import ./pages { grams }
import ./pump { Pump }
import ./record { Change, Record }
import ./refrigerants
import ./register
import ./scale { Scale }
import ./technician { Technician }
import ./unprompted { Stop, Verdict }

// `register` is the folder that the cylinder register and the logbook are kept in.
pub data Setup { devices: Devices, register: Path, margin: Margin }

spec fn has_logbook_failed() -> Bool { logbook.update failed _ or logbook.read_with failed _ }

// Whether the valve has been told to close, and waited for, since the start and since it opened.
spec fn has_seen_to_inlet() -> Bool {
  pump.close_and_wait returned _
    and after Pump.open_inlet returned _ { pump.close_and_wait returned _ }
}

// Whether that call filled this cylinder, and no later one has.
spec fn is_latest_fill(at: Int, id: cylinders.CylinderId) -> Bool {
  is_fill_of(at, id)
    and every later in at + 1..filling.fill.calls.size { not is_fill_of(later, id) }
}

spec fn is_fill_of(at: Int, id: cylinders.CylinderId) -> Bool {
  filling.fill.calls.get(at)?.result is some((fill, _)) and fill.cylinder.label.id == id
}

spec fn was_asked_for(change: Change) -> Bool {
  any admit(_, _, _, _) failed Refusal.relabeled(refused) { refused == change }
}

// Whether a cylinder that the job has filled has been refused as full, and was over its limit.
spec fn has_found_overfill() -> Bool {
  any admission.weight_refusal(job, cylinder, _, _) returned some(:no_room(_, _)) {
    job.latest_fill(cylinder.label.id) is not none
      and cylinder.start - min(cylinder.label.tare, cylinder.lowest_start()) > cylinder.allowed()
  }
}

// Fails if the job can't be given a page in the logbook. Its last page is for the caller to keep.
pub fn run(setup: Setup, edit job: Record) -> Stop {
  // An inlet opens only once the valve has reported closed, and has done so since it last opened.
  claim before Pump.open_inlet(_) { last Pump.close_inlet returned :valve(:closed) }
  claim before Pump.open_inlet(_) {
    after Pump.open_inlet returned _ { pump.close_and_wait returned true }
  }

  claim never uses Pump.open_inlet except [filling.fill]

  // A broken line is opened again by its path, so each request has to name the right device.
  claim before Pump.open_inlet(device) { identical(device, setup.devices.pump) }
  claim before Pump.close_inlet(device) { identical(device, setup.devices.pump) }
  claim before Pump.status(device) { identical(device, setup.devices.pump) }
  claim before Scale.weigh(device) { identical(device, setup.devices.scale) }

  // Nobody is asked to swap cylinders until the valve has reported closed.
  claim before Technician.listen(wait) {
    if wait == forever { last Pump.close_inlet returned :valve(:closed) }
  }

  // Each fill has the margin that the job was given.
  claim before filling.fill(_, _, margin) { margin == setup.margin }

  // The inlet opens only for a cylinder that's below its limit.
  claim before filling.fill(_, cylinder, _) {
    cylinder.start - cylinder.label.tare < cylinder.allowed()
  }

  // A cylinder is filled only once the register has it down for the job's refrigerant, and has
  // no flag on it for another.
  claim before filling.fill(_, cylinder, _) {
    last register.assign(folder, id, _) returned entry
      and identical(folder, setup.register)
      and id == cylinder.label.id
      and entry.assigned == (old job).refrigerant
      and entry.assigned == cylinder.refrigerant
      and admission.is_only_for(entry, cylinder.refrigerant)
  }

  // Each flag goes to the register. If one can't be saved, the job doesn't go on or end normally.
  claim saves_each_flag(setup.register)
  claim before filling.fill(_, _, _) { register.flag never failed _ }
  claim if succeeds and result.ending is :done { register.flag never failed _ }

  // Nor does it end normally once a label has counted against a fill.
  claim if succeeds and result.ending is :done { Record.note_contradiction never called }

  // What's filled is the cylinder that was last scanned at a prompt, from its last steady weight.
  claim before filling.fill(_, cylinder, _) {
    last admit(_, _, admitted, _) returned _ and admitted == cylinder.label
  }

  claim before admit(_, _, label, _) {
    last Technician.listen(wait) returned :scan(heard)
      and wait == forever
      and cylinders.parse_label(heard) == label
  }

  claim before cylinders.parse_label(scan) {
    last Technician.listen(_) returned :scan(heard) and heard == scan
  }

  claim before filling.fill(_, cylinder, _) {
    last Scale.weigh returned :weight(reading)
      and reading.is_steady
      and reading.gross == cylinder.start
  }

  // It's also the last thing that was scanned, at a prompt or not.
  claim before filling.fill(_, cylinder, _) {
    after Technician.listen(_) returned :scan(heard) {
      Technician.listen returned :scan(_) or cylinders.parse_label(heard) == cylinder.label
    }
  }

  // Its label names no other refrigerant, and it isn't flagged.
  claim before filling.fill(_, cylinder, _) {
    if cylinder.label.contents is some(name) { refrigerants.parse(name) == cylinder.refrigerant }
  }

  claim before filling.fill(_, cylinder, _) {
    every Record.flag(_, id, _) returned _ { id != cylinder.label.id }
  }

  // A top-up starts within 200 g of where that cylinder's latest fill ended.
  claim before filling.fill(_, cylinder, _) {
    every at, call in filling.fill.calls {
      if call.result is some((fill, _)) and is_latest_fill(at, cylinder.label.id) {
        -200 <= cylinder.start - fill.end <= 200
      }
    }
  }

  // It has that fill's tare and capacity, or else its label was found to have changed.
  claim before filling.fill(_, cylinder, _) {
    every at, call in filling.fill.calls {
      if call.result is some((fill, _)) and is_latest_fill(at, cylinder.label.id) {
        cylinder.label == Label { ..fill.cylinder.label, contents: cylinder.label.contents }
          or last admission.change_in returned some(_)
      }
    }
  }

  // Its limit is counted from no more than any weight that the cylinder has started with.
  claim before filling.fill(_, cylinder, _) {
    every filling.fill(_, earlier, _) returned _ {
      earlier.label.id != cylinder.label.id or cylinder.lowest_start() <= earlier.start
    }
  }

  // It's empty, or else its label or the register said what it holds.
  claim before filling.fill(_, cylinder, _) {
    cylinder.start - cylinder.label.tare <= 200
      or cylinder.label.contents is not none
      or (last register.look_up(_, id) returned entry
        and id == cylinder.label.id
        and (entry.assigned is not none or entry.flags.size > 0))
  }

  // The job goes on only if every cylinder so far was weighed with its inlet closed, and was within
  // its limit.
  claim before filling.fill(_, _, _) {
    every filling.fill(_, _, _) returned earlier {
      earlier.0.is_confirmed and not filling.is_over_limit(earlier.0)
    }
  }

  // Nor does it go on once it has refused one of them as full, at a weight that's over its limit.
  claim not has_found_overfill() or (succeeds and result.ending == :overfilled)

  // Whatever stops a fill ends the job, and is the reason that's given.
  claim after filling.fill returned (_, some(_)) { Technician.listen never called }
  claim every filling.fill(_, _, _) returned outcome {
    outcome.1 is none or (succeeds and outcome.1 == result.ending)
  }

  // Each fill is added to the record once, in order and as it was weighed, and nothing else is.
  claim job.fills.size == (old job).fills.size + filling.fill.calls.size
  claim job.fills[..(old job).fills.size] == (old job).fills
  claim every at, call in filling.fill.calls {
    call.result is some((fill, _)) and job.fills[(old job).fills.size + at] == fill
  }

  // A cylinder is saved in the logbook, after the earlier ones, before its inlet opens.
  claim before filling.fill(_, cylinder, _) {
    last logbook.update(_, page) returned _
      and page.rows.size == (old job).fills.size + filling.fill.calls.size + 1
      and record.names(page.rows[page.rows.size - 1], cylinder)
  }

  // Every page that's saved is this job's, and has each fill so far with its final weight.
  claim before logbook.update(folder, page) {
    identical(folder, setup.register) and logbook.start returned page.number
  }

  claim before logbook.update(_, page) {
    every at, call in filling.fill.calls {
      call.result is some((fill, _))
        and page.rows.get((old job).fills.size + at) is some(row)
        and record.shows(row, fill)
    }
  }

  // At a prompt, the logbook has those fills and no others.
  claim before Technician.listen(wait) {
    if wait == forever {
      last logbook.update(_, page) returned _
        and page.rows.size == (old job).fills.size + filling.fill.calls.size
    }
  }

  // Once the logbook has failed, nothing more is filled, and the record says so.
  claim before filling.fill(_, _, _) { not has_logbook_failed() }
  claim not has_logbook_failed() or job.has_lost_logbook

  // The logbook isn't touched while the inlet may be open, unless the alarm has been raised.
  claim before logbook.start(_, _) { has_seen_to_inlet() }
  claim before logbook.update(_, _) { has_seen_to_inlet() }
  claim before logbook.read_with(_, _) { has_seen_to_inlet() }

  // A label is compared with the logbook. One that has changed was refused for that, and was then
  // scanned again and put in the record.
  claim before filling.fill(_, cylinder, _) {
    last admission.change_in(_, _, label) returned found
      and label == cylinder.label
      and if found is some(change) {
        was_asked_for(change) and last Record.correct(_, noted) returned _ and noted == change
      }
  }

  // An earlier run may have been killed with the inlet open, and that can't wait for the logbook.
  is_closed = pump.close_and_wait(setup.devices.pump)
  job.number = logbook.start(setup.register, job.page()) catch e {
    if not is_closed { Technician.say("{Ending.inlet_stuck.explanation}.") }
    fail e
  }

  if not is_closed { return Stop { ending: :inlet_stuck } }

  var just_filled: Fill? = none
  var questioned: Change? = none
  loop {
    invariant last Pump.close_inlet returned :valve(:closed)
    invariant saves_each_flag(setup.register)
    invariant register.flag never failed _
    invariant not has_logbook_failed() or job.has_lost_logbook
    invariant not has_found_overfill()
    invariant job.refrigerant == (old job).refrigerant
    invariant Record.note_contradiction never called
    invariant if questioned is some(change) { was_asked_for(change) }

    // The record has each fill and each flag so far.
    invariant job.fills.size == (old job).fills.size + filling.fill.calls.size
    invariant job.fills[..(old job).fills.size] == (old job).fills
    invariant every at, call in filling.fill.calls {
      call.result is some((fill, _)) and job.fills[(old job).fills.size + at] == fill
    }

    invariant every Record.flag(_, id, _) returned _ {
      any kept in job.flagged { kept.id == id }
    }

    invariant every filling.fill(_, earlier, _) returned _ {
      job.latest_fill(earlier.label.id) is some(fill)
        and fill.cylinder.lowest_start() <= earlier.start
    }

    // This saves any new flag, and takes out a cylinder that was saved but then not filled.
    if not job.has_lost_logbook { _ = bookkeeping.keep(setup.register, edit job, job.page()) }
    if just_filled is some(fill) {
      match unprompted.before_prompt(setup.register, edit job, fill) {
        :end(ending) => return Stop { ending, just_filled }
        :scan(_) => continue
        :quiet => just_filled = none
      }
    }

    if job.has_lost_logbook { return Stop { ending: :no_logbook } }
    cylinder = match ask_for_cylinder(setup, edit job, edit questioned) {
      :fill(ready) => ready
      :ask_again => continue
      :end(ending) => return Stop { ending }
    }

    (fill, stop) = filling.fill(setup.devices, cylinder, setup.margin)
    record_fill(setup, edit job, fill)
    (just_filled, questioned) = (fill, none)
    if stop is some(ending) { return Stop { ending, just_filled } }
  }
}

fn record_fill(setup: Setup, edit job: Record, fill: Fill) {
  claim job.fills == (old job).fills + [fill] and job.flagged == (old job).flagged
  claim every at in 0..(old job).fills.size { job.fills.get(at) == (old job).fills[at] }
  claim job.fills.get((old job).fills.size) == fill

  job.add(fill)

  // The weight is saved before anything is printed, since a paused terminal would hold that up.
  _ = bookkeeping.keep(setup.register, edit job, job.page())
  Technician.say(record.summary(fill))
}

// Prompts once, and gets the cylinder ready if it's to be filled. `questioned` is the change that
// the technician has been told to scan again. It stands until another label comes, or a fill.
fn ask_for_cylinder(setup: Setup, edit job: Record, edit questioned: Change?) -> Verdict {
  claim job.fills == (old job).fills and job.refrigerant == (old job).refrigerant
  claim saves_each_flag(setup.register)
  claim Record.note_contradiction never called
  claim result is :end(:no_register) or register.flag never failed _

  // A top-up carries on from its cylinder's latest fill.
  claim if result is :fill(cylinder) and job.latest_fill(cylinder.label.id) is some(own) {
    -200 <= cylinder.start - own.end <= 200
      and cylinder.lowest_start() <= own.cylinder.lowest_start()
      and (cylinder.label == Label { ..own.cylinder.label, contents: cylinder.label.contents }
        or last admission.change_in returned some(_))
  }

  Technician.say("Connect a cylinder on the scale and scan its label, or type done.")
  scan = match technician.hear(forever) {
    :scan(text) => text
    :quiet => return :ask_again
    :end(ending) => return :end(ending)
  }

  label = cylinders.parse_label(scan) else {
    Technician.say(
      "That isn't a label. Expected ID TARE CAPACITY in grams, as in C-17 12700 21600."
    )
    return :ask_again
  }

  // What the label names is flagged whatever the register says, and even if that can't be read.
  if not bookkeeping.flag_contents(setup.register, edit job, label) { return :end(:no_register) }

  // A correction is saved at once, whatever then becomes of its cylinder.
  confirmed = confirmed_by(label, questioned)
  if confirmed is some(change) {
    job.correct(change)
    if not bookkeeping.keep(setup.register, edit job, job.page()) { return :end(:no_logbook) }
  } else {
    questioned = none
  }

  cylinder = admit(setup, job, label, confirmed) catch e {
    return match e {
      Refusal(refusal) => {
        if refusal is :relabeled(change) { questioned = change }
        refuse(setup, edit job, label, refusal)
      }
      register.Unusable(problem) => :end(bookkeeping.lose_register(problem))
      logbook.Unusable(problem) => {
        bookkeeping.lose_logbook(edit job, problem)
        :end(:no_logbook)
      }
    }
  }

  Technician.say(announcement(cylinder, setup.margin))
  prepare_fill(setup, edit job, scan, cylinder)
}

// The change that was questioned, if this label repeats it.
fn confirmed_by(label: Label, questioned: Change?) -> Change? {
  change = try questioned
  if change.correction.agrees_with(label) { change } else { none }
}

// Weighs a cylinder and assigns it the job's refrigerant, or fails with the reason not to.
// `confirmed` is the change that this scan has confirmed, if any.
fn admit(setup: Setup, job: Record, label: Label, confirmed: Change?) -> Cylinder {
  claim logbook.read_with never failed _ or fails logbook.Unusable

  claim not has_found_overfill()
    or (job.latest_fill(label.id) is not none
      and fails Refusal.no_room(held, allowed)
      and held > allowed)

  claim if succeeds {
    last admission.change_in(_, _, checked) returned found
      and checked == label
      and (found is none or found == confirmed)
  }

  // A top-up's label is compared with that of its latest fill in this job.
  claim if succeeds and job.latest_fill(label.id) is some(fill) {
    label == Label { ..fill.cylinder.label, contents: label.contents }
      or last admission.change_in returned some(_)
  }

  registered = register.look_up(setup.register, label.id)
  if admission.label_refusal(job, label, registered) is some(refusal) { fail refusal }

  // This job's own fills count too, or a mistyped label could raise a top-up's limit.
  jobs = logbook.read_with(setup.register, job.page())
  if admission.change_in(jobs, job.number, label) is some(change) and change != confirmed {
    fail Refusal.relabeled(change)
  }

  earlier_fills = admission.count_fills(jobs, label.id)
  start = scale.read_steady(setup.devices.scale) else fail Refusal.no_weight
  earlier_low = job.latest_fill(label.id).map(fill => fill.cylinder.lowest_start())
  cylinder = Cylinder { label, refrigerant: job.refrigerant, start, earlier_fills, earlier_low }
  if admission.weight_refusal(job, cylinder, not registered.is_blank(), setup.margin)
      is some(refusal) {
    fail refusal
  }

  // Another job may have taken or flagged the cylinder since it was looked up.
  entry = register.assign(setup.register, label.id, job.refrigerant)
  if entry.other_contents(job.refrigerant) is some(name) { fail Refusal.holds_other(name) }
  cylinder
}

// Saves the cylinder in the logbook, unless it's no longer to be filled.
fn prepare_fill(setup: Setup, edit job: Record, scan: Str, cylinder: Cylinder) -> Verdict {
  claim is_carried_forward(old job, job)
  claim if result is :fill(ready) { ready == cylinder }

  id = cylinder.label.id
  verdict = unprompted.before_fill(setup.register, edit job, scan, cylinder)
  if verdict is not :fill(_) { return verdict }
  if not bookkeeping.keep(setup.register, edit job, job.page(filling: cylinder)) {
    return :end(:no_logbook)
  }

  // The save may have taken a while, so another job or the technician may have news by now.
  other = register.other_contents(setup.register, id, job.refrigerant) catch e {
    return :end(bookkeeping.lose_register(e))
  }

  if other is some(name) and not bookkeeping.flag(setup.register, edit job, id, name) {
    return :end(:no_register)
  }

  unprompted.before_fill(setup.register, edit job, scan, cylinder)
}

// Tells the technician why, and notes a flag or an overfill that the refusal shows.
fn refuse(setup: Setup, edit job: Record, label: Label, refusal: Refusal) -> Verdict {
  claim saves_each_flag(setup.register)
  claim is_carried_forward(old job, job)
  claim result is :end(:no_register) or register.flag never failed _
  claim result is not :fill(_) | :end(:done)
  claim if refusal is :no_room(held, allowed) and held > allowed {
    (old job).latest_fill(label.id) is none or result is :end(:overfilled)
  }

  id = label.id
  if refusal is :holds_other(name) and not bookkeeping.flag(setup.register, edit job, id, name) {
    return :end(:no_register)
  }

  Technician.say(refusal.message(id))
  if refusal is :no_room(held, allowed) and held > allowed {
    job.note_excess(label, held, allowed)
    if job.latest_fill(id) is not none { return :end(:overfilled) }
  }

  :ask_again
}

fn announcement(cylinder: Cylinder, margin: Margin) -> Text {
  "{cylinder.label.id} may hold {grams(cylinder.allowed())}. Filling until the scale reads "
    + "{grams(cylinder.cutoff(margin))}. Type done to end the job."
}
