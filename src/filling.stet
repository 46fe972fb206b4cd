// Fills one cylinder: opens the inlet, watches the scale, closes the inlet and weighs the result.
import tasks
import ./alarm { Alarm }
import ./cylinders { Cylinder, Grams, Label, Margin, Weights }
import ./pump { Pump }
import ./scale { Scale }
import ./serial_line
import ./technician { Technician }
import ./unprompted { has_one_label }

// The hose may still be draining for this long after the valve has reported closed.
const draining_time = 3s

// The serial devices.
pub data Devices { scale: Path, pump: Path }

// Why a job ended.
pub table Ending  | explanation: Str {
  done            | "finished by the technician"
  interrupted     | "interrupted"
  scale_lost      | "the scale stopped giving weights"
  weight_fell     | "the weight fell, as if the cylinder was lifted or propped, or the scale zeroed"
  unsettled       | "the scale gave no steady final weight"
  controller_lost | "the pump controller stopped answering"
  inlet_shut      | "the inlet was closed when it should have been open"
  contradicted    | "a different label was scanned during a fill"
  no_register     | "the cylinder register couldn't be used"
  no_logbook      | "the logbook couldn't be used"
  inlet_stuck     | "THE INLET DID NOT REPORT CLOSED, and may still be open"
  leaked          | "THE CYLINDER KEPT GAINING WEIGHT after the inlet reported closed"
  leaked_over     | "A CYLINDER IS OVER ITS LIMIT, and KEPT GAINING WEIGHT. Transfer the excess"
  overfilled      | "A CYLINDER IS OVER ITS LIMIT. Transfer the excess, and use a larger --margin"
}

// `end` is the final gross weight. It's confirmed if it was steady, with the inlet closed.
// Otherwise it's the last reading that could be trusted. `contradictions` are the labels that were
// scanned while the inlet was open, and that contradict the cylinder's.
pub data Fill {
  cylinder: Cylinder,
  end: Grams,
  is_confirmed: Bool,
  contradictions: List<Label> = [],
}

// Whether it holds too much, going by its label's tare or by the lowest weight that it started
// with.
pub spec fn is_over_limit(fill: Fill) -> Bool {
  limit = fill.cylinder.allowed()
  fill.end - fill.cylinder.label.tare > limit or fill.end - fill.cylinder.lowest_start() > limit
}

// Whether every weight so far has left the whole margin free.
spec fn has_had_room(cylinder: Cylinder, margin: Int) -> Bool {
  empty = min(cylinder.label.tare, cylinder.lowest_start())
  every Scale.weigh(_) returned answer {
    if answer is :weight(seen) {
      (seen.gross - empty) * 100 < cylinder.allowed() * (100 - margin)
    }
  }
}

// The weight that the scale gave at this attempt to read it, or 0 if it gave none.
spec fn gross_at(at: Int) -> Int {
  if scale.read.calls.get(at)?.result is some(some(reading)) { reading.gross } else { 0 }
}

// The weight that's reached by that reading, if it's steady, or else by it and the two before it.
spec fn reached_at(at: Int) -> Int {
  if scale.read.calls.get(at)?.result is some(some(reading)) and reading.is_steady {
    reading.gross
  } else {
    min(gross_at(at), min(gross_at(at - 1), gross_at(at - 2)))
  }
}

// Whether no weight that has been reached so far is above this.
spec fn has_stayed_within(limit: Int) -> Bool {
  every at in 0..scale.read.calls.size { reached_at(at) <= limit }
}

// Whether the last reading, if any, is at most 200 g below the start and every weight reached.
spec fn has_not_fallen(start: Int) -> Bool {
  latest = gross_at(scale.read.calls.size - 1)
  scale.read never called or (start <= latest + 200 and has_stayed_within(latest + 200))
}

spec fn was_weighed(gross: Int) -> Bool {
  any Scale.weigh(_) returned :weight(reading) { reading.gross == gross }
}

// Whether this is no less than the last weight that the scale gave.
spec fn covers_last_weight(gross: Int) -> Bool {
  after Scale.weigh(_) returned :weight(seen) {
    Scale.weigh returned :weight(_) or gross >= seen.gross
  }
}

// Call this with the inlet closed. Returns an ending too, unless the job can go on to the next
// cylinder.
pub fn fill(devices: Devices, cylinder: Cylinder, margin: Margin) -> (Fill, Ending?) {
  // The inlet is opened once, and the fill that's returned is this cylinder's.
  claim Pump.open_inlet.calls.size == 1
  claim result.0.cylinder == cylinder

  // Its final weight came from the scale. A confirmed one is the last, and was steady.
  claim result.0.end == cylinder.start or was_weighed(result.0.end)
  claim if result.0.is_confirmed {
    last Scale.weigh returned :weight(reading)
      and reading.is_steady
      and reading.gross == result.0.end
  }

  // It isn't confirmed after the scale has stalled, when its answers may be to older requests.
  claim if result.0.is_confirmed {
    after scale.read(_) returned none { pump.close_and_wait never called }
  }

  // Steady or not, it's no less than the last weight that the scale gave.
  claim covers_last_weight(result.0.end)

  // It's never over 200 g below a weight that was reached before the valve was told to close.
  // `watch` takes all those readings, and claims that `reached` covers them.
  claim result.0.end >= cylinder.start - 200
  claim every watch(_, _, _, seen, _) returned _ { result.0.end >= seen.reached - 200 }
  claim before Scale.weigh(_) { Pump.close_inlet called or watch never returned _ }

  // A confirmed one was taken after the valve had reported closed, so it counts all that flowed.
  claim if result.0.is_confirmed {
    last pump.close_and_wait returned true
      and after pump.close_and_wait returned _ { Scale.weigh called }
  }

  // Once a weight reaches the margin, nothing more is asked before the valve is told to close.
  claim before Scale.weigh(_) { Pump.close_inlet called or has_had_room(cylinder, margin) }
  claim before Pump.status(_) { has_had_room(cylinder, margin) }
  claim before Technician.listen(_) { Pump.close_inlet called or has_had_room(cylinder, margin) }

  // Nor is the inlet kept open on a scale that has lost weight, since that one reads too low.
  claim before scale.read(_) { Pump.close_inlet called or has_not_fallen(cylinder.start) }
  claim before Pump.status(_) { has_not_fallen(cylinder.start) }
  claim before Technician.listen(_) { Pump.close_inlet called or has_not_fallen(cylinder.start) }
  claim never uses Scale except [scale.read]

  // Nor after a label that contradicts the one being filled, and then the job doesn't end normally.
  claim before Scale.weigh(_) { Pump.close_inlet called or has_one_label(cylinder) }
  claim before Pump.status(_) { has_one_label(cylinder) }
  claim before Technician.listen(_) { Pump.close_inlet called or has_one_label(cylinder) }
  claim if result.1 is none or result.1 == :done {
    has_one_label(cylinder) and result.0.contradictions.is_empty()
  }

  // It makes no print that a paused terminal could stop the whole program in.
  claim never uses Technician.say
  claim never uses Log except [Alarm, serial_line.connect]
  claim never uses Stdout

  // Nor can the logbook, or any other file, hold up the valve or an alarm.
  claim never uses files except [Pump, Scale]

  // Until the valve is told to close, it listens for at most 200 ms after each new weight.
  claim before Technician.listen(wait) { wait <= 200ms }
  claim before Technician.listen(_) {
    Pump.close_inlet called
      or (last Scale.weigh returned :weight(_)
        and after Technician.listen returned _ { Scale.weigh called })
  }

  // However the fill ends, the valve is told to close.
  claim after Pump.open_inlet returned _ { pump.close_and_wait called }
  claim never panics  // A panic would leave the inlet open.

  // The job goes on only if it reported closed, and the cylinder is within its limit.
  claim if result.1 is none {
    after Pump.open_inlet returned _ { pump.close_and_wait returned true }
  }

  claim if result.1 is none { last Pump.close_inlet returned :valve(:closed) }
  claim if result.1 is none { result.0.is_confirmed and not is_over_limit(result.0) }

  // A job isn't finished normally with a weight that's unconfirmed.
  claim if result.1 == :done { result.0.is_confirmed }

  // An open inlet is reported ahead of anything else, and then an overfill.
  claim (result.1 == :inlet_stuck) == last pump.close_and_wait returned false
  claim if result.1 != :inlet_stuck {
    (result.1 is some(:overfilled | :leaked_over)) == is_over_limit(result.0)
  }

  // The alarm for a leak is raised at most once, and then the job ends and says why.
  claim raise_leak_alarm.calls.size <= 1
  claim (result.1 is some(:leaked | :leaked_over)) == raise_leak_alarm called

  // The answer doesn't matter. Even without one the valve may have opened, so it has to be watched.
  _ = Pump.open_inlet(devices.pump)
  var weights = Weights.new(cylinder.start), contradictions = List<Label>()
  stop = watch(devices, cylinder, cylinder.cutoff(margin), edit weights, edit contradictions)
  is_closed = pump.close_and_wait(devices.pump)
  late_stop = unprompted.once_closed(cylinder, edit contradictions)
  (doubt, has_leaked) = weigh_again(devices.scale, is_closed, edit weights)

  // However steady it is, a scale that has lost weight may still read low, and one that has stalled
  // may be answering an older request.
  is_confirmed = is_closed and doubt is none and stop is not some(:weight_fell | :scale_lost)
  is_overfilled = cylinder.is_overfilled(weights.latest)
  ending =
    worst_ending(is_closed, is_overfilled, has_leaked, not contradictions.is_empty(), doubt, stop)
  (Fill { cylinder, end: weights.latest, is_confirmed, contradictions }, ending else late_stop)
}

// Takes the final weight. Returns the reason to doubt it, if there is one, and whether the closed
// valve has leaked.
fn weigh_again(device: Path, is_closed: Bool, edit weights: Weights) -> (Ending?, Bool) {
  started = Clock.monotonic()
  deadline = started + scale.settling_time

  // A valve that never reported closed has had its own alarm.
  drained_at = if is_closed { some(started + draining_time) } else { none }
  doubt = settle(device, deadline, drained_at, edit weights)
  if doubt != :leaked { return (doubt, false) }

  // The alarm may have to wait for a paused terminal, and the scale is still read meanwhile.
  (tasks.all(() => settle(device, deadline, none, edit weights), raise_leak_alarm).0, true)
}

// Reads the scale until it's steady, and returns none if that weight can be believed. From
// `drained_at` on, a reading that shows a leak ends the wait.
fn settle(
  device: Path,
  deadline: MonotonicTime,
  drained_at: MonotonicTime?,
  edit weights: Weights,
) -> Ending? {
  claim covers_last_weight(weights.latest)
  claim Scale.weigh returned :weight(_) or weights.latest == (old weights).latest
  claim weights.latest == (old weights).latest or was_weighed(weights.latest)
  claim result is none
    or result is some(:unsettled | :weight_fell)
    or (result == :leaked and drained_at is not none)

  var doubt: Ending = :unsettled, first: Grams? = none
  while Clock.monotonic() < deadline {
    invariant Scale.weigh returned :weight(_) or weights.latest == (old weights).latest
    invariant weights.reached >= (old weights).reached

    if scale.read(device) is some(reading) {
      has_fallen = not weights.add(reading.gross, reading.is_steady)
      doubt = if has_fallen { :weight_fell } else { :unsettled }
      if reading.is_steady {
        return if has_fallen { doubt } else { none }
      }

      baseline = first else reading.gross
      first = baseline
      is_drained = drained_at is some(time) and Clock.monotonic() >= time
      if is_drained and reading.gross > baseline + cylinders.tolerance { return :leaked }
    }

    _ = tasks.sleep(scale.poll_interval)
  }

  doubt
}

fn raise_leak_alarm() {
  _ = Alarm.show(
    "ALARM: the cylinder is still gaining weight. Stop the pump and shut the cylinder's valve."
  )
}

table worst_ending(
  is_closed: Bool,
  is_overfilled: Bool,
  has_leaked: Bool,
  is_contradicted: Bool,
  doubt: Ending?,
  stop: Ending?,
) -> Ending? {
  false | _    | _    | _    | _       | _                   => :inlet_stuck
  _     | true | true | _    | _       | _                   => :leaked_over
  _     | true | _    | _    | _       | _                   => :overfilled
  _     | _    | true | _    | _       | _                   => :leaked
  _     | _    | _    | true | _       | none or some(:done) => :contradicted
  _     | _    | _    | _    | some(_) | none or some(:done) => doubt
  _     | _    | _    | _    | _       | _                   => stop
}

// Returns as soon as the inlet should close. Returns none if it's left to the final weight whether
// the job goes on, as it is after a reading at the cutoff, or a fall that may only be a knock.
fn watch(
  devices: Devices,
  cylinder: Cylinder,
  cutoff: Int,
  edit weights: Weights,
  edit contradictions: List<Label>,
) -> Ending? {
  claim covers_last_weight(weights.latest)
  claim if contradictions.is_empty() { has_one_label(cylinder) }
  claim weights.latest == (old weights).latest or was_weighed(weights.latest)
  claim has_stayed_within(weights.reached)
  claim (result == :scale_lost) == scale.read returned none

  // It waits for something else only while the latest weight is below the cutoff.
  claim before pump.read_valve(_) { last scale.read returned some(seen) and seen.gross < cutoff }
  claim before Technician.listen(_) { last scale.read returned some(seen) and seen.gross < cutoff }
  claim before Technician.listen(wait) { wait == scale.poll_interval }

  loop {
    invariant weights.reached >= (old weights).reached and has_stayed_within(weights.reached)
    invariant weights.last_two.0 >= gross_at(scale.read.calls.size - 2)
    invariant weights.last_two.1 >= gross_at(scale.read.calls.size - 1)

    reading = scale.read(devices.scale) else return :scale_lost
    if not weights.add(reading.gross, reading.is_steady) {
      return if reading.is_steady { :weight_fell } else { none }
    }

    if reading.gross >= cutoff { return none }

    // A dead controller is better found now than when the cylinder is nearly full.
    valve = pump.read_valve(devices.pump) else return :controller_lost
    if valve is :closed { return :inlet_shut }

    if unprompted.during_fill(cylinder, edit contradictions) is some(ending) { return ending }
  }
}
