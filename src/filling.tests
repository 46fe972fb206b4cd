import sim
import ./alarm { Alarm }
import ./cylinders { Label }
import ./rig { Cue, PausedScreen, Rig, Unhurried }
import ./scale { Reading, Scale }

with Scale, Pump, Alarm, Technician = Rig.new()

// Fills a cylinder that may hold 8,400 g. Its tare is 5,000 g, so the cutoff is at 12,980 g.
fn fill_one() -> (Fill, Ending?) {
  sim.set_max_delay(0ms)  // The tests count the grams that flow in an exact time.
  Scale.gross = 5000
  label = Label { id: "C1", tare: 5000, water_capacity: 10_000 }
  with Technician = (Unhurried {}) {
    fill(
      Devices { scale: "scale", pump: "pump" },
      Cylinder { label, refrigerant: :r410a, start: 5000 },
      5,
    )
  }
}

test "the inlet closes at the cutoff, and what flows while it closes is counted" {
  (filled, ending) = fill_one()
  expect ending is none and Pump.valve is :closed
  expect filled.is_confirmed and filled.end == 12_980 + 5 * 10
}

test "the technician can stop a fill" {
  (heard, expected) =
    each<(Technician.listen, Ending)>((:done, :done), (:interrupted, :interrupted))
  Pump.entries = [(:weight(6000), heard)]
  (filled, ending) = fill_one()
  expect ending == expected and Pump.valve is :closed
  expect filled.is_confirmed and filled.end == 6050
}

test "a label that contradicts the cylinder's closes the inlet, and it's weighed as usual" {
  scan = each(
    "C2 5000 10000",
    "C1 5001 10000",
    "C1 5000 10001",
    "C1 5000 10000 R-22",
    "C1 5000 10000 R-448A",
  )
  Pump.entries = [(:weight(6000), :scan(scan))]
  (filled, ending) = fill_one()
  expect ending == :contradicted and Pump.valve is :closed
  expect filled.is_confirmed and filled.end == 6050
  expect filled.contradictions.size == 1 and filled.contradictions[0] == cylinders.parse_label(scan)
}

test "any other scan is ignored" {
  scan = each("c1 5000 10000", "C1 05000 10000 r410a", "C2 5000", "hello")
  Pump.entries = [(each<Cue>(:weight(6000), :stage(:closing)), :scan(scan))]
  (filled, ending) = fill_one()
  expect ending is none and filled.end == 13_030 and filled.contradictions.is_empty()
}

test "labels that are scanned while the valve is closing count too, once each" {
  scans = ["hello", "C1 5000 9000", "C1 5000 9000", "C2 5000 9000 R-22"]
  Pump.entries = scans.map(scan => (Cue.stage(:closing), Technician.listen.scan(scan)))
  if each(false, true) { Pump.entries.push((:stage(:closing), :done)) }
  (filled, ending) = fill_one()
  expect ending == :contradicted and filled.is_confirmed and filled.end == 13_030
  expect filled.contradictions.map(label => copy label.id) == ["C1", "C2"]
}

test "the technician can end the job while the valve is closing" {
  (heard, expected) =
    each<(Technician.listen, Ending)>((:done, :done), (:interrupted, :interrupted))
  Pump.entries = [(:stage(:closing), heard)]
  expect fill_one().1 == expected
}

test "without a weight to trust, the inlet closes and the last good reading is kept" {
  expected = each<Ending>(:scale_lost, :weight_fell)
  if expected is :scale_lost { Scale.scale_dies_at = 6000 } else { Scale.lifted_at = 6000 }
  (filled, ending) = fill_one()
  expect ending == expected and Pump.valve is :closed
  expect not filled.is_confirmed and filled.end == 5980
}

test "a cylinder that comes to rest on something halfway through isn't filled past its limit" {
  Scale.propped_at = (10_000, 3000)
  (filled, ending) = fill_one()
  expect ending == :weight_fell and Pump.valve is :closed and Pump.gross == 10_050
  expect not filled.is_confirmed and filled.end == 9980
}

test "a weight from a scale that had stalled isn't confirmed, as it may be an old answer" {
  for _ in 0..2 { Scale.weigh.answer_next(:timed_out) }
  Scale.weigh.answer_next(:weight(Reading { gross: 5000, is_steady: true }))
  (filled, ending) = fill_one()
  expect ending == :scale_lost and Pump.gross > 5000
  expect not filled.is_confirmed
}

test "a final weight that's well below an earlier one isn't believed" {
  Scale.propped_at = (13_000, 3000)
  (filled, ending) = fill_one()
  expect ending == :weight_fell and not filled.is_confirmed and filled.end == 12_980
}

test "a scale that dies as the valve closes leaves the weight unconfirmed" {
  Scale.scale_dies_at = 13_000
  (filled, ending) = fill_one()
  expect ending == :unsettled and not filled.is_confirmed and filled.end == 12_980
}

test "a dead controller raises the alarm long before the cylinder is full" {
  Pump.pump_dies_at = 6000
  (filled, ending) = fill_one()
  expect ending == :inlet_stuck and not filled.is_confirmed
  expect Pump.said[0].starts_with("ALARM") and Pump.gross < 12_980
}

test "what flows past a stuck valve is recorded, though the scale never settles" {
  Pump.closing_ticks = 1000
  (filled, ending) = fill_one()
  expect ending == :inlet_stuck and not filled.is_confirmed
  expect Alarm.show.calls.size == 1
  expect filled.end == 16_960 and filled.cylinder.is_overfilled(filled.end)
}

test "a valve that reports closed but leaks past the limit is reported as both" {
  Pump.close_inlet.answer_next(:valve(:closed))
  (filled, ending) = fill_one()
  expect ending == :leaked_over and not filled.is_confirmed and filled.end == 13_960
  expect Alarm.show.calls.size == 1
}

test "a leak is still weighed while its alarm waits to be shown" {
  Pump.leaks_at = (6000, 3)
  (filled, ending) = with Alarm = (PausedScreen {}) { fill_one() }
  expect ending == :leaked and filled.end == 13_030 + 98 * 3 and Pump.said.size == 1
}

test "a controller that falls silent for a moment ends the job with the inlet closed" {
  for _ in 0..2 { Pump.status.answer_next(:timed_out) }
  expect fill_one().1 == :controller_lost and Pump.valve is :closed
}

test "an inlet that didn't open ends the job" {
  Pump.open_inlet.answer_next(:timed_out)
  expect fill_one().1 == :inlet_shut
}

test "a valve that's still opening is watched like an open one" {
  Pump.open_inlet.answer_next(:valve(:moving))
  Pump.valve = :open
  for _ in 0..5 { Pump.status.answer_next(:valve(:moving)) }
  expect fill_one().1 is none and Pump.valve is :closed
}

test "a flow that outruns the margin is reported as an overfill" {
  Pump.grams_per_tick = 200
  (filled, ending) = fill_one()
  expect ending == :overfilled and filled.end == 14_000
}

// A controller may rely on this, to close the inlet by itself if the logger dies.
test "with the slowest devices, the controller is still asked something every two seconds" {
  Pump.answer_ms = 499
  Scale.garbles_every_other_weight = true
  expect fill_one().1 is none
  asked = Pump.pump_asked_at
  expect asked.size > 40
  for at in 1..asked.size { expect asked[at] - asked[at - 1] <= 2s }
}

test "an answer that takes over half a second isn't waited for" {
  Pump.answer_ms = 501
  expect fill_one().1 == :inlet_stuck
  expect Pump.open_inlet returned :timed_out
  expect Scale.weigh.calls.all(call => call.result == :timed_out)
}

// The scale gives these readings, whatever the valve does.
fn script(readings: [Reading]) {
  for reading in readings { Scale.weigh.answer_next(:weight(reading)) }
}

fn unsteady(gross: Grams) -> Reading { Reading { gross, is_steady: false } }
fn steady(gross: Grams) -> Reading { Reading { gross, is_steady: true } }

fn readings_before_closing() -> Int {
  Scale.weigh.calls.count(call => call.start_index < Pump.close_inlet.calls[0].start_index)
}

test "a knock that closes the inlet, and goes on for three readings, stops the job" {
  script([unsteady(45_000), unsteady(45_000), unsteady(45_000), steady(5100)])
  (filled, ending) = fill_one()
  expect readings_before_closing() == 1 and ending is not none and not filled.is_confirmed
}

// Up to two readings that are thrown off by a knock, and then a true one.
data Stretch { gain: u8, knocks: List<u16> }

test "no knock of one or two readings is recorded, or stops the job" (stretches: List<Stretch>) {
  var readings = List<Reading>(), gross = 5000
  for stretch in stretches.first_items(4) {
    gross += stretch.gain
    for knock in stretch.knocks.first_items(2) { readings.push(unsteady(knock)) }
    readings.push(unsteady(gross))
  }

  script(readings + [unsteady(12_980), steady(13_000)])
  (filled, ending) = fill_one()
  expect ending is none and filled.is_confirmed and filled.end == 13_000
}

// Readings lie close together, so that they often differ by just 200 g or 201 g.
data Drawn { hundreds: Hundreds, is_odd: Bool, is_steady: Bool }
type Hundreds = Int where 47 <= it <= 56

fn Drawn.gross(self) -> Grams {
  @hundreds * 100 + if @is_odd { 1 } else { 0 }
}

// A slow model of the rule. The fill starts at a steady 5,000 g.
fn has_fallen(readings: [Reading], at: Int) -> Bool {
  too_high = readings[at].gross + 201
  earlier = readings[..at]
  if 5000 >= too_high or earlier.any(seen => seen.is_steady and seen.gross >= too_high) {
    return true
  }

  for end in 3..=at {
    if earlier[end - 3..end].all(seen => seen.gross >= too_high) { return true }
  }

  false
}

test "a fall is measured from the highest weight reached" (drawn: List<Drawn>, last: Drawn) {
  readings = drawn.first_items(12)
      .map(one => Reading { gross: one.gross(), is_steady: one.is_steady })
    + [unsteady(12_980), steady(last.gross())]
  script(readings)
  (filled, ending) = fill_one()

  var closing = 0
  while readings[closing].gross < 12_980 and not has_fallen(readings, closing) { closing += 1 }
  expect readings_before_closing() == closing + 1

  var final = closing + 1
  while not readings[final].is_steady { final += 1 }
  if readings[closing].is_steady or has_fallen(readings, final) {
    expect ending == :weight_fell and not filled.is_confirmed
  } else {
    expect ending is none and filled.is_confirmed and filled.end == readings[final].gross
  }
}

// Some readings in a row, each this far above the cutoff.
data Plateau { count: Count, rise: Rise }
type Count = Int where 1 <= it <= 12

table Rise | grams: Int {
  nothing  | 0
  gram     | 1
  allowed  | 200
  over     | 201
  well     | 402
}

test "the alarm comes once, with the first reading that shows a leak" (plateaus: List<Plateau>) {
  var settling = List<Reading>()
  for plateau in plateaus.first_items(4) {
    settling.grow_by(plateau.count, unsteady(12_980 + plateau.rise.grams))
  }

  script([unsteady(12_980)] + settling + [steady(13_382)])
  (filled, ending) = fill_one()
  expect filled.is_confirmed and filled.end == 13_382

  // The scale is read every 200 ms from when the valve reports closed, so 3 s is 15 readings.
  var at = 15
  while at < settling.size and settling[at].gross <= settling[0].gross + 200 { at += 1 }
  if at >= settling.size {
    expect ending is none and Alarm.show never called
    return
  }

  expect Alarm.show.calls.size == 1 and Pump.said[0].contains("still gaining weight")
  alarm = Alarm.show.calls[0]
  expect Scale.weigh.calls.count(call => call.start_index < alarm.start_index) == 1 + at + 1
  expect ending is some(reason) and reason.explanation.contains("GAINING WEIGHT")
}
