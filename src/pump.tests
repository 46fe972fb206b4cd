import sim
import ./rig { PausedScreen, Rig }
import ./scale { Scale }
import ./technician { Technician }

with Scale, Pump, Alarm, Technician = Rig.new(:open)

test parse_valve {
  "VALVE CLOSED"  => some(:closed)
  "VALVE MOVING"  => some(:moving)
  "VALVE OPEN"    => some(:open)
  "VALVE CLOSE"   => none
  "VALVE CLOSED?" => none
  "CLOSE"         => none
}

test "closing waits until the valve reports closed" {
  expect close_and_wait("pump")
  expect Pump.close_inlet returned :valve(:moving)
  expect Pump.valve is :closed and Pump.said.is_empty()
}

test "a command that's lost is sent again" {
  Pump.close_inlet.answer_next(each(:timed_out, :no_answer, :valve(:open)))
  expect close_and_wait("pump")
  expect Pump.valve is :closed
}

test "a slow valve raises the alarm, and is still waited for" {
  Pump.closing_ticks = 100
  expect close_and_wait("pump")
  expect Pump.said.size == 1 and Pump.said[0].starts_with("ALARM")
}

test "a valve that sticks, or a silent controller, is given up on after the alarm" {
  if each(true, false) { Pump.closing_ticks = 1000 } else { Pump.pump_dies_at = 0 }
  expect not close_and_wait("pump")
  expect Pump.said.size == 1 and Pump.said[0].starts_with("ALARM")
}

test "the alarm comes after 3 s, and the wait ends after 30 s" {
  sim.set_max_delay(0ms)
  (closing_time, alarms, is_closed) =
    each((3s, 0, true), (3100ms, 1, true), (30s, 1, true), (30_100ms, 1, false))
  Pump.closing_ticks = closing_time.ms() / 100
  expect close_and_wait("pump") == is_closed
  expect Pump.said.size == alarms
}

test "the valve is still told to close while the alarm waits to be shown" {
  for _ in 0..50 { Pump.close_inlet.answer_next(:no_answer) }
  expect with Alarm = (PausedScreen {}) { close_and_wait("pump") }
  expect Pump.said.size == 1
}

test "one lost status is made up for, but two aren't" {
  Pump.status.answer_next(:timed_out)
  expect read_valve("pump") == :open

  for _ in 0..2 { Pump.status.answer_next(:no_answer) }
  expect read_valve("pump") is none
}
