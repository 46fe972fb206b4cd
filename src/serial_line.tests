import fake_net
import streams
import ./alarm { Alarm }
import ./pump { Pump, SerialPump, Valve }
import ./rig { Rig }

with fake_net

// Returns a line, and the device's end of it.
fn wired() -> (Line, net.Conn) {
  :ok(listener) = Net.listen("127.0.0.1", 7000) else panic("the port is free")
  :ok(ours) = Net.connect("127.0.0.1", 7000) else panic("it's listening")
  :ok(theirs) = Net.accept(listener) else panic("we've connected")
  (Line { baud: 9600, connection: ours }, theirs)
}

with Exec, exec.Scripts = exec.FakeExec.new()

// Asks while the device waits for the request, and then sends these pieces 100 ms apart.
fn ask_device(edit line: Line, device: net.Conn, pieces: [Str]) -> Text? {
  (answer, _) = tasks.all(
    () => tasks.limit_waits(1s, () => line.ask("tty", "STATUS")),
    () => {
      expect device.next() == copy "STATUS\r\n".bytes
      for piece in pieces {
        _ = tasks.sleep(100ms)
        device.add(piece)
      }
    },
  )
  answer
}

test "an answer may come in pieces, and after a blank line" {
  var (line, device) = wired()
  expect ask_device(edit line, device, ["\r\nVALVE ", "OPEN\r", "\n"]) == "VALVE OPEN"
}

test "half a line isn't an answer" {
  var (line, device) = wired()
  expect ask_device(edit line, device, ["VALVE CLOSED"]) is none
}

test "a late answer isn't taken for the next request's" {
  var (line, device) = wired()
  expect ask_device(edit line, device, []) is none
  device.add("VALVE CLOSED\r\n")
  _ = tasks.sleep(100ms)
  expect ask_device(edit line, device, ["VALVE OPEN\r\n"]) == "VALVE OPEN"
}

test "a broken line is opened again" {
  var (line, device) = wired()
  Net.close(device)
  expect line.ask("tty", "STATUS") is none
  expect Exec.open_stream never called
  expect line.ask("tty", "STATUS") is none
  expect Exec.open_stream.calls.size == 1
}

test "a line that can't be written to is opened again" {
  var (line, _device) = wired()
  Net.write.answer_next(:closed)
  for _ in 0..2 {
    expect tasks.limit_waits(1s, () => line.ask("tty", "CLOSE")) is none
  }

  expect Exec.open_stream.calls.size == 1
}

// What becomes of one request. Those after it wait their turn.
table Mishap   | delay: Duration {
  no_mishap    | 10ms
  slow         | 400ms
  late         | 600ms
  stalled      | 1700ms
  request_lost | 0ms
  answer_lost  | 10ms
  after_noise  | 300ms
}

data Controller { mishaps: List<Mishap>, answers_before_moving: Bool, sticks_open: Bool }

// Handles requests until it's canceled. Returns the time since which the valve has been closed.
fn Controller.serve(self, device: net.Conn) -> MonotonicTime? {
  var closed_since: MonotonicTime? = Clock.monotonic()
  var requests = streams.LineReader.new(100), handled = 0
  while (device.next_line(edit requests) catch _ { false }) {
    mishap = @mishaps.get(handled) else :no_mishap
    handled += 1
    if mishap is :request_lost { continue }

    was_closed = closed_since is not none
    if requests.line() == "OPEN" { closed_since = none }
    if requests.line() == "CLOSE" and not was_closed and not @sticks_open {
      closed_since = Clock.monotonic()
    }

    is_closed = if @answers_before_moving { was_closed } else { closed_since is not none }
    if mishap is :after_noise { _ = Net.write(device, "#?\r\n") }
    _ = tasks.sleep(mishap.delay)
    if mishap is not :answer_lost {
      _ = Net.write(device, if is_closed { "VALVE CLOSED\r\n" } else { "VALVE OPEN\r\n" })
    }
  }

  closed_since
}

// Works the inlet as a job does for one cylinder. Returns when it was found closed again.
fn work_valve(statuses: Int) -> MonotonicTime? {
  if not pump.close_and_wait("tty") { return none }
  _ = Pump.open_inlet("tty")
  for _ in 0..statuses { _ = Pump.status("tty") }
  if pump.close_and_wait("tty") { Clock.monotonic() } else { none }
}

test "however answers are delayed or lost, the valve is found closed only once it is" (
  controller: Controller,
) with Alarm = Rig.new() {
  statuses = each(0..3)
  (line, device) = wired()
  brief = Controller { ..controller, mishaps: copy controller.mishaps.first_items(12) }
  with Pump = SerialPump.new(line) {
    (found_closed, closed_since) = tasks.race(
      () => {
        found = work_valve(statuses)
        _ = tasks.sleep(1m)  // The controller may still have requests to handle.
        found
      },
      () => brief.serve(device),
    )

    expect (found_closed is none) == (closed_since is none)
    if found_closed is some(found) and closed_since is some(since) { expect since <= found }
  }
}
