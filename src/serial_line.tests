import fake_net

with fake_net

// Returns a line, and the device's end of it.
fn wired() -> (Line, net.Conn) {
  :ok(listener) = Net.listen("127.0.0.1", 7000) else panic("the port is free")
  :ok(ours) = Net.connect("127.0.0.1", 7000) else panic("it's listening")
  :ok(theirs) = Net.accept(listener) else panic("we've connected")
  (Line { baud: 9600, connection: ours }, theirs)
}

with Exec, exec.Scripts = exec.FakeExec.new()

// Asks while the device waits for the request, and then sends these pieces 100 ms apart.
fn ask_device(edit line: Line, device: net.Conn, pieces: [Str]) -> Text? {
  (answer, _) = tasks.all(
    () => tasks.limit_waits(1s, () => line.ask("tty", "STATUS")),
    () => {
      expect device.next() == copy "STATUS\r\n".bytes
      for piece in pieces {
        _ = tasks.sleep(100ms)
        device.add(piece)
      }
    },
  )
  answer
}

test "an answer may come in pieces, and after a blank line" {
  var (line, device) = wired()
  expect ask_device(edit line, device, ["\r\nVALVE ", "OPEN\r", "\n"]) == "VALVE OPEN"
}

test "half a line isn't an answer" {
  var (line, device) = wired()
  expect ask_device(edit line, device, ["VALVE CLOSED"]) is none
}

test "a late answer isn't taken for the next request's" {
  var (line, device) = wired()
  expect ask_device(edit line, device, []) is none
  device.add("VALVE CLOSED\r\n")
  _ = tasks.sleep(100ms)
  expect ask_device(edit line, device, ["VALVE OPEN\r\n"]) == "VALVE OPEN"
}

test "a broken line is opened again" {
  var (line, device) = wired()
  Net.close(device)
  expect line.ask("tty", "STATUS") is none
  expect Exec.open_stream never called
  expect line.ask("tty", "STATUS") is none
  expect Exec.open_stream.calls.size == 1
}

test "a line that can't be written to is opened again" {
  var (line, _device) = wired()
  Net.write.answer_next(:closed)
  for _ in 0..2 {
    expect tasks.limit_waits(1s, () => line.ask("tty", "CLOSE")) is none
  }

  expect Exec.open_stream.calls.size == 1
}
