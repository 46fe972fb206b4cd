// A serial port on which each line that we send is answered by one line.
import exec
import io
import net
import tasks

pub type Baud = Int where it > 0

pub data CannotOpen { reason: Text }

// The line to one device. It stays open between requests, since opening a port resets some boards.
pub type Line { baud: Baud, connection: net.Conn? = none, lock: io.Lock? = none }

pub fn Line.open(device: Path, baud: Baud) -> Line {
  (connection, lock) = connect(device, baud)
  Line { baud, connection, lock }
}

// Opens the port for this program alone, with 8 data bits, no parity, 1 stop bit and no handshake.
fn connect(device: Path, baud: Baud) -> (net.Conn, io.Lock) {
  // This can run during a fill, so it mustn't print. io.lock only does once it has been waiting.
  claim never uses Log except [io.lock]
  claim before io.lock(_, wait, _) { wait == 0s }

  connection = match Exec.open_stream(device, :both) {
    :ok(opened) => opened
    :failed(:invalid) => fail CannotOpen { reason: "it isn't a serial port" }
    :failed(reason) => fail CannotOpen { reason: "{reason}" }
  }

  // Root can open a port that's exclusive, so the lock is what keeps out another job of root's.
  lock = io.lock(device, 0s) catch e { fail CannotOpen { reason: "{e.reason}" } }

  var modes = exec.TerminalModes { input: 0, output: 0, local: 0 }
  modes.set([:clocal], true)
  if Exec.set_modes(connection, modes) is :failed(_)
      or Exec.control_line(connection, :speed(baud)) is :failed(_)
      or Exec.control_line(connection, :exclusive(true)) is :failed(_) {
    fail CannotOpen { reason: "it can't be set up as a serial port at {baud} baud" }
  }

  (connection, lock)
}

// Sends a request and returns the answer, or none if the line is broken or the caller's time runs
// out. A broken line is opened again by the next request, as a cable may have been plugged back in.
pub fn Line.ask(edit self, device: Path, request: Str) -> Text? {
  if @connection is none {
    self = Line.open(device, @baud) catch _ { return none }
  }

  match exchange(try @connection, request) {
    :answer(text) => text
    :late => none
    :broken => {
      (@connection, @lock) = (none, none)
      none
    }
  }
}

type Exchange = answer(Text) | late | broken

fn exchange(connection: net.Conn, request: Str) -> Exchange {
  // Whatever has come already answers an earlier request, and says nothing about the present.
  var received = List<u8>()
  while Net.read_some(connection, edit received, 4096) is :ok(count) and count > 0 {
    received.clear()
    if not tasks.yield_now() { return :late }
  }

  if Net.write(connection, "{request}\r\n") is not :sent { return :broken }
  loop {
    if received.trim_start().cut('\n') is (line, some(_)) {
      return :answer(line.trim().utf8_lossy())
    }

    match Net.read(connection, edit received, 4096) {
      :ok(_) => {}
      :timed_out | :canceled => return :late
      :closed | :malformed => return :broken
    }
  }
}
