// The person at the terminal, and their barcode scanner, which types a line for each label.
import exec
import io
import net
import sockets
import tasks
import unix
import ./filling { Ending }

pub port Technician {
  say(text: Str)
  listen(wait: Duration) within forever -> scan(Text) | done | interrupted | quiet
}

pub type Heard = scan(Text) | quiet | end(Ending)

// Listens for up to this long. A wait that's cut short in any way is an interruption.
pub fn hear(wait: Duration) -> Heard {
  match Technician.listen(wait) {
    :scan(text) => :scan(text)
    :quiet => :quiet
    :done => :end(:done)
    :interrupted | :timed_out | :canceled | :malformed => :end(:interrupted)
  }
}

pub port Backlog {
  // Makes this the next line to be heard.
  put_back(line: Str)
}

// Messages go to standard error, which leaves standard output for the job record.
pub type Keyboard { typed: List<u8> = [], has_ended: Bool = false }

pub fn Keyboard.new() -> Keyboard { Keyboard {} }

pub Keyboard is Technician {
  fn say(self, text: Str) { io.print_error(text) }

  fn listen(edit self, wait: Duration) -> Technician.listen {
    tasks.limit_waits(wait, () => @next_line())
  }
}

pub Keyboard is Backlog {
  fn put_back(edit self, line: Str) { @typed = concat([line, "\n", @typed]) }
}

// A line counts only once it has ended, since half a label can look like a whole one.
fn Keyboard.next_line(edit self) -> Technician.listen {
  while not @has_ended {
    if @typed.find('\n') is some(end) {
      line = @typed[..end].trim().utf8_lossy()
      @typed.remove_range(0, end + 1)
      if line.equals_no_case_ascii("done") { return :done }
      if not line.is_empty() { return :scan(line) }
      continue
    }

    match Stdin.read(4096) {
      :ok(bytes) => @typed.append(bytes)
      :closed => {
        // At a terminal that's Ctrl-D, and a label may still follow.
        (@typed, @has_ended) = ([], not Terminal.is_terminal(:input))
        return :done
      }
      :timed_out | :canceled => return :quiet
      :failed(_) | :malformed => return :interrupted
    }
  }

  :quiet
}

// Wraps the keyboard, so that a signal is heard as an interruption and doesn't end the program.
pub data Interruptible { signals: read sockets.SignalQueue }

pub Interruptible is Technician {
  forward say

  fn listen(self, wait: Duration) -> Technician.listen {
    (heard, signal) = tasks.race(() => Technician.listen(wait), () => @signals.next())
    if signal is none { return heard }

    // The signal can't wait, but a label that came with it may still have to be flagged.
    if heard is :scan(line) { Backlog.put_back(line) }
    :interrupted
  }
}

// At Ctrl-C, Ctrl-Z or Ctrl-\, a terminal usually throws away the lines that haven't been read.
// It keeps them until this is dropped.
pub unique type KeptLines { terminal: net.ConnId, did_keep: Bool }
  cleanup set_keeps_lines(terminal, did_keep)

pub fn keep_lines() -> KeptLines? {
  if not Terminal.is_terminal(:input) { return none }
  :ok(terminal) = Exec.standard_stream(:input) else return none
  KeptLines { terminal, did_keep: try set_keeps_lines(terminal, true) }
}

// Returns what the setting was, or none if it can't be changed.
fn set_keeps_lines(terminal: net.Conn, is_on: Bool) -> Bool? {
  // A job in the background would be suspended for this, before it had closed the inlet.
  if Exec.foreground(terminal) is :ok(group) and group != Process.identity().process_group {
    return none
  }

  :ok(found) = Exec.modes(terminal) else return none
  var modes = copy found
  modes.set([:noflsh], is_on)
  if Exec.set_modes(terminal, modes) is :done { found.has(:noflsh) } else { none }
}

// Ctrl-Z is among these, since a suspended logger would leave the inlet open.
pub const interrupting_signals: [unix.SignalKind] = [:int, :term, :hup, :quit, :tstp]
