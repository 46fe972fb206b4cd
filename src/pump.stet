// The shop's pump controller, which works the inlet valve.
import tasks
import ./alarm { Alarm }
import ./serial_line { Line }

const retry_interval = 100ms
const alarm_after = 3s
const give_up_after = 30s

// The controller answers every request with the state of the valve.
pub type Valve = open | moving | closed

pub port Pump {
  open_inlet(device: Path) reads device, writes device within 500ms -> valve(Valve) | no_answer
  close_inlet(device: Path) reads device, writes device within 500ms -> valve(Valve) | no_answer
  status(device: Path) reads device, writes device within 500ms -> valve(Valve) | no_answer
}

// Answers come in order, but don't say which request they're for. So until the valve is seen to
// move after OPEN, a VALVE CLOSED may be a late answer from before it opened.
pub type SerialPump {
  line: Line,
  unanswered: Int = 0,  // At most this many answers are still on their way.
  is_opening: Bool = false,
  doubted: Int = 0,  // How many times VALVE CLOSED has been passed over since OPEN.
}

pub fn SerialPump.new(take line: Line) -> SerialPump { SerialPump { line } }

pub SerialPump is Pump {
  fn open_inlet(edit self, device: Path) -> Pump.open_inlet {
    claim Line.ask.calls.size == 1
    claim before Line.ask(_, _, request) { request == "OPEN" }

    (@is_opening, @doubted) = (true, 0)
    :valve(@ask(device, "OPEN") else return :no_answer)
  }

  fn close_inlet(edit self, device: Path) -> Pump.close_inlet {
    // The valve has reported closed only if the controller said just these words after CLOSE.
    claim before Line.ask(_, _, request) { request == "CLOSE" }
    claim Line.ask called
    claim if result == :valve(:closed) { last Line.ask returned some("VALVE CLOSED") }

    // Those words are believed, unless they could be a late answer.
    claim if not old @is_opening or old @doubted >= old @unanswered {
      (result == :valve(:closed)) == last Line.ask returned some("VALVE CLOSED")
    }

    valve = @ask(device, "CLOSE") else return :no_answer
    if valve is :closed and @is_opening and @doubted < @unanswered {
      @doubted += 1
      return :no_answer
    }

    :valve(valve)
  }

  fn status(edit self, device: Path) -> Pump.status {
    claim before Line.ask(_, _, request) { request == "STATUS" }

    :valve(@ask(device, "STATUS") else return :no_answer)
  }
}

fn SerialPump.ask(edit self, device: Path, request: Str) -> Valve? {
  valve = parse_valve(@line.ask(device, request) else "")
  match valve {
    none => @unanswered = @unanswered.saturating_add(1)  // A fill mustn't panic.
    some(:open | :moving) => @is_opening = false
    some(:closed) => {}
  }

  valve
}

table parse_valve(answer: Str) -> Valve? {
  "VALVE OPEN"   => :open
  "VALVE MOVING" => :moving
  "VALVE CLOSED" => :closed
  else           => none
}

// Asks twice if need be, so that one line lost to a motor's noise doesn't stop a job.
pub fn read_valve(device: Path) -> Valve? {
  for _ in 0..2 {
    if Pump.status(device) is :valve(valve) { return valve }
  }

  none
}

// Tells the valve to close, and returns whether it reported closed. The command is repeated for as
// long as we wait, in case one was lost.
pub fn close_and_wait(device: Path) -> Bool {
  claim Pump.close_inlet called
  claim result == last Pump.close_inlet returned :valve(:closed)
  claim result or Alarm.show called

  started = Clock.monotonic()
  if closes_by(device, started + alarm_after) { return true }

  // The alarm may have to wait for a paused terminal, and the valve can't.
  tasks.all(() => closes_by(device, started + give_up_after), raise_alarm).0
}

fn closes_by(device: Path, deadline: MonotonicTime) -> Bool {
  loop {
    if Pump.close_inlet(device) is :valve(:closed) { return true }
    if Clock.monotonic() >= deadline { return false }
    _ = tasks.sleep(retry_interval)
  }
}

fn raise_alarm() {
  _ = Alarm.show(
    "ALARM: the inlet hasn't reported closed. Stop the pump and shut the cylinder's valve."
  )
}
