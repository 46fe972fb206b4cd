import sim
import system { FakeStdin }

with Stdin = FakeStdin.new("")

test "scans are heard a line at a time, and blank lines are skipped" {
  Stdin.input = copy "C1 1 2\r\n\n  C2 3 4\n Done \n".bytes
  with Technician = Keyboard.new() {
    expect Technician.listen(1s) == :scan("C1 1 2")
    expect Technician.listen(1s) == :scan("C2 3 4")
    expect Technician.listen(1s) == :done
  }
}

test "a line that's still being typed is kept for later" {
  Stdin.after(500ms, "C1 12700 21")
  Stdin.after(1500ms, "600\n")
  with Technician = Keyboard.new() {
    expect Technician.listen(1s) == :quiet
    expect Technician.listen(1s) == :scan("C1 12700 21600")
  }
}

test "the end of the input ends the job, and half a label is dropped" {
  Stdin.input = copy "C1 12700 21".bytes
  with Technician = Keyboard.new() {
    expect Technician.listen(1s) == :done
    expect Technician.listen(1s) == :quiet
  }
}

test "an input that can't be read is heard as an interruption" {
  Stdin.read.answer_next(each(:failed(:denied), :malformed))
  with Technician = Keyboard.new() { expect Technician.listen(1s) == :interrupted }
}

test "a signal is heard as an interruption" with Signals = sockets.FakeSignals.new() {
  Stdin.stays_open = true
  Signals.after(1500ms, each(interrupting_signals))
  sockets.receive_signals(interrupting_signals, signals => {
    with Technician, Backlog = Keyboard.new(), Technician = (Interruptible { signals }) {
      expect Technician.listen(1s) == :quiet
      expect Technician.listen(forever) == :interrupted
    }
  })
}

test "a scan that comes with a signal is heard after it" with Signals = sockets.FakeSignals.new() {
  sim.set_max_delay(0ms)  // The two then come at exactly the same time.
  Stdin.input = copy "C1 1 2\nC2 3 4\nC3 5 6\n".bytes
  Signals.after(500ms, :term)
  sockets.receive_signals(interrupting_signals, signals => {
    with Technician, Backlog = Keyboard.new(), Technician = (Interruptible { signals }) {
      expect Technician.listen(1s) == :scan("C1 1 2")
      _ = tasks.sleep(1s)
      expect Technician.listen(1s) == :interrupted
      expect Technician.listen(1s) == :scan("C2 3 4")
      expect Technician.listen(1s) == :scan("C3 5 6")
    }
  })
}
