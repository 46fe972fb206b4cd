// Warns the technician that the inlet may be open, or leaking.
import exec
import io
import net

pub port Alarm {
  // Waits until the text has been shown. Unlike a print, it lets other tasks run meanwhile.
  show(text: Str) within forever -> shown
}

// Shows an alarm on standard error, with the other messages.
pub data Screen {}

pub Screen is Alarm {
  fn show(self, text: Str) -> Alarm.show {
    match Exec.standard_stream(:error) {
      :ok(stream) => _ = Net.write(stream, "{text}\n")
      :failed(_) => io.print_error(text)  // An alarm that may block is better than none.
    }

    :shown
  }
}
