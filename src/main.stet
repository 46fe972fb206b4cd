// Reads the command line, connects the real devices, runs the job and prints its record.
import cli
import io
import settings
import sockets
import system
import ./alarm { Alarm, Screen }
import ./cylinders { Margin }
import ./filling { Devices }
import ./job { Setup }
import ./logbook
import ./pump { Pump, SerialPump }
import ./record { Record }
import ./refrigerants { Refrigerant }
import ./register
import ./scale { Scale, SerialScale }
import ./serial_line { Baud, Line }
import ./technician { Interruptible, Keyboard, Technician }

// The claims on job.run and the register cover the whole program, as there's no way around them.
claim never uses Pump.open_inlet except [job.run]
claim never uses filling.fill except [job.run]
claim never uses Line.ask except [Pump, Scale]
claim never uses register.save except [register.assign, register.flag]
claim never uses logbook.save except [logbook.start, logbook.update]

claim never uses files except [
  files.read,
  register.save,
  logbook.save,
  io.make_folders,
  io.lock,
  Exec.open_stream,
]

// Logs the recovery of one unit's refrigerant into cylinders.
data Options {
  unit: UnitName,           // the chiller or rooftop unit, such as RTU-4
  refrigerant: Text,        // what it holds, such as R-410A
  scale: cli.File,          // the scale's serial device
  pump: cli.File,           // the pump controller's serial device
  scale_baud: Baud = 9600,  // the speed of the scale's line
  pump_baud: Baud = 9600,   // the speed of the controller's line
  margin: Margin = 5,       // close the inlet this far below a cylinder's limit
}

type UnitName = Text where not it.is_blank(), "can't be blank"

Options is cli.Cli {
  unit as "UNIT"
  refrigerant as "REFRIGERANT"
  scale as "--scale DEVICE"
  pump as "--pump DEVICE"
  margin as "--margin PERCENT"
}

data CannotStart { reason: Text }

fn main() -> u8 {
  claim before run(options) {
    last cli.read<Options>(_, _, _, _, _) returned given and identical(given, options)
  }

  claim every run(_) returned code { code == result }

  options = cli.read<Options>("recovery-logger") catch e { return cli.report(e) }
  run(options) catch e {
    io.report(2, "recovery-logger: {system.unquoted_line(e.reason)}")
  }
}

fn run(options: Options) -> u8 {
  // The job is run once, with what the command line asked for, and starts with an empty record.
  claim job.run.calls.size <= 1
  claim before job.run(setup, log) {
    setup.margin == options.margin
      and refrigerants.parse(options.refrigerant) == log.refrigerant
      and log.fills.is_empty()
      and identical(setup.devices.scale, options.scale.path())
      and identical(setup.devices.pump, options.pump.path())
  }

  // The register that's made, and used, is the same one from any working folder.
  claim before register.prepare(folder) { folder.display().starts_with("/") }
  claim before job.run(setup, _) { setup.register.display().starts_with("/") }

  // However it ends, its record is printed as the job left it.
  claim after job.run returned _ { print_record called }
  claim before print_record(log, _, ending) {
    any job.run(_, left) returned ended {
      ended == ending
        and log.page() == left.page()
        and if left.has_lost_logbook { log.has_lost_logbook }
    }
  }

  // That's the page that the logbook is left with, or else the record says that the logbook failed.
  claim before print_record(log, ended, ending) {
    log.has_lost_logbook
      or (last logbook.update(_, page) returned _ and page == log.last_page(ended, ending))
  }

  claim if succeeds { last print_record returned code and code == result }

  refrigerant = parse_refrigerant(options.refrigerant)
  devices = Devices { scale: options.scale.path(), pump: options.pump.path() }
  setup = Setup { devices, register: open_register(), margin: options.margin }
  scale_line = open_line("scale", devices.scale, options.scale_baud)
  pump_line = open_line("pump controller", devices.pump, options.pump_baud)

  with Scale = (SerialScale { line: scale_line }), Pump = SerialPump.new(pump_line) {
    sockets.receive_signals(technician.interrupting_signals, signals => {
      with Technician = Keyboard.new(),
          Technician = (Interruptible { signals }),
          Alarm = (Screen {}) {
        var log = Record.new(options.unit, refrigerant, Clock.now())
        ending = job.run(setup, edit log) catch e {
          fail CannotStart { reason: "the logbook can't be used: {e.reason}" }
        }

        ended = Clock.now()
        _ = job.keep(setup, edit log, log.last_page(ended, ending))
        print_record(log, ended, ending)
      }
    })
  }
}

fn parse_refrigerant(name: Str) -> Refrigerant {
  refrigerants.parse(name) else {
    known = Refrigerant.all.map(listed => listed.number).join(", ")
    fail CannotStart { reason: "{name} isn't one of these refrigerants: {known}" }
  }
}

// Returns the register's folder. It's among the user's data, so that all their jobs share it.
fn open_register() -> Path {
  chosen = (settings.path("XDG_DATA_HOME/recovery-logger")
      else settings.path("HOME/.local/share/recovery-logger")) catch e {
    fail CannotStart { reason: "{e}" }
  }

  folder = chosen
    else fail CannotStart { reason: "set HOME, to say where the cylinder register is" }
  if not folder.display().starts_with("/") {
    fail CannotStart {
      reason: "the cylinder register's place, {folder}, is a relative path, so each working folder "
        + "would have its own. Start XDG_DATA_HOME, or HOME if that isn't set, with /",
    }
  }

  register.prepare(folder) catch e {
    fail CannotStart { reason: "the cylinder register can't be used: {e.reason}" }
  }

  folder
}

fn open_line(name: Str, device: Path, baud: Baud) -> Line {
  Line.open(device, baud) catch e {
    fail CannotStart { reason: "can't open the {name} at {device}: {e.reason}" }
  }
}

// Returns the exit code.
fn print_record(log: Record, ended: Moment, ending: filling.Ending) -> u8 {
  claim io.write_stdout.calls.size == 1
  claim before io.write_stdout(bytes) {
    last Record.text(written, at, reason) returned text
      and identical(written, log)
      and at == ended
      and reason == ending
      and bytes == text.bytes
  }

  // Success means that the technician finished the job, and that its record was kept and written.
  claim (result == 0)
    == (ending is :done and not log.has_lost_logbook and io.write_stdout returned _)

  is_stopped = ending is not :done or log.has_lost_logbook
  if is_stopped { io.print_error("The job was stopped: {log.reason(ending)}.") }
  text = log.text(ended, ending)
  io.write_stdout(text) catch e {
    // The logbook may have failed too, and the job can't be run again.
    io.print_error("The record couldn't be written ({e}), so here it is:\n{text}")
    return 3
  }

  if is_stopped { 1 } else { 0 }
}
