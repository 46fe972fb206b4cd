// Reads the command line, connects the real devices, runs the job and prints its record. Or it
// prints a report from the logbook.
import cli
import io
import settings
import sockets
import system
import time { Date }
import ./alarm { Alarm, Screen }
import ./bookkeeping
import ./cylinders { Margin }
import ./filling { Devices }
import ./history { Filter }
import ./job { Setup }
import ./logbook
import ./pump { Pump, SerialPump }
import ./record { Record }
import ./refrigerants { Refrigerant }
import ./register
import ./scale { Scale, SerialScale }
import ./serial_line { Baud, Line }
import ./storage
import ./technician { Backlog, Interruptible, Keyboard, Technician }
import ./unprompted

// The claims on job.run and the register cover the whole program, as there's no way around them.
claim never uses Pump.open_inlet except [job.run]
claim never uses filling.fill except [job.run]
claim never uses Line.ask except [Pump, Scale]
claim never uses register.save except [register.assign, register.flag]
claim never uses logbook.save except [logbook.start, logbook.update]

claim never uses files except [
  files.read,
  register.save,
  logbook.save,
  io.make_folders,
  io.lock,
  Exec.open_stream,
]

const default_baud = 9600
const default_margin = 5

// Logs the recovery of one unit's refrigerant into cylinders, or reports on earlier jobs.
data Options {
  unit: UnitName?,     // the chiller or rooftop unit, such as RTU-4
  refrigerant: Text?,  // what it holds, such as R-410A
  scale: cli.File?,    // the scale's serial device, which a job needs
  pump: cli.File?,     // the pump controller's serial device, which a job needs
  scale_baud: Baud?,   // the speed of the scale's line, or else 9600
  pump_baud: Baud?,    // the speed of the controller's line, or else 9600
  margin: Margin?,     // close the inlet this far below a cylinder's limit, or else 5
  job: Int?,           // print this job's record again
  history: Bool,       // list the fills in the logbook, with a total for each refrigerant
  only_unit: Text?,    // list only this unit's fills
  cylinder: Text?,     // list only this cylinder's fills
  from: Text?,         // list only jobs that started on or after this UTC date, such as 2027-01-31
  to: Text?,           // list only jobs that started on or before this UTC date
}
  where not history or job is none, "--history and --job can't be given together",
    history or (only_unit is none and cylinder is none and from is none and to is none),
    "--unit, --cylinder, --from and --to are only for --history"

fn Options.has_job_arguments(self) -> Bool {
  @unit is not none
    or @refrigerant is not none
    or @scale is not none
    or @pump is not none
    or @scale_baud is not none
    or @pump_baud is not none
    or @margin is not none
}

type UnitName = Text where not it.is_blank(), "can't be blank"

Options is cli.Cli {
  unit as "UNIT"
  refrigerant as "REFRIGERANT"
  scale as "--scale DEVICE"
  pump as "--pump DEVICE"
  margin as "--margin PERCENT"
  only_unit as "--unit NAME"
  cylinder as "--cylinder ID"
  from as "--from DATE"
  to as "--to DATE"
}

data CannotStart { reason: Text }

fn main() -> u8 {
  claim before run(options) {
    last cli.read<Options>(_, _, _, _, _) returned given and identical(given, options)
  }

  claim every run(_) returned code { code == result }

  options = cli.read<Options>("recovery-logger") catch e { return cli.report(e) }
  (if options.history or options.job is not none {
    report(options)
  } else {
    run(options)
  }) catch e {
    io.report(2, "recovery-logger: {system.unquoted_line(e.reason)}")
  }
}

fn report(options: Options) -> u8 {
  // A report needs no devices, and changes nothing.
  claim never uses files except [files.read]

  if options.has_job_arguments() {
    name = if options.history { "--history" } else { "--job" }
    fail CannotStart { reason: "{name} can't be given with a job's arguments" }
  }

  filter = read_filter(options)
  folder = data_folder()
  jobs = logbook.read(folder) catch e { fail unusable(e) }
  text = if options.job is some(number) {
    page = jobs.first_where(page => page.number == number)
      else fail CannotStart { reason: "there's no job {number} in the logbook" }
    page.text()
  } else {
    history.text(jobs, filter)
  }

  io.write_stdout(text) catch e {
    return io.report(3, "recovery-logger: the report couldn't be written: {e}")
  }

  0
}

fn read_filter(options: Options) -> Filter {
  (from, to) = (parse_date("--from", options.from), parse_date("--to", options.to))
  if from is some(first) and to is some(last) and first > last {
    fail CannotStart { reason: "--from {first} is after --to {last}" }
  }

  Filter { unit: options.only_unit, cylinder: options.cylinder, from, to }
}

// cli can read a date, but its message wouldn't show the one that's wrong.
fn parse_date(option: Str, given: Text?) -> Date? {
  text = try given
  Date.parse(text)
    else fail CannotStart { reason: "{option} {text} isn't a date, such as 2027-01-31" }
}

spec fn has_tried_to_close(controller: Path) -> Bool {
  (any pump.close_and_wait(device) returned _ { identical(device, controller) })
    or any Line.open(device, _) failed _ { identical(device, controller) }
}

fn run(options: Options) -> u8 {
  // The job is run once, with what the command line asked for, and starts with an empty record.
  claim job.run.calls.size <= 1
  claim before job.run(setup, log) {
    setup.margin == (options.margin else 5)
      and (options.refrigerant is some(name) and refrigerants.parse(name) == log.refrigerant)
      and log.fills.is_empty()
      and (options.scale is some(scale) and identical(setup.devices.scale, scale.path()))
      and (options.pump is some(pump) and identical(setup.devices.pump, pump.path()))
  }

  // The register that's made, and used, is the same one from any working folder.
  claim before register.prepare(folder) { folder.display().starts_with("/") }
  claim before job.run(setup, _) { setup.folder.display().starts_with("/") }

  // Once the command line is accepted, whatever goes wrong, the valve is told to close if the
  // controller can be opened. The refrigerant is the last part of the command line to be checked.
  claim after parse_refrigerant returned _ {
    options.pump is some(controller) and has_tried_to_close(controller.path())
  }

  // However it ends, its record is printed as the job left it.
  claim after job.run returned _ { print_record called }
  claim before unprompted.before_record(_, log, stop) {
    any job.run(_, left) returned stopped { identical(left, log) and stopped == stop }
  }

  claim before print_record(log, _, ending) {
    any unprompted.before_record(_, left, _) returned ended {
      ended == ending
        and log.page() == left.page()
        and if left.has_lost_logbook { log.has_lost_logbook }
    }
  }

  // That's the page that the logbook is left with, or else the record says that the logbook failed.
  claim before print_record(log, ended, ending) {
    log.has_lost_logbook
      or (last logbook.update(_, page) returned _ and page == log.last_page(ended, ending))
  }

  claim if succeeds { last print_record returned code and code == result }

  devices = Devices {
    scale: options.scale?.path() else fail needs("--scale"),
    pump: options.pump?.path() else fail needs("--pump"),
  }

  unit = options.unit else fail needs("UNIT")
  refrigerant = parse_refrigerant(options.refrigerant else fail needs("REFRIGERANT"))
  scale_baud = options.scale_baud else default_baud
  pump_baud = options.pump_baud else default_baud
  (folder, scale_line, pump_line) = open_all(devices, scale_baud, pump_baud) catch e {
    close_before_giving_up(devices.pump, pump_baud)
    fail e
  }

  setup = Setup { devices, folder, margin: options.margin else default_margin }
  with Scale = (SerialScale { line: scale_line }), Pump = SerialPump.new(pump_line) {
    sockets.receive_signals(technician.interrupting_signals, signals => {
      _kept_lines = technician.keep_lines()
      with Technician, Backlog = Keyboard.new(),
          Technician = (Interruptible { signals }),
          Alarm = (Screen {}) {
        var log = Record.new(unit, refrigerant, Clock.now())
        stop = job.run(setup, edit log) catch e { fail unusable(e) }
        ending = unprompted.before_record(setup.folder, edit log, stop)
        ended = Clock.now()
        _ = bookkeeping.keep(setup.folder, edit log, log.last_page(ended, ending))
        print_record(log, ended, ending)
      }
    })
  }
}

// Returns the data folder, and the lines to the scale and the controller. If it fails, it has let
// go of any line that it had opened. close_before_giving_up needs that, since a line is locked
// while it's open, and the controller may have been named as the scale too.
fn open_all(devices: Devices, scale_baud: Baud, pump_baud: Baud) -> (Path, Line, Line) {
  folder = data_folder()
  register.prepare(folder) catch e { fail unusable(e) }
  scale_line = open_line("scale", devices.scale, scale_baud)
  (folder, scale_line, open_line("pump controller", devices.pump, pump_baud))
}

// An earlier run may have been killed with the inlet open. A controller that another job is using
// can't be opened, and so is left alone.
fn close_before_giving_up(device: Path, baud: Baud) {
  line = Line.open(device, baud) catch _ { return }
  with Pump = SerialPump.new(line), Alarm = (Screen {}) {
    // As in a job, a signal doesn't cut the wait short.
    is_closed =
      sockets.receive_signals(technician.interrupting_signals, _ => pump.close_and_wait(device))
    if not is_closed { io.print_error("{filling.Ending.inlet_stuck.explanation}.") }
  }
}

fn needs(name: Str) -> CannotStart { CannotStart { reason: "{name} is needed (see --help)" } }

fn unusable(problem: storage.Unusable) -> CannotStart {
  CannotStart { reason: "the {problem.explanation()}" }
}

fn parse_refrigerant(name: Str) -> Refrigerant {
  refrigerants.parse(name) else {
    known = Refrigerant.all.map(listed => listed.number).join(", ")
    fail CannotStart { reason: "{name} isn't one of these refrigerants: {known}" }
  }
}

// The folder of the register and the logbook. It's among the user's data, so that all their jobs
// share it.
fn data_folder() -> Path {
  chosen = (settings.path("XDG_DATA_HOME/recovery-logger")
      else settings.path("HOME/.local/share/recovery-logger")) catch e {
    fail CannotStart { reason: "{e}" }
  }

  folder = chosen else fail CannotStart {
    reason: "set HOME, to say where the cylinder register and the logbook are",
  }

  if not folder.display().starts_with("/") {
    fail CannotStart {
      reason: "the place of the cylinder register and the logbook, {folder}, is a relative path, "
        + "so each working folder would have its own. Start XDG_DATA_HOME, or HOME if that isn't "
        + "set, with /",
    }
  }

  folder
}

fn open_line(name: Str, device: Path, baud: Baud) -> Line {
  Line.open(device, baud) catch e {
    fail CannotStart { reason: "can't open the {name} at {device}: {e.reason}" }
  }
}

// Returns the exit code.
fn print_record(log: Record, ended: Moment, ending: filling.Ending) -> u8 {
  claim io.write_stdout.calls.size == 1
  claim before io.write_stdout(bytes) {
    last Record.text(written, at, reason) returned text
      and identical(written, log)
      and at == ended
      and reason == ending
      and bytes == text.bytes
  }

  // Success means that the technician finished the job, and that its record was kept and written.
  claim (result == 0)
    == (ending is :done and not log.has_lost_logbook and io.write_stdout returned _)

  is_stopped = ending is not :done or log.has_lost_logbook
  if is_stopped { io.print_error("The job was stopped: {log.reason(ending)}.") }
  text = log.text(ended, ending)
  io.write_stdout(text) catch e {
    // The logbook may have failed too, and the job can't be run again.
    io.print_error("The record couldn't be written ({e}), so here it is:\n{text}")
    return 3
  }

  if is_stopped { 1 } else { 0 }
}
