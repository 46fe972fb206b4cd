// Reads the command line, and says how much each scanned cylinder may hold.
import cli
import io
import system
import ./cylinders
import ./refrigerants { Refrigerant }

// Logs the recovery of one unit's refrigerant into cylinders.
data Options {
  refrigerant: Text,  // what the unit holds, such as R-410A
}

Options is cli.Cli { refrigerant as "REFRIGERANT" }

fn report(exit_code: u8, message: Str) -> u8 {
  io.report(exit_code, "recovery-logger: {system.unquoted_line(message)}")
}

fn main() -> u8 {
  options = cli.read<Options>("recovery-logger") catch e { return cli.report(e) }
  refrigerant = refrigerants.parse(options.refrigerant) else {
    known = Refrigerant.all.map(listed => listed.number).join(", ")
    return report(2, "{options.refrigerant} isn't one of these refrigerants: {known}")
  }

  io.each_stdin_line(line => {
    if cylinders.parse_label(line.utf8_lossy()) is some(label) {
      Console.print(
        "{label.id} may hold {cylinders.allowed_net(label.water_capacity, refrigerant)} g"
      )
    } else {
      io.print_error("That isn't a label.")
    }
  })

  0
}
