// These tests run the real main on a simulated machine, which has no serial devices. Whole jobs
// are in job.tests, the files that it names, and test/.
import server/scenarios { run_command, write_file }

fn expect_refused(arguments: Str, message: Str) {
  result = run_command(arguments, input: "done\n")
  expect result.exit_code == 2 and result.stdout == "" and result.stderr.contains(message)
}

fn expect_no_start(arguments: Str, message: Str) {
  expect_refused("{arguments} --scale scale --pump pump", message)
}

test "a job doesn't start with a wrong operand" with scenarios {
  scenarios.run(main, autostart: false, settings: ["HOME=/home"], () => {
    expect_no_start("' ' R-410A", "can't be blank")
    expect_no_start("RTU-4 R-448A", "R-448A isn't one of these refrigerants: R-11, R-12, ")
    expect_no_start("RTU-4 410A", "refrigerants")
    expect_no_start("RTU 4 R-410A", "arguments")
  })
}

test "a job doesn't start with a wrong option" with scenarios {
  scenarios.run(main, autostart: false, settings: ["HOME=/home"], () => {
    for margin in ["0", "51", "2.5"] {
      expect_no_start("RTU-4 R-410A --margin {margin}", "--margin")
    }

    expect_no_start("RTU-4 R-410A --scale-baud fast", "--scale-baud")
    expect_no_start("RTU-4 R-410A --pump-baud 0", "--pump-baud")
  })
}

test "a job doesn't start without its operands and both devices" with scenarios {
  scenarios.run(main, autostart: false, settings: ["HOME=/home"], () => {
    expect_no_start("", "UNIT is needed")
    expect_no_start("RTU-4", "REFRIGERANT is needed")
    expect_refused("RTU-4 R-410A --scale scale", "--pump")
    expect_refused("RTU-4 R-410A --pump pump", "--scale")
  })
}

test "a job doesn't start with a device that can't be opened" with scenarios {
  scenarios.run(main, autostart: false, settings: ["HOME=/home"], () => {
    expect_no_start("RTU-4 R-22", "can't open the scale at scale: ")
  })
}

test "a job doesn't start without the register" with scenarios {
  scenarios.run(main, autostart: false, () => {
    expect_no_start("RTU-4 R-22", "set HOME")
    write_file("/data/recovery-logger/cylinders.json", "nonsense")
    expect_no_start("XDG_DATA_HOME=/data RTU-4 R-22", "cylinders.json is damaged")
  })
}

// If this changed, the logger would start a new register and forget every cylinder.
test "the register is under XDG_DATA_HOME if that's set, and otherwise under HOME" with scenarios {
  scenarios.run(main, autostart: false, settings: ["HOME=/home"], () => {
    write_file("/home/.local/share/recovery-logger/cylinders.json", "nonsense")
    write_file("/data/recovery-logger/cylinders.json", "nonsense")
    expect_no_start(
      "XDG_DATA_HOME=/data RTU-4 R-22",
      "data/recovery-logger/cylinders.json is damaged",
    )
    expect_no_start("RTU-4 R-22", "share/recovery-logger/cylinders.json is damaged")
    expect_no_start("XDG_DATA_HOME= RTU-4 R-22", "share/recovery-logger/cylinders.json is damaged")
  })
}

test "a job doesn't start if the register's place is a relative path" with scenarios {
  setting = each("XDG_DATA_HOME=data", "XDG_DATA_HOME=./data", "XDG_DATA_HOME=.", "HOME=home")
  scenarios.run(main, autostart: false, settings: ["HOME=/home"], () => {
    expect_no_start("{setting} RTU-4 R-22", "is a relative path")
  })
}

fn expect_report(arguments: Str, expected: Str) {
  expect run_command(arguments) == scenarios.CommandResult { exit_code: 0, stdout: expected }
}

const logbook_path = "/home/.local/share/recovery-logger/logbook.json"

// Its limit isn't the one that today's density factor would give.
const one_job = `{"jobs":[{"number":1,"unit":"RTU-4","refrigerant":"r410a",`
  + `"started":"2027-01-07T23:59:59.5Z","ended":{"at":"2027-01-08T00:10:00Z","reason":"interrupted"},`
  + `"rows":[{"id":"A1","tare":12700,"water_capacity":21600,"limit":17280,`
  + `"weighed":{"holds":17500,"recovered":17400,"is_confirmed":true}}],`
  + `"remarks":"FLAGGED: A2 already holds R-22.\n"}]}`

test "--job prints a record with the figures that it was kept with" with scenarios {
  scenarios.run(main, autostart: false, settings: ["HOME=/home"], () => {
    expect_refused("--job 1", "no job 1")
    write_file(logbook_path, one_job)
    expect_report(
      "--job 1",
      """
        Refrigerant recovery record
        Job:          1
        Unit:         RTU-4
        Refrigerant:  R-410A
        Started:      2027-01-07 23:59:59 UTC
        Ended:        2027-01-08 00:10:00 UTC, interrupted

        Cylinder      Tare  Water capacity     Limit     Holds  Recovered
        A1        12,700 g        21,600 g  17,280 g  17,500 g   17,400 g  OVER LIMIT
        Total                                                    17,400 g

        FLAGGED: A2 already holds R-22.

        """,
    )
    for number in ["0", "2", "-1", "one"] { expect_refused("--job {number}", "job") }
  })
}

test "a report is refused with a job's arguments, or without a whole logbook" with scenarios {
  report = each("--job 1", "--history")
  scenarios.run(main, autostart: false, settings: ["HOME=/home"], () => {
    write_file(logbook_path, one_job)
    for extra in [
      "RTU-4", "--scale s", "--pump p", "--scale-baud 9600", "--pump-baud 9600", "--margin 5",
    ] {
      expect_refused("{report} {extra}", "a job's arguments")
    }

    expect_refused("XDG_DATA_HOME=data {report}", "is a relative path")
    write_file(logbook_path, one_job[..one_job.size - 1])
    expect_refused(report, "logbook.json is damaged")
  })
}

test "a report is refused with a bad date, the other report or a stray filter" with scenarios {
  scenarios.run(main, autostart: false, settings: ["HOME=/home"], () => {
    write_file(logbook_path, one_job)
    expect_refused("--history --from 2027-02-29", "2027-02-29")
    expect_refused("--history --to 2027-1-31", "2027-1-31")
    expect_refused("--history --from 2027-02-01 --to 2027-01-31", "--from")
    expect_refused("--history --from 2027-01-01 --from 2027-02-02 --to 2027-02-01", "2027-02-02")
    expect_refused("--history --job 1", "--job")
    expect_refused("RTU-4 R-410A --scale scale --pump pump --cylinder A1", "--cylinder")
    expect_refused("--job 1 --unit RTU-4", "--history")
    expect_refused("--history RTU-4 R-410A", "--history")
    expect_refused("--job 1 --margin 5", "--job")
    expect_refused("--history --cylinder A1 --to 2027-13-01", "2027-13-01")
    for filter in ["--unit RTU-4", "--cylinder A1", "--from 2027-01-07", "--to 2027-01-07"] {
      expect_refused(filter, "only for --history")
      expect_refused("--job 1 {filter}", "only for --history")
    }
  })
}

test "--history takes its filters from the command line" with scenarios {
  scenarios.run(main, autostart: false, settings: ["HOME=/home"], () => {
    expect_report("--history", "No fills.\n")
    write_file(logbook_path, one_job)
    expect_report(
      "--history --unit rtu-4 --cylinder a1 --from 2027-01-07 --to 2027-01-07",
      """
        Job    Date        Unit   Refrigerant  Cylinder     Holds  Recovered
        1      2027-01-07  RTU-4  R-410A       A1        17,500 g   17,400 g  OVER LIMIT
        Total                     R-410A                            17,400 g

        """,
    )
    for filter in ["--unit A1", "--cylinder RTU-4", "--from 2027-01-08", "--to 2027-01-06"] {
      expect_report("--history {filter}", "No fills.\n")
    }
  })
}
