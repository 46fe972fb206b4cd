// These tests run the real main on a simulated machine, which has no serial devices. Whole jobs
// are in job.tests and test/.
import server/scenarios { run_command, write_file }

fn expect_no_start(arguments: Str, message: Str) {
  result = run_command("{arguments} --scale scale --pump pump")
  expect result.exit_code == 2 and result.stdout == ""
  expect result.stderr.contains(message)
}

test "a job doesn't start with a wrong command line" with scenarios {
  scenarios.run(main, autostart: false, settings: ["HOME=/home"], () => {
    expect_no_start("RTU-4 R-999", "R-999 isn't one of these refrigerants: R-11, R-12, ")
    expect_no_start("' ' R-22", "can't be blank")
    expect_no_start("RTU-4 R-22 --margin 0", "--margin")
    expect_no_start("RTU-4 R-22 --margin 51", "--margin")
    expect_no_start("RTU-4 R-22", "can't open the scale at scale: ")
  })
}

test "a job doesn't start without the register" with scenarios {
  scenarios.run(main, autostart: false, () => {
    expect_no_start("RTU-4 R-22", "set HOME")
    write_file("/data/recovery-logger/cylinders.json", "nonsense")
    expect_no_start("XDG_DATA_HOME=/data RTU-4 R-22", "cylinders.json is damaged")
  })
}

// If this changed, the logger would start a new register and forget every cylinder.
test "the register is under XDG_DATA_HOME if that's set, and otherwise under HOME" with scenarios {
  scenarios.run(main, autostart: false, settings: ["HOME=/home"], () => {
    write_file("/home/.local/share/recovery-logger/cylinders.json", "nonsense")
    write_file("/data/recovery-logger/cylinders.json", "nonsense")
    expect_no_start(
      "XDG_DATA_HOME=/data RTU-4 R-22",
      "data/recovery-logger/cylinders.json is damaged",
    )
    expect_no_start("RTU-4 R-22", "share/recovery-logger/cylinders.json is damaged")
    expect_no_start("XDG_DATA_HOME= RTU-4 R-22", "share/recovery-logger/cylinders.json is damaged")
  })
}

test "a job doesn't start if the register's place is a relative path" with scenarios {
  setting = each("XDG_DATA_HOME=data", "XDG_DATA_HOME=./data", "XDG_DATA_HOME=.", "HOME=home")
  scenarios.run(main, autostart: false, settings: ["HOME=/home"], () => {
    expect_no_start("{setting} RTU-4 R-22", "is a relative path")
  })
}

test "a job doesn't start without its unit, a known refrigerant and both devices" with scenarios {
  scenarios.run(main, autostart: false, settings: ["HOME=/home"], () => {
    expect_no_start("RTU-4 R-448A", "R-448A")
    expect_no_start("RTU-4 R-410A --margin 51", "--margin")
    expect_no_start("' ' R-410A", "blank")
    result = run_command("RTU-4 R-410A --scale scale", input: "done\n")
    expect result.exit_code == 2 and result.stdout == "" and result.stderr.contains("--pump")
  })
}
