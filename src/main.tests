// These tests run the real main on a simulated machine.
import server/scenarios { CommandResult, run_command }

test "a scanned cylinder's limit is printed" with scenarios {
  scenarios.run(main, autostart: false, () => {
    expect run_command("R-410A", input: "C1 12700 21600\n")
      == CommandResult { stdout: "C1 may hold 18144 g\n" }
  })
}

test "a refrigerant without a density factor is refused" with scenarios {
  scenarios.run(main, autostart: false, () => {
    refused = run_command("R-999")
    expect refused.exit_code == 2
    expect refused.stderr.contains("R-999 isn't one of these refrigerants: R-11, R-12, ")
  })
}
