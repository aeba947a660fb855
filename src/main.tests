// These tests run the real main on a simulated machine.
import server/scenarios { CommandResult, run_command }
import ./accuracy { Measurement, Worst }

fn with_tool(scene: fn()) { scenarios.run(main, autostart: false, scene) }

test "eval prints a line for each angle" with scenarios {
  with_tool(() => {
    expect run_command("eval poly7 0 8192 49152")
      == CommandResult { stdout: "0 0 32767\n8192 23171 23171\n49152 -32767 0\n" }
  })
}

test "eval uses the chosen setting" with scenarios {
  with_tool(() => {
    expect run_command("eval cordic2 8191") == CommandResult { stdout: "8191 10362 31086\n" }
    expect run_command("eval poly3 16384") == CommandResult { stdout: "16384 32621 0\n" }
  })
}

fn refusal(message: Str) -> CommandResult {
  CommandResult { exit_code: 2, stderr: "sine: {message} (see --help)\n" }
}

test "a wrong setting or angle is refused before anything is printed" with scenarios {
  with_tool(() => {
    expect run_command("eval cordic17 0")
      == refusal("SETTING has to be one of cordic1 to cordic16, poly3, poly5 and poly7")
    expect run_command("eval poly7 0 65536") == refusal("ANGLES must be from 0 to 65535")
    expect run_command("eval poly7 -1") == refusal("ANGLES must be from 0 to 65535")
    expect run_command("eval poly7")
      == refusal("too few arguments for SETTING ANGLES...: expected at least 2")
  })
}

test "check reports the worst errors of the named settings, or of them all" with scenarios {
  with_tool(() => {
    stdout = """
      setting   bound  sin error    at  cos error     at  result
      poly5         3          3  2717          3    792  ok
      cordic12     16         16     2         16  13574  ok

      """
    expect run_command("check poly5 cordic12") == CommandResult { stdout }
    expect run_command("check").stdout.lines().count(line => line.ends_with("  ok")) == 19
  })
}

test "check fails if one setting is over its bound, wherever it's listed" {
  passing = Check { setting: :polynomial(:quintic), measurement: Measurement {} }
  var checks = [passing; 3]
  expect report_checks(checks) == 0
  expect Log.line never called

  over = each(0..3)
  checks[over].measurement.cos = Worst { error: 4 }
  expect report_checks(checks) == 1
  expect Console.print.calls[1].args.t.lines()[over + 1].ends_with("OVER BOUND")
  expect Log.line.calls.map(call => "{call.args.s}") == ["sine: a setting is over its stated bound"]
}

// The simulated clock stands still, so test/time.sh checks the figures.
test "time has a row for each named setting" with scenarios {
  with_tool(() => {
    stdout = """
      setting  bound  ns per call
      poly5        3         0.00
      cordic8    255         0.00

      """
    expect run_command("time poly5 cordic8") == CommandResult { stdout }
  })
}

test "time names a setting that meets the budget, or says that none does" with scenarios {
  with_tool(() => {
    times = run_command("time poly3 poly5").stdout
    expect run_command("time poly3 poly5 --budget 3")
      == CommandResult { stdout: times + "cheapest within 3 ULP: poly5, at 0.00 ns per call\n" }

    stderr = "sine: none of these settings stays within 2 ULP\n"
    expect run_command("time poly3 poly5 --budget 2")
      == CommandResult { exit_code: 1, stdout: times, stderr }

    expect run_command("time poly7 --budget 0").stderr
      == "sine: none of these settings stays within 0 ULP\n"

    expect run_command("time --budget -1") == refusal("--budget: can't be negative")
  })
}

test "constants prints a line for each named setting, or for them all" with scenarios {
  with_tool(() => {
    stdout = """
      poly7 102943 -42329 5206 -284
      cordic1 379625062 536870912
      cordic3 329408954 536870912 316933406 167458907
      poly3 101454 -36212

      """
    expect run_command("constants poly7 cordic1 cordic3 poly3") == CommandResult { stdout }
    expect run_command("constants").stdout.lines().map(line => "{line.cut(' ').0}")
      == setting.built_in().map(chosen => "{chosen}")
  })
}
