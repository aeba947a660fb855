// These tests run the real main on a simulated machine.
import server/scenarios { CommandResult, run_command, write_file }
import ./accuracy { Measurement, Worst }

fn with_tool(scene: fn()) { scenarios.run(main, autostart: false, scene) }

// Runs a command with these tables.
fn run_with(contents: Str, command: Str) -> CommandResult {
  write_file("tables.txt", contents)
  run_command("{command} --tables tables.txt")
}

const textbook = """
  # From the textbooks.
  taylor5 1.5707963 -0.6459641 0.0796926
  taylor9 1.5707963 -0.6459641 0.0796926 -4.6818e-3 1.6044e-4

  flat-top\t1.5\t-0.5  # reaches full scale

  """

fn refusal(message: Str) -> CommandResult {
  CommandResult { exit_code: 2, stderr: "sine: {message} (see --help)\n" }
}

// ---- eval ----

test "eval prints a line for each angle" with scenarios {
  with_tool(() => {
    expect run_command("eval poly7 0 8192 49152")
      == CommandResult { stdout: "0 0 32767\n8192 23171 23171\n49152 -32767 0\n" }
  })
}

test "eval uses the chosen setting" with scenarios {
  with_tool(() => {
    expect run_command("eval cordic2 8191") == CommandResult { stdout: "8191 10362 31086\n" }
    expect run_command("eval poly3 16384") == CommandResult { stdout: "16384 32621 0\n" }
  })
}

test "CORDIC can step backward by more than its bound, as README.md warns" with scenarios {
  with_tool(() => {
    expect run_command("eval cordic12 65535 0")
      == CommandResult { stdout: "65535 10 32767\n0 -10 32767\n" }
  })
}

test "eval takes a table's name" with scenarios {
  with_tool(() => {
    stdout = """
      0 0 32767
      1 3 32767
      5461 16383 28388
      15500 32752 2774
      16384 32767 0
      32769 -3 -32767
      38229 -16383 -28388
      49152 -32767 0
      65535 -3 32767

      """
    expect run_with(textbook, "eval taylor5 0 1 5461 15500 16384 32769 38229 49152 65535")
      == CommandResult { stdout }
  })
}

test "a table at the limits saturates, and doesn't wrap" with scenarios {
  with_tool(() => {
    contents = "low -131071/65536 -0.5 -32767/65536\n"
    stdout = """
      0 0 -32767
      1 -4 -32767
      3 -12 -32767
      1001 -4008 -32767
      4097 -16660 -32767
      7000 -29511 -32767
      16383 -32767 -4
      16384 -32767 0
      33769 4008 32767
      49152 32767 0

      """
    expect run_with(contents, "eval low 0 1 3 1001 4097 7000 16383 16384 33769 49152")
      == CommandResult { stdout }
  })
}

test "a table can have any mix of signs" with scenarios {
  with_tool(() => {
    contents = "mixed -0.5 0.7 -0.1 0.15\n"
    stdout = """
      0 0 8192
      1 -1 8187
      2 -2 8183
      4097 -3741 -2735
      9001 -5288 -5327
      12345 -2651 -3698
      16384 8192 0
      32769 1 -8187
      45113 2651 3698

      """
    expect run_with(contents, "eval mixed 0 1 2 4097 9001 12345 16384 32769 45113")
      == CommandResult { stdout }
  })
}

test "a wrong or missing angle is refused before anything is printed" with scenarios {
  with_tool(() => {
    expect run_command("eval poly7 0 65536") == refusal("ANGLES must be from 0 to 65535")
    expect run_command("eval poly7 -1") == refusal("ANGLES must be from 0 to 65535")
    expect run_command("eval poly7")
      == refusal("too few arguments for SETTING ANGLES...: expected at least 2")
  })
}

// ---- eval's gain ----

test "a gain turns the wave down" with scenarios {
  with_tool(() => {
    stdout = """
      0 0 9830
      1 1 9830
      5461 4915 8513
      8192 6951 6951
      16384 9830 0
      21845 8513 -4915
      40000 -6283 -7560
      49152 -9830 0
      65535 -1 9830

      """
    expect run_command("eval poly7 0 1 5461 8192 16384 21845 40000 49152 65535 --gain 9830")
      == CommandResult { stdout }
  })
}

test "a gain turns the wave up" with scenarios {
  with_tool(() => {
    stdout = """
      7000 23530 29631
      8192 26759 26751
      9000 28740 24609
      24576 26751 -26759
      40960 -26759 -26751
      57000 -27632 25848

      """
    expect run_command("eval cordic12 7000 8192 9000 24576 40960 57000 --gain 37837")
      == CommandResult { stdout }
  })
}

test "a gain saturates the peaks that it pushes past the ends" with scenarios {
  with_tool(() => {
    expect run_command("eval poly7 8192 16384 32768 --gain 37837")
      == CommandResult { stdout: "8192 26755 26755\n16384 32767 0\n32768 0 -32767\n" }

    stdout = """
      1 5 32767
      32769 -5 -32767
      5461 24575 32767
      38229 -24575 -32767
      7609 32760 32767
      7612 32767 32767
      16384 32767 0
      49152 -32767 0

      """
    expect run_command("eval poly7 1 32769 5461 38229 7609 7612 16384 49152 --gain 49152")
      == CommandResult { stdout }
  })
}

test "a gain of 0 gives only zeros" with scenarios {
  with_tool(() => {
    expect run_command("eval poly3 0 12345 32768 49152 --gain 0")
      == CommandResult { stdout: "0 0 0\n12345 0 0\n32768 0 0\n49152 0 0\n" }
  })
}

test "a gain scales a table's results" with scenarios {
  with_tool(() => {
    stdout = """
      0 0 26213
      3000 7436 25167
      15500 26201 2219
      38229 -13106 -22710
      50000 -26210 2129

      """
    expect run_with(textbook, "eval taylor5 0 3000 15500 38229 50000 --gain 26214")
      == CommandResult { stdout }
  })
}

test "half a turn negates a polynomial, even where a gain gives an exact half" with scenarios {
  with_tool(() => {
    expect run_command("eval poly7 5461 38229 --gain 16384")
      == CommandResult { stdout: "5461 8192 14190\n38229 -8192 -14190\n" }
  })
}

test "a gain can take a result past the bound, even as it turns the wave down" with scenarios {
  with_tool(() => {
    // The true sine at this gain is 1990.48, and the bound is 1.
    expect run_command("eval cordic16 634 --gain 32767").stdout.starts_with("634 1992 ")
  })
}

test "a wrong gain is refused before anything is printed" with scenarios {
  with_tool(() => {
    for gain in ["65536", "-1", "70000 --gain 5"] {
      expect run_command("eval poly5 0 --gain {gain}") == refusal("--gain must be from 0 to 65535")
    }

    expect run_command("eval poly5 0 --gain 0.5") == refusal("--gain has to be an integer")
    expect run_command("eval poly5 0 --gain") == refusal("--gain needs a value after it: G")
  })
}

test "only eval takes a gain" with scenarios {
  with_tool(() => {
    for command in ["check", "time", "constants"] {
      expect run_command("{command} poly5 --gain 16384") == refusal("unknown option --gain")
    }
  })
}

test "the help describes the gain" with scenarios {
  with_tool(() => {
    for command in ["--help", "eval --help"] {
      help = run_command(command).stdout
      expect help.contains("--gain G") and help.contains("G / 32768")
    }
  })
}

// ---- check ----

test "check reports the worst errors of the named settings, or of them all" with scenarios {
  with_tool(() => {
    stdout = """
      setting   bound  sin error    at  cos error     at  result
      poly5         3          3  2717          3    792  ok
      cordic12     16         16     2         16  13574  ok

      """
    expect run_command("check poly5 cordic12") == CommandResult { stdout }
    expect run_command("check").stdout.lines().count(line => line.ends_with("  ok")) == 19
  })
}

test "check measures a table's bound" with scenarios {
  with_tool(() => {
    stdout = """
      setting   bound  sin error     at  cos error    at  result
      taylor5     104        104  15545        104   834  ok
      poly5         3          3   2717          3   792  ok
      flat-top    656        656   7036        656  8900  ok
      taylor9       2          2  15719          2   619  ok

      """
    expect run_with(textbook, "check taylor5 poly5 flat-top taylor9") == CommandResult { stdout }
  })
}

test "check has a row each time a setting is named, and passes even the worst table"
    with scenarios {
  with_tool(() => {
    contents = "zero 0\nbackward -131071/65536 -65535/65536\n"
    stdout = """
      setting   bound  sin error     at  cos error  at  result
      poly7         1          1    394          1   0  ok
      zero      32768      32768  16327      32768   0  ok
      backward  65535      65535  16327      65535   0  ok
      poly7         1          1    394          1   0  ok

      """
    expect run_with(contents, "check poly7 zero backward poly7") == CommandResult { stdout }
  })
}

test "with no settings named, check covers the built-in ones and then the file's" with scenarios {
  with_tool(() => {
    contents = "copy5 102912/65536 -21041/32768 4709/65536\r\nLine 1\r\n"
    stdout = """
      setting   bound  sin error     at  cos error     at  result
      cordic1   23170      23170      0      23170  16384  ok
      cordic2   12808      12808  24576      12808   8192  ok
      cordic3    7846       7846   3355       7846  13029  ok
      cordic4    4070       4070    800       4070  15584  ok
      cordic5    2025       2025    800       2025  15584  ok
      cordic6    1022       1022    154       1022  16229  ok
      cordic7     511        511    155        511  16229  ok
      cordic8     255        255    155        255  15426  ok
      cordic9     128        128    562        128  15426  ok
      cordic10     64         64    114         64  15426  ok
      cordic11     32         32     12         32  14591  ok
      cordic12     16         16      2         16  13574  ok
      cordic13      8          8      2          8  11353  ok
      cordic14      4          4      2          4   9394  ok
      cordic15      2          2      2          2   5810  ok
      cordic16      1          1      0          1      0  ok
      poly3       148        148   4916        148   3014  ok
      poly5         3          3   2717          3    792  ok
      poly7         1          1    394          1      0  ok
      copy5         3          3   2717          3    792  ok
      Line       6898       6898   9114       6898   7126  ok

      """
    expect run_with(contents, "check") == CommandResult { stdout }
  })
}

test "check fails if one setting is over its bound, wherever it's listed" {
  passing = Check { setting: :minimax(:quintic), measurement: Measurement {} }
  var checks = [passing; 3]
  expect report_checks(checks) == 0
  expect Log.line never called

  over = each(0..3)
  checks[over].measurement.cos = Worst { error: 4 }
  expect report_checks(checks) == 1
  expect Console.print.calls[1].args.t.lines()[over + 1].ends_with("OVER BOUND")
  expect Log.line.calls.map(call => "{call.args.s}") == ["sine: a setting is over its stated bound"]
}

// ---- time ----

// The simulated clock stands still, so test/time.sh checks the figures.
test "time has a row for each named setting" with scenarios {
  with_tool(() => {
    stdout = """
      setting  bound  ns per call
      poly5        3         0.00
      cordic8    255         0.00

      """
    expect run_command("time poly5 cordic8") == CommandResult { stdout }
  })
}

test "time names a setting that meets the budget, or says that none does" with scenarios {
  with_tool(() => {
    times = run_command("time poly3 poly5").stdout
    expect run_command("time poly3 poly5 --budget 3")
      == CommandResult { stdout: times + "cheapest within 3 ULP: poly5, at 0.00 ns per call\n" }

    stderr = "sine: none of these settings stays within 2 ULP\n"
    expect run_command("time poly3 poly5 --budget 2")
      == CommandResult { exit_code: 1, stdout: times, stderr }

    expect run_command("time poly7 --budget 0").stderr
      == "sine: none of these settings stays within 0 ULP\n"
  })
}

test "time shows a table's measured bound, and holds it to the budget" with scenarios {
  with_tool(() => {
    times = """
      setting   bound  ns per call
      flat-top    656         0.00
      taylor5     104         0.00

      """
    expect run_with(textbook, "time flat-top taylor5 --budget 104")
      == CommandResult { stdout: times + "cheapest within 104 ULP: taylor5, at 0.00 ns per call\n" }

    stderr = "sine: none of these settings stays within 103 ULP\n"
    expect run_with(textbook, "time flat-top taylor5 --budget 103")
      == CommandResult { exit_code: 1, stdout: times, stderr }
  })
}

test "a wrong budget is refused before anything is printed" with scenarios {
  with_tool(() => {
    expect run_command("time --budget -1") == refusal("--budget: can't be negative")
    expect run_command("time poly3 --budget x --budget 200")
      == refusal("--budget has to be an integer")
  })
}

// ---- constants ----

test "constants prints a line for each named setting, or for them all" with scenarios {
  with_tool(() => {
    stdout = """
      poly7 102943 -42329 5206 -284
      cordic1 379625062 536870912
      cordic3 329408954 536870912 316933406 167458907
      poly3 101454 -36212

      """
    expect run_command("constants poly7 cordic1 cordic3 poly3") == CommandResult { stdout }
    expect run_command("constants").stdout.lines().map(line => "{line.cut(' ').0}")
      == setting.built_in().map(chosen => "{chosen}")
  })
}

test "constants prints a table's rounded coefficients" with scenarios {
  with_tool(() => {
    contents = "ties 3/131072 -3/131072 +0.00000762939453125 -7.6e-6 0\nmine 1.5707963 -21167/32768 7.96926E-2\n"
    stdout = """
      cordic1 379625062 536870912
      cordic3 329408954 536870912 316933406 167458907
      poly7 102943 -42329 5206 -284
      mine 102944 -42334 5223
      ties 2 -2 1 0 0

      """
    expect run_with(contents, "constants cordic1 cordic3 poly7 mine ties")
      == CommandResult { stdout }
  })
}

test "with no settings named, constants covers the built-in ones and then the file's"
    with scenarios {
  with_tool(() => {
    contents = "\u{feff}zed 1. -.5 0 0#zeros are kept\n# one comment\u{c}hidden 1\ncordic17 +3/2\nPoly5 1.57 -0.64 0.07"
    stdout = """
      cordic1 379625062 536870912
      cordic2 339546978 536870912 316933406
      cordic3 329408954 536870912 316933406 167458907
      cordic4 326865218 536870912 316933406 167458907 85004756
      cordic5 326228674 536870912 316933406 167458907 85004756 42667331
      cordic6 326069499 536870912 316933406 167458907 85004756 42667331 21354465
      cordic7 326029703 536870912 316933406 167458907 85004756 42667331 21354465 10679838
      cordic8 326019753 536870912 316933406 167458907 85004756 42667331 21354465 10679838 5340245
      cordic9 326017266 536870912 316933406 167458907 85004756 42667331 21354465 10679838 5340245 2670163
      cordic10 326016644 536870912 316933406 167458907 85004756 42667331 21354465 10679838 5340245 2670163 1335087
      cordic11 326016489 536870912 316933406 167458907 85004756 42667331 21354465 10679838 5340245 2670163 1335087 667544
      cordic12 326016450 536870912 316933406 167458907 85004756 42667331 21354465 10679838 5340245 2670163 1335087 667544 333772
      cordic13 326016440 536870912 316933406 167458907 85004756 42667331 21354465 10679838 5340245 2670163 1335087 667544 333772 166886
      cordic14 326016438 536870912 316933406 167458907 85004756 42667331 21354465 10679838 5340245 2670163 1335087 667544 333772 166886 83443
      cordic15 326016437 536870912 316933406 167458907 85004756 42667331 21354465 10679838 5340245 2670163 1335087 667544 333772 166886 83443 41722
      cordic16 326016437 536870912 316933406 167458907 85004756 42667331 21354465 10679838 5340245 2670163 1335087 667544 333772 166886 83443 41722 20861
      poly3 101454 -36212
      poly5 102912 -42082 4709
      poly7 102943 -42329 5206 -284
      zed 65536 -32768 0 0
      cordic17 98304
      Poly5 102892 -41943 4588

      """
    expect run_with(contents, "constants") == CommandResult { stdout }
  })
}

// ---- The tables file ----

test "--tables can come before the command" with scenarios {
  with_tool(() => {
    write_file("tables.txt", "wavy -20000/65536 30000/65536 -20000/65536 -5000/65536 10535/65536\n")
    stdout = """
      0 0 -2233
      3 -2 -2236
      6000 -2993 -3557
      38768 2993 3557
      15000 -3045 -836
      47768 3045 836
      16384 -2233 0
      65535 1 -2234

      """
    expect run_command("--tables tables.txt eval wavy 0 3 6000 38768 15000 47768 16384 65535")
      == CommandResult { stdout }
  })
}

test "an empty tables file leaves the built-in settings" with scenarios {
  with_tool(() => {
    expect run_with("", "constants cordic2 poly3")
      == CommandResult { stdout: "cordic2 339546978 536870912 316933406\npoly3 101454 -36212\n" }
  })
}

test "a comment may end as a Windows line does" with scenarios {
  with_tool(() => {
    contents = "# mine\r\n\r\ntaylor5 1.5707963 -0.6459641 0.0796926 # From a textbook.\r\nflat 1.5 -0.5 #\r\n"
    expect run_with(contents, "constants taylor5 flat")
      == CommandResult { stdout: "taylor5 102944 -42334 5223\nflat 98304 -32768\n" }
  })
}

test "a carriage return with no line feed is refused, even in a comment" with scenarios {
  with_tool(() => {
    message = "a carriage return has to be directly followed by a line feed, in ASCII or UTF-8"
    expect run_with("# mine\rtaylor5 1.5707963 -0.6459641 0.0796926\r", "check")
      == CommandResult { exit_code: 2, stderr: "sine: line 1: {message}\n" }
    expect run_with("a 1.5 -0.5\r\nb 1 # the first try\rc 1.57 -0.64 0.07\nd 1\n", "constants a")
      == CommandResult { exit_code: 2, stderr: "sine: line 2: {message}\n" }
  })
}

test "every command refuses a bad line, even if its table isn't used" with scenarios {
  with_tool(() => {
    contents = "good 1.5 -0.5\n# The next one rounds to 0.5 and 0.5.\nwide 1.5 -0.5 0.499995\n"
    stderr = "sine: line 3: {tables_file.Problem.too_large.message}\n"
    for command in ["eval good 0", "eval wide 0", "check poly3", "time good", "constants"] {
      expect run_with(contents, command) == CommandResult { exit_code: 2, stderr }
    }

    expect run_with("mine 1.5 -0.5\npoly5 1.57 -0.64 0.07\n", "check") == CommandResult {
      exit_code: 2,
      stderr: "sine: line 2: that's the name of a built-in setting\n",
    }
  })
}

test "a fault in the tables file is reported ahead of an unknown name" with scenarios {
  with_tool(() => {
    stderr = "sine: line 1: {tables_file.Problem.bad_count.message}\n"
    for command in ["eval typo 0", "check typo", "time typo", "constants typo"] {
      expect run_with("mine", command) == CommandResult { exit_code: 2, stderr }
    }

    expect run_with("mine 1.5 -0.5\n\nmine 1\n", "time typo")
      == CommandResult { exit_code: 2, stderr: "sine: line 3: an earlier table has that name\n" }
  })
}

test "an unreadable tables file is refused" with scenarios {
  with_tool(() => {
    expect run_command("eval poly7 0 --tables absent.txt")
      == CommandResult { exit_code: 2, stderr: "sine: \"absent.txt\": no such file or folder\n" }
  })
}

// ---- Unknown names ----

test "an unknown name is refused with the choices, before anything is printed" with scenarios {
  with_tool(() => {
    built_in = "has to be one of cordic1 to cordic16, poly3, poly5 and poly7"
    or_table = "{built_in}, or a table's name"
    expect run_command("eval cordic17 0") == refusal("unknown setting cordic17: SETTING {built_in}")
    expect run_with("mine 1", "eval Mine 0") == refusal("unknown setting Mine: SETTING {or_table}")
    for command in ["check", "time", "constants"] {
      expect run_command("{command} poly3 mine")
        == refusal("unknown setting mine: SETTINGS {built_in}")
      expect run_with("mine 1.5 -0.5\n", "{command} mine Mine poly9")
        == refusal("unknown setting Mine: SETTINGS {or_table}")
      expect run_with(textbook, "{command} poly3 tayler5 poly5 poly9")
        == refusal("unknown setting tayler5: SETTINGS {or_table}")
    }
  })
}

table Name | word: Literal | is_known: Bool {
  built_in | "poly3"       | true
  in_file  | "taylor5"     | true
  typo     | "tayler5"     | false
  too_high | "cordic17"    | false
  accented | "polý3"       | false
}

test "every command gives the first unknown name, and no other" (names: List<Name>) with scenarios {
  first = names.first_where(name => not name.is_known) else return
  words = names.map(name => name.word).join(" ")
  commands = ["eval {first.word} 0", "check {words}", "time {words}", "constants {words}"]
  with_tool(() => {
    for command in commands {
      refused = run_with(textbook, command)
      expect refused.exit_code == 2 and refused.stdout == ""
      expect Name.all.filter(name => not name.is_known and refused.stderr.contains(name.word))
        == [first]
    }
  })
}

// ---- Repeated options ----

test "the last gain counts, and 32768 is the same as none" with scenarios {
  with_tool(() => {
    stdout = """
      0 -1 32767
      1 3 32767
      5461 16383 28379
      16384 32767 1
      32768 1 -32767
      60000 -16587 28260

      """
    command = "eval cordic16 0 1 5461 16384 32768 60000"
    expect run_command("{command} --gain 0 --gain 32768") == CommandResult { stdout }
    expect run_command(command) == CommandResult { stdout }

    expect run_with(textbook, "eval flat-top 0 634 16384 40000 --gain 65535 --gain 32767")
      == CommandResult { stdout: "0 0 32766\n634 1901 32694\n16384 32766 0\n40000 -20286 -24599\n" }
  })
}

table Repeatable | command: Literal     | good: [Literal; 2] | bad: [Literal; 3] {
  gain           | "eval poly7 5461"    | ["0", "65535"]     | ["65536", "-1", "x"]
  budget         | "time poly3 cordic1" | ["3", "148"]       | ["0.5", "-1", "x"]
}

type Picks = List<Pick> where 1 <= it.size <= 4
type Pick = Int where 0 <= it < 5

test "an option's first wrong value is refused, and if there's none, its last counts" (
  option: Repeatable,
  picks: Picks,
) with scenarios {
  values = picks.map(pick => if pick < 2 { option.good[pick] } else { option.bad[pick - 2] })
  first_wrong = values.first_where(value => option.bad.has(value))
  with_tool(() => {
    uses = values.map(value => "--{option.name} {value}").join(" ")
    repeated = run_command("{option.command} {uses}")
    deciding = first_wrong else values[values.size - 1]
    expect repeated == run_command("{option.command} --{option.name} {deciding}")
    expect (repeated.exit_code == 2) == (first_wrong is not none)
  })
}

test "a second --tables is refused, wherever it stands and whatever it names" with scenarios {
  with_tool(() => {
    write_file("a.txt", "a 1\n")
    write_file("b.txt", "b 1\n")
    uses = ["--tables a.txt", "--tables b.txt", "--tables=b.txt", "--tables absent.txt"]
    for command in ["eval poly3 0", "check poly3", "time poly3", "constants"] {
      for first in uses {
        for second in uses {
          both = "{first} {second}"
          for line in ["{both} {command}", "{first} {command} {second}", "{command} {both}"] {
            expect run_command(line) == refusal("--tables was given twice")
          }
        }
      }
    }
  })
}
