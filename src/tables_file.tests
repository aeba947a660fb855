import system { FakeDisk }
import ./report

with Fs, Disk, FileInfo, FileControl = FakeDisk.new()

fn load_contents(contents: [u8]) -> Tables {
  io.save("tables.txt", contents)
  load("tables.txt")
}

// The file's tables, as `constants` prints them after the built-in settings.
fn listed(contents: [u8]) -> Text {
  settings = setting.all(load_contents(contents))
  settings[setting.built_in().size..].map(report.constants_line).join("; ")
}

test "tables keep the file's order, and comments and blank lines are skipped" {
  expect listed("# one\n\nz 1\n \t\n\ta\t 1/2  -1/4 # two # 3\nm 0#4")
    == "z 65536; a 32768 -16384; m 0"
  expect listed(each("", "\n", "# a 1")) == ""
}

test "files from Windows work" {
  expect listed("\u{feff}a 1\r\n\r\nb 1 \r\nc 1 # note\r\n") == "a 65536; b 65536; c 65536"
  expect listed(concat(["a 1 # x", [0xb3], "\r\n"])) == "a 65536"  // That's ³ in Latin-1.
}

test "no other kind of line break ends a comment" {
  line_break = each("\u{c}", "\u{85}", "\u{2028}")
  expect listed("a 1 # note{line_break}b 1\nc 1") == "a 65536; c 65536"
}

test "a name only has to differ from the others, if only by case" {
  expect listed("a 0\nA 0\nPoly5 0\npoly9 0\ncordic17 0\ncordic01 0\nz-9_ 0")
    == "a 0; A 0; Poly5 0; poly9 0; cordic17 0; cordic01 0; z-9_ 0"
}

test "the limits apply after rounding" {
  expect listed("a -1.99999 0.5 -0.49999") == "a -131071 32768 -32767"

  // As they're written, these add up to more than 1.
  expect listed("a 1 0.500007 0.250007 0.125007 0.124992") == "a 65536 32768 16384 8192 8191"
}

fn expect_refusal(line: [u8], message: Literal) {
  contents = concat(["# A good line, and two bad ones.\r\n\ngood 1\n", line, "\n?\n"])
  expect load_contents(contents) fails BadLine { number: 4, message }
}

test "the first bad line is refused, with its number and what's wrong" {
  for line in ["a 1\rb 1", "# a\rb 1", "a 1 #\r\r", "\ra 1", "9a\r1"] {
    expect_refusal(line, Problem.lone_return.message)
  }

  expect_refusal([0xff, 0xfe, 'a', 0], Problem.not_utf8.message)
  for line in ["9a 1", "_a 1", "-a 1", "a.b 1", "é 1", "aé 1", "1 0.5", "a\u{a0}1", "\u{c}"] {
    expect_refusal(line, Problem.bad_name.message)
  }

  for chosen in setting.built_in() { expect_refusal("{chosen} 1", Problem.built_in_name.message) }
  expect_refusal("good 1", Problem.repeated_name.message)
  for line in ["a", "a # 1", "a 0 0 0 0 0 0"] { expect_refusal(line, Problem.bad_count.message) }
  for line in ["a 0 1", "a 0 -1", "a 1.5 -0.5 0.499995", "a 0 0.25 -0.25 0.25 -0.25"] {
    expect_refusal(line, Problem.too_large.message)
  }

  expect_refusal("a -1.999993", coefficient.Problem.too_large.message)
  expect_refusal("a 1 1/0", coefficient.Problem.zero_denominator.message)
  for line in ["a 1, 0.5", "a 1\u{b}0.5", "a - 1"] {
    expect_refusal(line, coefficient.Problem.malformed.message)
  }
}

test "a carriage return can't end the file" {
  contents = each("a 1\r", "a 1 # note\r", "\r")
  expect load_contents(contents) fails BadLine { number: 1, message: Problem.lone_return.message }
}

test "a name is a built-in setting's or a table's" {
  tables = load_contents("mine 1 0")
  expect setting.named("mine", tables) == :table("mine", [65_536, 0])
  expect setting.named("poly5", tables) == :minimax(:quintic)
  expect setting.named("Mine", tables) is none
}

test "any table that's written out reads back the same" (coefficients: Coefficients) {
  line = "mine " + coefficients.map(value => "{value}/65536").join(" ")
  expect setting.named("mine", load_contents(line)) == :table("mine", coefficients)
}

table Ending | text: Literal {
  unix       | "\n"
  windows    | "\r\n"
  old_mac    | "\r"
  doubled    | "\r\r\n"
  backward   | "\n\r"
}

type Line { has_table: Bool, has_comment: Bool, ending: Ending }

test "however my lines end, I get every table, or a refusal at the first lone carriage return" (
  lines: List<Line>,
  has_last_ending: Bool,
) {
  var contents = "", written = List<Text>()
  for at, line in lines {
    if line.has_table {
      contents.add("t{at} 1")
      written.push("t{at} 65536")
    }

    if line.has_comment { contents.add("# note") }
    if at < lines.size - 1 or has_last_ending { contents.add(line.ending.text) }
  }

  (before, after) = contents.replace("\r\n", "\n").cut('\r')
  if after is none {
    expect listed(contents) == written.join("; ")
  } else {
    expect listed(contents) fails BadLine { number, message }
      and number == before.count("\n") + 1
      and message.contains("carriage return")
  }
}
