// What the commands print.
import unicode
import ./accuracy { Measurement }
import ./bounds { Check }
import ./setting { Setting }
import ./speed { Timed }

pub fn format_checks(checks: [Check]) -> Text {
  header: List<Text> = ["setting", "bound", "sin error", "at", "cos error", "at", "result"]
  rows = checks.map(check_row)
  unicode.format_table([header] + rows, [:left, :right, :right, :right, :right, :right])
}

fn check_row(check: Check) -> List<Text> {
  Measurement { sin, cos } = check.measurement
  [
    "{check.setting}",
    "{check.bound()}",
    "{sin.error}",
    "{sin.angle}",
    "{cos.error}",
    "{cos.angle}",
    if check.has_passed() { "ok" } else { "OVER BOUND" },
  ]
}

pub fn format_times(times: [Timed]) -> Text {
  header: List<Text> = ["setting", "bound", "ns per call"]
  unicode.format_table([header] + times.map(time_row), [:left, :right, :right])
}

fn time_row(timed: Timed) -> List<Text> {
  ["{timed.setting}", "{bounds.stated_bound(timed.setting)}", nanoseconds(timed)]
}

pub fn recommendation(pick: Timed, budget: Int) -> Text {
  "cheapest within {budget} ULP: {pick.setting}, at {nanoseconds(pick)} ns per call"
}

fn nanoseconds(timed: Timed) -> Text { (F64(timed.picoseconds) / 1000.0).to_fixed(2) }

pub fn constants_line(chosen: Setting) -> Text {
  "{chosen} " + chosen.constants().map(constant => "{constant}").join(" ")
}
