// The tables that the commands print.
import unicode
import ./accuracy { Check, Measurement }

pub fn checks_table(checks: [Check]) -> Text {
  header: List<Text> = ["setting", "bound", "sin error", "at", "cos error", "at", "result"]
  rows = checks.map(check_row)
  unicode.format_table([header] + rows, [:left, :right, :right, :right, :right, :right])
}

fn check_row(check: Check) -> List<Text> {
  Measurement { sin, cos } = check.measurement
  [
    "{check.setting}",
    "{accuracy.stated_bound(check.setting)}",
    "{sin.error}",
    "{sin.angle}",
    "{cos.error}",
    "{cos.angle}",
    if check.has_passed() { "ok" } else { "OVER BOUND" },
  ]
}
