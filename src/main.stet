// The command line.
import cli
import io
import ./accuracy { Check, stated_bound, stays_within }
import ./budget { Budget }
import ./cordic
import ./fixed { Angle }
import ./polynomial
import ./report
import ./setting { Setting }
import ./speed

// The kernels' rules are proved of `Setting.sin_cos`, so no command may go around it.
claim never uses cordic.sin_cos except [Setting.sin_cos]
claim never uses cordic.plain_sin_cos
claim never uses polynomial.sin_cos except [Setting.sin_cos]
claim never uses polynomial.custom_sin_cos except [Setting.sin_cos]

// Computes Q1.15 sines and cosines of angles from 0 to 65535, which is just short of a turn.
// A setting is cordic1 to cordic16, for that many iterations, or poly3, poly5 or poly7, for the
// minimax polynomial of that degree. With no SETTINGS, a command covers them all.
type Command =
  | eval(setting: Setting, angles: Angles)      // print each angle with its sine and cosine
  | check(settings: List<Setting>)              // find the worst errors over all angles, in ULP
  | time(settings: List<Setting>, TimeOptions)  // time a call on this machine
  | constants(settings: List<Setting>)          // print the integers that a port needs

data TimeOptions {
  budget: Budget?,  // also name the fastest setting whose bound is at most this
}

type Angles = List<Angle> where it.size > 0

Command is cli.Cli
TimeOptions is cli.Cli { budget as "--budget ULP" }

fn main() -> u8 {
  // No test can see this, since every real setting passes.
  claim every check returned code { result == code }

  // A command gets just the settings and the budget that were read, and decides the exit code.
  claim after cli.read<Command> returned command {
    if command is :check(named) {
      any check(settings) returned code { is_asked_for(settings, named) and result == code }
    }
  }

  claim after cli.read<Command> returned command {
    if command is :time(named, options) {
      any time(settings, max_error) returned code {
        is_asked_for(settings, named) and max_error == options.budget and result == code
      }
    }
  }

  command = cli.read<Command>("sine") catch e { return cli.report(e) }
  match command {
    :eval(chosen, angles) => evaluate(chosen, angles)
    :check(named) => check(named_or_all(named))
    :time(named, options) => time(named_or_all(named), options.budget)
    :constants(named) => print_constants(named_or_all(named))
  }
}

// Whether these are the settings that were named, or every setting if none was.
spec fn is_asked_for(settings: [Setting], named: [Setting]) -> Bool {
  if named.is_empty() {
    every chosen: Setting { settings.has(chosen) == (chosen is not :custom(_, _)) }
  } else {
    settings == named
  }
}

fn named_or_all(named: [Setting]) -> List<Setting> {
  claim is_asked_for(result, named)

  if named.is_empty() { setting.built_in() } else { copy named }
}

fn evaluate(chosen: Setting, angles: [Angle]) -> u8 {
  for angle in angles {
    value = chosen.sin_cos(angle)
    Console.print("{angle} {value.sin} {value.cos}")
  }

  0
}

fn print_constants(settings: [Setting]) -> u8 {
  for chosen in settings { Console.print(report.constants_line(chosen)) }
  0
}

fn check(settings: [Setting]) -> u8 {
  claim (result == 0) == every chosen in settings { stays_within(chosen, stated_bound(chosen)) }

  // Every real setting passes, so that alone would allow a `check` that measured nothing.
  claim any report_checks(checks) returned code {
    result == code
      and checks.size == settings.size
      and every at in 0..checks.size { checks[at] == accuracy.check(settings[at]) }
  }

  report_checks(settings.map(accuracy.check))
}

// No real setting is over its bound, so tests call this with checks of their own.
fn report_checks(checks: [Check]) -> u8 {
  claim result == if (any one in checks { not one.has_passed() }) { 1 } else { 0 }

  Console.print(report.checks_table(checks).trim_end())
  if checks.all(one => one.has_passed()) { return 0 }
  io.report(1, "sine: a setting is over its stated bound")
}

fn time(settings: [Setting], max_error: Budget?) -> u8 {
  // The table and the pick come from one timing of these settings, and from the user's budget.
  claim speed.time.calls.size == 1
  claim before report.times_table(shown) { speed.time(settings) returned shown }
  claim before report.recommendation(pick, limit) {
    max_error == limit and any speed.time returned times { budget.cheapest(times, limit) == pick }
  }

  // It fails just when no setting meets the budget, and otherwise a budget gets a recommendation.
  claim if max_error is some(limit) {
    if (any chosen in settings { stated_bound(chosen) <= limit }) {
      result == 0 and report.recommendation called
    } else {
      result == 1
    }
  }

  claim if max_error is none { result == 0 }

  times = speed.time(settings)
  Console.print(report.times_table(times).trim_end())

  limit = max_error else return 0
  pick = budget.cheapest(times, limit)
    else return io.report(1, "sine: none of these settings stays within {limit} ULP")

  Console.print(report.recommendation(pick, limit))
  0
}
