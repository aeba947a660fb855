// The command line.
import cli
import io
import ./accuracy
import ./fixed { Angle }
import ./report
import ./setting { Setting }
import ./speed

// Computes Q1.15 sines and cosines of angles from 0 to 65535, which is just short of a turn.
// A setting is cordic1 to cordic16, for that many iterations, or poly3, poly5 or poly7, for the
// minimax polynomial of that degree. With no SETTINGS, a command covers them all.
type Command =
  | eval(setting: Setting, angles: Angles)  // print each angle with its sine and cosine
  | check(settings: List<Setting>)          // find the worst errors over all angles, in ULP
  | time(settings: List<Setting>)           // time a call on this machine

type Angles = List<Angle> where it.size > 0

Command is cli.Cli

fn main() -> u8 {
  command = cli.read<Command>("sine") catch e { return cli.report(e) }
  match command {
    :eval(chosen, angles) => evaluate(chosen, angles)
    :check(named) => check(named_or_all(named))
    :time(named) => time(named_or_all(named))
  }
}

fn named_or_all(named: [Setting]) -> List<Setting> {
  if named.is_empty() { setting.all() } else { copy named }
}

fn evaluate(chosen: Setting, angles: [Angle]) -> u8 {
  for angle in angles {
    value = chosen.sin_cos(angle)
    Console.print("{angle} {value.sin} {value.cos}")
  }

  0
}

fn check(settings: [Setting]) -> u8 {
  checks = settings.map(accuracy.check)
  Console.print(report.checks_table(checks).trim_end())
  if checks.all(one => one.has_passed()) { return 0 }
  io.report(1, "sine: a setting is over its stated bound")
}

fn time(settings: [Setting]) -> u8 {
  Console.print(report.times_table(speed.time(settings)).trim_end())
  0
}
