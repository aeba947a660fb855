// The command line.
import cli
import io
import ./accuracy { stays_within }
import ./bounds { Check, stated_bound }
import ./budget { Budget }
import ./cordic
import ./fixed { Angle }
import ./polynomial
import ./report
import ./scaling { Gain }
import ./setting { Setting, Tables }
import ./speed
import ./tables_file

// The kernels' rules are proved of `Setting.sin_cos`, so no command may go around it.
claim never uses cordic.sin_cos except [Setting.sin_cos]
claim never uses cordic.plain_sin_cos
claim never uses polynomial.minimax_sin_cos except [Setting.sin_cos]
claim never uses polynomial.table_sin_cos except [Setting.sin_cos]

// Computes Q1.15 sines and cosines of angles from 0 to 65535, which is just short of a turn.
// A setting is cordic1 to cordic16, for that many iterations, or poly3, poly5 or poly7, for the
// minimax polynomial of that degree, or the name of a table in the --tables file. With no SETTINGS,
// a command covers them all. With --gain G, eval scales its results by G / 32768.
// If --gain or --budget is repeated, the last counts.
data Options {
  tables: cli.File?,  // lines of a name and the coefficients of x, x^3 and so on, up to x^9
  command: Command,
}

type Command =
  | eval(setting: Text, angles: Angles, EvalOptions)  // print each angle with its sine and cosine
  | check(settings: List<Text>)  // find the worst errors over all angles, in ULP
  | time(settings: List<Text>, TimeOptions)  // time a call on this machine
  | constants(settings: List<Text>)  // print the integers that a port needs

// An option's type is a List if it may be repeated, so that `cli.read` checks every value and not
// just the last. It refuses a second use of any other option.
data EvalOptions {
  gains: List<Gain>,  // scale by G / 32768 and saturate, for G from 0 to 65535 (32768 by default)
}

data TimeOptions {
  budgets: List<Budget>,  // also name the fastest setting whose bound is at most this
}

type Angles = List<Angle> where it.size > 0

Options is cli.Cli { tables as "--tables FILE", command as "COMMAND" }
Command is cli.Cli
EvalOptions is cli.Cli { gains as "--gain G" }
TimeOptions is cli.Cli { budgets as "--budget ULP" }

fn EvalOptions.gain(self) -> Gain { value_that_counts(@gains) else scaling.full_scale }
fn TimeOptions.budget(self) -> Budget? { value_that_counts(@budgets) }

// Of a repeated option's values, the last counts.
fn value_that_counts<T: Copy>(values: [T]) -> T? { values.last() }

fn main() -> u8 {
  // No test can see this, since every real setting passes.
  claim every check returned code { result == code }

  // The command that was read gets the tables that were loaded, and decides the exit code.
  claim after cli.read<Options> returned _ { load_tables called }
  claim after load_tables returned loaded {
    any run(_, tables) returned code { identical(tables, loaded) and result == code }
  }

  claim before run(command, _) {
    any cli.read<Options> returned options { command == options.command }
  }

  options = cli.read<Options>("sine", reject_repeats: true) catch e { return cli.report(e) }
  tables = load_tables(options.tables?.path()) catch e { return io.report(2, "sine: {e}") }
  run(options.command, tables)
}

fn load_tables(file: Path?) -> Tables {
  if file is some(path) { tables_file.load(path) } else { Tables() }
}

fn run(command: Command, tables: Tables) -> u8 {
  // A command gets just the operands and the options that were read, and decides the exit code.
  claim if command is :eval(name, asked, options) and setting.named(name, tables) is some(named) {
    any evaluate(chosen, angles, gain) returned code {
      chosen == named
        and angles == asked
        and gain == (options.gains.last() else 32_768)
        and result == code
    }
  }

  claim if command is :check(names) and named_or_all(names, tables) returns asked {
    any check(settings) returned code { settings == asked and result == code }
  }

  claim if command is :time(names, options) and named_or_all(names, tables) returns asked {
    any time(settings, max_error) returned code {
      settings == asked and max_error == options.budgets.last() and result == code
    }
  }

  claim if command is :constants(names) and named_or_all(names, tables) returns asked {
    any print_constants(settings) returned code { settings == asked and result == code }
  }

  {
    match command {
      :eval(name, angles, options) => evaluate(look_up(name, tables), angles, options.gain())
      :check(names) => check(named_or_all(names, tables))
      :time(names, options) => time(named_or_all(names, tables), options.budget())
      :constants(names) => print_constants(named_or_all(names, tables))
    }
  } catch UnknownSetting { name } {
    refuse_name(name, command, tables)
  }
}

type UnknownSetting { name: Text }

fn look_up(name: Str, tables: Tables) -> Setting {
  setting.named(name, tables) else fail UnknownSetting { name }
}

// The settings that were named, or every setting if none was. It fails at the first unknown name.
fn named_or_all(names: [Text], tables: Tables) -> List<Setting> {
  claim succeeds == every name in names { setting.named(name, tables) is not none }
  claim if fails UnknownSetting { name: first } {
    names.first_where(name => setting.named(name, tables) is none) == some(first)
  }

  claim if names.is_empty() { succeeds and result == setting.all(tables) }
  claim if succeeds and not names.is_empty() {
    result.size == names.size
      and every at in 0..names.size { setting.named(names[at], tables) == some(result[at]) }
  }

  if names.is_empty() { return setting.all(tables) }
  names.map(name => look_up(name, tables))
}

fn refuse_name(name: Str, command: Command, tables: Tables) -> u8 {
  operand: Literal = if command is :eval(_, _, _) { "SETTING" } else { "SETTINGS" }
  built_in: LogLine = "one of cordic1 to cordic16, poly3, poly5 and poly7"
  choices: LogLine = if tables.is_empty() { built_in } else { "{built_in}, or a table's name" }
  cli.report(cli.invalid("sine", "unknown setting {name}: {operand} has to be {choices}"))
}

fn evaluate(chosen: Setting, angles: [Angle], gain: Gain) -> u8 {
  claim io.printed() == angles.flat_map(angle => {
    value = scaling.apply(chosen.sin_cos(angle), gain)
    "{angle} {value.sin} {value.cos}\n".bytes
  })

  for angle in angles {
    value = scaling.apply(chosen.sin_cos(angle), gain)
    Console.print("{angle} {value.sin} {value.cos}")
  }

  0
}

fn print_constants(settings: [Setting]) -> u8 {
  for chosen in settings { Console.print(report.constants_line(chosen)) }
  0
}

fn check(settings: [Setting]) -> u8 {
  claim (result == 0) == every chosen in settings { stays_within(chosen, stated_bound(chosen)) }

  // Every real setting passes, so that alone would allow a `check` that measured nothing.
  claim any report_checks(checks) returned code {
    result == code
      and checks.size == settings.size
      and every at in 0..checks.size { checks[at] == bounds.check(settings[at]) }
  }

  report_checks(settings.map(bounds.check))
}

// No real setting is over its bound, so tests call this with checks of their own.
fn report_checks(checks: [Check]) -> u8 {
  claim result == if (any one in checks { not one.has_passed() }) { 1 } else { 0 }

  Console.print(report.format_checks(checks).trim_end())
  if checks.all(one => one.has_passed()) { return 0 }
  io.report(1, "sine: a setting is over its stated bound")
}

fn time(settings: [Setting], max_error: Budget?) -> u8 {
  // The rows and the pick come from one timing of these settings, and from the user's budget.
  claim speed.time.calls.size == 1
  claim before report.format_times(shown) { speed.time(settings) returned shown }
  claim before report.recommendation(pick, limit) {
    max_error == limit and any speed.time returned times { budget.cheapest(times, limit) == pick }
  }

  // It fails just when no setting meets the budget, and otherwise a budget gets a recommendation.
  claim if max_error is some(limit) {
    if (any chosen in settings { stated_bound(chosen) <= limit }) {
      result == 0 and report.recommendation called
    } else {
      result == 1
    }
  }

  claim if max_error is none { result == 0 }

  times = speed.time(settings)
  Console.print(report.format_times(times).trim_end())

  limit = max_error else return 0
  pick = budget.cheapest(times, limit)
    else return io.report(1, "sine: none of these settings stays within {limit} ULP")

  Console.print(report.recommendation(pick, limit))
  0
}
