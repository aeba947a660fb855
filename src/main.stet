// The command line.
import cli
import ./fixed { Angle }
import ./setting { Setting }

// Computes Q1.15 sines and cosines of angles from 0 to 65535, which is just short of a turn.
// A setting is cordic1 to cordic16, for that many iterations, or poly3, poly5 or poly7, for the
// minimax polynomial of that degree.
type Command =
  | eval(setting: Setting, angles: Angles)  // print each angle with its sine and cosine

type Angles = List<Angle> where it.size > 0

Command is cli.Cli

fn main() -> u8 {
  command = cli.read<Command>("sine") catch e { return cli.report(e) }
  match command {
    :eval(chosen, angles) => evaluate(chosen, angles)
  }

  0
}

fn evaluate(chosen: Setting, angles: [Angle]) {
  for angle in angles {
    value = chosen.sin_cos(angle)
    Console.print("{angle} {value.sin} {value.cos}")
  }
}
