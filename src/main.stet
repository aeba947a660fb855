// The command line.
import cli
import ./fixed { Angle }
import ./polynomial

// Computes fixed-point sines and cosines.
type Command =
  | eval(angles: Angles)  // print each angle with its sine and cosine

type Angles = List<Angle> where it.size > 0

Command is cli.Cli

fn main() -> u8 {
  command = cli.read<Command>("sine") catch e { return cli.report(e) }
  match command {
    :eval(angles) => evaluate(angles)
  }

  0
}

fn evaluate(angles: [Angle]) {
  for angle in angles {
    value = polynomial.sin_cos(angle, :septic)
    Console.print("{angle} {value.sin} {value.cos}")
  }
}
