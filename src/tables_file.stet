// Reads the user's tables from a tables file.
import io
import ./coefficient
import ./polynomial { Coefficients }
import ./setting { Tables }

pub table Problem | message: Literal {
  lone_return  // A Windows line ending in UTF-16 looks like one too.
    | "a carriage return has to be directly followed by a line feed, in ASCII or UTF-8"
  not_utf8        | "it isn't ASCII or UTF-8 text"
  bad_name        | "a name has to be an ASCII letter, and then any such letters, digits, - or _"
  built_in_name   | "that's the name of a built-in setting"
  repeated_name   | "an earlier table has that name"
  bad_count       | "a table needs one to five coefficients"
  too_large
    | "the magnitudes after the first coefficient have to add up to less than 1, after rounding"
}

pub data BadLine { number: Int, message: Literal }

pub BadLine is Shown {
  fn text(self) -> LogLine { "line {@number}: {@message}" }
}

// Fails at the first line that's wrong.
pub fn load(path: Path) -> Tables {
  var tables = Tables(), number = 0
  io.reader(path).each_line(line => {
    number += 1
    add_line(edit tables, line) catch e {
      fail BadLine {
        number,
        message: match e {
          Problem(problem) => problem.message
          coefficient.Problem(problem) => problem.message
        },
      }
    }
  })

  tables
}

const separators = ascii_set(" \t")

// The line comes without its LF or CR LF.
fn add_line(edit tables: Tables, line: [u8]) {
  // An editor may show what follows a CR as a new line, so a comment mustn't hide it.
  if line.has('\r') { fail Problem.lone_return }

  // The comment is cut off before decoding, so that its encoding doesn't matter.
  text = line.cut('#').0.utf8() else fail Problem.not_utf8
  words = text.split_in(separators).filter(word => not word.is_empty())
  name = words.first() else return
  if not is_name(name) { fail Problem.bad_name }
  if setting.built_in_named(name) is not none { fail Problem.built_in_name }
  if tables.has(name) { fail Problem.repeated_name }

  numbers = words[1..]
  if not (1 <= numbers.size <= polynomial.max_coefficients) { fail Problem.bad_count }
  tables[name] = Coefficients.of(numbers.map(coefficient.read)) else fail Problem.too_large
}

fn is_name(word: Str) -> Bool {
  word.get(0) is some('a'..='z' | 'A'..='Z')
    and word.bytes.all(c => c is 'a'..='z' | 'A'..='Z' | '0'..='9' | '-' | '_')
}
