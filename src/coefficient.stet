// Reads a coefficient as it's written in a tables file. The arithmetic is exact, since a float
// would round a long number twice, and could carry it across a half.
import big { Nat }
import decimal
import system
import ./polynomial { Coefficient }

pub table Problem  | message: Literal {
  malformed        | "a coefficient has to be a decimal or a fraction, such as 1.6e-4 or -3/8"
  zero_denominator | "a fraction's denominator has to be positive"
  too_large        | "a coefficient's magnitude has to be under 2, after rounding"
}

pub fn read(word: Str) -> Coefficient {
  (top, bottom) = word.cut('/')
  denominator = bottom else return read_decimal(word)
  numerator = top.strip_prefix("-") else top.trim_prefix("+")
  rounded(top.starts_with("-"), read_whole(numerator), read_whole(denominator))
}

fn read_decimal(word: Str) -> Coefficient {
  written = decimal.split(word) else fail Problem.malformed
  (digits, exponent) = written.significant()

  // A power of ten may be too large to work out, but then the number is 10 or more, or else it's
  // under a millionth, which rounds to 0.
  whole_digits = digits.size + exponent
  if digits.is_empty() or whole_digits <= -6 { return 0 }
  if whole_digits > 1 { fail Problem.too_large }

  rounded(written.is_negative, read_whole(digits), Nat.from_u64(10).pow(-exponent))
}

fn read_whole(digits: Str) -> Nat {
  Nat.parse_decimal(digits, system.no_limit) else fail Problem.malformed
}

// Rounds a fraction to the nearest 65,536th, with halves away from zero.
fn rounded(is_negative: Bool, numerator: Nat, denominator: Nat) -> Coefficient {
  spec top = numerator.value() * 65_536
  spec bottom = denominator.value()
  claim succeeds == (bottom > 0 and 2 * top < 262_143 * bottom)
  claim if succeeds {
    if is_negative { result <= 0 } else { result >= 0 }
  }

  claim if succeeds { -bottom < 2 * (Int(result).abs() * bottom - top) <= bottom }

  magnitude = numerator.to_integer().mul_int(65_536).div_rounded(denominator.to_integer(), :half_up)
    else fail Problem.zero_denominator

  units = magnitude.to_int() else fail Problem.too_large
  Coefficient.of(if is_negative { -units } else { units }) else fail Problem.too_large
}
