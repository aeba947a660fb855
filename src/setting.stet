// A choice of kernel and accuracy, and its name on the command line.
import ./cordic
import ./fixed { Angle, SinCos }
import ./polynomial { Coefficients }
import ./porting
import ./scaling { Gain }

// CORDIC and the minimax polynomials are built in. A table is a polynomial of the user's own.
pub type Setting =
  | cordic(cordic.Iterations)
  | minimax(polynomial.Minimax)
  | table(name: Text, coefficients: Coefficients)

// By name, in the order of their file.
pub type Tables = Map<Text, Coefficients>

// From the least accurate to the most within each kernel.
pub fn built_in() -> List<Setting> {
  claim every chosen: Setting { result.has(chosen) == (chosen is not :table(_, _)) }

  List.filled_by(cordic.max_iterations, i => Setting.cordic(i + 1))
    + polynomial.Minimax.all.map(minimax => Setting.minimax(minimax))
}

// The built-in settings, and then the tables.
pub fn all(tables: Tables) -> List<Setting> {
  claim every chosen: Setting {
    result.has(chosen) == match chosen {
      :table(name, coefficients) => tables.get(name) == some(coefficients)
      else => true
    }
  }

  built_in() + tables.map((name, coefficients) => Setting.table(name, coefficients))
}

// The commands reach the kernels only through this, so it repeats their rules.
pub fn Setting.sin_cos(self, angle: Angle) -> SinCos {
  claim if self is :cordic(iterations) { result == cordic.plain_sin_cos(angle, iterations) }
  claim if self is :minimax(minimax) { result == polynomial.minimax_sin_cos(angle, minimax) }
  claim if self is :table(_, coefficients) {
    result == polynomial.table_sin_cos(angle, coefficients)
  }

  // The result's type implies this. It's here so that the type can't be widened unnoticed.
  claim -32_767 <= result.sin <= 32_767 and -32_767 <= result.cos <= 32_767
  claim never allocates
  claim never frees
  claim never panics
  claim terminates

  match self {
    :minimax(minimax) => polynomial.minimax_sin_cos(angle, minimax)
    :cordic(iterations) => cordic.sin_cos(angle, iterations)
    :table(_, coefficients) => polynomial.table_sin_cos(angle, coefficients)
  }
}

// The integers that the setting computes with, in the order that README.md gives them.
pub fn Setting.constants(self) -> List<i32> {
  match self {
    :cordic(iterations) => cordic.constants(iterations)
    :minimax(minimax) => minimax.coefficients()
    :table(_, coefficients) => coefficients
  }
}

// A port that's made from the constants and README.md gives just the setting's results.
pub proof fn port_matches(chosen: Setting, angle: Angle) {
  claim if chosen is :cordic(_) {
    porting.is_cordic_result(chosen.sin_cos(angle), chosen.constants(), angle)
  } else {
    porting.is_polynomial_result(chosen.sin_cos(angle), chosen.constants(), angle)
  }
}

// The sum wraps, as angles do.
pub proof fn half_a_turn_negates(chosen: Setting, angle: Angle) {
  require chosen is :minimax(_) | :table(_, _)

  claim chosen.sin_cos(angle +% 32_768).sin == -chosen.sin_cos(angle).sin
  claim chosen.sin_cos(angle +% 32_768).cos == -chosen.sin_cos(angle).cos
}

// A gain keeps that symmetry, so it adds no offset to the wave.
pub proof fn half_a_turn_negates_at_any_gain(chosen: Setting, angle: Angle, gain: Gain) {
  require chosen is :minimax(_) | :table(_, _)

  spec value = scaling.apply(chosen.sin_cos(angle), gain)
  spec opposite = scaling.apply(chosen.sin_cos(angle +% 32_768), gain)
  claim opposite.sin == -value.sin and opposite.cos == -value.cos

  half_a_turn_negates(chosen, angle)
}

Setting is Shown {
  fn text(self) -> Text {
    match self {
      :cordic(iterations) => "cordic{iterations}"
      :minimax(minimax) => "poly{minimax.degree}"
      :table(name, _) => name
    }
  }
}

pub fn built_in_named(name: Str) -> Setting? {
  built_in().first_where(chosen => "{chosen}" == name)
}

pub fn named(name: Str, tables: Tables) -> Setting? {
  claim if result is some(chosen) { "{chosen}" == name }

  if tables.get(name) is some(coefficients) { return :table(name, coefficients) }
  built_in_named(name)
}
