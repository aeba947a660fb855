// A choice of kernel and accuracy, and its name on the command line.
import ./cordic
import ./fixed { Angle, SinCos }
import ./polynomial { Coefficients }
import ./porting
import ./scaling { Gain }

pub type Setting =
  | cordic(cordic.Iterations)
  | polynomial(polynomial.Table)
  | custom(name: Text, coefficients: Coefficients)  // A table of the user's.

// From the least accurate to the most within each kernel.
pub fn built_in() -> List<Setting> {
  claim every chosen: Setting { result.has(chosen) == (chosen is not :custom(_, _)) }

  List.filled_by(cordic.max_iterations, i => Setting.cordic(i + 1))
    + polynomial.Table.all.map(table => Setting.polynomial(table))
}

// The commands reach the kernels only through this, so it repeats their rules.
pub fn Setting.sin_cos(self, angle: Angle) -> SinCos {
  claim if self is :cordic(iterations) { result == cordic.plain_sin_cos(angle, iterations) }
  claim if self is :polynomial(table) { result == polynomial.sin_cos(angle, table) }
  claim if self is :custom(_, coefficients) {
    result == polynomial.custom_sin_cos(angle, coefficients)
  }

  // The result's type implies this. It's here so that the type can't be widened unnoticed.
  claim -32_767 <= result.sin <= 32_767 and -32_767 <= result.cos <= 32_767
  claim never allocates
  claim never frees
  claim never panics
  claim terminates

  match self {
    :polynomial(table) => polynomial.sin_cos(angle, table)
    :cordic(iterations) => cordic.sin_cos(angle, iterations)
    :custom(_, coefficients) => polynomial.custom_sin_cos(angle, coefficients)
  }
}

// The integers that the setting computes with, in the order that README.md gives them.
pub fn Setting.constants(self) -> List<i32> {
  match self {
    :cordic(iterations) => cordic.constants(iterations)
    :polynomial(table) => table.coefficients()
    :custom(_, coefficients) => coefficients
  }
}

// A port that's made from the constants and README.md gives just the setting's results.
pub proof fn port_matches(chosen: Setting, angle: Angle) {
  claim if chosen is :cordic(_) {
    porting.is_cordic_result(chosen.sin_cos(angle), chosen.constants(), angle)
  } else {
    porting.is_polynomial_result(chosen.sin_cos(angle), chosen.constants(), angle)
  }
}

// The sum wraps, as angles do.
pub proof fn half_a_turn_negates(chosen: Setting, angle: Angle) {
  require chosen is :polynomial(_) | :custom(_, _)

  claim chosen.sin_cos(angle +% 32_768).sin == -chosen.sin_cos(angle).sin
  claim chosen.sin_cos(angle +% 32_768).cos == -chosen.sin_cos(angle).cos
}

// A gain keeps that symmetry, so it adds no offset to the wave.
pub proof fn half_a_turn_negates_at_any_gain(chosen: Setting, angle: Angle, gain: Gain) {
  require chosen is :polynomial(_) | :custom(_, _)

  spec value = scaling.apply(chosen.sin_cos(angle), gain)
  spec opposite = scaling.apply(chosen.sin_cos(angle +% 32_768), gain)
  claim opposite.sin == -value.sin and opposite.cos == -value.cos

  half_a_turn_negates(chosen, angle)
}

Setting is Shown {
  fn text(self) -> Text {
    match self {
      :cordic(iterations) => "cordic{iterations}"
      :polynomial(table) => "poly{table.degree}"
      :custom(name, _) => name
    }
  }
}

pub fn built_in_named(name: Str) -> Setting? {
  built_in().first_where(chosen => "{chosen}" == name)
}
