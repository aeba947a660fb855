// A choice of kernel and accuracy, and its name on the command line.
import ./cordic
import ./fixed { Angle, SinCos }
import ./polynomial

pub type Setting = cordic(cordic.Iterations) | polynomial(polynomial.Table)

// Every setting, from the least accurate to the most within each kernel.
pub fn all() -> List<Setting> {
  List.filled_by(cordic.max_iterations, i => Setting.cordic(i + 1))
    + polynomial.Table.all.map(table => Setting.polynomial(table))
}

pub fn Setting.sin_cos(self, angle: Angle) -> SinCos {
  claim never allocates
  claim never frees
  claim never panics
  claim terminates

  match self {
    :cordic(iterations) => cordic.sin_cos(angle, iterations)
    :polynomial(table) => polynomial.sin_cos(angle, table)
  }
}

Setting is Shown {
  fn text(self) -> Text {
    match self {
      :cordic(iterations) => "cordic{iterations}"
      :polynomial(table) => "poly{table.degree}"
    }
  }
}

pub Setting is FromText {
  misfit = "has to be one of cordic1 to cordic16, poly3, poly5 and poly7"

  fn read(name: Str) -> Setting? { all().first_where(setting => "{setting}" == name) }
}
