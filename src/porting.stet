// README.md's steps for a port, in exact arithmetic. They're only for claims, and share no code
// with the kernels.
import ./fixed { SinCos }

pub spec fn is_polynomial_result(value: SinCos, constants: [i32], angle: Int) -> Bool {
  offset = angle % 16_384
  is_in_quadrant(value, angle, sine(constants, offset), sine(constants, 16_384 - offset))
}

pub spec fn sine(constants: [i32], a: Int) -> Int {
  sum = sum_from(0, constants, (a * a) >> 12)
  saturate(sum.sign() * ((sum.abs() * a + 16_384) >> 15))
}

// The sum, once it has taken in the coefficients from the last down to this one.
pub spec fn sum_from(i: Int, constants: [i32], square: Int) -> Int {
  decreases constants.size - i

  if i < 0 or i >= constants.size { return 0 }
  sum = sum_from(i + 1, constants, square)
  constants[i] + sum.sign() * ((square * sum.abs()) >> 16)
}

pub spec fn is_cordic_result(value: SinCos, constants: [i32], angle: Int) -> Bool {
  (x, y, _) = rotated(constants.size - 1, constants, angle % 16_384)
  is_in_quadrant(value, angle, saturate((y + 8192) >> 14), saturate((x + 8192) >> 14))
}

// x, y and the angle that remains, after this many iterations.
pub spec fn rotated(count: Int, constants: [i32], offset: Int) -> (Int, Int, Int) {
  if count < 0 or count >= constants.size { return (0, 0, 0) }
  if count == 0 { return (constants[0], 0, offset * 65_536) }

  i = count - 1
  (x, y, remaining) = rotated(i, constants, offset)
  if remaining >= 0 {
    (x - (y >> i), y + (x >> i), remaining - constants[count])
  } else {
    (x + (y >> i), y - (x >> i), remaining + constants[count])
  }
}

pub spec fn with_gain(v: Int, gain: Int) -> Int {
  saturate(v.sign() * ((v.abs() * gain + 16_384) >> 15))
}

spec fn is_in_quadrant(value: SinCos, angle: Int, s: Int, c: Int) -> Bool {
  match angle >> 14 {
    0 => value.sin == s and value.cos == c
    1 => value.sin == c and value.cos == -s
    2 => value.sin == -s and value.cos == -c
    else => value.sin == -c and value.cos == s
  }
}

spec fn saturate(value: Int) -> Int { max(-32_767, min(value, 32_767)) }
