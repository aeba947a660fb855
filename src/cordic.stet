// Sine and cosine by CORDIC, in 32-bit integers and with no multiplication.
//
// A vector starts on the x axis, and each iteration turns it toward the angle by a smaller step.
// Its coordinates are in Q29, and the angle that's left to turn is in 2^32nds of a turn.
import ./fixed { Angle, Q15, SinCos }

// This many bring the error down to one unit, which is the least that a saturated result can have.
pub const max_iterations = 16

pub type Iterations = Int where 1 <= it <= max_iterations

// Iteration i turns by atan(2^-i).
const step_angles: [i32; max_iterations] = [
  536_870_912, 316_933_406, 167_458_907, 85_004_756, 42_667_331, 21_354_465, 10_679_838, 5_340_245,
  2_670_163, 1_335_087, 667_544, 333_772, 166_886, 83_443, 41_722, 20_861,
]

// Each iteration also stretches the vector. From item n - 1, n iterations stretch it to length 1.
const start_lengths: [i32; max_iterations] = [
  379_625_062, 339_546_978, 329_408_954, 326_865_218, 326_228_674, 326_069_499, 326_029_703,
  326_019_753, 326_017_266, 326_016_644, 326_016_489, 326_016_450, 326_016_440, 326_016_438,
  326_016_437, 326_016_437,
]

// The textbook loop, which says what `sin_cos` has to return.
fn plain_sin_cos(angle: Angle, iterations: Iterations) -> SinCos {
  var x = start_lengths[iterations - 1], y = i32(0)
  var remaining = fixed.offset_in_quadrant(angle) << 16
  for i in 0..iterations {
    if remaining >= 0 {
      (x, y) = (x - (y >> i), y + (x >> i))
      remaining -= step_angles[i]
    } else {
      (x, y) = (x + (y >> i), y - (x >> i))
      remaining += step_angles[i]
    }
  }

  fixed.rotate_to_quadrant(angle, SinCos { sin: round_to_q15(y), cos: round_to_q15(x) })
}

// The same iterations, unrolled, so that every shift and step is a constant.
pub fn sin_cos(angle: Angle, iterations: Iterations) -> SinCos {
  tested claim same as plain_sin_cos

  remaining = fixed.offset_in_quadrant(angle) << 16
  var rotation = Rotation { x: start_lengths[iterations - 1], y: 0, remaining }
  rotation.step(0)
  if iterations > 1 { rotation.step(1) }
  if iterations > 2 { rotation.step(2) }
  if iterations > 3 { rotation.step(3) }
  if iterations > 4 { rotation.step(4) }
  if iterations > 5 { rotation.step(5) }
  if iterations > 6 { rotation.step(6) }
  if iterations > 7 { rotation.step(7) }
  if iterations > 8 { rotation.step(8) }
  if iterations > 9 { rotation.step(9) }
  if iterations > 10 { rotation.step(10) }
  if iterations > 11 { rotation.step(11) }
  if iterations > 12 { rotation.step(12) }
  if iterations > 13 { rotation.step(13) }
  if iterations > 14 { rotation.step(14) }
  if iterations > 15 { rotation.step(15) }

  first = SinCos { sin: round_to_q15(rotation.y), cos: round_to_q15(rotation.x) }
  fixed.rotate_to_quadrant(angle, first)
}

type Rotation { x: i32, y: i32, remaining: i32 }

// A processor can't predict which way a step will turn. Choosing just the signs compiles to
// conditional moves, so there's no branch to get wrong.
inline fn Rotation.step(edit self, i: Int) {
  is_past = @remaining < 0
  (@x, @y) = (@x - negated_if(is_past, @y >> i), @y + negated_if(is_past, @x >> i))
  @remaining -= negated_if(is_past, step_angles[i])
}

inline fn negated_if(condition: Bool, value: i32) -> i32 {
  if condition { -value } else { value }
}

inline fn round_to_q15(coordinate: i32) -> Q15 { fixed.saturate((coordinate + (1 << 13)) >> 14) }
