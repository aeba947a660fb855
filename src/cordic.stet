// Sine and cosine by CORDIC, in 32-bit integers and with no multiplication.
//
// A vector starts on the x axis, and each iteration turns it toward the angle by a smaller step.
// Its coordinates are in Q29, and the angle that's left to turn is in 2^32nds of a turn.
import ./fixed { Angle, Q15, SinCos }

// This many bring the error down to one unit, which is the least that a saturated result can have.
pub const max_iterations = 16

pub type Iterations = Int where 1 <= it <= max_iterations

// Iteration i turns by atan(2^-i).
const step_angles: [i32; max_iterations] = [
  536_870_912, 316_933_406, 167_458_907, 85_004_756, 42_667_331, 21_354_465, 10_679_838, 5_340_245,
  2_670_163, 1_335_087, 667_544, 333_772, 166_886, 83_443, 41_722, 20_861,
]

// Each iteration also stretches the vector. From item n - 1, n iterations stretch it to length 1.
const start_lengths: [i32; max_iterations] = [
  379_625_062, 339_546_978, 329_408_954, 326_865_218, 326_228_674, 326_069_499, 326_029_703,
  326_019_753, 326_017_266, 326_016_644, 326_016_489, 326_016_450, 326_016_440, 326_016_438,
  326_016_437, 326_016_437,
]

// The textbook loop.
pub fn plain_sin_cos(angle: Angle, iterations: Iterations) -> SinCos {
  var x = start_lengths[iterations - 1], y = i32(0)
  var remaining = fixed.offset_in_quadrant(angle) << 16
  for i in 0..iterations {
    if remaining >= 0 {
      (x, y) = (x - (y >> i), y + (x >> i))
      remaining -= step_angles[i]
    } else {
      (x, y) = (x + (y >> i), y - (x >> i))
      remaining += step_angles[i]
    }
  }

  fixed.rotate_to_quadrant(angle, SinCos { sin: round_to_q15(y), cos: round_to_q15(x) })
}

inline fn round_to_q15(coordinate: i32) -> Q15 { fixed.saturate((coordinate + (1 << 13)) >> 14) }
