// Sine and cosine by CORDIC, in 32-bit integers and with no multiplication.
//
// A vector starts on the x axis, and each iteration turns it toward the angle by a smaller step.
// Its coordinates are in Q29, and the angle that's left to turn is in 2^32nds of a turn.
import ./fixed { Angle, Q15, SinCos }
import ./porting

// This many bring the error down to one unit, which is the least that a saturated result can have.
pub const max_iterations = 16

pub type Iterations = Int where 1 <= it <= max_iterations

// Iteration i turns by atan(2^-i).
const step_angles: [i32; max_iterations] = [
  536_870_912, 316_933_406, 167_458_907, 85_004_756, 42_667_331, 21_354_465, 10_679_838, 5_340_245,
  2_670_163, 1_335_087, 667_544, 333_772, 166_886, 83_443, 41_722, 20_861,
]

// Each iteration also stretches the vector. From item n - 1, n iterations stretch it to length 1.
const start_lengths: [i32; max_iterations] = [
  379_625_062, 339_546_978, 329_408_954, 326_865_218, 326_228_674, 326_069_499, 326_029_703,
  326_019_753, 326_017_266, 326_016_644, 326_016_489, 326_016_450, 326_016_440, 326_016_438,
  326_016_437, 326_016_437,
]

// What a port needs: the starting length, and then each iteration's step.
pub fn constants(iterations: Iterations) -> List<i32> {
  [start_lengths[iterations - 1]] + step_angles[..iterations]
}

type Rotation { x: i32, y: i32, remaining: i32 }

// The textbook loop, which says what `sin_cos` has to return.
pub fn plain_sin_cos(angle: Angle, iterations: Iterations) -> SinCos {
  // `same as` would say nothing about an angle at which this panicked.
  claim never panics
  claim porting.is_cordic_result(result, constants(iterations), angle)

  var rotation = start(angle, iterations)
  for i in 0..iterations {
    invariant -reach(i) <= rotation.x <= reach(i) and -reach(i) <= rotation.y <= reach(i)
    invariant porting.rotated(i, constants(iterations), angle % 16_384) is (x, y, remaining)
      and rotation.x == x
      and rotation.y == y
      and rotation.remaining == remaining

    Rotation { x, y, remaining } = rotation
    rotation = if remaining >= 0 {
      Rotation { x: x - (y >> i), y: y + (x >> i), remaining: remaining - step_angles[i] }
    } else {
      Rotation { x: x + (y >> i), y: y - (x >> i), remaining: remaining + step_angles[i] }
    }
  }

  finish(angle, rotation)
}

// A limit on each coordinate after i iterations, which shows that they fit in an i32.
spec fn reach(i: Int) -> Int {
  if i <= 0 { 380_000_000 } else { reach(i - 1) + (reach(i - 1) >> (i - 1)) + 1 }
}

// The same iterations, unrolled, so that every shift and step is a constant. The proof follows
// the plain loop one pass at a time.
pub fn sin_cos(angle: Angle, iterations: Iterations) -> SinCos {
  claim same as plain_sin_cos
  claim never allocates
  claim never frees
  claim never panics
  claim terminates

  var rotation = start(angle, iterations)
  rotation.step(0)
  if iterations > 1 { rotation.step(1) }
  prove rotation == plain_sin_cos.after(min(iterations, 2)).rotation
  if iterations > 2 { rotation.step(2) }
  prove rotation == plain_sin_cos.after(min(iterations, 3)).rotation
  if iterations > 3 { rotation.step(3) }
  prove rotation == plain_sin_cos.after(min(iterations, 4)).rotation
  if iterations > 4 { rotation.step(4) }
  prove rotation == plain_sin_cos.after(min(iterations, 5)).rotation
  if iterations > 5 { rotation.step(5) }
  prove rotation == plain_sin_cos.after(min(iterations, 6)).rotation
  if iterations > 6 { rotation.step(6) }
  prove rotation == plain_sin_cos.after(min(iterations, 7)).rotation
  if iterations > 7 { rotation.step(7) }
  prove rotation == plain_sin_cos.after(min(iterations, 8)).rotation
  if iterations > 8 { rotation.step(8) }
  prove rotation == plain_sin_cos.after(min(iterations, 9)).rotation
  if iterations > 9 { rotation.step(9) }
  prove rotation == plain_sin_cos.after(min(iterations, 10)).rotation
  if iterations > 10 { rotation.step(10) }
  prove rotation == plain_sin_cos.after(min(iterations, 11)).rotation
  if iterations > 11 { rotation.step(11) }
  prove rotation == plain_sin_cos.after(min(iterations, 12)).rotation
  if iterations > 12 { rotation.step(12) }
  prove rotation == plain_sin_cos.after(min(iterations, 13)).rotation
  if iterations > 13 { rotation.step(13) }
  prove rotation == plain_sin_cos.after(min(iterations, 14)).rotation
  if iterations > 14 { rotation.step(14) }
  prove rotation == plain_sin_cos.after(min(iterations, 15)).rotation
  if iterations > 15 { rotation.step(15) }
  prove rotation == plain_sin_cos.after(min(iterations, 16)).rotation

  finish(angle, rotation)
}

// A processor can't predict which way a step will turn. Choosing just the signs compiles to
// conditional moves, so there's no branch to get wrong.
inline fn Rotation.step(edit self, i: Int) {
  is_past = @remaining < 0
  (@x, @y) = (@x - negated_if(is_past, @y >> i), @y + negated_if(is_past, @x >> i))
  @remaining -= negated_if(is_past, step_angles[i])
}

inline fn negated_if(condition: Bool, value: i32) -> i32 {
  if condition { -value } else { value }
}

inline fn start(angle: Angle, iterations: Iterations) -> Rotation {
  remaining = fixed.offset_in_quadrant(angle) << 16
  Rotation { x: start_lengths[iterations - 1], y: 0, remaining }
}

inline fn finish(angle: Angle, rotation: Rotation) -> SinCos {
  first = SinCos { sin: round_to_q15(rotation.y), cos: round_to_q15(rotation.x) }
  fixed.rotate_to_quadrant(angle, first)
}

inline fn round_to_q15(coordinate: i32) -> Q15 { fixed.saturate((coordinate + (1 << 13)) >> 14) }
