// Times the kernels on this machine.
import random
import extra/timing
import ./fixed { Angle, SinCos }
import ./setting { Setting }

// The time of one call, which gives both a sine and a cosine.
pub data Timed { setting: Setting, picoseconds: Int }

// Whether there's a time for each of these settings, in the same order.
spec fn has_row_for_each(times: [Timed], settings: [Setting]) -> Bool {
  times.size == settings.size and every at in 0..times.size { times[at].setting == settings[at] }
}

pub fn time(settings: [Setting]) -> List<Timed> {
  claim has_row_for_each(result, settings)

  time_kernel(settings, (chosen, angle) => {
    // A time can't show which kernel ran, so this is proved.
    claim result == chosen.sin_cos(angle)

    chosen.sin_cos(angle)
  })
}

// A round that other programs interrupt takes far too long, so the fastest round counts, and rounds
// are much shorter than a scheduler's turn. A pass over every angle could outlast one.
const angles_per_round = 4096
const options = timing.Options { time_per_case: 100ms, rounds: 3200 }

// Tests pass a kernel that takes a known time.
//
// Each angle is an input of its own, as it is in firmware. A loop over a batch could be vectorized,
// and would look cheaper than it is.
fn time_kernel(settings: [Setting], kernel: fn(Setting, Angle) -> SinCos) -> List<Timed> {
  claim has_row_for_each(result, settings)

  var angles = shuffled_angles(), rng = random.new(2), round = 0
  report = timing.run(options, (edit bench) => {
    start = round * angles_per_round % angles.size
    edit part = angles[start..start + angles_per_round]
    round += 1
    for chosen in settings {
      // A processor learns the branches that an order of angles takes, so a setting would look
      // faster in one that a similar setting had just had.
      rng.shuffle(edit part)
      bench.time("{chosen}", timing.inputs(part), angle => kernel(chosen, angle))
    }
  })

  settings.map(chosen => {
    case = report.get("{chosen}") else panic("every setting was timed")
    Timed { setting: chosen, picoseconds: best_picoseconds(case) }
  })
}

// Every angle once, in an order that a processor can't predict.
fn shuffled_angles() -> List<Angle> {
  var angles = List.filled_by(fixed.full_turn, step => u16(step)), rng = random.new(1)
  rng.shuffle(edit angles)
  angles
}

fn best_picoseconds(case: timing.Case) -> Int {
  (case.best() * 1000.0).round().to_int() else panic("a time is finite")
}
