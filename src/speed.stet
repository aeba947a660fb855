// Times the kernels on this machine.
import arrays
import hint
import random
import extra/timing
import ./fixed { Angle, SinCos }
import ./setting { Setting }

// The median time of one call, which gives both a sine and a cosine.
pub data Timed { setting: Setting, picoseconds: Int }

// One call is too quick to time apart from the loop around it, so calls are timed in batches.
const batch_size = 256

type Batch = [Angle; batch_size]

pub fn time(settings: [Setting]) -> List<Timed> {
  batches = timing.inputs(shuffled_batches())
  report = timing.run(timing.Options { time_per_case: 200ms }, (edit bench) => {
    for chosen in settings {
      bench.time("{chosen}", batches, batch => arrays.map(batch, angle => call(chosen, angle)))
    }
  })

  settings.map(chosen => {
    case = report.get("{chosen}") else panic("every setting was timed")
    Timed { setting: chosen, picoseconds: picoseconds_per_call(case) }
  })
}

// Every angle once, in an order that a processor can't predict.
fn shuffled_batches() -> List<Batch> {
  var angles = List.filled_by(fixed.full_turn, step => u16(step)), rng = random.new(1)
  rng.shuffle(edit angles)
  List.filled_by(
    fixed.full_turn / batch_size,
    n => arrays.filled_by(i => angles[n * batch_size + i]),
  )
}

// Firmware makes one call for each angle. Inlined, a batch could be vectorized and look cheaper.
fn call(chosen: Setting, angle: Angle) -> SinCos {
  hint.no_inline()
  chosen.sin_cos(angle)
}

fn picoseconds_per_call(case: timing.Case) -> Int {
  (case.median() * 1000.0 / F64(batch_size)).round().to_int() else panic("a time is finite")
}
