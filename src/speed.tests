import clock { FineClock }

// The wall clock of a program whose only work is the kernel's. After each turn of that work, the
// program waits while others have the processor.
shared type KernelClock {
  turn_ns: Int = 3_000_000,
  wait_ns: Int = 0,
  work_ns: Int = 0,
  early_reads: Int = 0,
}

KernelClock is FineClock {
  fn nanos(edit self) -> Int {
    // If the clock stood still before the first call, there would be just one round.
    if @work_ns == 0 { @early_reads += 1 }
    @early_reads + @work_ns + @work_ns / @turn_ns * @wait_ns
  }
}

fn KernelClock.work(edit self, ns: Int) { @work_ns += ns }

// Times the settings with a fake kernel, whose every call takes as long as `call_ns` says.
fn time_fake_kernel(
  settings: [Setting],
  call_ns: fn(Setting, Angle) -> Int,
  take clock: KernelClock = KernelClock {},
) -> List<Timed> {
  with FineClock = take clock {
    time_kernel(settings, (chosen, angle) => {
      FineClock.work(call_ns(chosen, angle))
      SinCos { sin: 0, cos: 0 }
    })
  }
}

// These are slow, so that a few rounds fill a setting's time.
fn cost_ns(chosen: Setting) -> Int {
  match chosen {
    :cordic(iterations) => 2000 * iterations
    :minimax(minimax) => 1001 * minimax.degree
    :table(_, coefficients) => 3000 * coefficients.size
  }
}

test "each row has the time of one call at its own setting" {
  settings: List<Setting> = [:cordic(16), :minimax(:cubic), :cordic(2), :cordic(16)]
  times = time_fake_kernel(settings, (chosen, _) => cost_ns(chosen))
  expect times == [
    Timed { setting: :cordic(16), picoseconds: 32_000_000 },
    Timed { setting: :minimax(:cubic), picoseconds: 3_003_000 },
    Timed { setting: :cordic(2), picoseconds: 4_000_000 },
    Timed { setting: :cordic(16), picoseconds: 32_000_000 },
  ]
}

test "each table has its own time" {
  settings: List<Setting> = [:table("mine", [1]), :minimax(:cubic), :table("Mine", [1, 2])]
  times = time_fake_kernel(settings, (chosen, _) => cost_ns(chosen))
  expect times.map(timed => timed.picoseconds) == [3_000_000, 3_003_000, 6_000_000]
}

test "a setting's rounds go through all the shuffled angles, again and again" {
  var seen = List<Angle>()
  _ = time_fake_kernel([:cordic(1)], (_, angle) => {
    seen.push(angle)
    500
  })

  parts = shuffled_angles().chunks(4096).map(part => part.sorted())
  expect seen.size >= 2 * 65_536
  for round, angles in seen.chunks(4096).list() { expect angles.sorted() == parts[round % 16] }
}

test "the timed inputs hold every angle once" {
  angles = shuffled_angles()
  expect not angles.is_sorted()
  expect angles.sorted() == List.filled_by(65_536, step => u16(step))
}

test "a call's time is that of its fastest round" {
  case = timing.Case { name: "poly7", samples_ns: [90.0, 2.0, 2.5] }
  expect best_picoseconds(case) == 2000
}

// The picoseconds that are reported for two settings, given the work that a call of each takes.
fn time_two(take clock: KernelClock, first_ns: Int, second_ns: Int) -> List<Int> {
  times = time_fake_kernel(
    [:cordic(12), :cordic(13)],
    (chosen, _) => if chosen == :cordic(12) { first_ns } else { second_ns },
    clock,
  )

  times.map(timed => timed.picoseconds)
}

test "waiting for a processor that three other programs share isn't counted" {
  expect time_two(KernelClock { turn_ns: 3_000_000, wait_ns: 9_000_000 }, 36, 39)
    == [36_000, 39_000]
}

// A call takes up to some three times as long as cordic16's does on a server, and a turn is as
// short or as long as a scheduler makes it.
type CallNs = Int where 20 <= it <= 100
type TurnNs = Int where 1_500_000 <= it <= 20_000_000
type OtherPrograms = Int where 1 <= it <= 64

test "however the processor is shared, a time is just the call's own work" (
  first_ns: CallNs,
  second_ns: CallNs,
  turn_ns: TurnNs,
  others: OtherPrograms,
) {
  clock = KernelClock { turn_ns, wait_ns: others * turn_ns }
  expect time_two(clock, first_ns, second_ns) == [first_ns * 1000, second_ns * 1000]
}

// A processor that guesses a kernel's branches. A call takes half as long if its angle and the
// three before it also came in that order within the last `memory` calls, at any setting.
type Predictor {
  memory: Int,
  calls: Int = 0,
  latest_angles: u64 = 0,
  last_seen: Map<u64, Int> = Map(),
}

fn Predictor.call_ns(edit self, chosen: Setting, angle: Angle) -> Int {
  @calls += 1
  @latest_angles = (@latest_angles <<% 16) | u64(angle)
  is_learned = @last_seen.get(@latest_angles) is some(call) and @calls - call <= @memory
  @last_seen[@latest_angles] = @calls
  if is_learned { cost_ns(chosen) / 2 } else { cost_ns(chosen) }
}

// There are few choices, so that a list often has repeats, and copies of a table.
const choices: List<Setting> = [
  :cordic(1),
  :cordic(16),
  :table("a", [1]),
  :table("b", [1]),
  :table("c", [1, 2]),
]

type Choice = Int where 0 <= it < choices.size
type Listed = List<Choice> where 1 <= it.size <= 5
type Memory = Int where 0 <= it <= 1_000_000

test "a setting gets its own time, wherever it's listed and whatever the processor has seen" (
  listed: Listed,
  memory: Memory,
) {
  settings = listed.map(choice => choices[choice])
  var predictor = Predictor { memory }
  times = time_fake_kernel(settings, (chosen, angle) => predictor.call_ns(chosen, angle))
  expect times.map(timed => timed.picoseconds) == settings.map(chosen => cost_ns(chosen) * 1000)
}
