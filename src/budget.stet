// Picks a setting for an error budget.
import ./accuracy { stays_within }
import ./bounds { stated_bound }
import ./speed { Timed }

// The largest error that the user can accept, in ULP.
pub type Budget = Int where it >= 0, "can't be negative"

// Returns the fastest setting that meets the budget. Of equally fast ones, it's the first.
pub fn cheapest(times: [Timed], budget: Budget) -> Timed? {
  claim (result is none) == every timed in times { stated_bound(timed.setting) > budget }
  claim if result is some(pick) { times.has(pick) and stated_bound(pick.setting) <= budget }
  claim if result is some(pick) {
    every other in times {
      if other.picoseconds < pick.picoseconds { stated_bound(other.setting) > budget }
    }
  }

  // Every setting that's listed before the pick is slower, or misses the budget.
  claim if result is some(pick) {
    every at in 0..times.size {
      if not times[..=at].has(pick) and stated_bound(times[at].setting) <= budget {
        times[at].picoseconds > pick.picoseconds
      }
    }
  }

  // Whatever bounds are stated, the pick is never less accurate than the user asked for.
  claim if result is some(pick) { stays_within(pick.setting, budget) }

  times.filter(timed => stated_bound(timed.setting) <= budget).min_by(timed => timed.picoseconds)
}
