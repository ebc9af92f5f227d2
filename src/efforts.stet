// How much work a search has done. That's counted and not timed, so that every machine finds the
// same trip.
import parallel

// It's in glances, each of which tries to rule out one way of leaving a planet.
pub type Effort = Int

pub const per_glance: Effort = 1
pub const per_flyby: Effort = 25
pub const per_leg: Effort = 70

// This is enough to keep the cores busy, and little enough not to overrun an allowance by much.
const items_at_once = 64

// Maps the items on all cores, and takes the effort that `work` counts out of `allowance`. Returns
// none if that's used up before they've all been started.
pub fn map_within<T: Owned, U: Owned>(
  items: [T],
  edit allowance: Effort,
  work: pure fn(T, edit Effort) -> U,
) -> List<U>? {
  var results = List<U>()
  for batch in items.chunks(items_at_once) {
    if allowance <= 0 { return none }
    for (result, spent) in take parallel.map(batch, item => counted(item, work)) {
      results.push(result)
      allowance -= spent
    }
  }

  results
}

// The same for work that has no allowance, so the cores needn't wait for each other in batches.
pub fn map_freely<T: Owned, U: Owned>(items: [T], work: pure fn(T, edit Effort) -> U) -> List<U> {
  parallel.map(items, item => counted(item, work).0)
}

fn counted<T: Owned, U: Owned>(item: T, work: pure fn(T, edit Effort) -> U) -> (U, Effort) {
  var spent: Effort = 0
  result = work(item, edit spent)
  (result, spent)
}
