// What the searches for one flyby and for several share, as they refine a grid of dates.
import ./solar { Day }

// A trip's fuel, days and departure. The lowest wins.
pub type Rank = (Int, Int, Int)

// The best `count` of the samples that neither neighbor beats.
pub fn deepest_dips<T: Copy>(samples: [T?], count: Size, rank: fn(T) -> Rank) -> List<T> {
  var dips = List<T>()
  for at, sample in samples {
    candidate = sample else continue
    neighborhood = samples[max(at - 1, 0)..min(at + 2, samples.size)]
    is_beaten = neighborhood.any(other => other is some(rival) and rank(rival) < rank(candidate))
    if not is_beaten { dips.push(candidate) }
  }

  dips.sort_by(dip => rank(dip))
  dips.truncate(count)
  dips
}

// The center, and `reach` days on each side of it.
pub fn days_around(center: Day, step: Int, reach: Int) -> List<Day> {
  var days = List<Day>()
  for offset in -reach..=reach {
    if Day.of(center + offset * step) is some(day) { days.push(day) }
  }

  days
}
