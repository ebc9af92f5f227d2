// What the searches for one flyby and for several share, as they refine a grid of dates.
import ./schedules { Schedule }
import ./solar { Day }

// The best `count` of the samples that neither neighbor beats.
pub fn deepest_dips(samples: [Schedule?], count: Size) -> List<Schedule> {
  var dips = List<Schedule>()
  for at, sample in samples {
    here = sample else continue
    neighborhood = samples[max(at - 1, 0)..min(at + 2, samples.size)]
    is_beaten = neighborhood.any(other => other is some(rival) and rival.rank() < here.rank())
    if not is_beaten { dips.push(here) }
  }

  dips.sort_by(dip => dip.rank())
  dips.truncate(count)
  dips
}

// The days from `first` to `last`, each a whole step after the one before. `last` is there too,
// since the cheapest is often at a limit.
pub fn days_between(first: Int, last: Int, step_after: fn(Int) -> Int) -> List<Day> {
  var days = List<Day>(), day = first
  while day < last {
    days.push(day)
    day += step_after(day)
  }

  if first <= last { days.push(last) }
  days
}

// The same, but a step is cut short to land on a multiple of itself. So lists that begin on
// different days still have the days between their ends in common.
pub fn round_days_between(first: Int, last: Int, step_at: fn(Int) -> Int) -> List<Day> {
  days_between(first, last, day => {
    step = step_at(day)
    step - day.floor_mod(step)
  })
}

// The center, and `reach` days on each side of it.
pub fn days_around(center: Day, step: Int, reach: Int) -> List<Day> {
  var days = List<Day>()
  for offset in -reach..=reach {
    if Day.of(center + offset * step) is some(day) { days.push(day) }
  }

  days
}
