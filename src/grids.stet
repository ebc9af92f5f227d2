// What the searches for one flyby and for several share, as they refine a grid of dates.
import ./schedules { Schedule }
import ./solar { Day }

// The best `count` of the samples that neither neighbor beats.
pub fn deepest_dips(samples: [Schedule?], count: Size) -> List<Schedule> {
  var dips = List<Schedule>()
  for at, sample in samples {
    here = sample else continue
    neighborhood = samples[max(at - 1, 0)..min(at + 2, samples.size)]
    is_beaten = neighborhood.any(other => other is some(rival) and rival.rank() < here.rank())
    if not is_beaten { dips.push(here) }
  }

  dips.sort_by(dip => dip.rank())
  dips.truncate(count)
  dips
}

// The center, and `reach` days on each side of it.
pub fn days_around(center: Day, step: Int, reach: Int) -> List<Day> {
  var days = List<Day>()
  for offset in -reach..=reach {
    if Day.of(center + offset * step) is some(day) { days.push(day) }
  }

  days
}
