// The date, which runs as the probe moves across the map.
import markup
import time
import ./solar { Day, Vector }
import ./svg
import ./words

// On a longer trip the days would be a blur, so it shows only the month.
const most_days = 731

// That's more than a screen can show in one loop. A longer trip skips months evenly.
const most_months = 2400

// What's shown from a day on.
data Leaf { day: Day, text: Text }

// `at` is the date's left end.
pub fn draw(at: Vector, departure: Day, arrival: Day, loop_seconds: Int) -> Html {
  all = leaves(departure, arrival) + [Leaf { day: arrival, text: words.date(arrival) }]
  starts = all.map(leaf => F64(leaf.day - departure) / F64(arrival - departure))
  shapes = List.filled_by(all.size, nth => {
    label = svg.label(at, all[nth].text, :bright, size: 20.0)
    svg.showing(label, starts[nth], starts.get(nth + 1), loop_seconds)
  })

  "{shapes}"
}

// All that's shown before the arrival.
fn leaves(departure: Day, arrival: Day) -> List<Leaf> {
  var shown = List<Leaf>()
  if arrival - departure <= most_days {
    for day in departure..arrival { shown.push(Leaf { day, text: words.date(day) }) }
    return shown
  }

  months = month_of(departure).through(month_of(arrival - 1))
  for run in months.chunks(months.size.ceil_div(most_months)) {
    shown.push(Leaf { day: max(run[0].first_day().day_number(), departure), text: "{run[0]}" })
  }

  shown
}

fn month_of(day: Day) -> time.YearMonth { time.Date.from_day_number(day).year_month() }
