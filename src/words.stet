// How numbers are written, in both the report and the picture.
import time
import ./solar { Day }

pub fn date(day: Day) -> Text { "{time.Date.from_day_number(day)}" }

pub fn days(count: Int) -> Text {
  if count == 1 { "1 day" } else { "{count.with_commas()} days" }
}

pub fn fuel(meters_per_second: Int) -> Text {
  require meters_per_second >= 0

  "{meters_per_second / 1000}.{(meters_per_second % 1000).zero_pad(3)} km/s"
}

expect days(1) == "1 day" and days(1200) == "1,200 days"
expect fuel(7) == "0.007 km/s" and fuel(12_340) == "12.340 km/s"
