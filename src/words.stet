// How numbers are written, in both the report and the picture.
import time
import ./solar { Day }

pub fn date(day: Day) -> Text { "{time.Date.from_day_number(day)}" }

pub fn days(count: Int) -> Text {
  if count == 1 { "1 day" } else { "{count.with_commas()} days" }
}

// As in "Veil, Haven and Veil".
pub fn series(names: [Text]) -> Text {
  require names.size > 0

  last = names[names.size - 1]
  if names.size == 1 { last } else { "{names[..names.size - 1].join(", ")} and {last}" }
}

pub fn fuel(meters_per_second: Int) -> Text {
  require meters_per_second >= 0

  "{meters_per_second / 1000}.{(meters_per_second % 1000).zero_pad(3)} km/s"
}

pub fn speed(km_per_second: F64) -> Text { "{km_per_second.round_to(2).to_fixed(2)} km/s" }

// Rounds up, so that a safe pass never reads as lower than the safe height.
pub fn height(km: F64) -> Text { "{km.ceil().to_fixed(0).with_commas()} km" }

pub fn angle(radians: F64) -> Text { "{radians.abs().to_degrees().to_fixed(1)}°" }

pub fn duration(seconds: F64) -> Text {
  (unit, size) = if seconds < 120.0 {
    ("s", 1.0)
  } else if seconds < 7200.0 {
    ("min", 60.0)
  } else if seconds < 172_800.0 {
    ("hours", 3600.0)
  } else {
    ("days", 86_400.0)
  }

  "{(seconds / size).round_to(1)} {unit}"
}

expect days(1) == "1 day" and days(1200) == "1,200 days"
expect series(["A"]) == "A" and series(["A", "B"]) == "A and B"
expect series(["A", "B", "A"]) == "A, B and A"
expect fuel(7) == "0.007 km/s" and fuel(12_340) == "12.340 km/s"
expect speed(3.14159) == "3.14 km/s" and angle(-0.5) == "28.6°"
expect height(1234.1) == "1,235 km" and height(300.0) == "300 km"
expect duration(90.0) == "90 s" and duration(9000.0) == "2.5 hours"
