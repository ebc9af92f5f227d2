import ./any_missions { EmberMission }
import ./any_trips { AnyFlyby, AnyTrip, OneFlybyInEmber }
import ./samples
import ./search
import ./solar
import ./viewer { gap, rounding }
import ./words

// The items of each `name="a;b;c"` in the drawing.
fn lists(drawing: Str, name: Str) -> List<List<Text>> {
  parts = drawing.split_text(" {name}=\"").map(part => "{part.cut('"').0}")
  parts[1..].map(part => part.split(';').map(item => "{item}"))
}

test "every animation is valid, and every number is finite" (sketch: AnyTrip) {
  set_time_limit(120s)
  (mission, trip) = sketch.plan() else return
  drawing = draw(mission, trip, none)
  expect not drawing.contains("NaN") and not drawing.contains("Infinity")

  // A browser silently drops an animation whose times are out of order or don't match its values.
  values = lists(drawing, "values")
  expect values.size > 0
  for at, texts in lists(drawing, "keyTimes") {
    times = texts.map(text => text.to_float() else panic("{text} isn't a number"))
    expect times.size == values[at].size and times.is_sorted()
    expect times.first() == 0.0 and times.last() == 1.0
  }
}

test "the picture gives the report's dates, fuel, height and speeds" (sketch: OneFlybyInEmber) {
  (mission, trip) = sketch.plan() else return
  drawing = draw(mission, trip, none)
  expect drawing.contains(report.totals(trip))
  expect drawing.contains("Lowest {words.height(trip.flybys[0].height)};")
  expect drawing.contains(">{words.days(sketch.first)} to the flyby<")
  expect drawing.contains(">{words.days(sketch.second)} after it<")
  expect drawing.contains("Why the probe {report.speed_change(trip.encounters()[0])}")
  expect drawing.contains("{words.speed(trip.encounters()[0].speed_before())} before the turn")
  expect drawing.contains("and {words.speed(trip.encounters()[0].speed_after())} after it")
  for event in report.events(mission, trip) {
    expect drawing.contains(event.date) and drawing.contains("burning {event.fuel}")
  }
}

test "a name can't inject markup" {
  sketch = EmberMission { home: 2, destination: 4, start: 0, window: 0, max_days: 1, stops: true }
  var (mission, trip) = OneFlybyInEmber { sketch, via: 2, first: 500, second: 900 }.plan()
    else panic("these dates can be flown")
  mission.home.name = "<script>&"
  drawing = draw(mission, trip, none)
  expect drawing.contains("Leave &lt;script&gt;&amp;") and not drawing.contains("<script>")
}

test "odd systems are drawn too" {
  (original, changed) = each(
    (`0.62, "angle_degrees": 75`, `0.95, "angle_degrees": 0`),  // Veil sits on top of Haven.
    (`"orbit_au": 0.62`, `"orbit_au": 0.35`),  // Veil shares Cinder's orbit.
    (`"orbit_au": 0.62`, `"orbit_au": 0.01`),  // Veil's year is shorter than a day.
    (`"mass_earths": 1.4`, `"mass_earths": 1e-12`),
    (`"safe_height_km": 400`, `"safe_height_km": 0`),
    (`"safe_height_km": 400`, `"safe_height_km": 5e7`),  // That's far beyond Veil's pull.
  )
  expect samples.ember_json.contains(original)
  system = solar.parse(samples.ember_json.replace(original, changed))
  asked = samples.request("Haven", "Cinder", "2400-01-01", "2400-01-03")
  mission = samples.mission(system, missions.Request { ..asked, via: ["Veil"] })
  trip = search.cheapest(mission) else panic("there should be a trip")
  drawing = draw(mission, trip, direct.cheapest(mission))
  expect not drawing.contains("NaN") and not drawing.contains("Infinity")
}

test "the graph keeps time with the map, and the inset with the close-ups" (sketch: AnyTrip) {
  set_time_limit(120s)
  (mission, trip) = sketch.plan() else return
  drawing = draw(mission, trip, none)
  graph = viewer.panel(drawing, "Speed")
  expect graph.moving_seconds == viewer.panel(drawing, "The voyage").moving_seconds
  expect graph.at(0.5)
    .probe().x
    .is_near((graph.at(0.0).probe().x + graph.at(1.0).probe().x) / 2.0, rounding)

  swing = viewer.panel(drawing, "Why the probe").moving_seconds
  expect viewer.panel(drawing, "The flyby").moving_seconds == swing
  expect viewer.panel(drawing, "The same flyby").moving_seconds == swing
}

// A trail's length is measured before its 121 points are rounded, and their errors add up.
const trail_rounding = 0.25

// `joints` has the progress at which each leg starts, and at which the last one ends.
fn check_trails(frame: viewer.Frame, progress: F64, joints: [F64]) {
  trails = frame.marks.filter(mark => mark.kind == :trail)
  expect trails.size == joints.size - 1

  // At a flyby itself, whose time is rounded, the graph's probe is on one side of its step.
  expect List.filled_by(trails.size, at => at).any(at => {
    joints[at] - 1e-6 < progress < joints[at + 1] + 1e-6
      and gap(trails[at].end(), frame.probe()) < trail_rounding
      and trails[at + 1..].all(dark => gap(dark.start(), dark.end()) < trail_rounding)
      and trails[..at].all(lit => {
        gap(lit.end(), frame.first(:line(:dashed), lit.ink).end()) < trail_rounding
      })
  })
}

test "the probe's trail lights up just as far as the probe" (sketch: AnyFlyby, share: u8) {
  set_time_limit(120s)
  (mission, trip, nth) = sketch.plan() else return
  drawing = draw(mission, trip, none)
  progress = F64(share) / 255.0
  joints = trip.dates().map(day => F64(day - trip.departure()) / F64(trip.days()))
  for title in ["The voyage", "Speed"] {
    check_trails(viewer.panel(drawing, title).at(progress), progress, joints)
  }

  for title in ["The flyby", "The same flyby"] {
    check_trails(viewer.panel(drawing, title, nth).at(progress), progress, [0.0, 0.5, 1.0])
  }
}

test "a viewer that doesn't animate shows the end, with no path or arrow cut off" (
  sketch: AnyFlyby,
) {
  set_time_limit(120s)
  (mission, trip, nth) = sketch.plan() else return
  drawing = draw(mission, trip, none)
  panels = ["The voyage", "Speed"].map(title => viewer.panel(drawing, title))
    + ["The flyby", "The same flyby", "Why the probe"].map(
      title => viewer.panel(drawing, title, nth)
    )
  for shown in panels {
    ending = shown.at(1.0)
    for at, mark in shown.still().marks {
      expect gap(mark.end(), ending.marks[at].end()) < rounding
      if mark.kind is :trail | :arrow(_) | :line(_) { expect shown.holds(mark) }
    }
  }
}

test "each of several flybys is headed by its number, planet and date" (sketch: AnyTrip) {
  set_time_limit(120s)
  (mission, trip) = sketch.plan() else return
  count = trip.flybys.size
  rows = draw(mission, trip, none).split_text(">Flyby ").map(row => "{row}")
  expect rows.size - 1 == if count == 1 { 0 } else { count }
  for at, row in rows[1..] {
    name = trip.route()[at].name
    expect row.starts_with("{at + 1} of {count}: {name}, on {words.date(trip.dates()[at + 1])}<")
    expect row.contains(">The flyby, seen from {name}<") and row.contains(">The same flyby, ")
    expect row.contains(">Lowest {words.height(trip.flybys[at].height)};")
    expect row.contains(">Why the probe {report.speed_change(trip.encounters()[at])}<")
    expect rows[0].contains(">{words.days(trip.legs[at].days())} to flyby {at + 1}<")
  }
}
