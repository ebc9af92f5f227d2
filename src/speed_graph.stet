// The probe's speed over the whole trip, on the map's clock. The flyby is the step in the curve.
import markup
import vectors { vec2 }
import ./solar { Star }
import ./svg { Box, Key }
import ./trips { Trip }
import ./voyages { Point, Voyage, loop_seconds }
import ./words

pub fn draw(frame: Box, star: Star, trip: Trip, voyage: Voyage) -> Html {
  plot = svg.box(56.0, 46.0, frame.size.x - 80.0, frame.size.y - 80.0)
  fastest =
    (voyage.first + voyage.second).max_by(point => point.speed) else panic("a voyage has points")

  // Where the engine brakes after the flyby, the step rises above both curves.
  peak = max(fastest.speed, trip.encounters()[0].speed_after())
  step = round_step(peak / 4.0)
  line_count = (peak / step).ceil().to_int() else panic("a step is a fair share of the speed")
  top_speed = step * F64(line_count)

  var shapes = List<Html>()
  for at in 0..=line_count {
    left = key(plot, 0.0, F64(at) / F64(line_count)).point
    shapes.push(svg.line([left, left + vec2(plot.size.x, 0.0)], :faint, :thin))
    shapes.push(
      svg.label(
        left + vec2(-8.0, 4.0),
        "{(step * F64(at)).round_to(9)}",
        :muted,
        align: :right,
        room: 44.0,
      )
    )
  }

  first = voyage.first.map(point => key(plot, point.progress, point.speed / top_speed))
  second = voyage.second.map(point => key(plot, point.progress, point.speed / top_speed))
  swung = key(plot, second[0].progress, trip.encounters()[0].speed_after() / top_speed).point
  baseline = frame.size.y - 13.0
  shapes.extend([
    svg.line([first[first.size - 1].point, swung], :via, :bold),
    svg.line([swung, second[0].point], :engine, :bold),
    svg.flight(first, second, loop_seconds),
    svg.label(
      vec2(plot.corner.x, baseline),
      "{words.days(trip.legs[0].days())} to the flyby",
      :before,
    ),
    svg.label(
      vec2(plot.corner.x + plot.size.x, baseline),
      "{words.days(trip.legs[1].days())} after it",
      :after,
      align: :right,
    ),
  ])
  svg.panel(frame, "Speed in km/s, seen from {star.name}", shapes)
}

// `height` is a share of the plot's.
fn key(plot: Box, progress: F64, height: F64) -> Key {
  Key { progress, point: plot.corner + plot.size * vec2(progress, 1.0 - height) }
}

// The first of 1, 2 or 5 times a power of ten that's no less than `least`.
fn round_step(least: F64) -> F64 {
  power = 10.0.pow(least.log10().floor())
  for factor in [1.0, 2.0, 5.0] {
    if factor * power >= least { return factor * power }
  }

  10.0 * power
}

expect round_step(1.0) == 1.0 and round_step(3.0) == 5.0 and round_step(51.0) == 100.0
