// The probe's speed over the whole trip, on the map's clock. Each flyby is a step in the curve.
import markup
import vectors { vec2 }
import ./palette { leg_inks, planet_ink }
import ./solar { Star }
import ./svg { Align, Box, Key }
import ./trips { Trip }
import ./voyages { Point, Voyage, loop_seconds }
import ./words

pub fn draw(frame: Box, star: Star, trip: Trip, voyage: Voyage) -> Html {
  plot = svg.box(56.0, 46.0, frame.size.x - 80.0, frame.size.y - 80.0)
  fastest = voyage.points().max_by(point => point.speed) else panic("a voyage has points")

  // Where the engine brakes after a flyby, the step rises above both curves.
  var peak = fastest.speed
  for encounter in trip.encounters() { peak = max(peak, encounter.speed_after()) }
  step = round_step(peak / 4.0)
  line_count = (peak / step).ceil().to_int() else panic("a step is a fair share of the speed")
  top_speed = step * F64(line_count)

  var shapes = List<Html>()
  for at in 0..=line_count {
    left = key(plot, 0.0, F64(at) / F64(line_count)).point
    shapes.push(svg.line([left, left + vec2(plot.size.x, 0.0)], :faint, :thin))
    shapes.push(
      svg.label(
        left + vec2(-8.0, 4.0),
        "{(step * F64(at)).round_to(9)}",
        :muted,
        align: :right,
        room: 44.0,
      )
    )
  }

  curves = voyage.legs.map(points => points.map(p => key(plot, p.progress, p.speed / top_speed)))
  for at, encounter in trip.encounters() {
    arriving = curves[at][curves[at].size - 1]
    leaving = curves[at + 1][0]
    swung = key(plot, leaving.progress, encounter.speed_after() / top_speed).point
    shapes.push(svg.line([arriving.point, swung], planet_ink(trip, encounter.via), :bold))
    shapes.push(svg.line([swung, leaving.point], :engine, :bold))
  }

  shapes.push(svg.flight(curves, leg_inks, loop_seconds(trip)))
  shapes += leg_captions(plot, trip)
  if trip.flybys.size > 1 { shapes += step_numbers(plot, trip, curves) }
  svg.panel(frame, "Speed in km/s, seen from {star.name}", shapes)
}

fn leg_captions(plot: Box, trip: Trip) -> List<Html> {
  last = trip.flybys.size
  List.filled_by(trip.legs.size, at => {
    goal = if last == 1 {
      if at == 0 { "to the flyby" } else { "after it" }
    } else {
      if at < last { "to flyby {at + 1}" } else { "after flyby {last}" }
    }

    align: Align = if at == 0 { :left } else if at < last { :center } else { :right }
    place = key(plot, F64(at) / F64(last), 0.0).point + vec2(0.0, 21.0)
    svg.label(place, "{words.days(trip.legs[at].days())} {goal}", leg_inks[at], align: align)
  })
}

// Each flyby's number is above its step, unless it has to make room for another's.
fn step_numbers(plot: Box, trip: Trip, curves: [List<Key>]) -> List<Html> {
  spacing = 12.0
  var numbers = List<Html>(), x = 0.0
  for at, via in trip.route() {
    rightmost = plot.corner.x + plot.size.x - spacing * F64(trip.flybys.size - 1 - at)
    x = min(max(curves[at + 1][0].point.x, x + spacing), rightmost)
    place = vec2(x, plot.corner.y - 3.0)
    numbers.push(svg.label(place, "{at + 1}", planet_ink(trip, via), align: :center))
  }

  numbers
}

// `height` is a share of the plot's.
fn key(plot: Box, progress: F64, height: F64) -> Key {
  Key { progress, point: plot.corner + plot.size * vec2(progress, 1.0 - height) }
}

// The first of 1, 2 or 5 times a power of ten that's no less than `least`.
fn round_step(least: F64) -> F64 {
  power = 10.0.pow(least.log10().floor())
  for factor in [1.0, 2.0, 5.0] {
    if factor * power >= least { return factor * power }
  }

  10.0 * power
}

expect round_step(1.0) == 1.0 and round_step(3.0) == 5.0 and round_step(51.0) == 100.0
