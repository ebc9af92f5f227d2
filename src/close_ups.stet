// The encounter from two viewpoints, on one clock: riding along with the planet, and at rest with
// the star. In both, the planet's orbit runs to the right and the star is toward the top.
import markup
import vectors { vec2 }
import ./coasts { Coast, Sample }
import ./palette { FlybyInks }
import ./solar { Star, Vector }
import ./svg { Box, Key, View }
import ./trips { Encounter }
import ./words

pub const loop_seconds = 8
const steps_each_way = 60
const steps_per_tick = 10

// Turns a planet's own directions, which are outward and forward, into the screen's.
pub fn on_screen(vector: Vector) -> Vector { vec2(vector.y, vector.x) }

// The probe's hyperbola around the planet, with time zero at the closest point.
fn hyperbola(encounter: Encounter) -> Coast {
  flyby = encounter.flyby
  closest = encounter.via.radius + flyby.height
  angle = flyby.incoming.y.atan2(flyby.incoming.x) + flyby.turn / 2.0
  heading = vec2(angle.cos(), angle.sin())
  Coast {
    gravity: encounter.via.gravity,
    position: heading.perpendicular() * -closest.copysign(flyby.turn),
    velocity: heading
      * (flyby.incoming.length_squared() + 2.0 * encounter.via.gravity / closest).sqrt(),
  }
}

// Evenly timed samples, out to about four times the closest distance on each side.
fn sample_pass(encounter: Encounter) -> List<Sample> {
  coast = hyperbola(encounter)
  closest = coast.position.length()
  typical_speed =
    (encounter.flyby.incoming.length_squared() + 0.45 * coast.gravity / closest).sqrt()
  step_seconds = 4.0 * closest / typical_speed / F64(steps_each_way)
  List.filled_by(2 * steps_each_way + 1, at => coast.after(F64(at - steps_each_way) * step_seconds))
}

pub fn from_planet(frame: Box, encounter: Encounter, inks: FlybyInks) -> Html {
  speed = encounter.flyby.incoming.length()
  moral = "The path bends, but the speed is the same."
  heights =
    "Lowest {words.height(encounter.flyby.height)}; safe {words.height(encounter.via.safe_height)}"
  svg.panel(frame, "The flyby, seen from {encounter.via.name}", [
    scene(frame, encounter, inks, vec2(0.0, 0.0)),
    svg.label(vec2(16.0, 63.0), heights, :bright, size: 12.0, room: frame.size.x - 32.0),
    captions(frame, inks, speed, encounter.flyby.swung.length(), moral),
  ])
}

pub fn from_star(frame: Box, star: Star, encounter: Encounter, inks: FlybyInks) -> Html {
  pull = if encounter.speed_after() < encounter.speed_before() {
    "holds it back"
  } else {
    "drags it along"
  }

  svg.panel(frame, "The same flyby, seen from {star.name}", [
    scene(frame, encounter, inks, encounter.via.velocity()),
    captions(
      frame,
      inks,
      encounter.speed_before(),
      encounter.speed_after(),
      "The moving planet {pull}.",
    ),
  ])
}

// `drift` is the planet's velocity from this viewpoint.
fn scene(frame: Box, encounter: Encounter, inks: FlybyInks, drift: Vector) -> Html {
  samples = sample_pass(encounter)
  probe_path = samples.map(sample => on_screen(sample.position + drift * sample.seconds))
  planet_path = samples.map(sample => on_screen(drift * sample.seconds))
  margin = vec2(1.0, 1.0) * encounter.via.safe_radius()
  view = View.fitting(
    probe_path + planet_path + [margin, -margin],
    svg.box(20.0, 80.0, frame.size.x - 40.0, frame.size.y - 150.0),
  )
  probe = evenly_timed(probe_path, view)
  planet = evenly_timed(planet_path, view)

  body = [
    svg.disc(vec2(0.0, 0.0), max(encounter.via.radius * view.scale, 3.0), inks.via),
    svg.ring(vec2(0.0, 0.0), encounter.via.safe_radius() * view.scale, :engine, :dashed),
  ]
  tick = words.duration(samples[steps_per_tick].seconds - samples[0].seconds)
  var shapes: List<Html> = [
    svg.label(
      vec2(16.0, 45.0),
      "Dots are {tick} apart. The star is up.",
      :muted,
      size: 12.0,
      room: frame.size.x - 32.0,
    ),
    svg.line([planet[0].point, planet[planet.size - 1].point], inks.via, :thin),
    svg.moving(body, planet, loop_seconds),
  ]
  for at in 0..probe.size by steps_per_tick {
    shapes.push(
      svg.disc(probe[at].point, 2.5, if at < steps_each_way { inks.before } else { inks.after })
    )
  }

  halves: List<List<Key>> = [probe[..=steps_each_way], probe[steps_each_way..]]
  shapes.push(svg.flight(halves, [inks.before, inks.after], loop_seconds))
  "{shapes}"
}

fn evenly_timed(path: [Vector], view: View) -> List<Key> {
  List.filled_by(path.size, at => Key {
    progress: F64(at) / F64(path.size - 1),
    point: view.place(path[at]),
  })
}

fn captions(frame: Box, inks: FlybyInks, before: F64, after: F64, moral: Str) -> Html {
  right = frame.size.x - 16.0
  bottom = frame.size.y
  shapes = [
    svg.label(
      vec2(16.0, bottom - 40.0),
      "in at {words.speed(before)}",
      inks.before,
      size: 14.0,
      room: 125.0,
    ),
    svg.label(
      vec2(right, bottom - 40.0),
      "out at {words.speed(after)}",
      inks.after,
      size: 14.0,
      align: :right,
      room: 135.0,
    ),
    svg.label(vec2(16.0, bottom - 17.0), moral, :bright, room: 290.0),
  ]
  "{shapes[..]}"
}
