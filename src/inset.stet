// Where the speed comes from, told with velocities as arrows.
import markup
import vectors { vec2 }
import ./close_ups { loop_seconds, on_screen }
import ./palette { FlybyInks }
import ./report
import ./solar { Star }
import ./svg { Box, Ink, Stroke, View }
import ./trips { Encounter }
import ./words

const line_height = 23.0
const legend_height = 156.0

pub fn draw(frame: Box, star: Star, encounter: Encounter, inks: FlybyInks) -> Html {
  area = svg.box(24.0, 44.0, frame.size.x - 48.0, frame.size.y - 52.0 - legend_height)
  svg.panel(frame, "Why the probe {report.speed_change(encounter)}", [
    arrows(area, encounter, inks),
    svg.shifted(
      legend(frame.size.x, star, encounter, inks),
      vec2(0.0, frame.size.y - legend_height),
    ),
  ])
}

// The star sees the planet's velocity plus the probe's own. Gravity swings the second of those
// around a circle, which changes the length of their sum.
fn arrows(area: Box, encounter: Encounter, inks: FlybyInks) -> Html {
  flyby = encounter.flyby
  planet = on_screen(encounter.via.velocity())
  speed = flyby.incoming.length()
  margin = vec2(speed, speed)
  needed = planet + on_screen(flyby.outgoing)
  view = View.fitting([vec2(0.0, 0.0), planet - margin, planet + margin, needed], area)

  hub = view.place(planet)
  before = view.place(planet + on_screen(flyby.incoming))
  after = view.place(planet + on_screen(flyby.swung))
  hand = svg.arrow(vec2(0.0, 0.0), before - hub, :bright, :thin)
  shapes: List<Html> = [
    svg.ring(hub, speed * view.scale, :muted, :dashed),
    svg.arrow(view.origin, hub, inks.via, :bold),
    svg.arrow(hub, before, inks.before, :dashed),
    svg.arrow(hub, after, inks.after, :dashed),
    svg.arrow(view.origin, before, inks.before, :bold),
    svg.arrow(view.origin, after, inks.after, :bold),
    svg.arrow(after, view.place(needed), :engine, :bold),
    svg.shifted([svg.turning([hand], 0.0, -flyby.turn.to_degrees(), loop_seconds)], hub),
    svg.disc(view.origin, 4.0, :star),
  ]
  "{shapes}"
}

data Entry { ink: Ink, stroke: Stroke, text: Text }

fn legend(width: F64, star: Star, encounter: Encounter, inks: FlybyInks) -> List<Html> {
  planet = encounter.via.name
  entries = [
    Entry {
      ink: inks.via,
      stroke: :bold,
      text: "{planet} moves along its orbit at {words.speed(encounter.via.orbit_speed)}.",
    },
    Entry {
      ink: inks.before,
      stroke: :dashed,
      text: "It sees the probe come in at {words.speed(encounter.flyby.incoming.length())}.",
    },
    Entry {
      ink: inks.after,
      stroke: :dashed,
      text: "Its gravity turns that arrow by {words.angle(encounter.flyby.turn)}, and can't make it longer.",
    },
    Entry {
      ink: inks.before,
      stroke: :bold,
      text: "{star.name} sees the two arrows added together: {words.speed(encounter.speed_before())} before the turn,",
    },
    Entry {
      ink: inks.after,
      stroke: :bold,
      text: "and {words.speed(encounter.speed_after())} after it. {planet}'s orbit makes up the difference, too slightly to notice.",
    },
    Entry {
      ink: :engine,
      stroke: :bold,
      text: "The engine supplies what gravity can't: {words.fuel(encounter.flyby.fuel)}.",
    },
  ]

  var shapes = List<Html>()
  for at, entry in entries {
    y = 18.0 + line_height * F64(at)
    shapes.push(svg.arrow(vec2(16.0, y), vec2(50.0, y), entry.ink, entry.stroke))
    start = vec2(60.0, y + svg.centering_drop)
    shapes.push(svg.label(start, entry.text, :bright, size: 14.0, room: width - 76.0))
  }

  shapes
}
