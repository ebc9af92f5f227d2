// Where the speed comes from, told with velocities as arrows.
import markup
import vectors { vec2 }
import ./close_ups { loop_seconds, on_screen }
import ./report
import ./solar { Star }
import ./svg { Box, Ink, Stroke, View }
import ./trips { Encounter }
import ./words

const line_height = 23.0
const legend_height = 156.0

pub fn draw(frame: Box, star: Star, encounter: Encounter) -> Html {
  area = svg.box(24.0, 44.0, frame.size.x - 48.0, frame.size.y - 52.0 - legend_height)
  svg.panel(frame, "Why the probe {report.speed_change(encounter)}", [
    arrows(area, encounter),
    svg.shifted(legend(frame.size.x, star, encounter), vec2(0.0, frame.size.y - legend_height)),
  ])
}

// The star sees the planet's velocity plus the probe's own. Gravity swings the second of those
// around a circle, which changes the length of their sum.
fn arrows(area: Box, encounter: Encounter) -> Html {
  flyby = encounter.flyby
  planet = on_screen(encounter.via.velocity())
  speed = flyby.incoming.length()
  margin = vec2(speed, speed)
  needed = planet + on_screen(flyby.outgoing)
  view = View.fitting([vec2(0.0, 0.0), planet - margin, planet + margin, needed], area)

  hub = view.place(planet)
  before = view.place(planet + on_screen(flyby.incoming))
  after = view.place(planet + on_screen(flyby.swung))
  hand = svg.arrow(vec2(0.0, 0.0), before - hub, :bright, :thin)
  shapes: List<Html> = [
    svg.ring(hub, speed * view.scale, :muted, :dashed),
    svg.arrow(view.origin, hub, :via_1, :bold),
    svg.arrow(hub, before, :leg_1, :dashed),
    svg.arrow(hub, after, :leg_2, :dashed),
    svg.arrow(view.origin, before, :leg_1, :bold),
    svg.arrow(view.origin, after, :leg_2, :bold),
    svg.arrow(after, view.place(needed), :engine, :bold),
    svg.shifted([svg.turning([hand], 0.0, -flyby.turn.to_degrees(), loop_seconds)], hub),
    svg.disc(view.origin, 4.0, :star),
  ]
  "{shapes}"
}

data Entry { ink: Ink, stroke: Stroke, text: Text }

fn legend(width: F64, star: Star, encounter: Encounter) -> List<Html> {
  planet = encounter.via.name
  entries = [
    Entry {
      ink: :via_1,
      stroke: :bold,
      text: "{planet} moves along its orbit at {words.speed(encounter.via.orbit_speed)}.",
    },
    Entry {
      ink: :leg_1,
      stroke: :dashed,
      text: "It sees the probe come in at {words.speed(encounter.flyby.incoming.length())}.",
    },
    Entry {
      ink: :leg_2,
      stroke: :dashed,
      text: "Its gravity turns that arrow by {words.angle(encounter.flyby.turn)}, and can't make it longer.",
    },
    Entry {
      ink: :leg_1,
      stroke: :bold,
      text: "{star.name} sees the two arrows added together: {words.speed(encounter.speed_before())} before the turn,",
    },
    Entry {
      ink: :leg_2,
      stroke: :bold,
      text: "and {words.speed(encounter.speed_after())} after it. {planet}'s orbit makes up the difference, too slightly to notice.",
    },
    Entry {
      ink: :engine,
      stroke: :bold,
      text: "The engine supplies what gravity can't: {words.fuel(encounter.flyby.fuel)}.",
    },
  ]

  var shapes = List<Html>()
  for at, entry in entries {
    y = 18.0 + line_height * F64(at)
    shapes.push(svg.arrow(vec2(16.0, y), vec2(50.0, y), entry.ink, entry.stroke))
    shapes.push(svg.label(vec2(60.0, y + 4.5), entry.text, :bright, size: 14.0, room: width - 76.0))
  }

  shapes
}
