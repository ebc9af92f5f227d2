// The animated SVG, put together from its panels.
import markup
import vectors { vec2 }
import ./close_ups
import ./direct { Direct }
import ./inset
import ./map_panel
import ./missions { Mission }
import ./palette { FlybyInks }
import ./report
import ./speed_graph
import ./svg { Ink, box }
import ./trips { Trip }
import ./voyages { Voyage }
import ./words

const width = 1280.0
const fonts = "Helvetica, Arial, sans-serif"

pub fn draw(mission: Mission, trip: Trip, flight: Direct?) -> Text {
  title = report.title(mission, trip)
  note_ink: Ink = if report.is_direct_cheaper(trip, flight) { :engine } else { :muted }
  page = if trip.flybys.size == 1 { in_columns(mission, trip) } else { in_rows(mission, trip) }
  headings = [
    svg.label(vec2(24.0, 46.0), title, :bright, size: 28.0, room: 800.0),
    svg.label(
      vec2(1256.0, 46.0),
      report.totals(trip),
      :bright,
      size: 20.0,
      align: :right,
      room: 400.0,
    ),
    svg.label(
      vec2(24.0, 74.0),
      report.direct_note(trip, flight),
      note_ink,
      size: 16.0,
      room: 1232.0,
    ),
  ]
  contents: Html = """
    <title>{title}</title>
    <rect width="{width}" height="{page.height}" fill="#080d1c"/>
    {headings}{page.parts}
    """
  document(page, contents)
}

// All that's below the title.
data Page { parts: List<Html>, height: F64, scrolls: Bool = false }

// An Html template can't leave a style out, so the root element is plain text. Nothing in it is
// escaped, and it mustn't be given any of the writer's words.
fn document(page: Page, contents: Html) -> Text {
  // A browser shrinks a picture to its window's height, unless the picture has a height of its own.
  // So one that scrolls has its full height, or less in a window that's too narrow for it.
  height = "min({page.height}px, {svg.px(100.0 * page.height / width)}vw)"
  style = if page.scrolls { " style=\"height: {height}\"" } else { "" }
  """
    <svg xmlns="http://www.w3.org/2000/svg" viewBox="0 0 {width} {page.height}"{style} preserveAspectRatio="xMidYMin" font-family="{fonts}">
    {contents.xml()}</svg>

    """
}

// The voyage is on the left, and its one flyby on the right.
fn in_columns(mission: Mission, trip: Trip) -> Page {
  voyage = Voyage(mission, trip)
  encounter = trip.encounters()[0]
  inks = FlybyInks(trip, 0)
  Page {
    parts: [
      map_panel.draw(box(24.0, 94.0, 600.0, 580.0), mission, trip, voyage),
      speed_graph.draw(box(24.0, 686.0, 600.0, 190.0), mission.star, trip, voyage),
      close_ups.from_planet(box(636.0, 94.0, 304.0, 370.0), encounter, inks),
      close_ups.from_star(box(952.0, 94.0, 304.0, 370.0), mission.star, encounter, inks),
      inset.draw(box(636.0, 476.0, 620.0, 400.0), mission.star, encounter, inks),
    ],
    height: 900.0,
  }
}

// The voyage takes the whole width, and each flyby has a row below it.
fn in_rows(mission: Mission, trip: Trip) -> Page {
  voyage = Voyage(mission, trip)
  var parts: List<Html> = [
    map_panel.draw(box(24.0, 94.0, 1232.0, 680.0), mission, trip, voyage),
    speed_graph.draw(box(24.0, 786.0, 1232.0, 220.0), mission.star, trip, voyage),
  ]
  var bottom = 1006.0
  for at, encounter in trip.encounters() {
    inks = FlybyInks(trip, at)
    date = words.date(trip.legs[at].end)
    heading = "Flyby {at + 1} of {trip.flybys.size}: {encounter.via.name}, on {date}"
    top = bottom + 52.0
    parts.extend([
      svg.label(vec2(24.0, top - 13.0), heading, inks.via, size: 20.0, room: 1232.0),
      close_ups.from_planet(box(24.0, top, 304.0, 380.0), encounter, inks),
      close_ups.from_star(box(340.0, top, 304.0, 380.0), mission.star, encounter, inks),
      inset.draw(box(656.0, top, 600.0, 380.0), mission.star, encounter, inks),
    ])
    bottom = top + 380.0
  }

  Page { parts, height: bottom + 24.0, scrolls: true }
}
