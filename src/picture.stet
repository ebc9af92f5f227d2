// The animated SVG, put together from its panels.
import markup
import vectors { vec2 }
import ./close_ups
import ./direct { Direct }
import ./inset
import ./map_panel
import ./missions { Mission }
import ./report
import ./speed_graph
import ./svg { Ink, box }
import ./trips { Trip }
import ./voyages { Voyage }

pub fn draw(mission: Mission, trip: Trip, flight: Direct?) -> Text {
  title = report.title(mission, trip)
  note_ink: Ink = if report.is_direct_cheaper(trip, flight) { :engine } else { :muted }
  voyage = Voyage(mission, trip)
  encounter = trip.encounters()[0]
  parts = [
    svg.label(vec2(24.0, 46.0), title, :bright, size: 28.0, room: 800.0),
    svg.label(
      vec2(1256.0, 46.0),
      report.totals(trip),
      :bright,
      size: 20.0,
      align: :right,
      room: 400.0,
    ),
    svg.label(
      vec2(24.0, 74.0),
      report.direct_note(trip, flight),
      note_ink,
      size: 16.0,
      room: 1232.0,
    ),
    map_panel.draw(box(24.0, 94.0, 600.0, 580.0), mission, trip, voyage),
    speed_graph.draw(box(24.0, 686.0, 600.0, 190.0), mission.star, trip, voyage),
    close_ups.from_planet(box(636.0, 94.0, 304.0, 370.0), encounter),
    close_ups.from_star(box(952.0, 94.0, 304.0, 370.0), mission.star, encounter),
    inset.draw(box(636.0, 476.0, 620.0, 400.0), mission.star, encounter),
  ]
  document: Html = """
    <svg xmlns="http://www.w3.org/2000/svg" viewBox="0 0 1280 900" font-family="Helvetica, Arial, sans-serif">
    <title>{title}</title>
    <rect width="1280" height="900" fill="#080d1c"/>
    {parts}</svg>

    """
  document.xml()
}
