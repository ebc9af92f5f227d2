import vectors { vec2 }
import ./samples { date }
import ./viewer { Frame, Panel }

fn running(departure: Day, arrival: Day) -> Panel {
  card = svg.panel(svg.box(0.0, 0.0, 300.0, 50.0), "When", [
    draw(vec2(150.0, 26.0), departure, arrival, 16),
  ])
  viewer.panel("<svg>{card.xml()}</svg>", "When")
}

fn dates(frame: Frame) -> List<Text> {
  frame.marks.map(mark => mark.text).filter(text => text != "When")
}

test "a short trip shows each day, and rests on its arrival" {
  shown = running(date("2400-02-28").day_number(), date("2400-03-01").day_number())
  expect dates(shown.at(each(0.0, 0.49))) == ["2400-02-28"]
  expect dates(shown.at(each(0.51, 0.99))) == ["2400-02-29"]
  expect dates(shown.at(each(1.0, 1.1))) == ["2400-03-01"]
  expect dates(shown.still()) == ["2400-03-01"]
}

test "a long trip's month changes on the first" {
  shown = running(date("2408-05-16").day_number(), date("2416-04-19").day_number())
  expect dates(shown.at(each(0.0, 15.9) / 2895.0)) == ["2408-05"]
  expect dates(shown.at(16.1 / 2895.0)) == ["2408-06"]
  expect dates(shown.at(2894.9 / 2895.0)) == ["2416-04"]
  expect dates(shown.at(1.0)) == ["2416-04-19"]
}

test "a trip as long as the calendar skips months" {
  all = leaves(date("0001-01-01").day_number(), date("9999-12-31").day_number())
  expect all.size == most_months and all[1].text == "0005-03"
}
