// The tests' own browser. It reads the picture's text, and plays the few parts of SVG that it uses,
// so that a test can ask where a shape appears at any moment.
import vectors { vec2 }
import ./solar { Vector }
import ./svg { Align, Box, Ink, Stroke }

// A trail is a line that's revealed as time passes.
pub type Kind = disc | ring | line(Stroke) | arrow(Stroke) | trail | label

// A shape as it appears, in pixels from its panel's corner. A trail has only the part that shows.
pub data Mark {
  kind: Kind,
  ink: Ink,
  points: List<Vector>,
  radius: F64 = 0.0,
  text: Text = "",
  type_size: F64 = 0.0,
  align: Align = :left,
  // The part of the panel that it's confined to.
  window: Box? = none,
}

// Whether it has a window, and all its points are inside by at least `margin`.
pub fn Mark.is_in_window(self, margin: Vector) -> Bool {
  window = @window else return false
  low = window.corner + margin
  high = window.corner + window.size - margin
  @points.all(p => low.x <= p.x <= high.x and low.y <= p.y <= high.y)
}

pub fn Mark.start(self) -> Vector { @points[0] }
pub fn Mark.end(self) -> Vector { @points[@points.size - 1] }

// Helvetica's widths from A to Z, in thousandths of the type's size.
const capital_widths: List<Int> = [
  667, 667, 722, 722, 667, 611, 778, 722, 278, 500, 667, 556, 833,
  722, 778, 667, 778, 722, 667, 611, 722, 667, 944, 667, 667, 611,
]

const small_widths: List<Int> = [
  556, 556, 500, 556, 556, 278, 556, 556, 222, 222, 500, 222, 833,
  556, 556, 556, 556, 333, 500, 278, 556, 500, 722, 500, 500, 500,
]

// The top left and bottom right of a label that has only those letters.
pub fn Mark.corners(self) -> (Vector, Vector) {
  widths =
    @text.bytes.map(c => if c < 'a' { capital_widths[c - 'A'] } else { small_widths[c - 'a'] })
  size = vec2(F64(widths.sum()) / 1000.0, 1.15) * @type_size
  share_before = match @align {
    :left => 0.0
    :center => 0.5
    :right => 1.0
  }

  corner = @start() - vec2(share_before * size.x, 0.92 * @type_size)
  (corner, corner + size)
}

// How near a line comes to `target`, at its points or between them.
pub fn Mark.distance_to(self, target: Vector) -> F64 {
  var least = gap(@start(), target)
  for at in 1..@points.size {
    from = @points[at - 1]
    step = @points[at] - from
    if step.length_squared() == 0.0 { continue }
    share = ((target - from).dot(step) / step.length_squared()).clamp(0.0, 1.0)
    least = min(least, gap(from + step * share, target))
  }

  least
}

pub data Frame { marks: List<Mark> }

pub fn Frame.all(self, kind: Kind, ink: Ink) -> List<Mark> {
  @marks.filter(mark => mark.kind == kind and mark.ink == ink)
}

pub fn Frame.first(self, kind: Kind, ink: Ink) -> Mark {
  @all(kind, ink).first() else panic("no {kind} has the ink {ink}")
}

pub fn Frame.center(self, ink: Ink) -> Vector { @first(:disc, ink).start() }
pub fn Frame.probe(self) -> Vector { @center(:bright) }
pub fn Frame.says(self, text: Str) -> Bool { @marks.any(mark => mark.text == text) }

data Element { tag: Text, attributes: Text, text: Text, children: List<Element> = [] }

fn parse(drawing: Str) -> Element {
  var open = List<Element>()
  for piece in drawing.split('<').list()[1..] {
    (head, some(text)) = piece.cut('>') else panic("a tag has no end")
    (tag, attributes) = head.cut(' ')
    if tag.strip_prefix("/") is some(closed) {
      expect open[open.size - 1].tag == closed
    } else {
      open.push(Element { tag, attributes: " {attributes else ""}", text })
      if not head.ends_with("/") { continue }
    }

    done = open.pop() else panic("an element is open")
    if open.is_empty() { return done }
    open[open.size - 1].children.push(done)
  }

  panic("the drawing has no end")
}

fn Element.has(self, name: Str) -> Bool { @attributes.contains(" {name}=") }

fn Element.get(self, name: Str) -> Text {
  rest = @attributes.cut_text(" {name}=\"").1 else panic("a {@tag} has no {name}")
  rest.cut('"').0
}

fn numbers(text: Str, separator: u8) -> List<F64> {
  text.bytes.split(separator).map(item => item.to_float() else panic("{text} isn't numbers"))
}

fn point(pair: [F64]) -> Vector { vec2(pair[0], pair[1]) }

fn Element.number(self, name: Str) -> F64 { numbers(@get(name), ' ')[0] }

fn Element.ink(self, name: Str) -> Ink {
  Ink.all.first_where(ink => ink.hex == @get(name)) else panic("{@get(name)} isn't an ink")
}

fn Element.is_animation(self) -> Bool { @tag.starts_with("animate") }

fn Element.key_seconds(self) -> List<F64> {
  duration = @get("dur").trim_suffix("s").to_float() else panic("a duration is in seconds")
  numbers(@get("keyTimes"), ';').map(share => share * duration)
}

// The values that an attribute is between, and how far it has gone from one to the other.
data Blend { from: Text, to: Text, share: F64 }

// Returns none unless the picture is playing and the attribute is animated.
fn Element.blend(self, name: Str, seconds: F64?) -> Blend? {
  now = try seconds
  animation =
    try @children.first_where(child => child.is_animation() and child.get("attributeName") == name)
  times = animation.key_seconds()
  values = animation.get("values").split(';').map(value => "{value}")
  next = times.find_where(time => time > now) else panic("an animation has already started over")
  share = (now - times[next - 1]) / (times[next] - times[next - 1])
  Blend { from: values[next - 1], to: values[next], share }
}

fn Element.animated(self, name: Str, seconds: F64?) -> List<F64>? {
  blend = try @blend(name, seconds)
  from = numbers(blend.from, ',')
  to = numbers(blend.to, ',')
  List.filled_by(from.size, at => from[at] + (to[at] - from[at]) * blend.share)
}

fn Element.is_hidden(self, seconds: F64?) -> Bool {
  @has("visibility") and (@blend("visibility", seconds)?.from else @get("visibility")) == "hidden"
}

// When the last thing stops moving. After that, the picture rests until it starts over.
fn Element.moving_seconds(self) -> F64 {
  if @is_animation() { return @key_seconds().last_items(2)[0] }
  var longest = 0.0
  for child in @children { longest = max(longest, child.moving_seconds()) }
  longest
}

fn Element.transform(self, edit marks: [Mark], seconds: F64?) {
  still = @get("transform")
  (name, some(arguments)) = still.trim_suffix(")").cut('(') else panic("{still} isn't a transform")
  expect @children.all(child => not child.is_animation() or child.get("type") == name)
  value = @animated("transform", seconds) else numbers(arguments, ',')
  turn = vec2(value[0].to_radians().cos(), value[0].to_radians().sin())
  for edit mark in marks {
    mark.points = match name {
      "translate" => mark.points.map(p => p + point(value))
      "rotate" => mark.points.map(p => p.rotate(turn))
      else => panic("the viewer can't {name}")
    }
  }
}

fn first_stretch(points: [Vector], length: F64) -> List<Vector> {
  var left = length
  for at in 1..points.size {
    step = (points[at] - points[at - 1]).length()
    if step > left {
      return points[..at] + [points[at - 1].mix(points[at], left / step)]
    }

    left -= step
  }

  points
}

fn Element.polyline(self, seconds: F64?) -> Mark {
  points = @get("points").words().map(pair => point(numbers(pair, ',')))
  if @children.is_empty() {
    stroke = Stroke.all.first_where(style => style.width == @number("stroke-width"))
      else panic("a line has an unknown width")
    return Mark { kind: :line(stroke), ink: @ink("stroke"), points }
  }

  hidden = @animated("stroke-dashoffset", seconds).map(value => value[0]) else 0.0
  shown = first_stretch(points, @number("stroke-dasharray") - hidden)
  Mark { kind: :trail, ink: @ink("stroke"), points: shown }
}

fn Element.paint(self, edit marks: List<Mark>, seconds: F64?) {
  match @tag {
    "g" => {
      if @is_hidden(seconds) { return }
      first = marks.size
      for child in @children { child.paint(edit marks, seconds) }
      if @has("transform") { @transform(edit marks[first..], seconds) }
    }
    "svg" => {
      first = marks.size
      for child in @children { child.paint(edit marks, seconds) }
      window = svg.box(@number("x"), @number("y"), @number("width"), @number("height"))
      for edit mark in marks[first..] {
        mark.points = mark.points.map(p => p + window.corner)
        mark.window = window
      }
    }
    "circle" => {
      is_ring = @get("fill") == "none"
      marks.push(Mark {
        kind: if is_ring { :ring } else { :disc },
        ink: @ink(if is_ring { "stroke" } else { "fill" }),
        points: [vec2(@number("cx"), @number("cy"))],
        radius: @number("r"),
      })
    }
    "polyline" => marks.push(@polyline(seconds))
    // This is the head of an arrow, whose shaft came just before it.
    "polygon" => {
      edit shaft = marks[marks.size - 1]
      :line(stroke) = shaft.kind else panic("an arrow has no shaft")
      shaft.kind = :arrow(stroke)
      shaft.points.push(point(numbers(@get("points").cut(' ').0, ',')))
    }
    "text" => {
      place = vec2(@number("x"), @number("y"))
      marks.push(Mark {
        kind: :label,
        ink: @ink("fill"),
        points: [place],
        text: @text.replace("&#39;", "'"),
        type_size: @number("font-size"),
        align: Align.all.first_where(align => align.anchor == @get("text-anchor"))
          else panic("a label has an unknown anchor"),
      })
    }
    "rect" | "animate" | "animateTransform" => {}
    else => panic("the viewer can't paint a {@tag}")
  }
}

pub type Panel { element: Element, pub moving_seconds: F64 }

// The panel whose heading starts with `title`. If several do, `nth` picks one.
pub fn panel(drawing: Str, title: Str, nth: Int = 0) -> Panel {
  document = parse(drawing)
  titled = document.children.filter(child => {
    child.tag == "svg"
      and child.children.last() is some(heading)
      and heading.text.starts_with(title)
  })

  element = titled.get(nth) else panic("too few panels are titled {title}")
  Panel { element, moving_seconds: element.moving_seconds() }
}

// What shows when `progress`, from 0 to 1, of the movement has passed.
pub fn Panel.at(self, progress: F64) -> Frame { @frame(progress * @moving_seconds) }

// What shows in a viewer that doesn't animate.
pub fn Panel.still(self) -> Frame { @frame(none) }

fn Panel.frame(self, seconds: F64?) -> Frame {
  var marks = List<Mark>()
  for child in @element.children { child.paint(edit marks, seconds) }
  Frame { marks }
}

// Whether all of a mark's points are inside the panel, which cuts off the rest.
pub fn Panel.holds(self, mark: Mark) -> Bool {
  size = vec2(@element.number("width"), @element.number("height"))
  mark.points.all(p => 0.0 <= p.x <= size.x and 0.0 <= p.y <= size.y)
}

// Each number in the picture is rounded to 0.01 pixels, and a few such errors can add up.
pub const rounding = 0.05

pub fn gap(a: Vector, b: Vector) -> F64 { (a - b).length() }

test "a rotation is clockwise on the screen, and applies after the transforms inside it" {
  shown = panel(
    """
      <svg><svg><g transform="translate(100,50)"><g transform="rotate(180)">
      <g transform="translate(10,0)"><circle cx="1" cy="0" r="2" fill="{Ink.bright.hex}"/></g>
      <animateTransform attributeName="transform" type="rotate" dur="8s" keyTimes="0;0.5;1" values="0;180;180"/>
      </g></g><text x="0" y="0" font-size="9" text-anchor="start" fill="{Ink.bright.hex}">Clock</text></svg></svg>
      """,
    "Clock",
  )
  expect shown.moving_seconds == 4.0
  expect gap(shown.at(0.0).probe(), vec2(111.0, 50.0)) < 1e-9
  expect gap(shown.at(0.5).probe(), vec2(100.0, 61.0)) < 1e-9
  expect gap(shown.still().probe(), vec2(89.0, 50.0)) < 1e-9
}
