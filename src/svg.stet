// The shapes, colors and animations that the picture's panels share. Points are in pixels, with y
// down. Every animated attribute also has a still value, for viewers that don't animate.
import markup
import vectors { vec2 }
import ./solar { Vector }

pub table Ink | hex: Str {
  bright      | "#eef2fb"
  muted       | "#9aa7c4"
  faint       | "#2f3b5c"
  star        | "#ffd166"
  home        | "#6fdc9b"
  destination | "#f5f08a"
  via_1       | "#c79bff"
  via_2       | "#d9b38c"
  via_3       | "#7f93ff"
  via_4       | "#b8f0f5"
  leg_1       | "#5cc8ff"
  leg_2       | "#ffa24d"
  leg_3       | "#b5e048"
  leg_4       | "#ff8fe0"
  leg_5       | "#2fd6c3"
  engine      | "#ff5d73"
}

// `direction` is the way along x that a label runs from its anchor.
pub table Align | anchor: Str | share_before: F64 | direction: F64 {
  left          | "start"     | 0.0               | 1.0
  center        | "middle"    | 0.5               | 0.0
  right         | "end"       | 1.0               | -1.0
}

pub data Box { corner: Vector, size: Vector }

pub fn box(x: F64, y: F64, width: F64, height: F64) -> Box {
  Box { corner: vec2(x, y), size: vec2(width, height) }
}

pub fn Box.shrunk(self, margin: Vector) -> Box {
  Box { corner: @corner + margin, size: @size - margin * 2.0 }
}

pub fn Box.holds(self, point: Vector) -> Bool {
  offset = point - @corner
  0.0 <= offset.x <= @size.x and 0.0 <= offset.y <= @size.y
}

pub fn Box.overlaps(self, other: Box) -> Bool {
  common = (@corner + @size).min(other.corner + other.size) - @corner.max(other.corner)
  common.x > 0.0 and common.y > 0.0
}

// Places a scene in a box, with one scale for both directions.
pub data View { origin: Vector, scale: F64 }

// The largest view that shows all the points, which mustn't all be the same.
pub fn View.fitting(points: [Vector], frame: Box) -> View {
  var low = points[0], high = points[0]
  for point in points {
    low = low.min(point)
    high = high.max(point)
  }

  scale = min(frame.size.x / (high.x - low.x), frame.size.y / (high.y - low.y))
  View { origin: frame.corner + (frame.size - (low + high) * scale) / 2.0, scale }
}

pub fn View.place(self, point: Vector) -> Vector { @origin + point * @scale }

// Pixels need no more than two places.
pub fn px(value: F64) -> F64 { value.round_to(2) }

fn pair(point: Vector) -> Text { "{px(point.x)},{px(point.y)}" }

const panel_hex = "#121a30"

// A titled card, whose contents are measured from its corner and cut off at its edge. The title
// leaves `spare` pixels free on its right.
pub fn panel(frame: Box, title: Str, contents: [Html], spare: F64 = 0.0) -> Html {
  width = frame.size.x
  height = frame.size.y
  heading = label(vec2(16.0, 26.0), title, :bright, size: 15.0, room: width - 32.0 - spare)
  """
    <svg x="{frame.corner.x}" y="{frame.corner.y}" width="{width}" height="{height}">
    <rect width="{width}" height="{height}" rx="10" fill="{panel_hex}"/>
    {contents}{heading}</svg>

    """
}

// Shows only what's inside the window. The shapes stay where they are.
pub fn clipped(shapes: [Html], window: Box) -> Html {
  Box { corner, size } = window
  """
    <svg x="{corner.x}" y="{corner.y}" width="{size.x}" height="{size.y}">{shifted(shapes, -corner)}</svg>

    """
}

// In hundredths of the type's size.
fn rough_width(c: Char) -> Int {
  match c {
    ' ' | '.' | ',' | ':' | '/' | 'f' | 'i' | 'j' | 'l' | 'r' | 't' => 29
    'A'..='Z' | 'm' | 'w' => 78
    else => if Int(c) >= 0x2e80 { 100 } else { 56 }  // East Asian scripts and emoji are square.
  }
}

// The same, but no common font is wider.
fn ample_width(c: Char) -> Int {
  if Int(c) < 128 and c is not '@' | '%' {
    rough_width(c) * 6 / 5
  } else {
    max(rough_width(c) * 13 / 10, 100)
  }
}

const usual_type_size = 13.0

// A label is placed by its baseline. To look level with a point, it goes this far below it.
pub const centering_drop = 4.5

fn fitted_size(text: Str, size: F64, room: F64) -> F64 {
  min(size, room * 100.0 / F64(text.char_list().map(rough_width).sum()))
}

// Names come from the user, so the type shrinks if the text would be wider than `room`.
pub fn label(
  at: Vector,
  text: Str,
  ink: Ink,
  size: F64 = usual_type_size,
  align: Align = :left,
  room: F64 = 200.0,
) -> Html {
  fitted = fitted_size(text, size, room)
  """
    <text x="{px(at.x)}" y="{px(at.y)}" font-size="{px(fitted)}" fill="{ink.hex}" text-anchor="{align.anchor}">{text}</text>

    """
}

// A box that holds a label of the usual size, and leaves a gap at each end.
pub fn label_box(at: Vector, text: Str, align: Align, room: F64) -> Box {
  size = fitted_size(text, usual_type_size, room)
  width = size * F64(text.char_list().map(ample_width).sum()) / 100.0
  box(at.x - align.share_before * width - 3.0, at.y - 12.0, width + 6.0, 15.9)
}

// Rims a label with the panel's color, so that lines behind it don't spoil it.
pub fn rimmed(text: Html) -> Html {
  "<g stroke=\"{panel_hex}\" stroke-width=\"5\" stroke-linejoin=\"round\" paint-order=\"stroke\">{text}</g>\n"
}

pub fn disc(center: Vector, radius: F64, ink: Ink, opacity: F64 = 1.0) -> Html {
  """
    <circle cx="{px(center.x)}" cy="{px(center.y)}" r="{px(radius)}" fill="{ink.hex}" opacity="{opacity}"/>

    """
}

pub table Stroke | width: F64 | dashes: Str | opacity: F64 {
  thin           | 1.0        | "none"      | 0.55
  dashed         | 1.2        | "4 4"       | 0.7
  bold           | 2.4        | "none"      | 1.0
}

pub fn ring(center: Vector, radius: F64, ink: Ink, stroke: Stroke) -> Html {
  """
    <circle cx="{px(center.x)}" cy="{px(center.y)}" r="{px(radius)}" fill="none" stroke="{ink.hex}" stroke-width="{stroke.width}" stroke-dasharray="{stroke.dashes}" opacity="{stroke.opacity}"/>

    """
}

pub fn line(points: [Vector], ink: Ink, stroke: Stroke) -> Html {
  """
    <polyline points="{points.map(pair).join(" ")}" fill="none" stroke="{ink.hex}" stroke-width="{stroke.width}" stroke-dasharray="{stroke.dashes}" opacity="{stroke.opacity}"/>

    """
}

// An arrow of less than a pixel has no direction to show, and isn't drawn.
pub fn arrow(from: Vector, to: Vector, ink: Ink, stroke: Stroke) -> Html {
  length = (to - from).length()
  if length < 1.0 { return "" }
  head = (to - from) * (min(length, 10.0) / length)
  neck = to - head
  corners = [to, neck + head.perpendicular() * 0.4, neck - head.perpendicular() * 0.4]
  """
    {line([from, neck], ink, stroke)}<polygon points="{corners.map(pair).join(" ")}" fill="{ink.hex}"/>

    """
}

// A repeating animation moves for most of its loop, and then rests so that the end can be seen.
const moving_share = 0.88

// Where something is when `progress`, from 0 to 1, of the movement has passed.
pub data Key { progress: F64, point: Vector }

// What an animation changes, and how its element opens.
table Track | opening: Str {
  position  | `animateTransform attributeName="transform" type="translate"`
  angle     | `animateTransform attributeName="transform" type="rotate"`
  dashes    | `animate attributeName="stroke-dashoffset"`
  showing   | `animate attributeName="visibility" calcMode="discrete"`
}

// Each stop is a progress and the numbers of the value there.
fn animation(track: Track, stops: [(F64, List<F64>)], loop_seconds: Int) -> Html {
  written = stops.map(stop => (stop.0, stop.1.map(number => "{number.round_to(3)}").join(",")))
  raw_animation(track, written, loop_seconds)
}

// Html templates take no data in an animation, so this skips their escaping, which is safe as long
// as its values are only numbers and this module's own words.
fn raw_animation(track: Track, stops: [(F64, Text)], loop_seconds: Int) -> Html {
  times = stops.map(stop => (stop.0 * moving_share).round_to(6).without_exponent())
  values = stops.map(stop => stop.1)

  // The first value holds until its stop, and the last from its stop on.
  markup.any_html("""
    <{track.opening} dur="{loop_seconds}s" repeatCount="indefinite" keyTimes="0;{times.join(";")};1" values="{values[0]};{values.join(";")};{values[values.size - 1]}"/>
    """)
}

// Carries `shape`, which is drawn around (0, 0), through the keys.
pub fn moving(shape: [Html], keys: [Key], loop_seconds: Int) -> Html {
  stops: List<(F64, List<F64>)> =
    keys.map(key => (key.progress, [px(key.point.x), px(key.point.y)]))
  motion = animation(:position, stops, loop_seconds)
  "<g transform=\"translate({pair(keys[keys.size - 1].point)})\">{shape}{motion}</g>\n"
}

// Turns `shape` clockwise around (0, 0), at a steady rate.
pub fn turning(shape: [Html], from_degrees: F64, to_degrees: F64, loop_seconds: Int) -> Html {
  motion = animation(:angle, [(0.0, [from_degrees]), (1.0, [to_degrees])], loop_seconds)
  "<g transform=\"rotate({to_degrees.round_to(3)})\">{shape}{motion}</g>\n"
}

// Shows `shape` from one progress until another. With no `until`, it stays, and shows when still.
pub fn showing(shape: Html, from: F64, until: F64?, loop_seconds: Int) -> Html {
  var stops: List<(F64, Text)> = [(from, "visible")]
  if from > 0.0 { stops.insert(0, (0.0, "hidden")) }
  if until is some(end) { stops.push((end, "hidden")) }
  change = raw_animation(:showing, stops, loop_seconds)
  "<g visibility=\"{stops[stops.size - 1].1}\">{shape}{change}</g>\n"
}

pub fn shifted(shape: [Html], offset: Vector) -> Html {
  "<g transform=\"translate({pair(offset)})\">{shape}</g>\n"
}

// A faint line through the keys, which lights up behind whatever moves along them.
pub fn trail(keys: [Key], ink: Ink, loop_seconds: Int) -> Html {
  points = keys.map(key => key.point)
  var length = 0.0, covered = List<F64>()
  for at, point in points {
    if at > 0 { length += (point - points[at - 1]).length() }
    covered.push(length)
  }

  var hidden = List<(F64, List<F64>)>()
  for at, key in keys { hidden.push((key.progress, [px(length - covered[at])])) }
  lighting = animation(:dashes, hidden, loop_seconds)
  """
    {line(points, ink, :dashed)}<polyline points="{points.map(pair).join(" ")}" fill="none" stroke="{ink.hex}" stroke-width="{Stroke.bold.width}" stroke-dasharray="{px(length)} {px(length + 1.0)}">{lighting}</polyline>

    """
}

// The probe, with its trail in another color on each leg.
pub fn flight(legs: [List<Key>], inks: [Ink], loop_seconds: Int) -> Html {
  probe = [disc(vec2(0.0, 0.0), 8.0, :bright, 0.25), disc(vec2(0.0, 0.0), 3.5, :bright)]
  trails = List.filled_by(legs.size, at => trail(legs[at], inks[at], loop_seconds))
  "{trails}{moving(probe, legs.flat_map(keys => keys), loop_seconds)}"
}
