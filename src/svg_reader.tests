// Helpers that read a chart's SVG back, for the tests of what it shows.

// The source of the group with this id, and of all that follows it.
pub fn from_group(picture: Str, id: Str) -> Str {
  picture.cut_text("<g id='{id}'>\n").1 else panic("the picture has that group")
}

pub fn group(picture: Str, id: Str) -> Str { from_group(picture, id).cut_text("</g>").0 }

fn number(text: Str) -> F64 { text.to_float() else panic("it's a number") }

fn attribute(tag: Str, name: Str) -> Str {
  (tag.cut_text(" {name}=\"").1 else panic("the tag has that attribute")).cut('"').0
}

// Where a frequency belongs on a logarithmic axis across `edges`, from 80 to 1060 pixels.
fn x_of(hertz: F64, edges: [F64]) -> F64 {
  80.0 + 980.0 * (hertz / edges[0]).log10() / (edges[edges.size - 1] / edges[0]).log10()
}

// Positions are written to a tenth of a pixel.
const pixel_rounding = 0.051

// `edges` are the bands' edges in hertz.
pub fn expect_shading(picture: Str, edges: [F64], is_louder: [Bool]) {
  expect_boxes(picture, "louder", "#fff1cc", edges, is_louder)
}

pub fn expect_hatching(picture: Str, edges: [F64], is_louder_at_times: [Bool]) {
  expect picture.contains(`<pattern id="hatching"`)
  expect_boxes(picture, "louder_at_times", "url(#hatching)", edges, is_louder_at_times)
}

// Expects one box over each stretch of marked bands, as tall as the curves' panel, and no other.
fn expect_boxes(picture: Str, id: Str, fill: Str, edges: [F64], is_marked: [Bool]) {
  var sides = List<F64>()
  for i, edge in edges {
    if (is_marked.get(i - 1) == true) != (is_marked.get(i) == true) {
      sides.push(x_of(edge, edges))
    }
  }

  boxes = group(picture, id).lines()
  expect 2 * boxes.size == sides.size
  for i, box in boxes {
    expect number(attribute(box, "x")).is_near(sides[2 * i], pixel_rounding)
    expect number(attribute(box, "width")).is_near(sides[2 * i + 1] - sides[2 * i], pixel_rounding)
    expect attribute(box, "y") == "126.0" and attribute(box, "height") == "384.0"
    expect attribute(box, "fill") == fill
  }

  // Only the legend has that fill too.
  expect picture.count(fill) == boxes.size + 1
}

// The source from the start of one group to the start of a later one.
fn between(picture: Str, first_id: Str, later_id: Str) -> Str {
  from_group(picture, first_id).cut_text("<g id='{later_id}'>").0
}

// Where a reader would look for a level, going by the labels of the panel from `top` to `bottom`.
fn y_of(picture: Str, hundredths: Int, top: F64, bottom: F64) -> F64 {
  var labels = List<(F64, F64)>()
  for source in picture.split_text("<text x='72.0' y='").list()[1..] {
    y = number(source.cut('\'').0) - 4.5
    level = number(source.cut('<').0.cut('>').1 else panic("the tag ends"))
    if top <= y <= bottom { labels.push((level, y)) }
  }

  ((low, low_y), (high, high_y)) = (labels[0], labels[labels.size - 1])
  y = low_y + (high_y - low_y) * (F64(hundredths) / 100.0 - low) / (high - low)
  expect top <= y <= bottom
  y
}

// A group's lines take turns among its curves, and `place` is this curve's turn.
pub table Curve  | id: Str   | next_id: Str | place: Int | turns: Int {
  floor          | "floor"   | "quiet"      | 0          | 1
  quiet_low      | "quiet"   | "working"    | 0          | 3
  quiet_median   | "quiet"   | "working"    | 1          | 3
  quiet_high     | "quiet"   | "working"    | 2          | 3
  working_low    | "working" | "rises"      | 0          | 3
  working_median | "working" | "rises"      | 1          | 3
  working_high   | "working" | "rises"      | 2          | 3
}

// Expects a curve to pass through the middle of just the bands that have a level, at that level.
pub fn expect_curve(picture: Str, curve: Curve, edges: [F64], hundredths: [Int?]) {
  var points = List<Text>()
  lines =
    between(picture, curve.id, curve.next_id).lines().filter(line => line.starts_with("<polyline"))
  for i in curve.place..lines.size by curve.turns {
    with_ends = attribute(lines[i], "points").words().list()
    for point in with_ends[1..with_ends.size - 1] { points.push(point) }
  }

  expect points.size == hundredths.count(level => level is not none)
  for band, level in hundredths {
    known = level else continue
    [x, y] = points.remove(0).split(',').map(part => number(part)) else panic("it's a point")
    expect x.is_near(x_of((edges[band] * edges[band + 1]).sqrt(), edges), pixel_rounding)
    expect y.is_near(y_of(picture, known, 126.0, 510.0), pixel_rounding)
  }
}

// Expects a bar inside each band that reaches from 0 to its rise, and is colored if it's louder.
pub fn expect_bars(picture: Str, edges: [F64], hundredths: [Int], is_louder: [Bool]) {
  bars = from_group(picture, "rises").lines().filter(line => line.contains("<rect"))
  expect bars.size == hundredths.size
  for band, bar in bars {
    (x, y) = (number(attribute(bar, "x")), number(attribute(bar, "y")))
    expect x_of(edges[band], edges)
      < x
      < x + number(attribute(bar, "width"))
      < x_of(edges[band + 1], edges)
    (zero, tip) = (y_of(picture, 0, 552.0, 662.0), y_of(picture, hundredths[band], 552.0, 662.0))
    expect y.is_near(min(zero, tip), pixel_rounding)
    expect number(attribute(bar, "height")).is_near((tip - zero).abs(), pixel_rounding)
    expect (attribute(bar, "fill") == "#cf4a12") == is_louder[band]
  }
}

// The origin and the font size that a group gives to what's in it.
data Frame { x: F64, y: F64, size: F64, is_rotated: Bool }

fn Frame.inside(self, tag: Str) -> Frame {
  var inner = copy self
  if tag.contains(" font-size=") { inner.size = number(attribute(tag, "font-size")) }
  if tag.cut_text("translate(").1 is some(rest) {
    [x, y] = rest.cut(')').0.words().map(word => number(word)) else panic("it's a point")
    inner.x += x
    inner.y += y
  }

  if tag.contains("rotate(") { inner.is_rotated = true }
  inner
}

// A line of text, and the room that it may take on the page.
data Label { text: Text, size: F64, anchor: Text, left: F64, right: F64, top: F64, bottom: F64 }

// No character is wider than this in Helvetica or Arial, even in bold.
fn ems_of(letter: Char) -> F64 {
  match letter {
    ' ' | ',' | '.' | '\'' | '/' | 'i' | 'j' | 'l' => 0.28
    ':' | '-' | '(' | ')' | 'f' | 'r' | 't' => 0.39
    'm' | 'w' | 'M' | 'W' => 0.95
    '0'..='9' | 'a' | 'c' | 'e' | 's' => 0.56
    'a'..='z' => 0.62
    else => 0.78
  }
}

// Every label that isn't rotated.
fn labels_of(picture: Str) -> List<Label> {
  var frames: List<Frame> = [Frame { x: 0.0, y: 0.0, size: 13.0, is_rotated: false }]
  var labels = List<Label>()
  for piece in picture.replace("'", "\"").split('<').list()[1..] {
    (tag, some(escaped)) = piece.cut('>') else panic("the tag ends")
    frame = frames[frames.size - 1]
    if tag == "g" or tag.starts_with("g ") { frames.push(frame.inside(tag)) }
    if tag == "/g" { _ = frames.pop() }
    if not tag.starts_with("text ") or frame.is_rotated { continue }

    text = escaped.replace("&#39;", "'")
    width = frame.size * text.char_list().sum(ems_of)
    anchor = attribute(tag, "text-anchor")
    before = match anchor {
      "start" => 0.0
      "middle" => width / 2.0
      else => width
    }

    left = frame.x + number(attribute(tag, "x")) - before
    top = frame.y + number(attribute(tag, "y")) - 0.8 * frame.size
    labels.push(Label {
      text,
      size: frame.size,
      anchor,
      left,
      right: left + width,
      top,
      bottom: top + frame.size,
    })
  }

  labels
}

pub fn headline_of(picture: Str) -> Text {
  labels_of(picture).filter(label => label.size == 22.0).map(label => label.text).join(" ")
}

// Expects the headline, the counts, the legend and the footnotes to be on the page, and clear of
// every other label.
pub fn expect_captions_fit(picture: Str) {
  (width, height) = (number(attribute(picture, "width")), number(attribute(picture, "height")))
  expect attribute(picture, "viewBox") == "0 0 {width} {height}"

  labels = labels_of(picture)
  for label in labels.filter(each => each.anchor == "start") {
    expect 0.0 <= label.left and label.right <= width
    expect 0.0 <= label.top and label.bottom <= height
    touching = labels.filter(other => {
      other.left < label.right
        and label.left < other.right
        and other.top < label.bottom
        and label.top < other.bottom
    })

    expect touching.map(other => other.text) == [label.text]
  }
}
