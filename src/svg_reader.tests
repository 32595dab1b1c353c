// Helpers that read a chart's SVG back, for the tests of what it shows.

// The source of the group with this id, and of all that follows it.
pub fn from_group(picture: Str, id: Str) -> Str {
  picture.cut_text("<g id='{id}'>\n").1 else panic("the picture has that group")
}

pub fn group(picture: Str, id: Str) -> Str { from_group(picture, id).cut_text("</g>").0 }

fn number(text: Str) -> F64 { text.to_float() else panic("it's a number") }

fn attribute(tag: Str, name: Str) -> Str {
  (tag.cut_text(" {name}=\"").1 else panic("the tag has that attribute")).cut('"').0
}

// Where a frequency belongs on a logarithmic axis across `edges`, from 80 to 1060 pixels.
pub fn x_of(hertz: F64, edges: [F64]) -> F64 {
  80.0 + 980.0 * (hertz / edges[0]).log10() / (edges[edges.size - 1] / edges[0]).log10()
}

// Positions are written to a tenth of a pixel.
pub const pixel_rounding = 0.051

// Expects one box over each stretch of louder bands, as tall as the curves' panel, and no other.
// `edges` are the bands' edges in hertz.
pub fn expect_shading(picture: Str, edges: [F64], is_louder: [Bool]) {
  var sides = List<F64>()
  for i, edge in edges {
    if (is_louder.get(i - 1) == true) != (is_louder.get(i) == true) {
      sides.push(x_of(edge, edges))
    }
  }

  boxes = group(picture, "louder").lines()
  expect 2 * boxes.size == sides.size
  for i, box in boxes {
    expect number(attribute(box, "x")).is_near(sides[2 * i], pixel_rounding)
    expect number(attribute(box, "width")).is_near(sides[2 * i + 1] - sides[2 * i], pixel_rounding)
    expect attribute(box, "y") == "126.0" and attribute(box, "height") == "384.0"
    expect attribute(box, "fill") == "#fff1cc"
  }

  // Only the legend has that color too.
  expect picture.count("#fff1cc") == boxes.size + 1
}
