// Reads a page's SVG back, to see where each shape lands on the paper. Lengths are in tenths of a
// millimeter. It panics at any markup that it doesn't know, since that might move or hide a shape.
import unicode

pub data Area { left: Int, top: Int, right: Int, bottom: Int }

// A4, less the centimeter at each edge that a printer may not reach.
pub const printable = Area { left: 100, top: 100, right: 2000, bottom: 2870 }

pub fn Area.encloses(self, other: Area) -> Bool {
  @left <= other.left < other.right <= @right and @top <= other.top < other.bottom <= @bottom
}

pub fn Area.overlaps(self, other: Area) -> Bool {
  @left < other.right and other.left < @right and @top < other.bottom and other.top < @bottom
}

pub fn Area.width(self) -> Int { @right - @left }
pub fn Area.height(self) -> Int { @bottom - @top }
pub fn Area.center_x(self) -> Int { (@left + @right) / 2 }
pub fn Area.center_y(self) -> Int { (@top + @bottom) / 2 }

pub type Kind = rect | circle | line | text

// `parts` has the color and the text of each tspan.
pub data Shape {
  kind: Kind,
  area: Area,
  fill: Text,
  stroke: Text,
  text: Text,
  parts: List<(Text, Text)>,
}

// `name` is for a browser's tab. `frame` has the shapes that are in no slot, apart from the white
// background.
pub data Drawing { name: Text, frame: List<Shape>, slots: List<List<Shape>> }

data Tag { name: Text, attributes: Map<Text, Text> }

const known_attributes = "xmlns viewBox x y x1 x2 y1 y2 cx cy r rx width height fill stroke "
  + "stroke-width stroke-dasharray stroke-linecap font-family font-size font-weight text-anchor"

fn parse_tag(source: Str) -> Tag {
  (name, rest) = source.trim_suffix("/").cut(' ')
  var attributes = Map<Text, Text>()
  for pair in (rest else "").split('"').list().chunks(2) {
    [label, value] = pair else break
    key = label.trim().trim_suffix("=")
    is_known = known_attributes.words().has(key)
      or (name == "g" and key == "transform")
      or (name == "line" and key == "opacity")
    if not is_known { panic("a tag has an unknown attribute") }
    attributes[key] = value
  }

  Tag { name, attributes }
}

fn Tag.get(self, name: Str) -> Text { @attributes.get(name) else "" }

fn Tag.number(self, name: Str) -> Int {
  (@attributes.get(name) else "0").to_int() else panic("it isn't a number")
}

// A capital is about 3/4 of the font size each way, apart from the widest. These widths are a
// little over what Chromium measures for ordinary sentences.
fn Tag.text_area(self, text: Str) -> Area {
  (x, y, size) = (@number("x"), @number("y"), @number("font-size"))
  small = if @get("font-weight") == "bold" { 50 } else { 45 }
  hundredths = text.char_list().sum(each => match each {
    'M' => 84
    'W' => 95
    'Æ' => 100
    else => if unicode.is_upper(each) { 75 } else { small }
  })

  width = size * hundredths / 100
  (left, right) = match @get("text-anchor") {
    "middle" => (x - width / 2, x + width / 2)
    "end" => (x - width, x)
    else => (x, x + width)
  }

  Area { left, top: y - size * 3 / 4, right, bottom: y }
}

// A line's area is just thick enough not to be empty.
fn Tag.area(self, kind: Kind, text: Str) -> Area {
  match kind {
    :text => @text_area(text)
    :rect => {
      (left, top) = (@number("x"), @number("y"))
      Area { left, top, right: left + @number("width"), bottom: top + @number("height") }
    }
    :circle => {
      (x, y, radius) = (@number("cx"), @number("cy"), @number("r"))
      Area { left: x - radius, top: y - radius, right: x + radius, bottom: y + radius }
    }
    :line => Area {
      left: @number("x1") - Int(@get("x1") == @get("x2")),
      top: @number("y1") - Int(@get("y1") == @get("y2")),
      right: @number("x2") + Int(@get("x1") == @get("x2")),
      bottom: @number("y2") + Int(@get("y1") == @get("y2")),
    }
  }
}

// Takes the tags from a shape's own on, each with the text that follows it.
fn read_shape(kind: Kind, tags: [(Tag, Text)], x: Int, y: Int) -> Shape {
  var text = "", parts = List<(Text, Text)>()
  if kind == :text {
    end = tags.find_where(((tag, _)) => tag.name == "/text") else panic("a text isn't closed")
    for (tag, after) in tags[..end] {
      text.add(after)
      if tag.name == "tspan" { parts.push((tag.get("fill"), after)) }
    }
  }

  tag = tags[0].0
  own = tag.area(kind, text)
  area = Area { left: own.left + x, top: own.top + y, right: own.right + x, bottom: own.bottom + y }
  Shape { kind, area, fill: tag.get("fill"), stroke: tag.get("stroke"), text, parts }
}

fn Tag.offset(self) -> (Int, Int) {
  transform = @get("transform")
  numbers = transform.trim_prefix("translate(").trim_suffix(")").words().map(word => word.to_int())
  [some(x), some(y)] = numbers else panic("a group isn't just translated")
  (x, y)
}

fn unescaped(text: Str) -> Text {
  bare =
    text.replace("&#39;", "'").replace("&quot;", "\"").replace("&lt;", "<").replace("&gt;", ">")
  expect bare.count("&") == bare.count("&amp;") and not text.has('>')
  bare.replace("&amp;", "&")
}

pub fn read_drawing(svg: Str) -> Drawing {
  tags = svg.split('<').list()[1..].map(piece => {
    (source, some(after)) = piece.cut('>') else panic("a tag isn't closed")
    (parse_tag(source), unescaped(after))
  })

  root = tags[0].0
  expect (root.get("width"), root.get("height")) == ("210mm", "297mm")
  expect root.get("viewBox") == "0 0 2100 2970" and tags.last()?.0.name == "/svg"

  var drawing = Drawing { name: "", frame: [], slots: [] }, offset: (Int, Int)? = none
  for at, (tag, after) in tags {
    match tag.name {
      "title" => drawing.name = after
      "svg" | "/svg" | "/title" | "style" | "/style" | "tspan" | "/tspan" | "/text" => {}
      "g" if offset is none => {
        offset = tag.offset()
        drawing.slots.push([])
      }
      "/g" => offset = none
      else => {
        kind = Kind.from_name(tag.name) else panic("there's an unknown tag")
        if offset is some((x, y)) {
          drawing.slots[drawing.slots.size - 1].push(read_shape(kind, tags[at..], x, y))
        } else {
          drawing.frame.push(read_shape(kind, tags[at..], 0, 0))
        }
      }
    }
  }

  expect offset is none and drawing.frame.remove(0).fill == "white"
  drawing
}

// Each band of shapes is on the paper, and wholly below the one before it.
pub fn expect_stacked(bands: [List<Shape>]) {
  var bottom = 0
  for band in bands {
    expect band.filter(shape => not printable.encloses(shape.area)).is_empty()
    expect band.filter(shape => shape.area.top <= bottom).is_empty()
    bottom = band.map(shape => shape.area.bottom).max() else panic("nothing was drawn")
  }
}
