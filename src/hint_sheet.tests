import ./drawings { Area, Drawing, Shape, printable, read_drawing }
import ./helpers { set_of, set_with }
import ./hints { HintKind }
import ./typed_lists { Entry }

const themes: Str = embed "../examples/themes.txt"

fn drawn(set: PuzzleSet, kind: HintKind) -> Drawing {
  read_drawing(svg(set, hints.make(kind, set)))
}

fn is_box(shape: Shape) -> Bool { shape.kind == :rect and shape.fill == "white" }
fn is_tile(shape: Shape) -> Bool { shape.kind == :rect and not is_box(shape) }

fn below_tiles(shapes: [Shape]) -> List<Shape> {
  tile = shapes.first_where(is_tile) else panic("there are no tiles")
  shapes.filter(shape => shape.area.top > tile.area.bottom)
}

// Reads a line of boxes from left to right, as a player would. An empty one is "_", and a gap of
// half a box is a space.
fn read_boxes(slot: [Shape]) -> Text {
  shapes = below_tiles(slot)
  (squares, signs) = (shapes.filter(is_box), shapes.filter(shape => shape.kind == :text))
  expect squares.size + signs.size == shapes.size
  loose = signs.filter(sign => not squares.any(box => box.area.encloses(sign.area)))
  var seen = "", end = squares[0].area.left
  for shape in (squares + loose).sorted_by(shape => shape.area.left) {
    if 2 * (shape.area.left - end) >= squares[0].area.width() { seen.add(" ") }
    seen.add(signs.first_where(sign => shape.area.encloses(sign.area))?.text else "_")
    end = shape.area.right
  }

  seen
}

fn texts(shapes: [Shape]) -> List<Text> {
  shapes.filter(shape => shape.kind == :text).map(shape => shape.text)
}

test "there's a box for each letter, with spaces, marks and a plus sign between them" {
  set = set_of("Christmas: mince pie, holly\nMusic: ’cello, hi-fi", :medium)
  kind = each(HintKind.lengths, :starts)
  expect drawn(set, kind).slots.map(slot => read_boxes(slot))
    == hints.make(kind, set).map(hint => hint.text())
  expect set.puzzles.size == 2
}

type Entries = List<Entry> where 3 <= it.size <= 6

test "the boxes show the printed hint, however the entries were typed" (
  entries: Entries,
  grade: Grade,
) {
  set = set_of("Things: {entries.map(entry => entry.typed()).join(", ")}", grade)
  drawing = drawn(set, :starts)
  expect drawing.slots.map(slot => read_boxes(slot))
    == hints.make(:starts, set).map(hint => hint.text())
  expect_tidy(drawing)
}

test "it has the plain sheet's title, headings, rows and foot, with no writing lines" {
  set = set_of(themes, each(Grade.all))
  (plain, hinted) = (read_drawing(sheet.svg(set)), drawn(set, each(HintKind.all)))
  expect hinted.frame[0] == plain.frame[0] and hinted.frame.last() == plain.frame.last()
  expect hinted.slots.size == 8
  for index, shapes in hinted.slots {
    row = shapes[..shapes.size - below_tiles(shapes).size]
    expect not shapes.any(shape => shape.kind == :line)
    expect row.map(shape => (shape.text, shape.fill, shape.stroke, shape.area.center_x()))[1..]
      == plain.slots[index]
        .filter(shape => shape.kind != :line)
        .map(shape => (shape.text, shape.fill, shape.stroke, shape.area.center_x()))[1..]
    expect row[0].text == plain.slots[index][0].text
  }
}

test "on an ordinary row, a box is 7 mm each way or more, and doesn't look like a tile" {
  for shapes in drawn(set_of(themes, each(Grade.medium, :hard)), :lengths).slots {
    tile = shapes.first_where(is_tile) else panic("there are no tiles")
    expect shapes.count(is_box) == shapes.count(is_tile)
    for box in shapes.filter(is_box) {
      expect box.area.width() >= 70 and box.area.height() >= 70 and box.stroke != tile.stroke
    }
  }
}

test "the instructions explain the hint that's on the page" {
  (grade, count) = each((Grade.easy, "Two"), (Grade.expert, "Three"))
  kind = each(HintKind.all)
  advice = texts(drawn(set_of(themes, grade), kind).frame).join(" ")
  expect advice.contains("{count} answers are mingled") and advice.contains("in each box")
  expect advice.contains("first letter") == (kind == :starts)
}

// Only a letter may be on top of another shape, and then it's inside its own tile or box.
fn expect_apart(shapes: [Shape]) {
  for later, upper in shapes {
    for lower in shapes[..later] {
      if not upper.area.overlaps(lower.area) { continue }
      expect upper.kind == :text and lower.kind == :rect and lower.area.encloses(upper.area)
    }
  }
}

fn expect_tidy(drawing: Drawing) {
  rule = drawing.frame[drawing.frame.size - 2]
  label = drawing.frame[drawing.frame.size - 1]
  bands = [copy drawing.frame[..drawing.frame.size - 2], [rule]] + drawing.slots + [[label]]
  var bottom = 0
  for band in bands {
    expect band
      .filter(shape => not printable.encloses(shape.area) or shape.area.top <= bottom)
      .is_empty()
    bottom = band.map(shape => shape.area.bottom).max() else panic("nothing was drawn")
    expect_apart(band)
  }
}

test "nothing overlaps or leaves the page, for every number of rows and tiles" {
  set_time_limit(120s)
  (grade, kind) = (each(Grade.easy, :hard), each(HintKind.all))
  for tile_count in 2 * grade.word_count..=30 {
    full = set_with(grade, 8, tile_count)

    // Up to five rows have the same room each.
    for count in 5..=8 {
      expect_tidy(drawn(PuzzleSet { ..full, puzzles: full.puzzles[..count] }, kind))
    }
  }
}

test "a heading of wide letters fits, and so do 30 letters with marks between them all" {
  between = each("", " ", ". ", " \u{2013} ", "’’’’")
  words = ["WABCDEFGHI", "MJKLNOPQRS", "ÆTUVXYZÄÖÜ"].map(
    word => word.char_list().map(letter => "{letter}").join(between)
  )
  one = set_of("{"MW".repeat(40)}: {words.join(",")}", :hard)
  set = PuzzleSet { ..one, seed: 4_294_967_295, puzzles: List.filled(8, one.puzzles[0]) }
  expect_tidy(drawn(set, each(HintKind.all)))
}
