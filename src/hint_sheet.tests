import ./drawings { Shape, expect_stacked, printable, read_drawing }
import ./helpers { set_of, set_with, themes }
import ./hints { HintKind }
import ./sheet
import ./typed_lists { Entry }
import ./word_list

data HintPage { frame: List<Shape>, example: List<Shape>, slots: List<List<Shape>> }

fn read_page(picture: Str) -> HintPage {
  drawing = read_drawing(picture)
  HintPage { frame: drawing.frame, example: drawing.slots[0], slots: drawing.slots[1..] }
}

// The hints come from a list of just the set's own words, and any `spare` ones.
fn hints_for(set: PuzzleSet, kind: HintKind, spare: Str = "") -> List<Hint> {
  lines = set.puzzles.map(puzzle => "{puzzle.theme}: {puzzle.answer().replace("+", ",")}, {spare}")
  hints.make(kind, set, word_list.parse(lines.join("\n")))
}

fn drawn(set: PuzzleSet, kind: HintKind, spare: Str = "") -> HintPage {
  read_page(svg(set, hints_for(set, kind, spare)))
}

fn is_box(shape: Shape) -> Bool { shape.kind == :rect and shape.fill == "white" }
fn is_tile(shape: Shape) -> Bool { shape.kind == :rect and not is_box(shape) }

fn below_tiles(shapes: [Shape]) -> List<Shape> {
  tile = shapes.first_where(is_tile) else panic("there are no tiles")
  shapes.filter(shape => shape.area.top > tile.area.bottom)
}

// Reads a line of boxes from left to right, as a player would. An empty one is "_", and a gap of
// half a box is a space.
fn read_boxes(slot: [Shape]) -> Text {
  shapes = below_tiles(slot)
  (squares, signs) = (shapes.filter(is_box), shapes.filter(shape => shape.kind == :text))
  expect squares.size + signs.size == shapes.size
  loose = signs.filter(sign => not squares.any(box => box.area.encloses(sign.area)))
  var seen = "", end = squares[0].area.left
  for shape in (squares + loose).sorted_by(shape => shape.area.left) {
    if 2 * (shape.area.left - end) >= squares[0].area.width() { seen.add(" ") }
    seen.add(signs.first_where(sign => shape.area.encloses(sign.area))?.text else "_")
    end = shape.area.right
  }

  seen
}

fn texts(shapes: [Shape]) -> List<Text> {
  shapes.filter(shape => shape.kind == :text).map(shape => shape.text)
}

test "there's a box for each letter, with spaces, marks and a plus sign between them" {
  set = set_of("Christmas: mince pie, holly\nMusic: ’cello, hi-fi", :medium)
  kind = each(HintKind.lengths, :starts)
  expect drawn(set, kind).slots.map(slot => read_boxes(slot))
    == hints_for(set, kind).map(hint => hint.text())
  expect set.puzzles.size == 2
}

type Entries = List<Entry> where 3 <= it.size <= 6

test "the boxes show the printed hint, however the entries were typed" (
  entries: Entries,
  grade: Grade,
) {
  set = set_of("Things: {entries.map(entry => entry.typed()).join(", ")}", grade)
  drawing = drawn(set, :starts)
  expect drawing.slots.map(slot => read_boxes(slot))
    == hints_for(set, :starts).map(hint => hint.text())
  expect_tidy(drawing)
}

test "it has the plain sheet's title, headings, rows and foot, with no writing lines" {
  set = set_of(themes, each(Grade.all))
  (plain, hinted) = (read_drawing(sheet.svg(set)), drawn(set, each(HintKind.all)))
  expect hinted.frame[0] == plain.frame[0] and hinted.frame.last() == plain.frame.last()
  expect hinted.slots.size == 8
  for index, shapes in hinted.slots {
    row = shapes[..shapes.size - below_tiles(shapes).size]
    expect not shapes.any(shape => shape.kind == :line)
    expect row.map(shape => (shape.text, shape.fill, shape.stroke, shape.area.center_x()))[1..]
      == plain.slots[index]
        .filter(shape => shape.kind != :line)
        .map(shape => (shape.text, shape.fill, shape.stroke, shape.area.center_x()))[1..]
    expect row[0].text == plain.slots[index][0].text
  }
}

test "on an ordinary row, a box is 7 mm each way or more, and doesn't look like a tile" {
  for shapes in drawn(set_of(themes, each(Grade.medium, :hard)), :lengths).slots {
    tile = shapes.first_where(is_tile) else panic("there are no tiles")
    expect shapes.count(is_box) == shapes.count(is_tile)
    for box in shapes.filter(is_box) {
      expect box.area.width() >= 70 and box.area.height() >= 70 and box.stroke != tile.stroke
    }
  }
}

test "the instructions explain the hint that's on the page" {
  (grade, count) = each((Grade.easy, "Two"), (Grade.expert, "Three"))
  kind = each(HintKind.all)
  advice = texts(drawn(set_of(themes, grade), kind).frame).join(" ")
  expect advice.contains("{count} answers are mingled")
  expect advice.contains("in each box") == (kind != :choices)
  expect advice.contains("Circle") == (kind == :choices)
  expect advice.contains("first letter") == (kind == :starts)
}

test "a row with no decoy has boxes among the other rows' choices, and both are explained" {
  text = "Drinks: whisky, stout\nPets: rabbit, hamster, budgie"
  set = set_of(text, :medium)
  drawing = read_page(svg(set, hints.make(:choices, set, word_list.parse(text))))
  expect read_boxes(drawing.slots[0]) == "S____ + W_____"
  expect texts(below_tiles(drawing.slots[1])) == ["BUDGIE", "HAMSTER", "RABBIT"]
  expect ["Circle", "boxes", "first letter"].all(
    word => texts(drawing.frame).join(" ").contains(word)
  )
  expect_tidy(drawing)
}

test "the choices are in their printed order, all alike, readable and far enough apart to circle" {
  set = set_of(themes, each(Grade.all))
  row_hints = hints.make(:choices, set, word_list.parse(themes))
  for index, slot in read_page(svg(set, row_hints)).slots {
    shapes = below_tiles(slot).sorted_by(shape => (shape.area.top, shape.area.left))
    expect shapes.map(shape => shape.text).join(", ") == row_hints[index].text()
    expect Set.of(shapes.map(shape => (shape.fill, shape.area.height()))).size == 1
    expect shapes[0].area.height() >= 25
    for at in 1..shapes.size {
      (earlier, later) = (shapes[at - 1].area, shapes[at].area)
      expect later.left >= earlier.right + 30 or later.top >= earlier.bottom + 20
    }
  }
}

test "the example lifts SUN and HAT from their row, and is the same on every page" {
  example = drawn(set_of("Pets: cat, dog", :easy), :lengths).example
  expect drawn(set_of(themes, each(Grade.all)), each(HintKind.all)).example == example
  expect example[0].text == "Example: SUN + HAT"

  letters = example[1..]
    .filter(shape => shape.kind == :text)
    .sorted_by(shape => (shape.area.bottom, shape.area.left))
  expect texts(letters).join("") == "SUN" + "HAT" + "SHUANT"
  for at, lifted in letters[..6] {
    expect lifted.fill == example[0].parts[at / 3].0
      and lifted.area.bottom == letters[at / 3 * 3].area.bottom
    expect letters[6..].any(
      tile => tile.text == lifted.text and tile.area.center_x() == lifted.area.center_x()
    )
  }
}

// Only a letter may be on top of another shape, and then it's inside its own tile or box.
fn expect_apart(shapes: [Shape]) {
  for later, upper in shapes {
    for lower in shapes[..later] {
      if not upper.area.overlaps(lower.area) { continue }
      expect upper.kind == :text and lower.kind == :rect and lower.area.encloses(upper.area)
    }
  }
}

fn expect_tidy(drawing: HintPage) {
  rule = drawing.frame[drawing.frame.size - 2]
  label = drawing.frame[drawing.frame.size - 1]
  bands = [copy drawing.frame[..drawing.frame.size - 2], [rule]] + drawing.slots + [[label]]
  for shape in drawing.example {
    expect printable.encloses(shape.area) and shape.area.bottom < rule.area.top
    expect not drawing.frame.any(other => other.area.overlaps(shape.area))
  }

  expect_stacked(bands)
  for band in bands { expect_apart(band) }
}

const long_decoys = "{"W".repeat(30)}, {"M ".repeat(30)}, {"Æ".repeat(30)}"

test "nothing overlaps or leaves the page, for every number of rows and tiles" {
  set_time_limit(120s)
  (grade, kind) = (each(Grade.easy, :hard), each(HintKind.all))
  for tile_count in 2 * grade.word_count..=30 {
    full = set_with(grade, 8, tile_count)

    // Up to five rows have the same room each.
    for count in 5..=8 {
      expect_tidy(drawn(PuzzleSet { ..full, puzzles: full.puzzles[..count] }, kind, long_decoys))
    }
  }
}

test "a heading of wide letters fits, and so do 30 letters with marks between them all" {
  between = each("", " ", ". ", " \u{2013} ", "’’’’")
  words = ["WABCDEFGHI", "MJKLNOPQRS", "ÆTUVXYZÄÖÜ"].map(
    word => word.char_list().map(letter => "{letter}").join(between)
  )
  one = set_of("{"MW".repeat(40)}: {words.join(",")}", :hard)
  set = PuzzleSet { ..one, seed: 4_294_967_295, puzzles: List.filled(8, one.puzzles[0]) }
  expect_tidy(drawn(set, each(HintKind.all), each("", long_decoys)))
}
