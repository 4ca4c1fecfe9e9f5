import ./drawings { Shape, read_drawing }
import ./grades { Grade }
import ./helpers { drawn_letters, set_of, themes }

test "each word is on its own level, in its own color, straight above its tiles" {
  set = set_of(themes, each(Grade.all))
  slots = drawn_letters(svg(set))
  expect slots.size == 8
  for index, drawn in slots {
    puzzle = set.puzzles[index]
    heights = Set.of(drawn.map(each => each.y)).keys().sorted()
    var tracks = heights.map(y => drawn.filter(each => each.y == y))
    row = tracks.pop() else panic("nothing was drawn")

    expect row.map(each => each.letter) == puzzle.row()
    expect tracks.map(track => track.map(each => each.letter))
      == puzzle.words.map(word => word.letters)
    expect tracks.all(track => track.all(each => each.color == track[0].color))
    expect Set.of(tracks.map(track => track[0].color)).size == tracks.size

    lifted = drawn.filter(each => each.y != row[0].y)
    expect lifted.map(each => (each.x, each.letter)) == row.map(each => (each.x, each.letter))
  }
}

fn only(shapes: [Shape], f: fn(Shape) -> Bool) -> Shape {
  [shape] = shapes.filter(f) else panic("there should be just one such shape")
  shape
}

fn is_rail(shape: Shape) -> Bool {
  shape.kind == :line and shape.area.bottom - shape.area.top == 2
}

// Follows one tile up its stem to a bead, as a reader would, and expects that to be on the rail.
fn expect_lifted(shapes: [Shape], tile: Shape, letter: Char, rail: Shape) {
  above =
    shapes.filter(shape => not is_rail(shape) and shape.area.center_x() == tile.area.center_x())
  bead = only(above, shape => shape.kind == :circle)
  stem = only(above, shape => shape.kind == :line)
  face = only(above, shape => shape.kind == :text and bead.area.encloses(shape.area))

  expect face.text == "{letter}" and bead.area.center_y() == rail.area.center_y()
  expect rail.area.left < bead.area.center_x() < rail.area.right
  expect stem.area.top == bead.area.center_y() and stem.area.bottom == tile.area.top
  expect [tile.stroke, stem.stroke, bead.stroke, face.fill].all(color => color == rail.stroke)
  expect tile.fill == bead.fill and bead.fill != face.fill
}

test "a tile, its stem, its bead and its word in the caption have their own track's color" {
  set = set_of(themes, each(Grade.all))
  slots = read_drawing(svg(set)).slots
  expect slots.size == 8
  for index, shapes in slots {
    puzzle = set.puzzles[index]
    spellings = puzzle.words.map(word => word.spelling)
    rails = shapes.filter(is_rail).sorted_by(rail => rail.area.top)
    tiles = shapes.filter(shape => shape.kind == :rect).sorted_by(tile => tile.area.left)
    expect rails.size == spellings.size and tiles.size == puzzle.tiles.size

    // No two tracks look alike.
    expect Set.of(rails.map(rail => rail.stroke)).size == rails.size
    expect Set.of(tiles.map(tile => tile.fill)).size == rails.size

    caption = shapes[0]
    expect caption.text == "{index + 1}. {puzzle.theme}: {spellings.join(" + ")}"
    expect caption.parts == List.filled_by(rails.size, at => (rails[at].stroke, spellings[at]))
    for column, tile in puzzle.tiles {
      expect_lifted(shapes[1..], tiles[column], tile.letter, rails[tile.track])
    }
  }
}

test "the caption spells the words as the list does" {
  picture = svg(set_of("Hot & cold: ice cream, custard", :easy))
  expect picture.contains("1. Hot &amp; cold:") and picture.contains(">ICE CREAM</tspan>")
}
