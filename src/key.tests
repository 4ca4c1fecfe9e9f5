import ./grades { Grade }
import ./helpers { drawn_letters, set_of }

const themes: Str = embed "../examples/themes.txt"

test "each word is on its own level, in its own color, straight above its tiles" {
  set = set_of(themes, each(Grade.all))
  slots = drawn_letters(svg(set))
  expect slots.size == 8
  for index, drawn in slots {
    puzzle = set.puzzles[index]
    heights = Set.of(drawn.map(each => each.y)).keys().sorted()
    var tracks = heights.map(y => drawn.filter(each => each.y == y))
    row = tracks.pop() else panic("nothing was drawn")

    expect row.map(each => each.letter) == puzzle.row()
    expect tracks.map(track => track.map(each => each.letter))
      == puzzle.words.map(word => word.letters)
    expect tracks.all(track => track.all(each => each.color == track[0].color))
    expect Set.of(tracks.map(track => track[0].color)).size == tracks.size

    lifted = drawn.filter(each => each.y != row[0].y)
    expect lifted.map(each => (each.x, each.letter)) == row.map(each => (each.x, each.letter))
  }
}

test "the caption spells the words as the list does" {
  picture = svg(set_of("Hot & cold: ice cream, custard", :easy))
  expect picture.contains("1. Hot &amp; cold:") and picture.contains(">ICE CREAM</tspan>")
}
