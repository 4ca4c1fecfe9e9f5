import ./drawings { Shape, expect_stacked, read_drawing }
import ./grades { Grade }
import ./helpers { set_with }
import ./key
import ./puzzle_sets { PuzzleSet }
import ./sheet

fn expect_tidy_slot(shapes: [Shape], tile_count: Size) {
  expect_stacked([copy shapes[..1], copy shapes[1..]])  // The caption comes first.

  // The tiles are level and apart, and each has a letter that's at least 2.5 mm tall.
  tiles = shapes.filter(shape => shape.kind == :rect).map(shape => shape.area)
  letters = shapes.filter(shape => shape.kind == :text).map(shape => shape.area)
  expect tiles.size == tile_count
  for at, tile in tiles {
    expect at == 0 or (tiles[at - 1].right < tile.left and tiles[at - 1].top == tile.top)
    expect letters.count(letter => tile.encloses(letter) and letter.bottom - letter.top >= 25) == 1
  }
}

fn expect_tidy_page(picture: Str, puzzle_count: Size, tile_count: Size) {
  drawing = read_drawing(picture)
  expect drawing.slots.size == puzzle_count

  // From the top, there's the title, the advice, a rule, each slot and the label.
  [title, advice, rule, label] = drawing.frame else panic("the frame has changed")
  header: List<List<Shape>> = [[title], [advice], [rule]]
  expect_stacked(header + drawing.slots + [[label]])
  for slot in drawing.slots { expect_tidy_slot(slot, tile_count) }
}

fn expect_tidy_pages(set: PuzzleSet) {
  for picture in [sheet.svg(set), key.svg(set)] {
    expect_tidy_page(picture, set.puzzles.size, set.puzzles[0].tiles.size)
  }
}

test "every size of row fits on both pages, however many rows there are" {
  set_time_limit(120s)
  grade = each(Grade.easy, :hard)
  for tile_count in 2 * grade.word_count..=30 {
    full = set_with(grade, 8, tile_count)
    for count in 1..=8 {
      expect_tidy_pages(PuzzleSet { ..full, puzzles: full.puzzles[..count] })
    }
  }
}

test "a long caption and the longest label fit" {
  theme = "THINGS THAT WE USED TO BUY AT THE CORNER SHOP ON THE WAY HOME FROM SCHOOL"
  expect_tidy_pages(PuzzleSet { ..set_with(each(Grade.all), 8, 30, theme), seed: 4_294_967_295 })
}
