// The page of answers: each row again, with its words lifted onto colored tracks above it.
import markup
import ./lettering
import ./lifted_rows { Grid, caption, lifted_row }
import ./page
import ./puzzle_sets { PuzzleSet }
import ./puzzles { Puzzle }

fn slot(number: Int, puzzle: Puzzle, height: Int) -> Html {
  grid = Grid {
    column_width: page.column_width(puzzle.tiles.size),
    level_height: (height * 92 / 100 - page.caption_height) / (puzzle.words.size + 1),
  }

  heading = "{number}. {puzzle.theme}:"
  size = lettering.caption_size(lettering.usual_width("{heading} {puzzle.answer()}"))
  spellings = puzzle.words.map(word => word.spelling)
  "{caption(heading, spellings, size)}{lifted_row(grid, puzzle.tiles, puzzle.words.size)}"
}

pub fn svg(set: PuzzleSet) -> Text {
  claim before page.svg(_, title, _, _, _) { title == "{set.title()}: Key" }

  height = page.slot_height(:short, set.puzzles.size)
  var slots = List<Html>()
  for index, puzzle in set.puzzles { slots.push(slot(index + 1, puzzle, height)) }

  advice = "Each word is lifted onto its own track. Matching letters can sometimes trade places."
  page.svg(:short, "{set.title()}: Key", page.advice_line(0, advice), set.label(), slots)
}
