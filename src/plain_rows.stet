// A puzzle as the player sees it, on either sheet: a caption, and a row of plain tiles.
import markup
import ./page { Paint }
import ./puzzle_sets { PuzzleSet }
import ./word_list { Letters }

pub const tile_height = 116
const tile_paint = Paint { fill: "#fff8e7", edge: "#8a7a58" }

// All that a sheet may show of a puzzle.
pub data Question { theme: Text, row: Letters }

pub fn questions_of(set: PuzzleSet) -> List<Question> {
  set.puzzles.map(puzzle => Question { theme: puzzle.theme, row: puzzle.row() })
}

pub fn captioned_row(caption: Str, caption_size: Int, row: [Char], row_height: Int) -> Html {
  width = page.column_width(row.size)
  var drawn = List<Html>()
  for column, letter in row {
    drawn.push(page.tile(letter, column, page.caption_height, width, row_height, tile_paint))
  }

  """
    <text y="40" font-size="{caption_size}" font-weight="bold"
      fill="{page.ink}">{caption}</text>
    {drawn}
    """
}
