// The page that's handed out: a row of tiles for each puzzle, and lines to write its words on.
import markup
import ./page { Paint }
import ./puzzle_sets { PuzzleSet }

const tile_height = 116
const tile_paint = Paint { fill: "#fff8e7", edge: "#8a7a58" }

fn writing_lines(count: Size, y: Int) -> List<Html> {
  gap = 70
  step = (page.line_width + gap) / count
  var lines = List<Html>()
  for index in 0..count {
    lines.push("""
      <line x1="{index * step}" x2="{(index + 1) * step - gap}" y1="{y}" y2="{y}"
        stroke="{page.soft_ink}" stroke-width="3" stroke-dasharray="3 9"/>

      """)
  }

  lines
}

// This isn't given the words or the tracks, so the picture can't give them away.
fn slot(caption: Str, row: [Char], word_count: Size, height: Int) -> Html {
  width = page.column_width(row.size)
  var tiles = List<Html>()
  for column, letter in row {
    tiles.push(page.tile(letter, column, page.caption_height, width, tile_height, tile_paint))
  }

  row_bottom = page.caption_height + tile_height
  lines = writing_lines(word_count, row_bottom + min(135, height - row_bottom - 25))
  """
    <text y="40" font-size="{page.caption_size(caption)}" font-weight="bold"
      fill="{page.ink}">{caption}</text>
    {tiles}{lines}
    """
}

pub fn svg(set: PuzzleSet) -> Text {
  height = page.slot_height(set.puzzles.size)
  var slots = List<Html>()
  for index, puzzle in set.puzzles {
    slots.push(slot("{index + 1}. {puzzle.theme}", puzzle.row(), puzzle.words.size, height))
  }

  advice = "{set.grade.count_in_words()} words are mingled in each row. "
    + "Read each from left to right, and use every letter once."
  page.svg(set.grade.title(), advice, set.label(), slots)
}
