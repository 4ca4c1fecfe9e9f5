// The page that's handed out: a row of tiles for each puzzle, and lines to write its words on.
import markup
import ./grades { Grade }
import ./lettering
import ./page { Paint }
import ./paper
import ./puzzle_sets { PuzzleSet }
import ./tiles { row_of }
import ./word_list { Letters }

pub const tile_height = 116
const tile_paint = Paint { fill: "#fff8e7", edge: "#8a7a58" }

// All that the sheet may show of a puzzle.
pub data Question { theme: Text, row: Letters }

pub fn questions_of(set: PuzzleSet) -> List<Question> {
  set.puzzles.map(puzzle => Question { theme: puzzle.theme, row: puzzle.row() })
}

fn writing_lines(count: Size, y: Int) -> List<Html> {
  gap = 70
  step = (paper.line_width + gap) / count
  var lines = List<Html>()
  for index in 0..count {
    lines.push("""
      <line x1="{index * step}" x2="{(index + 1) * step - gap}" y1="{y}" y2="{y}"
        stroke="{page.soft_ink}" stroke-width="3" stroke-dasharray="3 9"/>

      """)
  }

  lines
}

// A caption, and a row of plain tiles below it.
pub fn captioned_row(caption: Str, caption_size: Int, row: [Char], row_height: Int) -> Html {
  width = page.column_width(row.size)
  var drawn = List<Html>()
  for column, letter in row {
    drawn.push(page.tile(letter, column, page.caption_height, width, row_height, tile_paint))
  }

  """
    <text y="40" font-size="{caption_size}" font-weight="bold"
      fill="{page.ink}">{caption}</text>
    {drawn}
    """
}

fn slot(caption: Str, row: [Char], word_count: Size, height: Int) -> Html {
  row_bottom = page.caption_height + tile_height
  lines = writing_lines(word_count, row_bottom + min(135, height - row_bottom - 25))
  caption_size = lettering.caption_size(lettering.usual_width(caption))
  "{captioned_row(caption, caption_size, row, tile_height)}{lines}"
}

fn draw(grade: Grade, title: Str, label: Str, questions: [Question]) -> Text {
  height = page.slot_height(:short, questions.size)
  var slots = List<Html>()
  for index, question in questions {
    slots.push(slot("{index + 1}. {question.theme}", question.row, grade.word_count, height))
  }

  advice = "{grade.count_in_words()} words are mingled in each row. "
    + "Read each from left to right, and use every letter once."
  page.svg(:short, title, page.advice_line(0, advice), label, slots)
}

pub fn svg(set: PuzzleSet) -> Text {
  claim before page.svg(_, title, _, _, _) { title == set.title() }

  draw(set.grade, set.title(), set.label(), questions_of(set))
}

// Sets with the same title, headings and rows get the very same sheet, whatever their words and
// tracks are.
pub proof fn shows_no_answer(one: PuzzleSet, other: PuzzleSet) {
  require one.grade == other.grade, one.seed == other.seed, one.title() == other.title()
  require one.puzzles.size == other.puzzles.size
  require every at, puzzle in one.puzzles {
    puzzle.theme == other.puzzles[at].theme
      and row_of(puzzle.tiles) == row_of(other.puzzles[at].tiles)
  }

  claim svg(one) == svg(other)
}
