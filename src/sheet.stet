// The page that's handed out: a row of tiles for each puzzle, and lines to write its words on.
import markup
import ./grades { Grade }
import ./lettering
import ./page
import ./paper
import ./plain_rows { Question, captioned_row, questions_of, tile_height }
import ./puzzle_sets { PuzzleSet }
import ./tiles { row_of }

fn writing_lines(count: Size, y: Int) -> List<Html> {
  gap = 70
  step = (paper.line_width + gap) / count
  var lines = List<Html>()
  for index in 0..count {
    lines.push("""
      <line x1="{index * step}" x2="{(index + 1) * step - gap}" y1="{y}" y2="{y}"
        stroke="{page.soft_ink}" stroke-width="3" stroke-dasharray="3 9"/>

      """)
  }

  lines
}

fn slot(caption: Str, row: [Char], word_count: Size, height: Int) -> Html {
  row_bottom = page.caption_height + tile_height
  lines = writing_lines(word_count, row_bottom + min(135, height - row_bottom - 25))
  caption_size = lettering.caption_size(lettering.usual_width(caption))
  "{captioned_row(caption, caption_size, row, tile_height)}{lines}"
}

fn draw(grade: Grade, title: Str, label: Str, questions: [Question]) -> Text {
  height = page.slot_height(:short, questions.size)
  var slots = List<Html>()
  for index, question in questions {
    slots.push(slot("{index + 1}. {question.theme}", question.row, grade.word_count, height))
  }

  advice = "{grade.count_in_words()} words are mingled in each row. "
    + "Read each from left to right, and use every letter once."
  page.svg(:short, title, page.advice_line(0, advice), label, slots)
}

pub fn svg(set: PuzzleSet) -> Text {
  claim before page.svg(_, title, _, _, _) { title == set.title() }

  draw(set.grade, set.title(), set.label(), questions_of(set))
}

// Sets with the same title, headings and rows get the very same sheet, whatever their words and
// tracks are.
pub proof fn shows_no_answer(one: PuzzleSet, other: PuzzleSet) {
  require one.grade == other.grade, one.seed == other.seed, one.title() == other.title()
  require one.puzzles.size == other.puzzles.size
  require every at, puzzle in one.puzzles {
    puzzle.theme == other.puzzles[at].theme
      and row_of(puzzle.tiles) == row_of(other.puzzles[at].tiles)
  }

  claim svg(one) == svg(other)
}
