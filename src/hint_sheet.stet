// The sheet's puzzles again, with a hint below each row in place of its writing lines.
import markup
import ./boxes
import ./choice_lines
import ./grades { Grade }
import ./hints { Hint }
import ./lettering
import ./lifted_rows { Grid }
import ./page
import ./plain_rows { Question, captioned_row, questions_of }
import ./puzzle_sets { PuzzleSet }
import ./tiles { Tile, row_of }

const example_row = [
  Tile { letter: 'S', track: 0 },
  Tile { letter: 'H', track: 1 },
  Tile { letter: 'U', track: 0 },
  Tile { letter: 'A', track: 1 },
  Tile { letter: 'N', track: 0 },
  Tile { letter: 'T', track: 1 },
]

// A small piece of a key, to the right of the instructions.
fn worked_example() -> Html {
  caption = lifted_rows.caption("Example:", ["SUN", "HAT"], 36)
  row = lifted_rows.lifted_row(Grid { column_width: 70, level_height: 60 }, example_row, 2)
  "\n<g transform=\"translate(1540 260)\">\n{caption}{row}</g>"
}

fn gives_letters(hint: Hint) -> Bool {
  hint is :blanks(patterns) and patterns.any(pattern => pattern.any(cell => cell is :given(_)))
}

// These count answers and not words, since MINCE PIE and HOLLY look like three words.
fn instructions(grade: Grade, row_hints: [Hint]) -> List<Text> {
  var lines: List<Text> = [
    "{grade.count_in_words()} answers are mingled in each row. An answer may be a phrase.",
    "Read each from left to right, and use every letter once.",
  ]

  if row_hints.any(hint => hint is :choices(_)) {
    lines.push("The answers are among the choices below the row. Circle them.")
    if row_hints.any(gives_letters) {
      lines.push("If a row has boxes, fill them in. Each answer's first letter is given.")
    }
  } else {
    lines.push("Write a letter in each box. A gap is a space, and + begins a new answer.")
    if row_hints.any(gives_letters) { lines.push("Each answer's first letter is given.") }
  }

  lines
}

fn slot(caption: Str, row: [Char], hint: Hint, height: Int) -> Html {
  // On a full page, the tiles give up a little of their height to the hint.
  tile_height = min(plain_rows.tile_height, height * 34 / 100)
  top = page.caption_height + tile_height + height * 5 / 100
  room = height * 93 / 100 - top
  shapes = match hint {
    :blanks(patterns) => boxes.draw(patterns, top, room)
    :choices(words) => choice_lines.draw(words.map(word => word.spelling), top, room)
  }

  caption_size = lettering.caption_size(lettering.greatest_width(caption))
  "{captioned_row(caption, caption_size, row, tile_height)}{shapes}"
}

fn draw(grade: Grade, title: Str, label: Str, questions: [Question], row_hints: [Hint]) -> Text {
  height = page.slot_height(:tall, questions.size)
  var slots = List<Html>(), advice = List<Html>()
  for index, question in questions {
    slots.push(slot("{index + 1}. {question.theme}", question.row, row_hints[index], height))
  }

  for index, line in instructions(grade, row_hints) { advice.push(page.advice_line(index, line)) }
  page.svg(:tall, title, "{advice}{worked_example()}", label, slots)
}

pub fn svg(set: PuzzleSet, row_hints: [Hint]) -> Text {
  require row_hints.size == set.puzzles.size
  claim before page.svg(_, title, _, _, _) { title == set.title() }

  draw(set.grade, set.title(), set.label(), questions_of(set), row_hints)
}

// Sets with the same title, headings, rows and hints get the very same page, whatever their words
// and tracks are.
pub proof fn shows_only_hints(one: PuzzleSet, other: PuzzleSet, row_hints: [Hint]) {
  require one.grade == other.grade, one.seed == other.seed, one.title() == other.title()
  require one.puzzles.size == other.puzzles.size, row_hints.size == one.puzzles.size
  require every at, puzzle in one.puzzles {
    puzzle.theme == other.puzzles[at].theme
      and row_of(puzzle.tiles) == row_of(other.puzzles[at].tiles)
  }

  claim svg(one, row_hints) == svg(other, row_hints)
}
