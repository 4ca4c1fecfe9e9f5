// A set of puzzles as plain text, for the leader to look over.
import ./hints { Hint }
import ./puzzle_sets { PuzzleSet }

fn hint_section(row_hints: [Hint]) -> Text {
  if row_hints.is_empty() { return "" }
  var lines = ""
  for index, hint in row_hints { lines.add("{index + 1}. {hint.text()}\n") }
  "Hints\n{lines}\n"
}

pub fn text(set: PuzzleSet, row_hints: [Hint] = []) -> Text {
  claim result.starts_with("{set.title()} (")

  var rows = "", answers = ""
  for index, puzzle in set.puzzles {
    row = puzzle.row().map(letter => "{letter}").join(" ")
    rows.add("{index + 1}. {puzzle.theme}\n   {row}\n")
    answers.add("{index + 1}. {puzzle.answer()} (hiding score {puzzle.score()})\n")
  }

  "{set.title()} ({set.label()})\n\n{rows}\n{hint_section(row_hints)}Answers\n{answers}"
}
