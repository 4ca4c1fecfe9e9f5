// A set of puzzles as plain text, for the leader to look over.
import ./puzzle_sets { PuzzleSet }

pub fn text(set: PuzzleSet) -> Text {
  var rows = "", answers = ""
  for index, puzzle in set.puzzles {
    row = puzzle.row().map(letter => "{letter}").join(" ")
    rows.add("{index + 1}. {puzzle.theme}\n   {row}\n")
    answers.add("{index + 1}. {puzzle.answer()} (hiding score {puzzle.score()})\n")
  }

  "{set.grade.title()} ({set.label()})\n\n{rows}\nAnswers\n{answers}"
}
