// Help for a player who's stuck. Hints are made from finished puzzles, so they can't change them.
import ./blanks { Pattern, is_half_blank, is_true_of }
import ./puzzle_sets { PuzzleSet }
import ./word_list { Word }

pub type HintKind = lengths | starts

// There's a pattern for each of a row's words, in the key's order.
pub type Hint = | blanks(List<Pattern>)

pub fn Hint.text(self) -> Text {
  match self {
    :blanks(patterns) => patterns.map(pattern => blanks.text(pattern)).join(" + ")
  }
}

pub spec fn is_true(hint: Hint, answer: [Word]) -> Bool {
  match hint {
    :blanks(patterns) => patterns.size == answer.size
      and every at, word in answer { is_true_of(patterns[at], word) }
  }
}

pub spec fn keeps_secret(hint: Hint, answer: [Word]) -> Bool {
  match hint {
    :blanks(patterns) => patterns.size == answer.size
      and every at, word in answer { is_half_blank(patterns[at], word) }
  }
}

fn hint_for(answer: [Word], kind: HintKind) -> Hint {
  claim is_true(result, answer) and keeps_secret(result, answer)

  :blanks(answer.map(word => blanks.pattern(word, gives_first: kind != :lengths)))
}

// One hint for each puzzle, in order.
pub fn make(kind: HintKind, set: PuzzleSet) -> List<Hint> {
  claim result.size == set.puzzles.size
  claim every at, puzzle in set.puzzles {
    is_true(result[at], puzzle.words) and keeps_secret(result[at], puzzle.words)
  }

  set.puzzles.map(puzzle => hint_for(puzzle.words, kind))
}
