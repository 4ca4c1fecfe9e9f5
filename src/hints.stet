// Help for a player who's stuck. Hints are made from finished puzzles, so they can't change them.
import random
import ./blanks { Pattern, is_half_blank, is_true_of }
import ./choices { can_join }
import ./puzzle_sets { PuzzleSet }
import ./word_list { Word, WordList }

pub type HintKind = lengths | starts | choices

// There's a pattern for each of a row's words, in the key's order.
pub type Hint = blanks(List<Pattern>) | choices(List<Word>)

pub fn Hint.text(self) -> Text {
  match self {
    :blanks(patterns) => patterns.map(pattern => blanks.text(pattern)).join(" + ")
    :choices(words) => words.map(word => word.spelling).join(", ")
  }
}

pub spec fn is_true(hint: Hint, answer: [Word]) -> Bool {
  match hint {
    :blanks(patterns) => patterns.size == answer.size
      and every at, word in answer { is_true_of(patterns[at], word) }
    :choices(words) => every word in answer { words.has(word) }
  }
}

// The player still has to work some of the answer out.
pub spec fn withholds_answer(hint: Hint, answer: [Word]) -> Bool {
  match hint {
    :blanks(patterns) => patterns.size == answer.size
      and every at, word in answer { is_half_blank(patterns[at], word) }
    :choices(words) => any decoy in words { can_join(decoy, answer) }
  }
}

fn hint_for(answer: [Word], kind: HintKind, group: [Word], edit rng: random.Rng) -> Hint {
  claim is_true(result, answer) and withholds_answer(result, answer)
  claim if result is :choices(words) {
    every word in words {
      answer.has(word) or (group.has(word) and can_join(word, answer))
    }
  }

  claim (result is :choices(_))
    == (kind == :choices and not answer.is_empty() and any word in group { can_join(word, answer) })

  // With no decoy the choices would be the answer, so the row gets its starts instead.
  if kind == :choices {
    decoys = choices.decoys(answer, group, edit rng)
    if not decoys.is_empty() {
      return :choices(choices.alphabetical(answer + decoys, group))
    }
  }

  :blanks(answer.map(word => blanks.pattern(word, gives_first: kind != :lengths)))
}

// One hint for each puzzle, in order. The list is the one that the set was made from.
pub fn make(kind: HintKind, set: PuzzleSet, list: WordList) -> List<Hint> {
  claim result.size == set.puzzles.size
  claim every at, puzzle in set.puzzles {
    is_true(result[at], puzzle.words) and withholds_answer(result[at], puzzle.words)
  }

  // The puzzles were drawn from stream 0, so ties among decoys don't echo the choice of words.
  var rng = random.stream(set.seed, 1), made = List<Hint>()
  for puzzle in set.puzzles {
    group = list.groups.first_where(each => each.name == puzzle.theme)
      else panic("the row's group is listed")
    made.push(hint_for(puzzle.words, kind, group.words, edit rng))
  }

  made
}
