import ./helpers { SmallWord, spelled, words_in }

fn score_of(row: Str, words: Str) -> Score { score(row.char_list(), words_in(words)) }

test "words laid end to end score nothing" (first: SmallWord, second: SmallWord) {
  expect score(spelled(first) + spelled(second), [spelled(first), spelled(second)]) == 0
}

test "taking strict turns hides less than an uneven weave" {
  expect score_of("TMIOGUESRE", "TIGER MOUSE") == 62  // It shows all 6 beats, of 16 telltales.
  expect score_of("TMIGOEUSRE", "TIGER MOUSE") == 87  // It shows IG and US.
}

test "showing a word's first pair costs twice what a later one does" {
  expect score_of("C.AT", "CAT") == 75
  expect score_of("CA.T", "CAT") == 50
}

test "every third letter is a telltale, but every fourth isn't" {
  expect score_of("C..A..T", "CAT") == 75
  expect score_of("C...A...T", "CAT") == 100
}
