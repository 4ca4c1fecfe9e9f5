import ./helpers { every_weave, longest_shared_piece, text_of, words_in }

fn puzzle_of(words: Str, grade: Grade, others: Str = "") -> Puzzle? {
  var rng = random.new(1)
  chosen = words.words().map(word => word_list.parse_word(word))
  make("Things", chosen, grade, words_in("{words} {others}"), edit rng)
}

test "a medium puzzle has the best score of any weave that it may use" {
  words = words_in("TIGER OTTER")
  best = every_weave(words)
    .map(weave => tiles.row(weave))
    .filter(row => words.all(word => longest_shared_piece(row, word) <= 2))
    .map(row => hiding.score(row, words))
    .max()
  expect puzzle_of("TIGER OTTER", :medium)?.score() == best
}

test "each grade comes near its aim" {
  expect puzzle_of("TIGER MOUSE", :easy)?.score() == 50
  expect puzzle_of("TIGER MOUSE", :medium)?.score() == 87
  expect puzzle_of("TIGER MOUSE PANDA", :hard)?.score() == 79
  expect puzzle_of("TIGER MOUSE PANDA", :expert)?.score() == 100
}

test "a weave with a second answer gives way to another" {
  // These words have two weaves, OMXE and MOEX.
  expect puzzle_of("OX ME", :medium, "OM XE").map(puzzle => text_of(puzzle.row())) == "MOEX"
  expect puzzle_of("OX ME", :medium, "MO EX").map(puzzle => text_of(puzzle.row())) == "OMXE"
}

test "a word that's made of other listed words gives no puzzle" {
  expect puzzle_of("CATFISH SALMON", :medium, "CAT") is not none
  expect puzzle_of("CATFISH SALMON", :medium, "CAT FISH") is none
}

test "a word isn't woven with itself" { expect puzzle_of("TIGER TIGER", :easy) is none }

test "a line holds thirty tiles" {
  expect puzzle_of("THESOUNDOFMUSIC BRIEFENCOUNTERS", :easy)?.row().size == 30
  expect puzzle_of("THESOUNDOFMUSIC SINGINGINTHERAIN", :easy) is none
}
