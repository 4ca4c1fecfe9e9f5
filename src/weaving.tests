import ./helpers { SmallWord, every_weave, longest_shared_piece, spelled, text_of, words_in }

fn rows(words: Str, longest_piece: Size) -> List<Text> {
  var rng = random.new(1)
  loom = Loom { words: words_in(words), longest_piece }
  loom.sample(edit rng).map(weave => text_of(tiles.row(weave))).sorted()
}

test "with pieces of one letter, two words take turns" {
  expect rows("CAT DOG", 1) == ["CDAOTG", "DCOAGT"]
}

test "a short word is never shown whole" {
  expect rows("OX CAT", 3) == ["CAOTX", "COATX", "COAXT", "OCAXT", "OCXAT"]
}

test "a piece counts even if its letters came from different words" {
  // Taking turns gives CAANTT, which shows CA, or ACNATT, which shows AT.
  expect rows("CAT ANT", 1).is_empty()
}

test "a short word can't break up a very long one" { expect rows("OX ELEPHANT", 2).is_empty() }

test "a sample still finds weaves that have no letter to spare" {
  expect rows("ABCDEFGHIJKLM NOPQRS TUVWXY", 1).size == 924
  expect rows("ELEPHANT GIRAFFE KANGAROO", 2).size > 500
}

test "a sample and what it missed are all the weaves, once each, if there are 1,000 or fewer" {
  (text, longest_piece, count) = each(
    ("ILLINOIS OKLAHOMA PENNSYLVANIA", 1, 4),
    ("JASMINE LAVENDER SWEETPEA", 1, 12),
    ("GOOSEBERRY LINGONBERRY", 2, 448),
    ("BCDFGAAEE LMNEAAA", 3, 1000),
    ("BCDAAE LMNPQRAEAA", 3, 1001),
  )
  loom = Loom { words: words_in(text), longest_piece }
  var rng = random.new(2)
  sampled = loom.sample(edit rng)
  expect sampled.size < count

  found = sampled + loom.missed_by(sampled)
  expect found.size == if count <= 1000 { count } else { sampled.size }
  expect Set.of(found).size == found.size
}

fn hides_words(weave: [Tile], words: [Letters], longest_piece: Size) -> Bool {
  words.all(word => {
    shown = longest_shared_piece(weave.map(tile => tile.letter), word)
    shown <= longest_piece and shown < word.size
  })
}

test "small words get exactly the weaves that hide them" (first: SmallWord, second: SmallWord) {
  longest_piece = each(1..4)
  words: List<Letters> = [spelled(first), spelled(second)]
  expected = every_weave(words).filter(weave => hides_words(weave, words, longest_piece))
  loom = Loom { words, longest_piece }
  expect loom.can_weave() == not expected.is_empty()

  var rng = random.new(1)
  found = loom.sample(edit rng)
  expect found.size == expected.size and expected.all(weave => found.has(weave))
}

test "three words are given up on only if no weave hides them" (
  first: SmallWord,
  second: SmallWord,
) {
  (third, longest_piece) = (each("AB", "AD", "DA", "DE"), each(1, 2))
  words: List<Letters> = [spelled(first), spelled(second), third.char_list()]
  expect Loom { words, longest_piece }.can_weave()
    == every_weave(words).any(weave => hides_words(weave, words, longest_piece))
}
