import ./helpers { SmallWord, every_answer, every_weave, spelled, words_in }

fn is_fair(row: Str, answer: Str, others: Str) -> Bool {
  has_one_answer(row.char_list(), words_in(answer), words_in("{answer} {others}"))
}

test "another pair of words is a second answer" {
  expect is_fair("CDAOTG", "CAT DOG", "")
  expect not is_fair("CDAOTG", "CAT DOG", "COG DAT")
}

test "a word that leaves nonsense behind is only a decoy" {
  expect is_fair("CDAOTG", "CAT DOG", "COG COT DOT")
}

test "an anagram is a second answer only if its letters are in order" {
  expect is_fair("COCAWT", "CAT COW", "ACT")
  expect not is_fair("CACOTW", "CAT COW", "ACT")
}

test "a second answer may have fewer words, more words or the same word twice" {
  expect not is_fair("SCHOOLED", "SHOE COLD", "SCHOOLED")
  expect not is_fair("CDAOTG", "CAT DOG", "CO DT AG")
  expect not is_fair("BOOXNBON", "BONBON OX", "BON")
  expect not is_fair("ABAB", "AB BA", "")
}

test "sharing out repeated letters differently is the same answer" {
  expect is_fair("PPEEAACRH", "PEAR PEACH", "PEA")
}

test "a word that's in two groups is one word" { expect is_fair("CDAOTG", "CAT DOG", "CAT") }

test "long runs of one letter don't blow up the search" {
  run = "A".repeat(14)
  expect is_fair("{run}{run}BC", "{run}B {run}C", "AA AAA AAAAAAA")
}

type SmallList = List<SmallWord> where it.size <= 12

test "agrees with dealing out the letters in every way" (
  first: SmallWord,
  second: SmallWord,
  others: SmallList,
) {
  if first == second { return }
  answer: List<Letters> = [spelled(first), spelled(second)]
  listed = others.map(word => spelled(word)) + answer
  for weave in every_weave(answer) {
    row = weave.map(tile => tile.letter)
    expect has_one_answer(row, answer, listed) == (every_answer(row, listed).size == 1)
  }
}
