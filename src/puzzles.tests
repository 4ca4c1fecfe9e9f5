import ./helpers {
  every_weave, longest_shared_piece, named_rude_words, spells_named_rude_word, text_of, words_in,
}

fn woven(words: [Letters], grade: Grade, listed: [Letters], edit rng: random.Rng) -> Puzzle? {
  chosen = words.map(word => word_list.parse_word(text_of(word)))
  make("Things", chosen, grade, listed, edit rng)?.puzzle
}

fn puzzle_of(words: Str, grade: Grade, others: Str = "") -> Puzzle? {
  var rng = random.new(1)
  woven(words_in(words), grade, words_in("{words} {others}"), edit rng)
}

test "a medium puzzle has the best score of any weave that it may use" {
  words = words_in("TIGER OTTER")
  best = every_weave(words)
    .map(weave => tiles.row(weave))
    .filter(row => words.all(word => longest_shared_piece(row, word) <= 2))
    .map(row => hiding.score(row, words))
    .max()
  expect puzzle_of("TIGER OTTER", :medium)?.score() == best
}

test "each grade comes near its aim" {
  expect puzzle_of("TIGER MOUSE", :easy)?.score() == 50
  expect puzzle_of("TIGER MOUSE", :medium)?.score() == 87
  expect puzzle_of("TIGER MOUSE PANDA", :hard)?.score() == 79
  expect puzzle_of("TIGER MOUSE PANDA", :expert)?.score() == 100
}

test "a weave with a second answer gives way to another" {
  // These words have two weaves, OMXE and MOEX.
  expect puzzle_of("OX ME", :medium, "OM XE").map(puzzle => text_of(puzzle.row())) == "MOEX"
  expect puzzle_of("OX ME", :medium, "MO EX").map(puzzle => text_of(puzzle.row())) == "OMXE"
}

// Many weaves of these spell ASS or TIT, and none spells any other rude word.
table RiskyLetter | letter: Char {
  a               | 'A'
  a_acute         | 'Á'
  i               | 'I'
  s               | 'S'
  t               | 'T'
}

type RiskyWord = List<RiskyLetter> where 2 <= it.size <= 3

test "a row is the clean weave that best suits its grade, if there's any" (
  first: RiskyWord,
  second: RiskyWord,
  grade: Grade,
) {
  drawn = [first, second].map(word => word.map(each => each.letter))
  words = (drawn + words_in(each("IT", "SA"))).first_items(grade.word_count)
  if Set.of(words).size < words.size { return }
  clean = every_weave(words)
    .map(weave => tiles.row(weave))
    .filter(row => not spells_named_rude_word(row))
    .filter(row => words.all(word => {
      longest_shared_piece(row, word) <= min(grade.longest_piece, word.size - 1)
    }))

  best = clean.min_by(row => (hiding.score(row, words) - grade.aim).abs())

  // With nothing listed, no weave has a second answer.
  var rng = random.new(1)
  found = woven(words, grade, [], edit rng)
  expect (found is none) == (best is none)
  (some(puzzle), some(best_row)) = (found, best) else return
  expect clean.has(puzzle.row())
  expect (puzzle.score() - grade.aim).abs() == (hiding.score(best_row, words) - grade.aim).abs()
}

// The row of each weave that hides the words and has this ending, until there are over 1,000. It
// works backward from the ending, and `left` has what's still to be laid of each word.
fn add_rows(
  left: [Letters],
  ending: Letters,
  words: [Letters],
  grade: Grade,
  edit rows: List<Letters>,
) {
  start = text_of(ending.first_items(grade.longest_piece + 1))
  if start.size > grade.longest_piece and words.any(word => text_of(word).contains(start)) {
    return
  }

  if left.all(word => word.is_empty()) { rows.push(ending) }
  for track in 0..left.size {
    if rows.size > 1000 { return }
    var shorter = copy left
    letter = shorter[track].pop() else continue
    add_rows(shorter, [letter] + ending, words, grade, edit rows)
  }
}

// Words that end in just a few vowels have thousands of ways to begin a row, but few to finish it.
fn words_with_few_weaves(grade: Grade, edit rng: random.Rng) -> List<Letters> {
  (stems, vowels, ending_size) = match grade {
    :easy => ("BCDF KLMN", "AE", 5)
    :medium => ("BCDFGHJ KLMNPQR", "AE", 4)
    :hard => ("BC KL VW", "AE", 4)
    :expert => ("BCD KLM VWZ", "AEIOU", 4)
  }

  words_in(stems)
    .map(stem => stem + List.filled_by(ending_size, _ => Char(vowels[rng.below(vowels.size)])))
}

test "words with 1,000 weaves or fewer get the clean, fair one that best suits their grade" {
  set_time_limit(120s)
  (grade, seed, unfair_count) = (each(Grade.all), each(0..6), each(0, 1))
  var rng = random.new(seed), words = List<Letters>(), rows = List<Letters>()
  while not (1 <= rows.size <= 1000) {
    words = words_with_few_weaves(grade, edit rng)
    rows.clear()
    add_rows(words, [], words, grade, edit rows)
  }

  // A row that's itself in the list has a second answer.
  ranked = rows
    .filter(row => not is_rude(row))
    .sorted_by(row => (hiding.score(row, words) - grade.aim).abs())
  unfair = ranked.first_items(unfair_count)
  best = ranked.first_where(row => not unfair.has(row))
  found = woven(words, grade, unfair, edit rng)
  expect found.map(puzzle => (puzzle.score() - grade.aim).abs())
    == best.map(row => (hiding.score(row, words) - grade.aim).abs())
}

const berries = "GOOSEBERRY LINGONBERRY"

test "a seed keeps the row from its sample, unless a missed one is fair and better" {
  words = words_in(berries)
  var rng = random.new(2)
  var same_rng = copy rng
  loom = Loom { words, longest_piece: 2 }
  sample = loom.sample(edit same_rng)
  missed = loom.missed_by(sample).map(weave => tiles.row(weave))

  // The sample's nine best have a second answer, and so has each missed row that beats its tenth.
  ranked = sample
    .map(weave => tiles.row(weave))
    .filter(row => not is_rude(row))
    .sorted_by(row => -hiding.score(row, words))
  score = hiding.score(ranked[9], words)
  better = missed.filter(row => hiding.score(row, words) > score)
  expect not better.is_empty() and missed.any(row => hiding.score(row, words) == score)

  expect woven(words, :medium, better + ranked[..9], edit rng)?.row() == ranked[9]
  expect rng.next() == same_rng.next()  // So the rest of the page is the same too.
}

test "if the ten best of all the weaves have a second answer, the words are given up on" {
  words = words_in(berries)
  var rng = random.new(1)
  sample = Loom { words, longest_piece: 2 }.sample(edit rng)
  var rows = List<Letters>()
  add_rows(words, [], words, :medium, edit rows)
  lowest = sample.map(weave => hiding.score(tiles.row(weave), words)).sorted().reversed()[9]
  unfair = rows.filter(row => hiding.score(row, words) >= lowest)
  expect unfair.size < rows.size
  expect puzzle_of(berries, :medium, unfair.map(row => text_of(row)).join(" ")) is none
}

test "words that share out a rude word's letters are never woven back into it" (
  is_in_first: [Bool; 7],
) {
  var first = "Q", second = "Z"
  for at, letter in each(named_rude_words.words().list()).char_list() {
    if is_in_first[at] { first.push_char(letter) } else { second.push_char(letter) }
  }

  puzzle = puzzle_of("{first}J {second}W", each(Grade.easy, :medium)) else return
  expect not spells_named_rude_word(puzzle.row())
}

test "a word that has a rude one inside it can still be an answer" {
  expect puzzle_of("GRAPE MELON", each(Grade.easy, :medium)) is not none
}

test "rude weaves don't count among the ten that are checked for a second answer" {
  // Eleven weaves of these score from 55 to 66, and they all spell TIT.
  expect puzzle_of("TIGHT TIPTOE", :medium)?.score() == 50
}

test "a word that's made of other listed words gives no puzzle" {
  expect puzzle_of("CATFISH SALMON", :medium, "CAT") is not none
  expect puzzle_of("CATFISH SALMON", :medium, "CAT FISH") is none
}

test "a word isn't woven with itself" { expect puzzle_of("TIGER TIGER", :easy) is none }

test "a line holds thirty tiles" {
  expect puzzle_of("THESOUNDOFMUSIC BRIEFENCOUNTERS", :easy)?.row().size == 30
  expect puzzle_of("THESOUNDOFMUSIC SINGINGINTHERAIN", :easy) is none
}
