import ./helpers {
  SmallWord, every_answer, longest_shared_piece, set_of, spelled, text_of, themes, words_in,
}

// Each group's words, from a list in plain English. This doesn't use the parser, so that a word
// which that lost would still count as a second answer here.
fn plain_groups(text: Str) -> Map<Text, List<Letters>> {
  var groups = Map<Text, List<Letters>>(), name = ""
  for line in text.lines() {
    if line.starts_with("#") { continue }
    if line.ends_with(":") {
      name = line.trim_suffix(":")
    } else {
      entries = words_in(line.upper_ascii().replace(" ", "").replace(",", " "))
      groups.get_or_insert(name, []).append(entries)
    }
  }

  groups
}

// The numbers are written out, so that a slip in the table of grades is noticed.
fn expect_rules(found: [Puzzle], grade: Grade, text: Str) {
  (word_count, longest_piece) = match grade {
    :easy => (2, 3)
    :medium => (2, 2)
    :hard => (3, 2)
    :expert => (3, 1)
  }

  groups = plain_groups(text)
  listed = groups.values().flat_map(words => words)
  for puzzle in found {
    answer = puzzle.words.map(word => text_of(word.letters)).sorted()
    expect answer.size == word_count
    expect puzzle.words.all(word => groups[puzzle.theme].has(word.letters))
    expect not helpers.spells_named_rude_word(puzzle.row())
    expect every_answer(puzzle.row(), listed) == [answer]
    expect puzzle.words.all(
      word => longest_shared_piece(puzzle.row(), word.letters) <= longest_piece
    )
  }

  woven = found.flat_map(puzzle => puzzle.words.map(word => word.letters))
  expect Set.of(woven).size == woven.size
}

test "a real list fills a sheet at each grade, by the rules" {
  set_time_limit(120s)  // The model that deals out the letters is slow on three words.
  grade = each(Grade.all)
  found = set_of(themes, grade, 8, u32(each(0..3))).puzzles
  expect found.size == 8
  expect_rules(found, grade, themes)
}

type SmallGroup = List<SmallWord> where it.size <= 6

fn entries(group: SmallGroup) -> Text { group.map(word => text_of(spelled(word))).join(",") }

test "the rules hold for words that are easily confused" (
  first: SmallGroup,
  second: SmallGroup,
  grade: Grade,
  seed: u32,
) {
  text = "First:\n{entries(first)}\nSecond:\n{entries(second)}"
  expect_rules(set_of(text, grade, 3, seed).puzzles, grade, text)
}

// Many of these have no weave at all, and a search that's slow to see that runs out of time.
test "words that share a beginning, a middle or an end are woven, or soon given up on" {
  (common, place, grade) = (each("S", "ES", "ABC", "SS"), each(0..=6), each(Grade.all))
  var rng = random.new(1)
  words = List.filled_by(40, _ => {
    stem = text_of(List.filled_by(6, _ => Char(u8(Int('F') + rng.below(13)))))
    stem[..place] + common + stem[place..]
  })

  found = set_of("1920s: {words.join(",")}", grade, 1, 1).puzzles
  if grade != :expert and common != "SS" { expect found.size == 1 }
}

test "the groups take turns" {
  found = set_of(themes, :easy, 6, u32(each(0..3))).puzzles
  expect found.map(puzzle => puzzle.theme).sorted()
    == ["Animals", "Animals", "Flowers", "Flowers", "Foods", "Foods"]
}

test "a group that runs out leaves its turns to the others" {
  text = "Empty:\nLone: zebra\nPets: cat, dog\nFoods: pie, jam, bun, egg, ham, fig"
  found = set_of(text, :easy).puzzles
  expect found.map(puzzle => puzzle.theme).sorted() == ["Foods", "Foods", "Foods", "Pets"]
}

test "a word that's in two groups is woven only once" {
  expect set_of("Foods: turkey, bread\nBirds: turkey, goose", :easy, 2, 1).puzzles.size == 1
}

test "a short list is paired so that no word is stranded" {
  // OX can only go with TIGER.
  set = set_of("Animals: ox, tiger, elephant, kangaroo", :medium, 2, u32(each(0..10)))
  expect set.puzzles.size == 2
}

test "the seed decides the set" {
  expect set_of(themes, :easy, 2, 1).puzzles == set_of(themes, :easy, 2, 1).puzzles
  expect set_of(themes, :easy, 2, 1).puzzles != set_of(themes, :easy, 2, 2).puzzles
}
