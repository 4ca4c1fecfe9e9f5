// Chooses which words go together, to find the puzzles for one sheet.
import random
import ./grades { Grade }
import ./puzzles { Found, Puzzle, Source, letters_of }
import ./separation { is_only_answer }
import ./tiles { row_of }
import ./word_list { Group, Letters }

// A word is tried with this many others before it's set aside.
const partners_to_try = 12

// An early choice can strand the last words of a short list, so a set that falls short starts over.
const attempts = 10

// All that decides which puzzles are found.
pub data Search {
  groups: List<Group>,
  grade: Grade,
  count: Size,
  seed: u32,
  listed: [Letters],  // Any of these words could be part of a second answer.
  may_rescue: Bool,   // If it's false, words whose sample of weaves has no row are passed over.
}

// One try at a sheet's puzzles, and where each of their rows came from.
pub data Attempt { puzzles: List<Puzzle> = [], sources: List<Source> = [] }

// `has_rescued` covers the attempts that were dropped too.
pub data Outcome { fullest: Attempt, has_rescued: Bool }

pub spec fn is_from(puzzle: Puzzle, group: Group) -> Bool {
  puzzle.theme == group.name and every word in puzzle.words { group.words.has(word) }
}

pub spec fn is_fair(puzzle: Puzzle, grade: Grade, listed: [Letters]) -> Bool {
  puzzle.grade == grade
    and puzzle.words.size == grade.word_count
    and is_only_answer(row_of(puzzle.tiles), letters_of(puzzle.words), listed)
}

pub spec fn share_no_word(one: Puzzle, other: Puzzle) -> Bool {
  every word in one.words {
    every rival in other.words { word.letters != rival.letters }
  }
}

pub spec fn has_no_word_twice(found: [Puzzle]) -> Bool {
  every later in 0..found.size {
    every earlier in 0..later { share_no_word(found[earlier], found[later]) }
  }
}

pub spec fn Search.allows(self, found: [Puzzle]) -> Bool {
  found.size <= @count and has_no_word_twice(found) and every puzzle in found {
    is_fair(puzzle, @grade, @listed) and any group in @groups { is_from(puzzle, group) }
  }
}

// Every way to choose `count` of the items.
fn combinations(items: [Int], count: Size) -> List<List<Int>> {
  claim every chosen in result { chosen.size == count }
  claim every chosen in result {
    every item in chosen { items.has(item) }
  }

  if count == 0 { return [[]] }
  var found = List<List<Int>>()
  for at, item in items {
    for others in combinations(items[..at], count - 1) { found.push(others + [item]) }
  }

  found
}

fn shuffled_positions(size: Size, edit rng: random.Rng) -> List<Int> {
  var positions = List.filled_by(size, at => at)
  rng.shuffle(edit positions)
  positions
}

// `unused` has the positions of the group's words that are still to be tried, in a random order.
fn Search.next_puzzle(self, group: Group, edit unused: List<Int>, edit rng: random.Rng) -> Found? {
  claim if result?.puzzle is some(puzzle) {
    is_from(puzzle, group) and is_fair(puzzle, @grade, @listed)
  }

  claim if result?.puzzle is some(puzzle) {
    every word in puzzle.words {
      any at in old unused { group.words.get(at) == word }
    }
  }

  loop {
    lead = try unused.pop()
    for partners in combinations(unused.last_items(partners_to_try), @grade.word_count - 1) {
      words = ([lead] + partners).map(at => group.words[at])
      found = puzzles.make(group.name, words, @grade, @listed, edit rng) else continue
      if @may_rescue or found.source != :rescued { return found }
    }
  }
}

fn add_words(edit woven: Set<Letters>, puzzle: Puzzle) {
  claim every letters in old woven { woven.has(letters) }
  claim every word in puzzle.words { woven.has(word.letters) }

  for word in puzzle.words { woven.add(word.letters) }
}

data Turn { group: Int, unused: List<Int> }

// The groups take turns, and each drops out once it has no more puzzles to give.
fn Search.attempt(self, edit rng: random.Rng) -> Attempt {
  claim @allows(result.puzzles)

  var turns = Deque<Turn>()
  for group in shuffled_positions(@groups.size, edit rng) {
    turns.push_back(Turn { group, unused: shuffled_positions(@groups[group].words.size, edit rng) })
  }

  var found = List<Puzzle>(), sources = List<Source>(), woven = Set<Letters>()
  while found.size < @count {
    invariant every puzzle in found {
      every word in puzzle.words { woven.has(word.letters) }
    }

    var turn = turns.pop_front() else break
    group = @groups[turn.group]
    turn.unused.retain(at => not woven.has(group.words[at].letters))
    Found { puzzle, source } = @next_puzzle(group, edit turn.unused, edit rng) else continue
    prove every word in puzzle.words { not woven.has(word.letters) }
    add_words(edit woven, puzzle)
    found.push(puzzle)
    sources.push(source)
    turns.push_back(turn)
  }

  Attempt { puzzles: found, sources }
}

pub fn Search.run(self) -> Outcome {
  claim @allows(result.fullest.puzzles)

  var rng = random.new(@seed), fullest = Attempt {}, has_rescued = false
  for _ in 0..attempts {
    attempt = @attempt(edit rng)
    if attempt.sources.has(:rescued) { has_rescued = true }
    if attempt.puzzles.size > fullest.puzzles.size { fullest = attempt }
    if fullest.puzzles.size == @count { break }
  }

  Outcome { fullest, has_rescued }
}
