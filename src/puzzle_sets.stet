// Chooses which words go together, to make the puzzles for one sheet.
import random
import ./grades { Grade }
import ./headings { Reading, gives_away, is_secret }
import ./puzzles { Found, Puzzle, Source, letters_of }
import ./separation { is_only_answer }
import ./tiles { row_of }
import ./titles { Title }
import ./word_list { Group, Letters, WordList }

// A word is tried with this many others before it's set aside.
const partners_to_try = 12

// An early choice can strand the last words of a short list, so a set that falls short starts over.
const attempts = 10

pub data Request {
  groups: List<Group>,
  grade: Grade,
  count: Size,
  seed: u32,
  own_title: Title? = none,
}

pub data PuzzleSet { grade: Grade, seed: u32, own_title: Title?, puzzles: List<Puzzle> }

pub fn PuzzleSet.title(self) -> Text {
  claim if @own_title is some(own) { result == own.text } else { result == @grade.title() }

  @own_title?.text else @grade.title()
}

// This is on every page, so that a key can be matched to its sheet, and the set made again.
pub fn PuzzleSet.label(self) -> Text { "{@grade.name}, seed {@seed}" }

pub spec fn is_from(puzzle: Puzzle, group: Group) -> Bool {
  puzzle.theme == group.name and every word in puzzle.words { group.words.has(word) }
}

pub spec fn is_fair(puzzle: Puzzle, grade: Grade, listed: [Letters]) -> Bool {
  puzzle.grade == grade
    and puzzle.words.size == grade.word_count
    and is_only_answer(row_of(puzzle.tiles), letters_of(puzzle.words), listed)
}

pub spec fn share_no_word(one: Puzzle, other: Puzzle) -> Bool {
  every word in one.words {
    every rival in other.words { word.letters != rival.letters }
  }
}

pub spec fn has_no_word_twice(found: [Puzzle]) -> Bool {
  every later in 0..found.size {
    every earlier in 0..later { share_no_word(found[earlier], found[later]) }
  }
}

// Every way to choose `count` of the items.
fn combinations(items: [Int], count: Size) -> List<List<Int>> {
  claim every chosen in result { chosen.size == count }
  claim every chosen in result {
    every item in chosen { items.has(item) }
  }

  if count == 0 { return [[]] }
  var found = List<List<Int>>()
  for at, item in items {
    for others in combinations(items[..at], count - 1) { found.push(others + [item]) }
  }

  found
}

// `unused` has the positions of the group's words that are still to be tried, in a random order.
fn next_puzzle(
  group: Group,
  edit unused: List<Int>,
  grade: Grade,
  listed: [Letters],
  may_rescue: Bool,
  edit rng: random.Rng,
) -> Found? {
  claim if result?.puzzle is some(puzzle) {
    is_from(puzzle, group) and is_fair(puzzle, grade, listed)
  }

  claim if result?.puzzle is some(puzzle) {
    every word in puzzle.words {
      any at in old unused { group.words.get(at) == word }
    }
  }

  loop {
    lead = try unused.pop()
    for partners in combinations(unused.last_items(partners_to_try), grade.word_count - 1) {
      words = ([lead] + partners).map(at => group.words[at])
      found = puzzles.make(group.name, words, grade, listed, edit rng) else continue
      if may_rescue or found.source != :rescued { return found }
    }
  }
}

fn shuffled_positions(size: Size, edit rng: random.Rng) -> List<Int> {
  var positions = List.filled_by(size, at => at)
  rng.shuffle(edit positions)
  positions
}

spec fn all_suit(found: [Puzzle], request: Request, listed: [Letters]) -> Bool {
  every puzzle in found {
    is_fair(puzzle, request.grade, listed)
      and any group in request.groups { is_from(puzzle, group) }
  }
}

data Turn { group: Int, unused: List<Int> }

fn add_words(edit woven: Set<Letters>, puzzle: Puzzle) {
  claim every letters in old woven { woven.has(letters) }
  claim every word in puzzle.words { woven.has(word.letters) }

  for word in puzzle.words { woven.add(word.letters) }
}

// One try at a page's puzzles, and where each of their rows came from.
data Attempt { puzzles: List<Puzzle> = [], sources: List<Source> = [] }

// The groups take turns, and each drops out once it has no more puzzles to give.
fn attempt(request: Request, listed: [Letters], may_rescue: Bool, edit rng: random.Rng) -> Attempt {
  claim all_suit(result.puzzles, request, listed) and result.puzzles.size <= request.count
  claim has_no_word_twice(result.puzzles)

  var turns = Deque<Turn>()
  for group in shuffled_positions(request.groups.size, edit rng) {
    turns.push_back(Turn {
      group,
      unused: shuffled_positions(request.groups[group].words.size, edit rng),
    })
  }

  var found = List<Puzzle>(), sources = List<Source>(), woven = Set<Letters>()
  while found.size < request.count {
    invariant every puzzle in found {
      every word in puzzle.words { woven.has(word.letters) }
    }

    var turn = turns.pop_front() else break
    group = request.groups[turn.group]
    turn.unused.retain(at => not woven.has(group.words[at].letters))
    Found { puzzle, source } = next_puzzle(
      group,
      edit turn.unused,
      request.grade,
      listed,
      may_rescue,
      edit rng,
    ) else continue
    prove every word in puzzle.words { not woven.has(word.letters) }
    add_words(edit woven, puzzle)
    found.push(puzzle)
    sources.push(source)
    turns.push_back(turn)
  }

  Attempt { puzzles: found, sources }
}

// `has_rescued` covers the attempts that were dropped too.
data Search { best: Attempt, has_rescued: Bool }

fn search(request: Request, listed: [Letters], may_rescue: Bool) -> Search {
  claim all_suit(result.best.puzzles, request, listed) and result.best.puzzles.size <= request.count
  claim has_no_word_twice(result.best.puzzles)

  var rng = random.new(request.seed), best = Attempt {}, has_rescued = false
  for _ in 0..attempts {
    found = attempt(request, listed, may_rescue, edit rng)
    if found.sources.has(:rescued) { has_rescued = true }
    if found.puzzles.size > best.puzzles.size { best = found }
    if best.puzzles.size == request.count { break }
  }

  Search { best, has_rescued }
}

// A rescued row changes which words come after it, and keys are reprinted by their seeds. So if the
// samples alone give as many puzzles, and no row of theirs can be improved, the seed keeps those.
fn best_attempt(request: Request, listed: [Letters]) -> List<Puzzle> {
  claim all_suit(result, request, listed) and result.size <= request.count
  claim has_no_word_twice(result)

  full = search(request, listed, may_rescue: true)
  if not full.has_rescued { return full.best.puzzles }
  usual = search(request, listed, may_rescue: false).best
  is_as_good =
    usual.puzzles.size >= full.best.puzzles.size and usual.sources.all(source => source == :sampled)
  if is_as_good { usual.puzzles } else { full.best.puzzles }
}

pub spec fn keeps_secrets(found: [Puzzle], names: [Text], readings: [Reading]) -> Bool {
  every puzzle in found {
    every word in puzzle.words { is_secret(word.letters, names, readings) }
  }
}

fn is_spoiled(found: [Puzzle], names: [Text], readings: [Reading]) -> Bool {
  claim result == not keeps_secrets(found, names, readings)

  not headings.are_secret(found.flat_map(puzzle => puzzle.words), names, readings)
}

// The best attempt with just the words that none of the names gives away.
fn secret_attempt(
  request: Request,
  listed: [Letters],
  names: [Text],
  readings: [Reading],
) -> List<Puzzle> {
  claim all_suit(result, request, listed) and result.size <= request.count
  claim has_no_word_twice(result)
  claim keeps_secrets(result, names, readings)

  groups = headings.without_giveaways(request.groups, names, readings)
  best_attempt(Request { ..request, groups }, listed)
}

fn Request.group_names(self) -> List<Text> { @groups.map(group => group.name) }

fn Request.all_names(self) -> List<Text> {
  if @own_title is some(title) { @group_names() + [title.text] } else { @group_names() }
}

// A title only changes the puzzles if it would give one of their answers away.
fn puzzles_to_suit_title(request: Request, listed: [Letters], readings: [Reading]) -> List<Puzzle> {
  claim all_suit(result, request, listed) and result.size <= request.count
  claim has_no_word_twice(result)
  claim keeps_secrets(result, request.all_names(), readings)

  usual = secret_attempt(request, listed, request.group_names(), readings)
  if not is_spoiled(usual, request.all_names(), readings) { return usual }
  secret_attempt(request, listed, request.all_names(), readings)
}

// The set has fewer puzzles than were asked for, or none, if that's all that could be found.
pub fn make(list: WordList, request: Request) -> PuzzleSet {
  proved require every group in request.groups { list.groups.has(group) }
  claim result.grade == request.grade and result.puzzles.size <= request.count

  // Each row has one answer in the whole list, including the groups that weren't asked for.
  claim every puzzle in result.puzzles { is_fair(puzzle, request.grade, list.all_words()) }
  claim every puzzle in result.puzzles {
    any group in request.groups { is_from(puzzle, group) }
  }

  claim has_no_word_twice(result.puzzles)

  // No heading on the page has a word of its own row's answer, or of any other row's.
  claim every puzzle in result.puzzles {
    every word in puzzle.words {
      every other in result.puzzles { not gives_away(other.theme, word.letters, Reading.all) }
    }
  }

  // Nor has the leader's own title.
  claim result.own_title == request.own_title
  claim if result.own_title is some(title) {
    keeps_secrets(result.puzzles, [title.text], Reading.all)
  }

  listed = list.all_words()

  // Leaving out a word changes all of a seed's puzzles, and keys are reprinted by their seeds. So
  // the other readings only leave words out if they'd give one of these answers away.
  var best = puzzles_to_suit_title(request, listed, [:as_written])
  if is_spoiled(best, request.all_names(), Reading.all) {
    best = puzzles_to_suit_title(request, listed, Reading.all)
  }

  PuzzleSet {
    grade: request.grade,
    seed: request.seed,
    own_title: request.own_title,
    puzzles: best,
  }
}
