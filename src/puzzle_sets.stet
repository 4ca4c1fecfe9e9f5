// Makes the set of puzzles for one run, by deciding which search's puzzles a seed gets.
//
// Keys are reprinted by their seeds, and any change to a search, even one word left out, changes
// all that it goes on to find. So a seed keeps the puzzles of the plainest search, which uses only
// sampled weaves, and leaves out only the words that a group's name has as it's written. It gives
// them up for just three reasons:
//
// 1. Weaves that the samples missed give more puzzles, or a better row.
// 2. The title gives an answer away.
// 3. A name or the title gives one away when it's read in another way, as with AND for &.
//
// `search_without` weighs the first, and `make` the other two. When a later reason has the puzzles
// made again, the earlier ones are weighed again too.
import ./grades { Grade }
import ./giveaways { any_given_away, gives_away, is_given_away, without_giveaways }
import ./puzzles { Puzzle }
import ./reading { Reading }
import ./search { Search, has_no_word_twice, is_fair, is_from }
import ./titles { Title }
import ./word_list { Group, Word, WordList }

pub data Request {
  groups: List<Group>,
  grade: Grade,
  count: Size,
  seed: u32,
  own_title: Title? = none,
}

pub data PuzzleSet { grade: Grade, seed: u32, own_title: Title?, puzzles: List<Puzzle> }

pub fn PuzzleSet.title(self) -> Text {
  claim if @own_title is some(own) { result == own.text } else { result == @grade.title() }

  @own_title?.text else @grade.title()
}

// This is on every page, so that a key can be matched to its sheet, and the set made again.
pub fn PuzzleSet.label(self) -> Text { "{@grade.name}, seed {@seed}" }

fn words_of(found: [Puzzle]) -> List<Word> {
  claim every puzzle in found {
    every word in puzzle.words { result.has(word) }
  }

  found.flat_map(puzzle => puzzle.words)
}

// The seed's puzzles from just the words that none of the names gives away.
fn search_without(names: [Text], readings: [Reading], base: Search) -> List<Puzzle> {
  claim base.allows(result)
  claim every puzzle in result {
    every word in puzzle.words { not is_given_away(word.letters, names, readings) }
  }

  var narrowed = Search { ..base, groups: without_giveaways(base.groups, names, readings) }
  full = narrowed.run()

  // Only a rescued row changes the words that come after it. An improved one just takes its place.
  if not full.has_rescued { return full.fullest.puzzles }
  narrowed.may_rescue = false
  plain = narrowed.run().fullest
  is_as_good = plain.puzzles.size >= full.fullest.puzzles.size and not plain.sources.has(:improved)
  if is_as_good { plain.puzzles } else { full.fullest.puzzles }
}

// The set has fewer puzzles than were asked for, or none, if that's all that could be found.
pub fn make(list: WordList, request: Request) -> PuzzleSet {
  proved require every group in request.groups { list.groups.has(group) }
  claim result.grade == request.grade and result.puzzles.size <= request.count

  // Each row has one answer in the whole list, including the groups that weren't asked for.
  claim every puzzle in result.puzzles { is_fair(puzzle, request.grade, list.all_words()) }
  claim every puzzle in result.puzzles {
    any group in request.groups { is_from(puzzle, group) }
  }

  claim has_no_word_twice(result.puzzles)

  // No heading on the page has a word of its own row's answer, or of any other row's.
  claim every puzzle in result.puzzles {
    every word in puzzle.words {
      every other in result.puzzles { not gives_away(other.theme, word.letters, Reading.all) }
    }
  }

  // Nor has the leader's own title.
  claim result.own_title == request.own_title
  claim if result.own_title is some(title) {
    every puzzle in result.puzzles {
      every word in puzzle.words { not gives_away(title.text, word.letters, Reading.all) }
    }
  }

  Request { groups, grade, count, seed, own_title } = request
  listed = list.all_words()
  base = Search { groups, grade, count, seed, listed, may_rescue: true }
  group_names = groups.map(group => group.name)
  var all_names = copy group_names
  if own_title is some(title) { all_names.push(title.text) }

  var found = search_without(group_names, [:as_written], base)
  if any_given_away(words_of(found), all_names, [:as_written]) {
    found = search_without(all_names, [:as_written], base)
  }

  if any_given_away(words_of(found), all_names, Reading.all) {
    found = search_without(group_names, Reading.all, base)
    if any_given_away(words_of(found), all_names, Reading.all) {
      found = search_without(all_names, Reading.all, base)
    }
  }

  PuzzleSet { grade, seed, own_title, puzzles: found }
}
