// Finds the ways to weave some words into one row without showing too much of any of them.
import random
import ./tiles { Tile, hides, is_piece, is_weave, row_of, word_on }
import ./word_list { Letters }

// Three words can have billions of weaves. Past this many, a random sample stands in for them all.
const sample_size = 1000

// The start of a weave. `used` has the number of letters that it has taken from each word.
data Draft { tiles: List<Tile>, used: List<Size> }

fn Draft.empty(word_count: Size) -> Draft { Draft { tiles: [], used: List.filled(word_count, 0) } }

spec fn Draft.begins_weave(self, words: [Letters]) -> Bool {
  @used.size == words.size
    and @used.sum() == @tiles.size
    and (every tile in @tiles { 0 <= tile.track < words.size })
    and every track in 0..words.size {
      @used[track] <= words[track].size and word_on(@tiles, track) == words[track][..@used[track]]
    }
}

spec fn Draft.hides_all(self, words: [Letters], longest_piece: Int) -> Bool {
  every word in words { hides(row_of(@tiles), word, longest_piece) }
}

spec fn all_sound(drafts: [Draft], size: Int, words: [Letters], longest_piece: Int) -> Bool {
  every draft in drafts {
    draft.tiles.size == size and draft.begins_weave(words) and draft.hides_all(words, longest_piece)
  }
}

// Whether the row ends with the whole word, or with too long a piece of it.
fn ends_exposed(row: [Char], word: [Char], longest_piece: Size) -> Bool {
  claim result == is_piece(row, row.size, min(longest_piece + 1, word.size), word)

  size = min(longest_piece + 1, word.size)
  if size == 0 or size > row.size { return false }
  for end in size..=word.size {
    if row[row.size - size..] == word[end - size..end] { return true }
  }

  false
}

// Adds the next letter of one word. Returns none if it has no more, or that would show too much.
fn Draft.extended(self, words: [Letters], track: Size, longest_piece: Size) -> Draft? {
  claim if result is some(next) {
    next.tiles.size == @tiles.size + 1
      and (if @begins_weave(words) { next.begins_weave(words) })
      and if @hides_all(words, longest_piece) { next.hides_all(words, longest_piece) }
  }

  letter = try words[track].get(@used[track])
  var longer = copy self
  longer.tiles.push(Tile { letter, track })
  longer.used[track] += 1

  row = tiles.row(longer.tiles)
  if words.any(word => ends_exposed(row, word, longest_piece)) { return none }

  longer
}

// Whether enough other letters are left to break up the rest of each word. Without this test, the
// sample would fill up with drafts that spent a short word too early.
fn Draft.has_enough_left(self, words: [Letters], longest_piece: Size) -> Bool {
  all_left = words.sum(word => word.size) - @tiles.size
  for track, word in words {
    left = word.size - @used[track]
    if left > longest_piece * (all_left - left + 1) { return false }
  }

  true
}

fn longer_drafts(drafts: [Draft], words: [Letters], longest_piece: Size) -> List<Draft> {
  claim every size: Int {
    if all_sound(drafts, size, words, longest_piece) {
      all_sound(result, size + 1, words, longest_piece)
    }
  }

  var found = List<Draft>()
  for draft in drafts {
    for track in 0..words.size {
      longer = draft.extended(words, track, longest_piece) else continue
      if longer.has_enough_left(words, longest_piece) { found.push(longer) }
    }
  }

  found
}

// All that decides how a draft can go on: how much of each word it has used, and how it ends.
data Outlook { used: List<Size>, last_letters: Letters }

// Counts the ways that drafts can grow to `size` tiles, and stops at `limit`.
data Counter { size: Int, limit: Int, known: Map<Outlook, Int> = Map() }

fn Counter.ways(edit self, draft: Draft, words: [Letters], longest_piece: Size) -> Int {
  if draft.tiles.size >= @size { return 1 }
  last_letters = tiles.row(draft.tiles.last_items(longest_piece))
  outlook = Outlook { used: copy draft.used, last_letters }
  if @known.get(outlook) is some(ways) { return ways }

  var ways = 0
  for longer in longer_drafts([draft], words, longest_piece) {
    ways += @ways(longer, words, longest_piece)
    if ways >= @limit { break }
  }

  @known[outlook] = ways
  ways
}

fn can_lay(size: Int, words: [Letters], longest_piece: Size) -> Bool {
  var counter = Counter { size, limit: 1 }
  counter.ways(Draft.empty(words.size), words, longest_piece) > 0
}

// Whether any weave hides the words. A row read backward hides the words spelled backward, so the
// search can start at either end. Words that begin or end alike have their trouble there, and a
// search is quick to fail only if it meets the trouble early, so this tries both.
pub fn can_weave(words: [Letters], longest_piece: Size) -> Bool {
  size = words.sum(word => word.size)
  can_lay(size / 2, words, longest_piece)
    and can_lay(size, words.map(word => word.reversed()), longest_piece)
}

// Returns some of the weaves that hide the words, in a random order. It keeps drafts that may be
// dead ends, so it can miss weaves even if there are few. Seeds depend on each number that it
// draws.
pub fn sample(words: [Letters], longest_piece: Size, edit rng: random.Rng) -> List<List<Tile>> {
  claim every weave in result { is_weave(weave, words) }
  claim every weave in result { weave.size == words.sum(word => word.size) }
  claim every weave in result {
    every word in words { hides(row_of(weave), word, longest_piece) }
  }

  var drafts: List<Draft> = [Draft.empty(words.size)]
  for size in 0..words.sum(word => word.size) {
    invariant all_sound(drafts, size, words, longest_piece)

    drafts = longer_drafts(drafts, words, longest_piece)
    rng.shuffle(edit drafts)
    drafts.truncate(sample_size)
  }

  drafts.map(draft => draft.tiles)
}

// Returns the weaves that a sample lacks, unless the words have more than a sample's worth in all.
pub fn missed_by(sampled: [List<Tile>], words: [Letters], longest_piece: Size) -> List<List<Tile>> {
  claim every weave in result { is_weave(weave, words) }
  claim every weave in result { weave.size == words.sum(word => word.size) }
  claim every weave in result {
    every word in words { hides(row_of(weave), word, longest_piece) }
  }

  full_size = words.sum(word => word.size)
  var counter = Counter { size: full_size, limit: sample_size + 1 }
  count = counter.ways(Draft.empty(words.size), words, longest_piece)
  if count > sample_size or count == sampled.size { return [] }

  // With no dead ends among them, there are never more drafts than weaves.
  var drafts: List<Draft> = [Draft.empty(words.size)]
  for size in 0..full_size {
    invariant all_sound(drafts, size, words, longest_piece)

    drafts = longer_drafts(drafts, words, longest_piece)
    drafts.retain(draft => counter.ways(draft, words, longest_piece) > 0)
  }

  seen = Set.of(sampled)
  drafts.map(draft => draft.tiles).filter(weave => not seen.has(weave))
}
