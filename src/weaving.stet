// Finds the ways to weave some words into one row without showing too much of any of them.
import random
import ./tiles { Tile, hides, is_piece, is_weave, row_of, word_on }
import ./word_list { Letters }

// Three words can have billions of weaves. Past this many, a random sample stands in for them all.
const sample_size = 1000

// The words to weave, and the longest piece of any of them that a row may show.
pub data Loom { words: [Letters], longest_piece: Size }

fn Loom.row_size(self) -> Int { @words.sum(word => word.size) }

spec fn Loom.is_hidden_in(self, laid: [Tile]) -> Bool {
  every word in @words { hides(row_of(laid), word, @longest_piece) }
}

// Each weave has every letter of the words, in order, and shows too much of none.
pub spec fn Loom.allows(self, weaves: [List<Tile>]) -> Bool {
  every weave in weaves {
    is_weave(weave, @words) and weave.size == @words.sum(word => word.size) and @is_hidden_in(weave)
  }
}

// The start of a weave. `used` has the number of letters that it has taken from each word.
data Draft { tiles: List<Tile>, used: List<Size> }

fn Loom.empty_draft(self) -> Draft { Draft { tiles: [], used: List.filled(@words.size, 0) } }

spec fn Draft.begins_weave(self, words: [Letters]) -> Bool {
  @used.size == words.size
    and @used.sum() == @tiles.size
    and (every tile in @tiles { 0 <= tile.track < words.size })
    and every track in 0..words.size {
      @used[track] <= words[track].size and word_on(@tiles, track) == words[track][..@used[track]]
    }
}

spec fn Loom.all_sound(self, drafts: [Draft], size: Int) -> Bool {
  every draft in drafts {
    draft.tiles.size == size and draft.begins_weave(@words) and @is_hidden_in(draft.tiles)
  }
}

// Whether the row ends with the whole word, or with too long a piece of it.
fn ends_exposed(row: [Char], word: [Char], longest_piece: Size) -> Bool {
  claim result == is_piece(row, row.size, min(longest_piece + 1, word.size), word)

  size = min(longest_piece + 1, word.size)
  if size == 0 or size > row.size { return false }
  for end in size..=word.size {
    if row[row.size - size..] == word[end - size..end] { return true }
  }

  false
}

// Adds the next letter of one word. Returns none if it has no more, or that would show too much.
fn Loom.extended(self, draft: Draft, track: Size) -> Draft? {
  claim if result is some(next) {
    next.tiles.size == draft.tiles.size + 1
      and (if draft.begins_weave(@words) { next.begins_weave(@words) })
      and if @is_hidden_in(draft.tiles) { @is_hidden_in(next.tiles) }
  }

  letter = try @words[track].get(draft.used[track])
  var longer = copy draft
  longer.tiles.push(Tile { letter, track })
  longer.used[track] += 1

  row = tiles.row(longer.tiles)
  if @words.any(word => ends_exposed(row, word, @longest_piece)) { return none }

  longer
}

// Whether enough other letters are left to break up the rest of each word. Without this test, the
// sample would fill up with drafts that spent a short word too early.
fn Loom.has_enough_left(self, draft: Draft) -> Bool {
  all_left = @row_size() - draft.tiles.size
  for track, word in @words {
    left = word.size - draft.used[track]
    if left > @longest_piece * (all_left - left + 1) { return false }
  }

  true
}

fn Loom.longer_drafts(self, drafts: [Draft]) -> List<Draft> {
  claim every size: Int {
    if @all_sound(drafts, size) { @all_sound(result, size + 1) }
  }

  var found = List<Draft>()
  for draft in drafts {
    for track in 0..@words.size {
      longer = @extended(draft, track) else continue
      if @has_enough_left(longer) { found.push(longer) }
    }
  }

  found
}

// All that decides how a draft can go on: how much of each word it has used, and how it ends.
data Outlook { used: List<Size>, last_letters: Letters }

// Counts the ways that drafts can grow to `size` tiles, and stops at `limit`.
data Counter { loom: Loom, size: Int, limit: Int, known: Map<Outlook, Int> = Map() }

fn Counter.ways(edit self, draft: Draft) -> Int {
  if draft.tiles.size >= @size { return 1 }
  last_letters = tiles.row(draft.tiles.last_items(@loom.longest_piece))
  outlook = Outlook { used: copy draft.used, last_letters }
  if @known.get(outlook) is some(ways) { return ways }

  var ways = 0
  for longer in @loom.longer_drafts([draft]) {
    ways += @ways(longer)
    if ways >= @limit { break }
  }

  @known[outlook] = ways
  ways
}

fn Loom.can_lay(self, size: Int) -> Bool {
  var counter = Counter { loom: self, size, limit: 1 }
  counter.ways(@empty_draft()) > 0
}

// Whether any weave hides the words. A row read backward hides the words spelled backward, so the
// search can start at either end. Words that begin or end alike have their trouble there, and a
// search is quick to fail only if it meets the trouble early, so this tries both.
pub fn Loom.can_weave(self) -> Bool {
  if not @can_lay(@row_size() / 2) { return false }
  backward = @words.map(word => word.reversed())
  Loom { ..self, words: backward }.can_lay(@row_size())
}

// Grows every draft a tile at a time. After each tile, `thin_out` drops those that aren't wanted.
inline fn Loom.grow(self, thin_out: fn(edit List<Draft>)) -> List<List<Tile>> {
  var drafts: List<Draft> = [@empty_draft()]
  for size in 0..@row_size() {
    invariant @all_sound(drafts, size)

    drafts = @longer_drafts(drafts)
    thin_out(edit drafts)
  }

  drafts.map(draft => draft.tiles)
}

// Returns some of the weaves that hide the words, in a random order. It keeps drafts that may be
// dead ends, so it can miss weaves even if there are few. Seeds depend on each number that it
// draws.
pub fn Loom.sample(self, edit rng: random.Rng) -> List<List<Tile>> {
  claim @allows(result)

  @grow((edit drafts) => {
    rng.shuffle(edit drafts)
    drafts.truncate(sample_size)
  })
}

// Returns the weaves that a sample lacks, unless the words have more than a sample's worth in all.
pub fn Loom.missed_by(self, sampled: [List<Tile>]) -> List<List<Tile>> {
  claim @allows(result)

  var counter = Counter { loom: self, size: @row_size(), limit: sample_size + 1 }
  count = counter.ways(@empty_draft())
  if count > sample_size or count == sampled.size { return [] }

  // With no dead ends among them, there are never more drafts than weaves.
  weaves = @grow((edit drafts) => drafts.retain(draft => counter.ways(draft) > 0))
  seen = Set.of(sampled)
  weaves.filter(weave => not seen.has(weave))
}
