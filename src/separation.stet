// Checks every way of separating a row, to see that it has no second answer.
//
// The search works as a reader with a pencil does. The row's first letter has to begin some word,
// so it crosses out each such word in each possible way, and goes on with the letters left over.
part proofs/separation

import ./tiles { Tile, row_of, word_on }
import ./word_list { Letters }

// Each tile's track spells a listed word. There may be any number of tracks, and two may be alike.
pub spec fn is_separation(tiles: [Tile], listed: [Letters]) -> Bool {
  every tile in tiles {
    any word in listed { word == word_on(tiles, tile.track) }
  }
}

pub spec fn has_word(tiles: [Tile], word: [Char]) -> Bool {
  any tile in tiles { word_on(tiles, tile.track) == word }
}

// The tracks spell the answer's words, once each, and nothing else.
pub spec fn spells_exactly(tiles: [Tile], answer: [Letters]) -> Bool {
  (every word in answer { has_word(tiles, word) })
    and is_separation(tiles, answer)
    and every one in tiles {
      every other in tiles {
        if word_on(tiles, one.track) == word_on(tiles, other.track) { one.track == other.track }
      }
    }
}

// However the row is separated into listed words, it gives this answer.
pub spec fn is_only_answer(row: [Char], answer: [Letters], listed: [Letters]) -> Bool {
  every tiles: [Tile] {
    if row_of(tiles) == row and is_separation(tiles, listed) { spells_exactly(tiles, answer) }
  }
}

pub spec fn all_differ(words: [Letters]) -> Bool {
  every later in 0..words.size {
    every earlier in 0..later { words[earlier] != words[later] }
  }
}

// Whether the word's letters are in the row in order, with any others between them.
fn is_within(word: [Char], row: [Char]) -> Bool {
  claim result == is_subsequence(word, row)

  var missing = word.size
  for at, letter in reverse row {
    invariant is_subsequence(word, row) == is_subsequence(word[..missing], row[..at])

    if missing > 0 and word[missing - 1] == letter { missing -= 1 }
  }

  missing == 0
}

// What may be left of the row once the word is crossed out. Many ways of sharing out a repeated
// letter leave the same thing, and the Set keeps them from multiplying.
fn leftovers(row: [Char], word: [Char]) -> Set<Letters> {
  claim has_leftovers(result, row, word)

  var found = Set<Letters>()
  found.add([])
  for at in 0..row.size {
    invariant has_beginnings(found, row[..at], word, row.size - word.size)

    found = after_letter(found, row[..at + 1], word, row.size - word.size)
  }

  found
}

// Takes the leftovers of all but the last letter of `seen`, and crosses that letter out or keeps
// it.
fn after_letter(before: Set<Letters>, seen: [Char], word: [Char], room: Int) -> Set<Letters> {
  require seen.size > 0
  claim if has_beginnings(before, seen[..seen.size - 1], word, room) {
    has_beginnings(result, seen, word, room)
  }

  at = seen.size - 1
  var after = Set<Letters>()
  for kept in before {
    invariant every done in before { _rest.has(done) or is_carried(done, after, seen, word, room) }

    if word.get(at - kept.size) == seen[at] { after.add(kept) }
    if kept.size < room { after.add(kept + [seen[at]]) }
  }

  after
}

// `dead_ends` has the leftovers that have already been found to have no separation.
fn can_separate(row: [Char], listed: [Letters], edit dead_ends: Set<Letters>) -> Bool {
  proved require every rest in dead_ends { is_dead_end(rest, listed) }
  claim every rest in dead_ends { is_dead_end(rest, listed) }
  claim result or is_dead_end(row, listed)

  first = row.first() else return true
  if dead_ends.has(row) { return false }
  for at, word in listed {
    invariant every tried in listed[..at] { leads_nowhere(row, tried, listed) }

    if word.first() != first or not is_within(word, row) { continue }
    rests = leftovers(row[1..], word[1..]).keys()
    for done, rest in rests {
      invariant every tried in rests[..done] { is_dead_end(tried, listed) }

      if can_separate(rest, listed, edit dead_ends) { return true }
    }
  }

  proof no_word_begins(row, listed)
  dead_ends.add(row)
  false
}

// The answer's words use up the whole row, so any other answer would have to leave one of them out.
pub fn has_one_answer(row: [Char], answer: [Letters], listed: [Letters]) -> Bool {
  proved require all_differ(answer), row.size == answer.sum(word => word.size)
  claim if result { is_only_answer(row, answer, listed) }

  present = listed.filter(word => is_within(word, row))
  for left_out in answer {
    others = present.filter(word => word != left_out)
    var dead_ends = Set<Letters>()
    if can_separate(row, others, edit dead_ends) { return false }
    proof is_needed(row, left_out, listed, others)
  }

  proof yields_nothing_else(row, answer, listed)
  true
}
