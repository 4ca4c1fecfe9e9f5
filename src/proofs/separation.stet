part of separation

spec fn is_subsequence(word: [Char], row: [Char]) -> Bool {
  if word.size == 0 { return true }
  last = row.last() else return false
  rest = if word[word.size - 1] == last { word[..word.size - 1] } else { word }
  is_subsequence(rest, row[..row.size - 1])
}

// Crossing the word out of the row can leave `rest`.
spec fn leaves(row: [Char], word: [Char], rest: [Char]) -> Bool {
  claim if result { row.size == word.size + rest.size }

  last = row.last() else return word.size == 0 and rest.size == 0
  before = row[..row.size - 1]
  (word.last() == last and leaves(before, word[..word.size - 1], rest))
    or (rest.last() == last and leaves(before, word, rest[..rest.size - 1]))
}

spec fn has_leftovers(found: Set<Letters>, row: [Char], word: [Char]) -> Bool {
  every rest: [Char] {
    if leaves(row, word, rest) { found.has(rest) }
  }
}

// `found` has all that crossing out a beginning of the word can leave, up to `room` letters long.
spec fn has_beginnings(found: Set<Letters>, seen: [Char], word: [Char], room: Int) -> Bool {
  every rest: [Char] {
    if rest.size <= room
        and 0 <= seen.size - rest.size <= word.size
        and leaves(seen, word[..seen.size - rest.size], rest) {
      found.has(rest)
    }
  }
}

// `after` has whatever the last letter of `seen` can turn `kept` into.
spec fn is_carried(
  kept: [Char],
  after: Set<Letters>,
  seen: [Char],
  word: [Char],
  room: Int,
) -> Bool {
  last = seen.last() else return true
  (if word.get(seen.size - 1 - kept.size) == last { after.has(kept) })
    and if kept.size < room { after.has(kept + [last]) }
}

spec fn is_dead_end(row: [Char], listed: [Letters]) -> Bool {
  every tiles: [Tile] {
    if row_of(tiles) == row { not is_separation(tiles, listed) }
  }
}

// If the word can begin the row, crossing it out always leaves a dead end.
spec fn leads_nowhere(row: [Char], word: [Char], listed: [Letters]) -> Bool {
  if row.size == 0 or word.size == 0 or word[0] != row[0] or not is_subsequence(word, row) {
    return true
  }

  every rest: [Char] {
    if leaves(row[1..], word[1..], rest) { is_dead_end(rest, listed) }
  }
}

spec fn without_track(tiles: [Tile], track: Int) -> [Tile] {
  tiles.filter(tile => tile.track != track)
}

// A word stays within a row that gains a letter, and so does a word that loses one.
proof fn stays_within(word: [Char], row: [Char]) {
  claim if word.size > 0 and is_subsequence(word, row) {
    is_subsequence(word[..word.size - 1], row)
  }

  claim if row.size > 0 and is_subsequence(word, row[..row.size - 1]) { is_subsequence(word, row) }

  if row.size > 0 and word.size > 0 {
    stays_within(word, row[..row.size - 1])
    stays_within(word[..word.size - 1], row[..row.size - 1])
  }
}

proof fn lift_track(tiles: [Tile], track: Int) {
  claim is_subsequence(word_on(tiles, track), row_of(tiles))
  claim leaves(row_of(tiles), word_on(tiles, track), row_of(without_track(tiles, track)))

  if tiles.last() is some(last) {
    before = tiles[..tiles.size - 1]
    lift_track(before, track)
    prove row_of(tiles) == row_of(before) + [last.letter]
    if last.track == track {
      prove word_on(tiles, track) == word_on(before, track) + [last.letter]

      // The last letter goes with the word, so what's left is the same.
      prove without_track(tiles, track) == without_track(before, track)
    } else {
      prove row_of(without_track(tiles, track))
        == row_of(without_track(before, track)) + [last.letter]
      stays_within(word_on(tiles, track), row_of(tiles))
    }
  }
}

proof fn other_track_stays(tiles: [Tile], lifted: Int, other: Int) {
  claim if other != lifted {
    word_on(without_track(tiles, lifted), other) == word_on(tiles, other)
  }

  if tiles.size > 0 { other_track_stays(tiles[..tiles.size - 1], lifted, other) }
}

proof fn is_no_dead_end(tiles: [Tile], listed: [Letters]) {
  claim if is_separation(tiles, listed) { not is_dead_end(row_of(tiles), listed) }
}

// In any separation, the first tile's word can be crossed out, and what's left is a separation too.
proof fn first_word_leads_on(tiles: [Tile], listed: [Letters]) {
  require tiles.size > 0, is_separation(tiles, listed)
  claim not leads_nowhere(row_of(tiles), word_on(tiles, tiles[0].track), listed)

  track = tiles[0].track
  rest = without_track(tiles, track)
  lift_track(tiles, track)
  lift_track(tiles[1..], track)
  prove word_on(tiles, track) == [tiles[0].letter] + word_on(tiles[1..], track)

  // The first tile is on that track, so the other tracks lie wholly after it.
  prove rest == without_track(tiles[1..], track)

  // Crossing out the rest of the first word leaves just the other tracks.
  prove leaves(row_of(tiles)[1..], word_on(tiles, track)[1..], row_of(rest))
  prove every tile in rest { word_on(rest, tile.track) == word_on(tiles, tile.track) } by {
    other_track_stays(tiles, track, tile.track)
  }

  prove is_separation(rest, listed)

  // So this is a leftover that the search can't have ruled out.
  is_no_dead_end(rest, listed)
}

proof fn no_word_begins(row: [Char], listed: [Letters]) {
  require row.size > 0, every word in listed { leads_nowhere(row, word, listed) }
  claim is_dead_end(row, listed)

  prove every tiles: [Tile] {
    if row_of(tiles) == row and is_separation(tiles, listed) { false }
  } by {
    first_word_leads_on(tiles, listed)
  }
}

proof fn is_needed(row: [Char], needed: [Char], listed: [Letters], others: [Letters]) {
  require is_dead_end(row, others)
  require every word in listed {
    if word != needed and is_subsequence(word, row) { others.has(word) }
  }

  claim every tiles: [Tile] {
    if row_of(tiles) == row and is_separation(tiles, listed) { has_word(tiles, needed) }
  } by {
    prove every tile in tiles { is_subsequence(word_on(tiles, tile.track), row) } by {
      lift_track(tiles, tile.track)
    }

    // Some track spells a word that isn't among the others, and that can only be `needed`.
    prove not is_separation(tiles, others)
  }
}

// However the row is separated into listed words, each word of the answer is among them.
spec fn always_yields(row: [Char], answer: [Letters], listed: [Letters]) -> Bool {
  every tiles: [Tile] {
    if row_of(tiles) == row and is_separation(tiles, listed) {
      every word in answer { has_word(tiles, word) }
    }
  }
}

// Different words lie on different tracks, so they need as many tiles as they have letters.
proof fn no_tile_is_spare(tiles: [Tile], answer: [Letters]) {
  require all_differ(answer), every word in answer { has_word(tiles, word) }
  claim tiles.size >= answer.sum(word => word.size)
  claim if tiles.size == answer.sum(word => word.size) { spells_exactly(tiles, answer) }
  decreases answer.size

  last = answer.last() else return
  earlier = answer[..answer.size - 1]
  prove has_word(tiles, last)
  at = tiles.find_where(tile => word_on(tiles, tile.track) == last) else return
  track = tiles[at].track
  rest = without_track(tiles, track)
  prove tiles.size == last.size + rest.size
  prove every tile in tiles {
    if tile.track != track {
      rest.has(tile) and word_on(rest, tile.track) == word_on(tiles, tile.track)
    }
  } by {
    other_track_stays(tiles, track, tile.track)
  }

  prove every word in earlier { word != last and has_word(rest, word) }
  no_tile_is_spare(rest, earlier)
}

proof fn yields_nothing_else(row: [Char], answer: [Letters], listed: [Letters]) {
  require all_differ(answer), row.size == answer.sum(word => word.size)
  require always_yields(row, answer, listed)
  claim is_only_answer(row, answer, listed)

  prove every tiles: [Tile] {
    if row_of(tiles) == row and is_separation(tiles, listed) { spells_exactly(tiles, answer) }
  } by {
    no_tile_is_spare(tiles, answer)
  }
}
