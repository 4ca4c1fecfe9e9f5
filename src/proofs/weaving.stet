part of weaving

// The end of a piece is a piece too.
proof fn shorter_piece(row: [Char], end: Int, size: Int, shorter: Int, word: [Char]) {
  claim if is_piece(row, end, size, word) and 1 <= shorter <= size {
    is_piece(row, end, shorter, word)
  }

  prove every word_end in size..=word.size {
    if 1 <= shorter <= size <= end <= row.size
        and row[end - size..end] == word[word_end - size..word_end] {
      row[end - shorter..end] == word[word_end - shorter..word_end]
    }
  }
}

// A new letter can only expose a piece that ends with it.
proof fn still_hides(row: [Char], letter: Char, word: [Char], longest_piece: Int) {
  require longest_piece >= 0

  spec longer = row + [letter]
  spec too_long = min(longest_piece + 1, word.size)
  claim if hides(row, word, longest_piece) and not is_piece(longer, longer.size, too_long, word) {
    hides(longer, word, longest_piece)
  }

  prove every end: Int, size: Int {
    if end <= row.size and is_piece(longer, end, size, word) { is_piece(row, end, size, word) }
  }

  prove every size: Int {
    if size >= too_long and is_piece(longer, longer.size, size, word) {
      is_piece(longer, longer.size, too_long, word)
    }
  } by {
    shorter_piece(longer, longer.size, size, too_long, word)
  }
}

proof fn all_used(used: [Size], words: [Letters]) {
  require used.size == words.size, every track in 0..words.size { used[track] <= words[track].size }
  claim used.sum() <= words.sum(word => word.size)
  claim if used.sum() == words.sum(word => word.size) {
    every track in 0..words.size { used[track] == words[track].size }
  }

  if words.size > 0 { all_used(used[..used.size - 1], words[..words.size - 1]) }
}

// A draft with as many tiles as the words have letters has used up each word.
proof fn is_finished(draft: Draft, words: [Letters]) {
  require draft.begins_weave(words), draft.tiles.size == words.sum(word => word.size)
  claim is_weave(draft.tiles, words)

  all_used(draft.used, words)
}
