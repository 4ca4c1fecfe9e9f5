// A row of letter tiles, and what it means for one to be woven from words.
import ./word_list { Letters }

// The tiles on one track make up one word.
pub data Tile { letter: Char, track: Int }

// What the reader sees.
pub spec fn row_of(tiles: [Tile]) -> [Char] { tiles.map(tile => tile.letter) }

// What one track spells, from left to right.
pub spec fn word_on(tiles: [Tile], track: Int) -> [Char] {
  row_of(tiles.filter(tile => tile.track == track))
}

// Every tile is on the track of one of the words, and each track spells exactly its word.
pub spec fn is_weave(tiles: [Tile], words: [Letters]) -> Bool {
  (every tile in tiles { 0 <= tile.track < words.size })
    and every track in 0..words.size { word_on(tiles, track) == words[track] }
}

// The `size` letters before `end` in the row are also side by side in the word. Tracks play no part
// in this, since the reader can't see them.
pub spec fn is_piece(row: [Char], end: Int, size: Int, word: [Char]) -> Bool {
  1 <= size <= end <= row.size
    and any word_end in size..=word.size { row[end - size..end] == word[word_end - size..word_end] }
}

// No unbroken piece of the word in the row is longer than `longest_piece`, or is the whole word.
pub spec fn hides(row: [Char], word: [Char], longest_piece: Int) -> Bool {
  every end: Int, size: Int {
    if is_piece(row, end, size, word) { size <= longest_piece and size < word.size }
  }
}

pub fn row(tiles: [Tile]) -> Letters {
  claim result == row_of(tiles)

  tiles.map(tile => tile.letter)
}
