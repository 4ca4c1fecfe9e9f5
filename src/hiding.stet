// Scores how well a row hides its words. Like the reader, it sees only the letters, not the tracks.
import ./word_list { Letters }

// From 0, for words laid end to end, to 100, for a row that gives the eye nothing to catch.
pub type Score = Int where 0 <= it <= 100

// Readers try every second letter and every third, but seldom count further.
const widest_beat = 3

// Whether the piece can be read by taking letters `step` apart.
fn shows(row: [Char], piece: [Char], step: Int) -> Bool {
  for start in 0..row.size - (piece.size - 1) * step {
    var matched = 0
    while matched < piece.size and row[start + matched * step] == piece[matched] { matched += 1 }
    if matched == piece.size { return true }
  }

  false
}

fn shows_on_a_beat(row: [Char], piece: [Char]) -> Bool {
  for step in 1..=widest_beat {
    if shows(row, piece, step) { return true }
  }

  false
}

// A telltale is a piece of a word that catches the eye. For each that the word has, this says
// whether the row shows it.
fn telltales(row: [Char], word: [Char]) -> List<Bool> {
  var found = List<Bool>()
  for end in 2..=word.size { found.push(shows(row, word[end - 2..end], 1)) }
  for end in 3..=word.size { found.push(shows_on_a_beat(row, word[end - 3..end])) }

  // People recall a word by how it begins, so its first pair counts twice.
  found.push(shows(row, word.first_items(2), 1))
  found
}

// The percentage of possible telltales that the row avoids.
pub fn score(row: [Char], words: [Letters]) -> Score {
  require words.size > 0

  possible = words.flat_map(word => telltales(row, word))
  100 * possible.count(is_shown => not is_shown) / possible.size
}
