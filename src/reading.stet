// How a reader spots a word among other letters.
import text_search
import ./word_list { Letters }

// A reader knows a word whatever its capitals and accents are.
pub fn plain(letters: [Char]) -> Letters {
  letters.flat_map(letter => text_search.fold("{letter}").char_list())
}

pub spec fn has_run(letters: [Char], word: [Char]) -> Bool {
  any end in word.size..=letters.size { letters[end - word.size..end] == word }
}

pub fn contains(letters: [Char], word: [Char]) -> Bool {
  claim result == has_run(letters, word)

  for end in word.size..=letters.size {
    if letters[end - word.size..end] == word { return true }
  }

  false
}
