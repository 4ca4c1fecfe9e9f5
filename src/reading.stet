// How a reader spots a word among other letters.
import text_search
import ./word_list { Letters }

// A reader knows a word whatever its capitals and accents are.
pub fn plain(letters: [Char]) -> Letters {
  letters.flat_map(letter => text_search.fold("{letter}").char_list())
}

pub spec fn has_run(letters: [Char], word: [Char]) -> Bool {
  any end in word.size..=letters.size { letters[end - word.size..end] == word }
}

pub fn contains(letters: [Char], word: [Char]) -> Bool {
  claim result == has_run(letters, word)

  for end in word.size..=letters.size {
    if letters[end - word.size..end] == word { return true }
  }

  false
}

const okina = 'ʻ'

// The ways that a reader might take a name.
pub table Reading | ampersand: Str | skips_okina: Bool {
  as_written      | "&"            | false
  without_okina   | "&"            | true
  aloud           | "AND"          | true
}

pub fn Reading.word_letters(self, word: [Char]) -> Letters {
  // A word that's all ʻokinas keeps them, since an empty one would be in every name.
  if not @skips_okina or word.all(letter => letter == okina) { return plain(word) }
  plain(word.filter(letter => letter != okina))
}

// Just the plain letters of a name, so that its spaces and punctuation can't hide a word.
pub fn Reading.name_letters(self, name: Str) -> Letters {
  spelling = word_list.spelling_of(name.replace("&", @ampersand))
  @word_letters(spelling.char_list().filter(word_list.gets_tile))
}
