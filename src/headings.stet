// The sheet prints each row's group above it, so a word that's in a group's name would be given
// away. So would one that's in the leader's own title. Here, both of those are names.
import ./reading { contains, has_run, plain }
import ./word_list { Group, Letters, Word }

const okina = 'ʻ'

// The ways that a reader might take a name.
pub table Reading | ampersand: Str | skips_okina: Bool {
  as_written      | "&"            | false
  without_okina   | "&"            | true
  aloud           | "AND"          | true
}

fn Reading.word_letters(self, word: [Char]) -> Letters {
  // A word that's all ʻokinas keeps them, since an empty one would be in every name.
  if not @skips_okina or word.all(letter => letter == okina) { return plain(word) }
  plain(word.filter(letter => letter != okina))
}

// Just the plain letters of a name, so that its spaces and punctuation can't hide a word.
fn Reading.name_letters(self, name: Str) -> Letters {
  spelling = word_list.spelling_of(name.replace("&", @ampersand))
  @word_letters(spelling.char_list().filter(word_list.gets_tile))
}

// The word is somewhere in the name, even as part of a longer one, as CAT is in "Big cats".
pub spec fn gives_away(name: Str, word: [Char], readings: [Reading]) -> Bool {
  any reading in readings {
    has_run(reading.name_letters(name), reading.word_letters(word))
  }
}

pub spec fn is_secret(word: [Char], names: [Text], readings: [Reading]) -> Bool {
  every name in names { not gives_away(name, word, readings) }
}

// The letters of some names, as one reading takes them. They're worked out once for all the words.
data ReadNames { reading: Reading, names: List<Letters> }

fn read_names(names: [Text], readings: [Reading]) -> List<ReadNames> {
  readings.map(reading => ReadNames {
    reading,
    names: names.map(name => reading.name_letters(name)),
  })
}

fn ReadNames.show(self, word: Word) -> Bool {
  letters = @reading.word_letters(word.letters)
  @names.any(name => contains(name, letters))
}

pub fn are_secret(words: [Word], names: [Text], readings: [Reading]) -> Bool {
  claim result == every word in words { is_secret(word.letters, names, readings) }

  seen = read_names(names, readings)
  words.all(word => not seen.any(each => each.show(word)))
}

// The same groups, with just the words that none of the names gives away.
pub fn without_giveaways(groups: [Group], names: [Text], readings: [Reading]) -> List<Group> {
  claim result.size == groups.size
  claim every at, group in result {
    group.name == groups[at].name
      and (every word in group.words {
        groups[at].words.has(word) and is_secret(word.letters, names, readings)
      })
      and every word in groups[at].words {
        if is_secret(word.letters, names, readings) { group.words.has(word) }
      }
  }

  seen = read_names(names, readings)
  groups.map(group => Group {
    name: group.name,
    words: group.words.filter(word => not seen.any(each => each.show(word))),
  })
}
