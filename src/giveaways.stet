// Finds the words that a sheet would give away. It prints each row's group above the row, and the
// leader's own title at the top. Here, both of those are names.
import ./reading { Reading, contains, has_run }
import ./word_list { Group, Letters, Word }

// The word is somewhere in the name, even as part of a longer one, as CAT is in "Big cats".
pub spec fn gives_away(name: Str, word: [Char], readings: [Reading]) -> Bool {
  any reading in readings {
    has_run(reading.name_letters(name), reading.word_letters(word))
  }
}

pub spec fn is_given_away(word: [Char], names: [Text], readings: [Reading]) -> Bool {
  any name in names { gives_away(name, word, readings) }
}

// The letters of some names, as one reading takes them. They're worked out once for all the words.
data ReadNames { reading: Reading, names: List<Letters> }

fn read_names(names: [Text], readings: [Reading]) -> List<ReadNames> {
  readings.map(reading => ReadNames {
    reading,
    names: names.map(name => reading.name_letters(name)),
  })
}

fn ReadNames.give_away(self, word: Word) -> Bool {
  letters = @reading.word_letters(word.letters)
  @names.any(name => contains(name, letters))
}

pub fn any_given_away(words: [Word], names: [Text], readings: [Reading]) -> Bool {
  claim result == any word in words { is_given_away(word.letters, names, readings) }

  seen = read_names(names, readings)
  words.any(word => seen.any(each => each.give_away(word)))
}

// The same groups, with just the words that none of the names gives away.
pub fn without_giveaways(groups: [Group], names: [Text], readings: [Reading]) -> List<Group> {
  claim result.size == groups.size
  claim every at, group in result {
    group.name == groups[at].name
      and (every word in group.words {
        groups[at].words.has(word) and not is_given_away(word.letters, names, readings)
      })
      and every word in groups[at].words {
        if not is_given_away(word.letters, names, readings) { group.words.has(word) }
      }
  }

  seen = read_names(names, readings)
  groups.map(group => Group {
    name: group.name,
    words: group.words.filter(word => not seen.any(each => each.give_away(word))),
  })
}
