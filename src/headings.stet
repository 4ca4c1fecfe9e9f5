// The sheet prints each row's group above it, so a word that's in a group's name would be given
// away. So would one that's in the leader's own title.
import ./reading { contains, has_run, plain }
import ./word_list { Group, Letters }

// Just the plain letters of a name, so that its spaces and punctuation can't hide a word.
fn name_letters(name: Str) -> Letters {
  plain(word_list.spelling_of(name).char_list().filter(word_list.gets_tile))
}

// The word is somewhere in the name, even as part of a longer one, as CAT is in "Big cats".
pub spec fn gives_away(name: Str, word: [Char]) -> Bool { has_run(name_letters(name), plain(word)) }

pub spec fn is_secret(word: [Char], groups: [Group]) -> Bool {
  every group in groups { not gives_away(group.name, word) }
}

// The same groups, with just the words that none of their names gives away.
pub fn without_giveaways(groups: [Group]) -> List<Group> {
  claim result.size == groups.size
  claim every at, group in result {
    group.name == groups[at].name
      and (every word in group.words {
        groups[at].words.has(word) and is_secret(word.letters, groups)
      })
      and every word in groups[at].words {
        if is_secret(word.letters, groups) { group.words.has(word) }
      }
  }

  names = groups.map(group => name_letters(group.name))
  groups.map(group => Group {
    name: group.name,
    words: group.words.filter(word => {
      letters = plain(word.letters)
      not names.any(name => contains(name, letters))
    }),
  })
}

pub fn is_in_title(word: [Char], title: Str) -> Bool {
  claim result == gives_away(title, word)

  contains(name_letters(title), plain(word))
}

// The same groups, with just the words that the title doesn't give away.
pub fn without_words_in(title: Str, groups: [Group]) -> List<Group> {
  claim result.size == groups.size
  claim every at, group in result {
    group.name == groups[at].name
      and (every word in group.words {
        groups[at].words.has(word) and not gives_away(title, word.letters)
      })
      and every word in groups[at].words {
        if not gives_away(title, word.letters) { group.words.has(word) }
      }
  }

  groups.map(group => Group {
    name: group.name,
    words: group.words.filter(word => not is_in_title(word.letters, title)),
  })
}
