// The leader's list: named groups of words, and how they're read from her file.
import unicode

// What goes on the tiles, one capital for each.
pub type Letters = List<Char>

// The spelling keeps its spaces and punctuation, for the key. Only the letters tell words apart.
pub type Word { pub readonly spelling: Text, pub readonly letters: Letters }
  // An answer that prints the spelling shows the very letters that were woven.
  claim @letters == letters_in(@spelling)
  claim @letters.size >= 2

pub data Group { name: Text, words: List<Word> }
pub data WordList { groups: List<Group> }

pub type Problem = no_group(Text) | bad_name | not_a_letter(Text) | too_short(Text)
pub data BadLine { number: Int, problem: Problem }

pub fn BadLine.message(self) -> Text {
  reason = match @problem {
    :no_group(word) => "\"{word}\" is in no group. Put a name such as \"Foods:\" before it"
    :bad_name => "a group needs a printable name before its colon"
    :not_a_letter(word) => "\"{word}\" has a character that can't go on a letter tile"
    :too_short(word) => "\"{word}\" needs at least two letters"
  }

  "line {@number}: {reason}"
}

// The words of every group. One that's in several groups is here several times.
pub fn WordList.all_words(self) -> List<Letters> {
  claim every group in @groups {
    every word in group.words { result.has(word.letters) }
  }

  @groups.flat_map(group => group.words.map(word => word.letters))
}

pub fn Group.is_named(self, name: Str) -> Bool { unicode.name_key(@name) == unicode.name_key(name) }

// Spaces, hyphens, periods and apostrophes get no tile, and every other character does.
pub spec fn letters_in(spelling: Str) -> [Char] {
  spelling.char_list().filter(each => not (each.is_space() or each is '-' | '.' | '\'' | '’'))
}

fn has_no_tile(character: Char) -> Bool {
  character.is_space() or character is '-' | '.' | '\'' | '’'
}

pub fn parse_word(entry: Str) -> Word {
  spelling = unicode.nfc(unicode.upper(unicode.words(entry).join(" ")))
  letters = spelling.char_list().filter(character => not has_no_tile(character))
  if not letters.all(unicode.is_letter) { fail Problem.not_a_letter(entry) }
  if letters.size < 2 { fail Problem.too_short(entry) }
  Word { spelling, letters }
}

fn parse_name(heading: Str) -> Text {
  name = unicode.words(heading).join(" ")
  if name.is_empty() or not name.char_list().all(unicode.is_printable) { fail Problem.bad_name }
  name
}

// `current` is the position of the group that the latest heading named.
type Reader { groups: List<Group> = [], current: Int? = none }

fn Reader.open_group(edit self, name: Str) {
  @current = @groups.find_where(group => group.is_named(name))
  if @current is none {
    @current = @groups.size
    @groups.push(Group { name, words: [] })
  }
}

fn Reader.read_line(edit self, line: Str) {
  (content, _) = line.cut('#')
  (before_colon, after_colon) = content.cut(':')
  if after_colon is not none { @open_group(parse_name(before_colon)) }

  for part in (after_colon else before_colon).split(',') {
    entry = unicode.trim(part)
    if entry.is_empty() { continue }
    current = @current else fail Problem.no_group(entry)
    @groups[current].words.push(parse_word(entry))
  }
}

fn without_repeats(words: [Word]) -> List<Word> {
  var by_letters = Map<Letters, Word>()
  for word in words {
    if not by_letters.has(word.letters) { by_letters[word.letters] = word }
  }

  by_letters.values()
}

pub fn parse(text: Str) -> WordList {
  var reader = Reader {}
  for index, line in text.trim_prefix("\u{feff}").lines() {
    reader.read_line(line) catch problem { fail BadLine { number: index + 1, problem } }
  }

  for edit group in reader.groups { group.words = without_repeats(group.words) }
  WordList { groups: reader.groups }
}
