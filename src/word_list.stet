// The leader's list: named groups of words, and how they're read from her file.
import unicode

// What goes on the tiles, one capital for each.
pub type Letters = List<Char>

// The spelling keeps its spaces and punctuation, for the key. Only the letters tell words apart.
pub type Word { pub readonly spelling: Text, pub readonly letters: Letters }
  // An answer that prints the spelling shows the very letters that were woven.
  claim @letters == letters_in(@spelling)
  claim @letters.size >= 2

pub data Group { name: Text, words: List<Word> }
pub data WordList { groups: List<Group> }

pub type Problem = no_group(Text) | bad_name | not_a_letter(Text) | too_short(Text)
pub data BadLine { number: Int, problem: Problem }

pub fn BadLine.message(self) -> Text {
  reason = match @problem {
    :no_group(word) => "\"{word}\" is in no group. Put a name such as \"Foods:\" before it"
    :bad_name => "a group needs a printable name before its colon"
    :not_a_letter(word) => "\"{word}\" has a character that can't go on a letter tile"
    :too_short(word) => "\"{word}\" needs at least two letters"
  }

  "line {@number}: {reason}"
}

// The words of every group. One that's in several groups is here several times.
pub fn WordList.all_words(self) -> List<Letters> {
  claim every group in @groups {
    every word in group.words { result.has(word.letters) }
  }

  @groups.flat_map(group => group.words.map(word => word.letters))
}

// Names are the same if they differ only in their capitals, or in their kinds of apostrophe and
// hyphen.
fn name_key(name: Str) -> Text {
  var key = ""
  for character in unicode.name_key(name).chars {
    key.push_char(
      if is_apostrophe(character) { '\'' } else if is_hyphen(character) { '-' } else { character }
    )
  }

  key
}

pub fn Group.is_named(self, name: Str) -> Bool { name_key(@name) == name_key(name) }

// Spaces, hyphens, periods and apostrophes get no tile, and every other character does.
pub spec fn is_mark(character: Char) -> Bool {
  hyphen = character is '-' | '\u{2010}' | '\u{2011}' | '\u{2013}'
  apostrophe = character is '\'' | '‘' | '’' | 'ʼ'
  character.is_space() or hyphen or character == '.' or apostrophe
}

pub spec fn letters_in(spelling: Str) -> [Char] {
  spelling.char_list().filter(each => not is_mark(each))
}

// A word processor puts in curly apostrophes, its own two hyphens and the en dash by itself.
fn is_apostrophe(character: Char) -> Bool { character is '\'' | '‘' | '’' | 'ʼ' }
fn is_hyphen(character: Char) -> Bool { character is '-' | '\u{2010}' | '\u{2011}' | '\u{2013}' }

pub fn has_no_tile(character: Char) -> Bool {
  character.is_space() or is_hyphen(character) or character == '.' or is_apostrophe(character)
}

// Unicode counts a few invisible fillers as letters, and they'd get a blank tile.
fn is_visible_letter(character: Char) -> Bool {
  unicode.is_letter(character) and not unicode.is_default_ignorable(character)
}

// Unicode counts the apostrophe ʼ as a letter too.
pub fn gets_tile(character: Char) -> Bool {
  is_visible_letter(character) and not has_no_tile(character)
}

pub fn spelling_of(entry: Str) -> Text {
  unicode.nfc(unicode.upper(unicode.words(entry).join(" ")))
}

pub fn parse_word(entry: Str) -> Word {
  claim if succeeds { result.spelling == spelling_of(entry) }

  // An entry is only refused for what would go on its tiles, and never for a mark that gets none.
  spec on_tiles = letters_in(spelling_of(entry))
  claim succeeds == (on_tiles.size >= 2 and every each in on_tiles { is_visible_letter(each) })

  spelling = spelling_of(entry)
  letters = spelling.char_list().filter(character => not has_no_tile(character))
  if not letters.all(is_visible_letter) { fail Problem.not_a_letter(entry) }
  if letters.size < 2 { fail Problem.too_short(entry) }
  Word { spelling, letters }
}

fn parse_name(heading: Str) -> Text {
  name = unicode.words(heading).join(" ")
  if name.is_empty() or not name.char_list().all(unicode.is_printable) { fail Problem.bad_name }
  name
}

// A spreadsheet puts tabs between its cells.
const entry_ends = ascii_set(",\t")

// A line of the file, without its bullet or its comment.
data Line { heading: Text?, entries: List<Text> }

// The # of "Room #2" or "F#" is part of the text, and any other begins a comment.
fn without_comment(line: Str) -> Str {
  var follows_letter = false
  for (at, character) in unicode.char_indices(line) {
    if character == '#' and not follows_letter and line.get(at + 1) is not some('0'..='9') {
      return line[..at]
    }

    follows_letter = unicode.is_letter(character)
  }

  line
}

// Only a mark that begins a line and has a space or a tab after it is a bullet.
fn without_bullet(line: Str) -> Str {
  (_, unindented) = unicode.split_prefix_where(line, character => character.is_space())
  (mark, rest) = unicode.split_prefix_where(unindented, character => not character.is_space())
  [sign] = mark.char_list() else return line
  if (is_hyphen(sign) or sign is '*' | '•') and not rest.is_empty() { rest } else { line }
}

fn split_line(line: Str) -> Line {
  content = without_comment(without_bullet(line))
  (before_colon, after_colon) = content.cut(':')
  parts = (after_colon else before_colon).split_in(entry_ends).map(part => "{unicode.trim(part)}")
  Line {
    heading: if after_colon is none { none } else { before_colon },
    entries: parts.filter(entry => not entry.is_empty()),
  }
}

// Old Macs and word processors end lines with these. As spaces, they'd run two entries into one.
const other_line_breaks: List<Text> = [
  "\r\n",
  "\r",
  "\u{b}",
  "\u{c}",
  "\u{85}",
  "\u{2028}",
  "\u{2029}",
]

fn lines_of(text: Str) -> List<Line> {
  var plain: Text = text.trim_prefix("\u{feff}")
  for line_break in other_line_breaks { plain = plain.replace(line_break, "\n") }
  plain.lines().map(line => split_line(line))
}

spec fn has_letters(words: [Word], letters: [Char]) -> Bool {
  any word in words { word.letters == letters }
}

spec fn is_listed(groups: [Group], letters: [Char]) -> Bool {
  any group in groups { has_letters(group.words, letters) }
}

spec fn keeps_words(before: [Group], after: [Group]) -> Bool {
  every letters: [Char] {
    if is_listed(before, letters) { is_listed(after, letters) }
  }
}

spec fn has_entries(groups: [Group], line: Line) -> Bool {
  every entry in line.entries { is_listed(groups, letters_in(spelling_of(entry))) }
}

// `current` is the position of the group that the latest heading named.
type Reader { groups: List<Group> = [], current: Int? = none }

fn Reader.open_group(edit self, name: Str) {
  claim keeps_words(old @groups, @groups)

  key = name_key(name)
  @current = @groups.find_where(group => name_key(group.name) == key)
  if @current is none {
    @current = @groups.size
    @groups.push(Group { name, words: [] })
  }
}

fn Reader.add_entry(edit self, entry: Str) {
  claim keeps_words(old @groups, @groups)
  claim if succeeds { is_listed(@groups, letters_in(spelling_of(entry))) }

  current = @current else fail Problem.no_group(entry)
  @groups[current].words.push(parse_word(entry))
}

fn Reader.read_line(edit self, line: Line) {
  claim keeps_words(old @groups, @groups)
  claim if succeeds { has_entries(@groups, line) }

  if line.heading is some(heading) { @open_group(parse_name(heading)) }
  for entry in line.entries { @add_entry(entry) }
}

fn without_repeats(words: [Word]) -> List<Word> {
  claim every word in words { has_letters(result, word.letters) }

  var kept = List<Word>(), seen = Set<Letters>()
  for word in words {
    if seen.add(word.letters) { kept.push(word) }
  }

  kept
}

pub fn parse(text: Str) -> WordList {
  // No entry is lost, so each of them counts in the search for a second answer.
  claim if succeeds {
    every line in lines_of(text) {
      every entry in line.entries { result.all_words().has(letters_in(spelling_of(entry))) }
    }
  }

  lines = lines_of(text)
  var reader = Reader {}
  for index, line in lines {
    invariant every done in lines[..index] { has_entries(reader.groups, done) }

    reader.read_line(line) catch problem { fail BadLine { number: index + 1, problem } }
  }

  WordList {
    groups: reader.groups.map(group => Group { ..group, words: without_repeats(group.words) }),
  }
}
