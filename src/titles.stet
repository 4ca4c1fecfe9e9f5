// A title of the leader's own, and how it's read from what she typed.
import unicode

const max_characters = 60

pub type Title { pub readonly text: Text }
  // It has nothing that XML forbids, and no line break or other control character.
  claim not @text.is_empty()
  claim every character in @text.char_list() {
    not (character is '\u{0}'..='\u{1f}' | '\u{7f}'..='\u{9f}' | '\u{2028}' | '\u{2029}'
      | '\u{fffe}' | '\u{ffff}')
  }

pub table Problem | message: Str {
  empty           | "can't be empty"
  too_long        | "can't have over 60 characters"
  unprintable     | "can't have a control character, or anything else that isn't text"
}

// An SVG file can't hold U+FFFE or U+FFFF, so the pages wouldn't match the printed text.
fn is_unprintable(character: Char) -> Bool {
  character.is_unsafe_to_print() or character is '\u{fffe}' | '\u{ffff}'
}

// Counts as a reader would. The longest emoji is made of ten characters, so anything longer is a
// pile of them, and each one counts.
fn length(text: Str) -> Int {
  unicode.graphemes(text)
    .map(seen => seen.char_count())
    .sum(parts => if parts > 10 { parts } else { 1 })
}

pub fn parse(typed: Str) -> Title {
  text = unicode.words(typed).join(" ")
  if text.is_empty() { fail Problem.empty }
  if text.char_list().any(is_unprintable) { fail Problem.unprintable }
  if length(text) > max_characters { fail Problem.too_long }
  Title { text }
}
