// Lists as a leader might type them, with what they mean worked out without the parser.
import ./word_list { Letters }

pub table TypedLetter | typed: Str | capitals: Str {
  a                   | "a"        | "A"
  capital_a           | "A"        | "A"
  b                   | "b"        | "B"
  e                   | "e"        | "E"
  e_acute             | "\u{e9}"   | "É"
  e_then_acute        | "e\u{301}" | "É"
  sharp_s             | "ß"        | "SS"
  zhe                 | "ж"        | "Ж"
}

// What may come between two letters, and gets no tile.
pub table Gap | typed: Str | printed: Str {
  nothing     | ""         | ""
  space       | " "        | " "
  spaces      | " \u{a0}"  | " "
  hyphen      | "-"        | "-"
  period      | ". "       | ". "
  apostrophe  | "'"        | "'"
  curly       | "’"        | "’"
}

pub data Entry { first: TypedLetter, rest: List<(Gap, TypedLetter)> } where 1 <= rest.size <= 3

pub fn Entry.typed(self) -> Text {
  @first.typed + @rest.map(((gap, letter)) => gap.typed + letter.typed).join("")
}

pub fn Entry.spelling(self) -> Text {
  @first.capitals + @rest.map(((gap, letter)) => gap.printed + letter.capitals).join("")
}

pub fn Entry.letters(self) -> Letters {
  (@first.capitals + @rest.map(((_, letter)) => letter.capitals).join("")).char_list()
}
