// Lists as a leader might type them, with what they mean worked out without the parser.
import ./word_list { Letters }

pub table TypedLetter | typed: Str | capitals: Str | unaccented: Str {
  a                   | "a"        | "A"           | "a"
  capital_a           | "A"        | "A"           | "A"
  b                   | "b"        | "B"           | "b"
  e                   | "e"        | "E"           | "e"
  e_acute             | "\u{e9}"   | "É"           | "e"
  e_then_acute        | "e\u{301}" | "É"           | "e"
  sharp_s             | "ß"        | "SS"          | "ß"
  zhe                 | "ж"        | "Ж"           | "ж"
  omega_tonos         | "ώ"        | "Ώ"           | "ω"
}

// What may come between two letters, and gets no tile.
pub table Gap  | typed: Str | printed: Str {
  nothing      | ""         | ""
  space        | " "        | " "
  spaces       | " \u{a0}"  | " "
  hyphen       | "-"        | "-"
  period       | ". "       | ". "
  apostrophe   | "'"        | "'"
  curly        | "’"        | "’"
  opening      | "‘"        | "‘"
  modifier     | "\u{2bc}"  | "\u{2bc}"
  true_hyphen  | "\u{2010}" | "\u{2010}"
  non_breaking | "\u{2011}" | "\u{2011}"
  en_dash      | "\u{2013}" | "\u{2013}"
}

pub data Entry { first: TypedLetter, rest: List<(Gap, TypedLetter)> } where 1 <= rest.size <= 3

pub fn Entry.typed(self) -> Text {
  @first.typed + @rest.map(((gap, letter)) => gap.typed + letter.typed).join("")
}

pub fn Entry.unaccented(self) -> Text {
  @first.unaccented + @rest.map(((_, letter)) => letter.unaccented).join("")
}

pub fn Entry.spelling(self) -> Text {
  @first.capitals + @rest.map(((gap, letter)) => gap.printed + letter.capitals).join("")
}

pub fn Entry.letters(self) -> Letters {
  (@first.capitals + @rest.map(((_, letter)) => letter.capitals).join("")).char_list()
}

// Headings with the same `group` differ only in their capitals and spaces.
pub table Heading | typed: Str       | printed: Str   | group: Int {
  foods           | "Foods"          | "Foods"        | 0
  foods_again     | " FOODS "        | "FOODS"        | 0
  pets            | "Pets, or not"   | "Pets, or not" | 1
  pets_again      | "pets,  or\tnot" | "pets, or not" | 1
  other           | "1920s"          | "1920s"        | 2
}

pub table Separator | typed: Str {
  comma             | ","
  loose_commas      | " , ,\t"
  tab               | "\t"
  new_line          | "\n"
  windows_lines     | ",\r\n\r\n  "
  mac_line          | "\r"
  comment           | " # Birds: hen, owl\n"
}

pub data Section { heading: Heading, entries: List<(Separator, Entry)> }

pub fn typed_list(sections: [Section]) -> Text {
  sections
    .map(section => {
      entries = section.entries.map(((separator, entry)) => separator.typed + entry.typed())
      "{section.heading.typed}:{entries.join("")}"
    })
    .join("\n")
}

// Each group's name and spellings, in the order that they first appear.
pub fn meaning(sections: [Section]) -> List<(Text, List<Text>)> {
  var groups = Map<Int, (Text, List<Entry>)>()
  for section in sections {
    edit group = groups.get_or_insert(section.heading.group, (section.heading.printed, []))
    for (_, entry) in section.entries {
      if group.1.all(earlier => earlier.letters() != entry.letters()) { group.1.push(entry) }
    }
  }

  groups.values().map(((name, entries)) => (name, entries.map(entry => entry.spelling())))
}
