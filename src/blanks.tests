import ./typed_lists { Entry }

fn blanked(entry: Str, gives_first: Bool) -> Text {
  text(pattern(word_list.parse_word(entry), gives_first))
}

test blanked {
  "mince pie", false       => "_____ ___"
  "mince pie", true        => "M____ ___"
  "ox", true               => "O_"
  "’cello", true           => "’C____"
  "\u{2bc}em", true        => "\u{2bc}E_"
  "\u{2bb}ukulele", true   => "\u{2bb}_______"
  "St. John’s-wort", false => "__. ____’_-____"
  "e\u{301}tude", true     => "É____"
  "Soße", false            => "_____"
}

test "every letter is blank but the first, and what's between letters is kept" (entry: Entry) {
  // ß is two letters.
  rest = "_".repeat(entry.first.capitals.char_count() - 1)
    + entry.rest
      .map(((gap, letter)) => gap.printed + "_".repeat(letter.capitals.char_count()))
      .join("")
  expect blanked(entry.typed(), false) == "_{rest}"
  expect blanked(entry.typed(), true) == "{entry.letters()[0]}{rest}"
}
