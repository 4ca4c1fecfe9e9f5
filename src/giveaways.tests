import ./typed_lists { Entry }

fn words_kept(text: Str) -> Text {
  groups = word_list.parse(text).groups
  without_giveaways(groups, groups.map(group => group.name), Reading.all)
    .flat_map(group => group.words.map(word => word.spelling))
    .join("+")
}

test words_kept {
  "Afternoon tea: tea, scone"                   => "SCONE"
  "Teatime: tea, scone"                         => "SCONE"
  "Big cats: cat, lion"                         => "LION"
  "Shellfish: fish, crab"                       => "CRAB"
  "Ice-creams: ice cream, sorbet"               => "SORBET"
  "Five o\u{2bc}clock: o'clock, teatime"        => "TEATIME"
  "Rock/pop: rock pop, jazz"                    => "JAZZ"
  "Cafe\u{301} food: caf\u{e9}, soup"           => "SOUP"
  "CAFE ET THE: café, thé, lait"                => "LAIT"
  "Crêpes: crepe, lemon"                        => "LEMON"
  "Fish: cod, hake\nSupper: fish, chips"        => "COD+HAKE+CHIPS"
  "Rock & roll: rock and roll, jazz"            => "JAZZ"
  "Rock & roll: rock roll, jazz"                => "JAZZ"
  "R&B & soul: randb and soul, brand"           => "BRAND"
  "Hawaiʻi: Hawaii, Hawaiʻi, Haʻwaii, Oʻahu"    => "OʻAHU"
  "Hawaiʻi & Maui: Hawaii Maui, Oahu"           => "OAHU"
  "Marks: ʻʻ\nMore ʻʻʻ: ʻʻʻʻ, up"               => "ʻʻʻʻ+UP"
  "Tea: teapot, eat\nPots: teak, top\n1920: up" => "TEAPOT+EAT+TEAK+TOP+UP"
}

test "a name gives away an entry that's typed inside it" (entry: Entry) {
  name = "{each("", "My ", "x")}{entry.typed()}{each("", "s", " (2)")}"
  expect words_kept("{name}: {entry.spelling()}, jam") == "JAM"
}

test "a name gives away an entry, whichever of them has the accents" (entry: Entry) {
  name = each(entry.typed(), entry.spelling(), entry.unaccented())
  expect words_kept("{name}: {each(entry.typed(), entry.unaccented())}, jam") == "JAM"
}

test "whatever gets no tile in an entry hides nothing in a name" {
  for code in 0..0x3001 {
    between = Char.of(u32(code)) else panic("it's below the surrogates")
    word = word_list.parse_word("hi{between}fi") catch _ { continue }
    if word.letters != "HIFI".char_list() { continue }
    expect any_given_away([word], ["My hi{between}fi"], Reading.all)
  }
}
