expect parse("Café Quiz #3: \"Q&A\" <part 2>").text == "Café Quiz #3: \"Q&A\" <part 2>"
expect parse("  Week 12\n\tat   St. Anne’s ").text == "Week 12 at St. Anne’s"

table Space   | typed: Str {
  space       | " "
  tab         | "\t"
  line_feed   | "\n"
  windows     | "\r\n"
  form_feed   | "\u{c}"
  next_line   | "\u{85}"
  no_break    | "\u{a0}"
  paragraph   | "\u{2029}"
  ideographic | "\u{3000}"
}

// Each is one character to a reader.
table Sign     | typed: Str {
  small        | "a"
  capital      | "Z"
  digit        | "7"
  ampersand    | "&"
  less_than    | "<"
  quote        | "\""
  e_acute      | "\u{e9}"
  e_then_acute | "e\u{301}"
  flag         | "\u{1f1ec}\u{1f1e7}"
  cook         | "\u{1f469}\u{200d}\u{1f373}"
}

fn typed_out(spaces: [Space]) -> Text { spaces.map(space => space.typed).join("") }

type Signs = List<(List<Space>, Sign)> where it.size <= 30

test "only white space changes: none is left at the ends, and a run inside is one space" (
  signs: Signs,
  ending: List<Space>,
) {
  var typed = "", expected = ""
  for at, (spaces, sign) in signs {
    typed.add(typed_out(spaces) + sign.typed)
    if at > 0 and not spaces.is_empty() { expected.add(" ") }
    expected.add(sign.typed)
  }

  typed.add(typed_out(ending))
  if signs.is_empty() {
    expect parse(typed) fails :empty
  } else {
    expect parse(typed).text == expected
  }
}

test "a title has up to 60 characters, once its white space has been tidied" {
  sign = each(Sign.all).typed
  expect parse(" {sign.repeat(58)} \n {sign} ").text == "{sign.repeat(58)} {sign}"
  expect parse("{sign.repeat(59)} {sign}") fails :too_long
}

test "a pile of accents on one letter doesn't count as one character" {
  expect parse("Q{"\u{30d}".repeat(59)}").text.char_count() == 60
  expect parse("Q{"\u{30d}\u{31c}".repeat(each(30, 100))}") fails :too_long
}

test "every control character that isn't white space is refused, wherever it is" {
  for code in 0..0xa0 {
    if code is 0x9..=0xd | 0x20..=0x7e | 0x85 { continue }
    control = Char(u8(code))
    for typed in ["{control}", "{control}Club", "Friday{control}Club", "Club {control}"] {
      expect parse(typed) fails :unprintable
    }
  }
}

test "a change of direction is refused, and so is what an SVG file can't hold" {
  // The last one stands for a byte that isn't UTF-8.
  odd = each("\u{202e}", "\u{2066}", "\u{fffe}", "\u{ffff}", "\u{10fee9}")
  expect parse("Caf{odd}") fails :unprintable
}
