import ./typed_lists { Entry, Section, meaning, typed_list }

fn summary(text: Str) -> Text {
  parse(text).groups
    .map(group => "{group.name}={group.words.map(word => word.spelling).join("+")}")
    .join(" ")
}

test "words follow their group's name, between commas or on lines of their own" {
  expect summary("Foods: pie, jam,\n  bun\n\nFarm  animals:\ncow # or calf\n# hen\n")
    == "Foods=PIE+JAM+BUN Farm animals=COW"
  expect summary("") == ""
}

test "a list is read as it was meant" (sections: List<Section>) {
  groups = parse(typed_list(sections)).groups
  expect groups.map(group => (group.name, group.words.map(word => word.spelling)))
    == meaning(sections)
}

table Bullet   | typed: Str {
  no_bullet    | ""
  hyphen       | "- "
  true_hyphen  | "\u{2010}\t"
  non_breaking | "\t\u{2011} "
  en_dash      | "  \u{2013}  "
  star         | " * "
  dot          | "•\t"
  pasted_dot   | "\u{a0}•\u{a0}"
}

test "a list means the same with a bullet on any of its lines" (
  sections: List<Section>,
  bullets: [Bullet; 5],
) {
  var text = ""
  for at, line in typed_list(sections).lines() {
    text.add("{bullets[at % bullets.size].typed}{line}\n")
  }

  expect parse(text).groups.map(group => (group.name, group.words.map(word => word.spelling)))
    == meaning(sections)
}

test "a mark is only a bullet once, at the start of a line, and before a space or a tab" {
  expect summary("A:\n-ab\n-- cd\n- - ef\ngh - ij, - kl\nB: - mn\na. op\n- \n* # qr")
    == "A=-AB+-- CD+- EF+GH - IJ+- KL B=- MN+A. OP"
  expect summary("\u{feff}- A:\r* ab") == "A=AB"

  line = each("*ab", "•ab", "* * ab", "ab • cd", "\u{2014} ab", "+ ab", "*", "-")
  expect parse("A:\n{line}") fails BadLine { number: 2, .. }
}

// A different word for each number, with the letters A to J for its digits.
fn numbered_word(number: Int) -> Text {
  "W" + "{number}".char_list().map(digit => "{Char(u8(Int(digit) + 17))}").join("")
}

test "nothing is dropped from a long line, a long group or a list of many groups" {
  words = List.filled_by(1100, number => numbered_word(number))
  expect summary("All: {words.join(each(",", "\n", "\nAll:"))}") == "All={words.join("+")}"
  expect summary(words[..300].map(word => "{word}: {word}").join("\n"))
    == words[..300].map(word => "{word}={word}").join(" ")
  expect summary("Long: {words.join("")}") == "Long={words.join("")}"
}

test "a file from a Windows editor reads the same" {
  expect summary("\u{feff}Foods:\r\npie\r\njam\r\n") == "Foods=PIE+JAM"
}

test "any kind of line break ends an entry or a comment, and counts as one line" {
  end = each("\n", "\r\n", "\r", "\u{b}", "\u{c}", "\u{85}", "\u{2028}", "\u{2029}")
  expect summary("Foods:{end}pie{end}jam # or jelly{end}bun") == "Foods=PIE+JAM+BUN"
  expect parse("Foods:{end}{end}7up") fails BadLine { number: 3, .. }
}

test "a number sign in a name or an entry doesn't begin a comment" {
  expect summary("Animals: tiger\nRoom #2:\n  table, chair") == "Animals=TIGER Room #2=TABLE+CHAIR"
  expect parse("Songs: Revolution #9, Help") fails BadLine {
    number: 1,
    problem: :not_a_letter("Revolution #9"),
  }
}

test "a comment needs no spaces round it, and may follow a number sign" {
  expect summary("#Birds: hen\n# 1. Fish: cod\nRoom #2:# Hall #3: mat\nbed,#cot\nrug #or mat")
    == "Room #2=BED+RUG"
}

// All of Latin-1, and Unicode's other spaces, dashes, quotes and invisible joiners.
fn common_characters() -> List<Char> {
  List
    .filled_by(0x3001, code => Char.of(u32(code)) else panic("it's below the surrogates"))
    .filter(each => Int(each) <= 0xff or each.is_space() or 0x2000 <= Int(each) <= 0x206f)
}

// The position of the group that has the word, if any does.
fn WordList.group_of(self, spelling: Str) -> Int? {
  @groups.find_where(group => group.words.any(word => word.spelling == spelling))
}

test "a sign that's part of a name or an entry never loses or misfiles the words after it" {
  (before, after) = each(("Week ", "2"), ("Week", "2"), ("", "1 hits"), ("Key of F", ""))
  is_name = each(true, false)
  sign = each(common_characters())
  text = "First: cat\n{before}{sign}{after}{if is_name { ":" } else { "," }} dog\nhen"
  list = parse(text) catch _ { return }  // A refusal names the line, so that she can put it right.

  // Words belong to the latest name that has a colon.
  group = Int(is_name or sign == ':')
  expect list.group_of("DOG") == group and list.group_of("HEN") == group
}

test "cells that are pasted from a spreadsheet are separate entries" {
  expect summary("Foods:\tfish\tice cream\t\t\n\tchips\tpeas") == "Foods=FISH+ICE CREAM+CHIPS+PEAS"
}

// The hyphens, the period and the apostrophes.
const marks = "-\u{2010}\u{2011}\u{2013}.'‘’\u{2bc}"

test "only a space, a hyphen, a period or an apostrophe joins two words into one entry" {
  between = each(common_characters())
  list = parse("Pets: ox\ncat{between}dog") catch _ { return }
  expect list.all_words().has("CATDOG".char_list())
    == (unicode.category(between) == :space_separator or marks.char_list().has(between))
}

test "a hyphen, a period or an apostrophe never changes which word an entry is" {
  (mark, at) = (each(marks.char_list()), each(0..=4))
  marked = "{"HIFI"[..at]}{mark}{"HIFI"[at..]}"
  expect parse_word(marked).letters == "HIFI".char_list()
  expect summary("Sound: {marked}, hifi, hi-fi") == "Sound={marked}"
}

test "any other punctuation or symbol is refused, with its line" {
  for code in 0..0x10000 {
    sign = Char.of(u32(code)) else continue
    if not unicode.is_punctuation_or_symbol(sign) or "{marks},:".char_list().has(sign) { continue }
    expect parse("Sound:\nhi{sign}fi") fails BadLine { number: 2, problem: :not_a_letter(_) }
  }
}

test "a group that's named again is continued" {
  expect summary("Foods: pie\nPets: cat\nFOODS: jam\nbun") == "Foods=PIE+JAM+BUN Pets=CAT"
}

test "in a group's name, the apostrophes are one mark, the hyphens another, and no more are alike" {
  kinds = ["'‘’\u{2bc}", "-\u{2010}\u{2011}\u{2013}", ".", " ", "\u{2bb}", "\u{2014}", "`"]
  signs = kinds.join("").char_list()
  (first, second) = (each(signs), each(signs))
  is_alike = kinds.any(kind => kind.contains("{first}") and kind.contains("{second}"))
  expect summary("Jo{first}s: pie\nJO{second}S: jam\nJos: bun")
    == if is_alike {
      "Jo{first}s=PIE+JAM Jos=BUN"
    } else {
      "Jo{first}s=PIE JO{second}S=JAM Jos=BUN"
    }

  expect Group { name: "Jo{first}s", words: [] }.is_named("jo{second}s") == is_alike
}

test "the ʻokina is a letter" {
  expect parse_word("Hawai\u{2bb}i").letters == "HAWAI\u{2bb}I".char_list()
}

test "entries with the same letters are one word" {
  expect summary("Foods: ice  cream, Ice-Cream, icecream") == "Foods=ICE CREAM"
  expect summary("Foods: caf\u{e9}, cafe\u{301}, cafe") == "Foods=CAFÉ+CAFE"
}

test "only letters get tiles" {
  expect parse_word("St. John’s-wort").letters == "STJOHNSWORT".char_list()
  expect parse_word("o\u{2bc}clock").letters == "OCLOCK".char_list()
  expect parse_word("ca\u{3164}t") fails :not_a_letter(_)
  expect parse_word("Soße").letters == "SOSSE".char_list()
  expect parse_word("ёж").letters == "ЁЖ".char_list()
}

test "an entry keeps its spelling in capitals, and has a tile for each letter" (entry: Entry) {
  word = parse_word(entry.typed())
  expect word.spelling == entry.spelling() and word.letters == entry.letters()
}

test "a mistake is reported with its line" {
  expect parse("\npie") fails BadLine { number: 2, problem: :no_group("pie") }
  expect parse(" : pie") fails BadLine { number: 1, problem: :bad_name }
  expect parse("A\u{1}: pie") fails BadLine { number: 1, problem: :bad_name }
  expect parse("A:\n7up") fails BadLine { number: 2, problem: :not_a_letter("7up") }
  expect parse("A: pie B: cat") fails BadLine { number: 1, problem: :not_a_letter("pie B: cat") }
  expect parse("A: x-") fails BadLine { number: 1, problem: :too_short("x-") }
}

test "any entry is refused, or has two letters or more and nothing else" (entry: Text) {
  word = parse_word(entry) catch _ { return }
  expect word.letters.size >= 2 and word.letters.all(unicode.is_letter)
}
