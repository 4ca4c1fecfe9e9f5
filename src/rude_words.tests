import unicode
import ./helpers { named_rude_words }

fn is_rude_text(row: Str) -> Bool { is_rude(row.char_list()) }

test "each rude word is found anywhere in a row" {
  word = each("{named_rude_words} {obscenities} {slurs}".words().list())
  expect is_rude_text("{each("", "X", word[..2])}{word}{each("", "X")}")
}

test is_rude_text {
  "XPAKIX" => true  // Slurs count too.
  "CØCK"   => true
  "SŁAG"   => true
  "SHXIT"  => false  // The letters have to be side by side,
  "TIHS"   => false  // from left to right,
  "ITXSH"  => false  // and the row doesn't wrap round.
  "SHI"    => false
  ""       => false
}

test "no accent on any letter hides a rude word" {
  for code in 0xc0..0x2200 {
    accented = Char.of(u32(code)) else panic("it's below the surrogates")
    base = unicode.nfd("{accented}").char_list()[0]
    if base is not 'A'..='Z' { continue }
    for word in named_rude_words.words() {
      expect is_rude_text(word.replace("{base}", "{accented}"))
    }
  }
}
