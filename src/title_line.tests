import ./grades { Grade }
import ./titles

const full_size = Fit { size: 104, baseline: 240 }

test "the usual titles and other short ones aren't shrunk or moved" {
  expect fit(each(Grade.all).title() + each("", ": Key")) == full_size
  expect fit(each("Friday Club", "Café Quiz: Key", "Cafe\u{301} Quiz", "St. Anne’s")) == full_size
}

test "a short title isn't shrunk for an emoji or another alphabet" {
  expect fit(
    each("Party \u{1f389}", "Love \u{2764}\u{fe0f}", "Пятница", "\u{6b8}", "金曜クラブ")
  ).size == 104
}

// Chromium measured these, from the space to the tilde, in two fonts that stand in for Georgia.
// Each is the wider of bold DejaVu Serif and bold Liberation Serif.
const ascii_widths: List<Int> = [
  35, 44, 56, 84, 70, 100, 91, 31, 48, 48, 53, 84, 35, 42, 35, 37, 70, 70, 70, 70,
  70, 70, 70, 70, 70, 70, 37, 37, 84, 84, 84, 59, 100, 78, 85, 80, 87, 77, 71, 86,
  95, 47, 50, 87, 71, 111, 92, 88, 76, 88, 84, 73, 75, 88, 78, 113, 78, 73, 73, 48,
  37, 48, 84, 50, 50, 65, 70, 61, 70, 64, 44, 70, 73, 38, 37, 70, 38, 106, 73, 67,
  70, 70, 53, 57, 47, 73, 59, 87, 60, 59, 57, 65, 37, 65, 84,
]

fn measured(text: Str) -> Int { text.bytes.sum(byte => ascii_widths[byte - ' ']) }

type Printable = u8 where 32 <= it <= 126
type Typed = List<Printable> where 1 <= it.size <= 60

test "a run of any one ASCII character fits between the margins, and is 2.5 mm or more" {
  for code in 32..=126 {
    for count in 1..=60 {
      title = "{Char(u8(code))}".repeat(count) + ": Key"
      size = fit(title).size
      expect size * measured(title) <= 1820 * 100 and size >= 25
    }
  }
}

test "a title that's shrunk still fills most of its line" (typed: Typed) {
  title = typed.map(code => "{Char(u8(code))}").join("")
  size = fit(title).size
  expect size * measured(title) <= 1820 * 100
  expect size == 104 or size * measured(title) >= 1200 * 100
}

test "an ordinary long title fills nine tenths of its line" {
  title = "Willow Court Wednesday Morning Puzzle Club, 13 January 2027!" + each("", ": Key")
  expect 1640 * 100 <= fit(title).size * measured(title) <= 1820 * 100
}

test "the widest characters of other kinds fit too" {
  // These were measured in the same way, apart from the three-em dash.
  (character, width) = each(
    ("Ŵ", 113),
    ("Œ", 119),
    ("Ή", 112),
    ("Ж", 132),
    ("ش", 123),
    ("Ǆ", 160),
    ("Ⅷ", 190),
    ("\u{1f389}", 125),
    ("\u{2e3b}", 300),
  )
  for count in 1..=60 {
    size = fit(character.repeat(count)).size
    expect size > 0 and size * count * width <= 1820 * 100
  }
}

test "accents that pile up stay on the paper, and above the hint sheet's example" {
  // These go above and below. Each adds up to 0.4 of the font size, and a capital is 0.75 tall.
  (accent, up, down) = each(("\u{30d}", 40, 0), ("\u{31c}", 0, 40))
  for count in 1..=59 {
    Fit { size, baseline } = fit("H{accent.repeat(count)}")
    expect size > 0
    expect baseline * 100 - size * (75 + up * count) >= 100 * 100
    expect baseline * 100 + size * down * count <= 270 * 100
  }
}

test "even the widest title that's accepted doesn't shrink to nothing" {
  widest = titles.parse("\u{fdfd}{"\u{93e}".repeat(9)}".repeat(60))
  expect fit("{widest.text}: Key").size > 0
}

test "a letter that hangs low is lifted clear of the hint sheet's example" {
  (letter, depth) = each(("\u{6b8}", 41), ("g\u{316}", 50), ("\u{5e9}\u{5aa}", 74))
  Fit { size, baseline } = fit(letter)
  expect size >= 60 and baseline * 100 + size * depth <= 270 * 100
}
