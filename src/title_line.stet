// Fits a title on its one line at the top of a page. Widths and heights of characters are in
// hundredths of the font size.
import unicode
import ./paper

const usual_size = 104
const usual_baseline = 240

// A printer may not reach above the line's top, and the hint sheet's example is just below it.
const line_top = 100
const line_bottom = 268

// How far an ordinary letter rises above the baseline. The tallest are such as b and l, in bold
// DejaVu Serif.
const letter_height = 76

// How much further each accent may reach. Each one in a pile adds up to 40, but one below a g hangs
// 50 below the baseline.
const accent_reach = 50

// How low a letter of another alphabet may hang by itself. The Arabic U+06B8 hangs 41.
const unfamiliar_reach = 42

// The most room that these need in bold Georgia, or in the serif fonts that stand in for it.
const familiar_widths: List<(Int, Text)> = [
  (35, " ,."),
  (38, "'‘’:;ijl"),
  (53, "-!()*/\\|[]`Ifrt"),
  (65, "?\"\{}“”Jacesvxyz"),
  (71, "$£_–0123456789bdgkopq"),
  (73, "€FLSZhnu"),
  (81, "ACEPTVXYß"),
  (88, "#+<=>^~BDGKOQRUw"),
  (96, "&HN"),
  (113, "%@—…MWm"),
]

fn familiar_width(character: Char) -> Int? {
  familiar_widths.first_where(((_, characters)) => characters.contains("{character}"))?.0
}

fn is_accent(character: Char) -> Bool {
  unicode.category(character) is :nonspacing_mark | :enclosing_mark
}

// Any font may be called on for these, so the allowances are generous.
fn unfamiliar_width(character: Char) -> Int {
  match character {
    // These are whole phrases in Arabic, the longest dashes, and Javanese and cuneiform signs.
    '\u{fdf0}'..='\u{fdfd}' | '\u{2e3a}' | '\u{2e3b}' | '\u{a9c5}' | '\u{12000}'..='\u{1254f}' =>
      1200
    _ if is_accent(character) => 65  // A font that lacks it draws a box.
    // These are the everyday letters and signs of Latin, Greek, Cyrillic, Hebrew and Arabic.
    '\u{a0}'..='\u{17f}' | '\u{370}'..='\u{45f}' | '\u{530}'..='\u{6ff}' => 135
    else => if unicode.char_width(character) == 2 { 135 } else { 200 }
  }
}

fn without_accents(character: Char) -> Char { unicode.nfd("{character}").char_list()[0] }

fn width_of(character: Char) -> Int {
  if familiar_width(character) is some(width) { return width }
  if familiar_width(without_accents(character)) is some(width) { return width + 15 }
  unfamiliar_width(character)
}

// A letter and its accent are one character here if they can be, as they are in a font.
fn drawn_characters(text: Str) -> List<Char> {
  unicode.nfc(text).char_list().filter(character => {
    unicode.char_width(character) > 0 or not unicode.is_default_ignorable(character)
  })
}

fn text_width(text: Str) -> Size { drawn_characters(text).sum(width_of) }

// How far the text may reach above and below ordinary capitals. Accents pile up, either way, and
// an unfamiliar letter may hang low by itself.
fn overhang(text: Str) -> Size {
  reaches = unicode.graphemes(text).map(grapheme => {
    characters = drawn_characters(grapheme)
    is_unfamiliar = characters.any(character => familiar_width(without_accents(character)) is none)
    accent_reach * characters.count(is_accent) + unfamiliar_reach * Int(is_unfamiliar)
  })

  reaches.max() else 0
}

pub data Fit { size: Int, baseline: Int }

// The claims write their numbers out, so that a slip in a constant is noticed.
pub fn fit(title: Str) -> Fit {
  // It ends at least 14 mm from the edge of an A4 page.
  claim 140 * 100 + result.size * text_width(title) <= (2100 - 140) * 100

  // It's 1 cm from the top, give or take rounding, and above the hint sheet's example.
  claim result.baseline * 100 - result.size * (76 + overhang(title)) >= 99 * 100
  claim result.baseline * 100 + result.size * overhang(title) <= 268 * 100

  // It's never enlarged, and only shrinks as much as it must.
  claim result.size <= 104
  claim if result.size < 104 {
    (result.size + 1) * text_width(title) > 1820 * 100
      or (result.size + 1) * (76 + 2 * overhang(title)) > 168 * 100
  }

  width = text_width(title)
  extra = overhang(title)
  var size = min(usual_size, (line_bottom - line_top) * 100 / (letter_height + 2 * extra))
  if size * width > paper.line_width * 100 { size = paper.line_width * 100 / width }
  Fit { size, baseline: min(usual_baseline, line_bottom - (size * extra).ceil_div(100)) }
}
