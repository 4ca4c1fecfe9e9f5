// Sizes and places text in Arial. An SVG file can't measure its text, so widths are estimates, in
// hundredths of the font size.
import unicode
import ./paper

const largest_caption = 40

// This is also in hundredths of the font size.
const capital_height = 72

// The room that a text usually needs, if it's all bold capitals. One that's mostly M and W needs
// more.
pub fn usual_width(text: Str) -> Int { 75 * unicode.display_width(text) }

// The most room that the text needs, bold or not, even if it's all wide letters.
pub fn greatest_width(text: Str) -> Int {
  text.char_list().sum(character => match character {
    ' ' | '.' | '-' | '\'' | '‘' | '’' => 50
    'M' | 'W' | 'm' | '@' | '%' => 98
    '!'..='~' => 78
    else => 110
  })
}

// The largest font size at which a text of this width fits between the margins.
pub fn fitting_size(width: Int) -> Int { paper.line_width * 100 / width }

// The plain sheet and the key go by a caption's usual width, and the hint sheet by its greatest. So
// a long caption can have different sizes on the two sheets.
pub fn caption_size(width: Int) -> Int { min(largest_caption, fitting_size(width)) }

// Text is placed by its baseline. This is the one that centers its capitals on `middle`.
pub fn baseline(middle: Int, size: Int) -> Int { middle + size * capital_height / 2 / 100 }
