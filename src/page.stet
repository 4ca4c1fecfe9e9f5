// What the sheets and the key share: an A4 page with a heading, and a slot for each puzzle.
import markup
import ./lettering
import ./paper { line_width, margin }
import ./title_line

const widest_column = 130

// A page with fewer rows than this spaces them as if it had this many, and leaves its foot empty.
// Otherwise a key's tracks would be stretched to fill the page.
const fewest_slots = 5

// Without this, a browser adds margins of its own, and the page spills onto a second sheet.
const print_style: Html = "<style>@page \{ size: A4; margin: 0 }</style>"

pub const caption_height = 62
pub const ink = "#22303c"
pub const soft_ink = "#5d6b76"

pub data Paint { fill: Str, edge: Str }

// A rule ends the header. A short one has room for a line of advice, and a tall one for four.
pub table Header | rule_top: Int | slots_top: Int {
  short          | 378           | 450
  tall           | 520           | 556
}

pub fn slot_height(header: Header, puzzle_count: Size) -> Int {
  (paper.height - margin - header.slots_top) / max(puzzle_count, fewest_slots)
}

fn slot_top(header: Header, index: Size, puzzle_count: Size) -> Int {
  require index < puzzle_count

  // The whole slot is below the heading, and at least 14 mm above the foot of an A4 page.
  claim header.slots_top <= result and result + slot_height(header, puzzle_count) <= 2970 - 140

  header.slots_top + index * slot_height(header, puzzle_count)
}

pub proof fn slots_are_apart(header: Header, earlier: Size, later: Size, puzzle_count: Size) {
  require earlier < later < puzzle_count
  claim slot_top(header, earlier, puzzle_count) + slot_height(header, puzzle_count)
    <= slot_top(header, later, puzzle_count)
}

// The distance from one tile to the next. A long row gets narrower tiles, so that it stays on a
// line.
pub fn column_width(tile_count: Size) -> Int {
  // The row ends at least 14 mm from the edge of an A4 page, and a full one's columns are 6 mm
  // wide.
  claim margin + tile_count * result <= 2100 - 140
  claim if tile_count <= 30 { result >= 60 }

  min(widest_column, line_width / tile_count)
}

// A capital that's centered on (x, y).
pub fn letter(character: Char, x: Int, y: Int, size: Int, color: Str) -> Html {
  shown = "{character}"
  """
    <text x="{x}" y="{lettering.baseline(y, size)}" font-size="{size}" font-weight="bold"
      text-anchor="middle" fill="{color}">{shown}</text>
    """
}

// A tile that fills its column, apart from a small gap on each side.
pub fn tile(character: Char, column: Int, top: Int, width: Int, height: Int, paint: Paint) -> Html {
  left = column * width
  gap = width / 20
  face =
    letter(character, left + width / 2, top + height / 2, min(width * 3 / 4, height * 2 / 3), ink)
  """
    <rect x="{left + gap}" y="{top}" width="{width - 2 * gap}" height="{height}" rx="12"
      fill="{paint.fill}" stroke="{paint.edge}" stroke-width="3"/>{face}

    """
}

pub fn advice_line(index: Size, text: Str) -> Html {
  """
    <text x="{margin}" y="{325 + 54 * index}" font-size="40" fill="{ink}">{text}</text>
    """
}

// Each slot is drawn from its own top left corner.
pub fn svg(header: Header, title: Str, advice: Html, label: Str, slots: [Html]) -> Text {
  var placed = List<Html>()
  for index, slot in slots {
    top = slot_top(header, index, slots.size)
    placed.push("<g transform=\"translate({margin} {top})\">\n{slot}</g>\n")
  }

  fit = title_line.fit(title)
  picture: Html = """
    <svg xmlns="http://www.w3.org/2000/svg" width="210mm" height="297mm"
      viewBox="0 0 {paper.width} {paper.height}" font-family="Arial, Helvetica, sans-serif">
    <title>{title}</title>
    {print_style}
    <rect width="{paper.width}" height="{paper.height}" fill="white"/>
    <text x="{margin}" y="{fit.baseline}" font-size="{fit.size}" font-weight="bold" font-family="Georgia, serif"
      fill="{ink}">{title}</text>
    {advice}
    <rect x="{margin}" y="{header.rule_top}" width="{line_width}" height="4" fill="{ink}"/>
    {placed}<text x="{paper.width - margin}" y="{paper.height - 110}" font-size="30" text-anchor="end"
      fill="{soft_ink}">{label}</text>
    </svg>

    """
  picture.xml()
}
