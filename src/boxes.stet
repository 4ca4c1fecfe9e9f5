// Draws a row's patterns on one line, with a box to write each letter in.
import markup
import ./blanks { Cell, Pattern }
import ./page
import ./paper

const largest_box = 110

// Room along the line is counted in tenths of a box. The plus sign between two entries gets far
// more of it than a space inside one.
const box_room = 10
const plus_room = 20

table room_for(cell: Cell) -> Int {
  :blank or :given(_) => box_room
  :mark(' ')          => 6
  :mark(_)            => 5
}

// Where the next shape goes. Boxes are `width` by `height`.
data Pen { top: Int, width: Int, height: Int, used: Int = 0 }

fn Pen.x(self, ahead: Int) -> Int { (@used + ahead) * @width / box_room }

// A character in the middle of the next `room`.
fn Pen.sign(self, character: Char, room: Int, size: Int) -> Html {
  page.letter(character, (@x(0) + @x(room)) / 2, @top + @height / 2, size, page.ink)
}

// Unlike tiles, boxes are white, have square corners and touch, as in a crossword.
fn Pen.box(self) -> Html {
  """
    <rect x="{@x(0)}" y="{@top}" width="{@width}" height="{@height}" fill="white"
      stroke="{page.soft_ink}" stroke-width="2"/>

    """
}

fn Pen.cell(self, cell: Cell) -> Html {
  size = min(@width, @height) * 3 / 4
  match cell {
    :blank => @box()
    :given(letter) => "{@box()}{@sign(letter, box_room, size)}"
    :mark(' ') => ""
    :mark(mark) => @sign(mark, room_for(cell), size)
  }
}

// The boxes are as large as the line and `max_height` allow.
pub fn draw(patterns: [Pattern], top: Int, max_height: Int) -> List<Html> {
  room = patterns.sum(pattern => pattern.sum(room_for)) + (patterns.size - 1) * plus_room
  var shapes = List<Html>()
  var pen = Pen {
    top,
    width: min(largest_box, paper.line_width * box_room / room),
    height: min(largest_box, max_height),
  }

  for index, pattern in patterns {
    if index > 0 {
      shapes.push(pen.sign('+', plus_room, min(pen.width * 3 / 2, pen.height)))
      pen.used += plus_room
    }

    for cell in pattern {
      shapes.push(pen.cell(cell))
      pen.used += room_for(cell)
    }
  }

  shapes
}
