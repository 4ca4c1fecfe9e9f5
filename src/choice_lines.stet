// Draws a row's choices on one line or two, all alike, with room to circle each.
import markup
import ./lettering
import ./page

const largest_size = 44

// In hundredths of the font size. It's several times the space inside a choice such as ICE CREAM.
const gap = 170

// The largest font size at which the choices fit across the page.
fn fitting_size(line: [Text]) -> Int {
  lettering.fitting_size(line.sum(choice => lettering.greatest_width(choice) + gap) - gap)
}

fn size_for(lines: [List<Text>], max_height: Int) -> Int {
  var size = min(largest_size, max_height / lines.size * 3 / 4)
  for line in lines { size = min(size, fitting_size(line)) }
  size
}

// A second line is only used if that lets the letters be larger.
fn break_lines(choices: [Text], max_height: Int) -> List<List<Text>> {
  var best: List<List<Text>> = [copy choices]
  for at in reverse 1..choices.size {
    lines: List<List<Text>> = [copy choices[..at], copy choices[at..]]
    if size_for(lines, max_height) > size_for(best, max_height) { best = lines }
  }

  best
}

pub fn draw(choices: [Text], top: Int, max_height: Int) -> List<Html> {
  lines = break_lines(choices, max_height)
  size = size_for(lines, max_height)
  line_height = min(2 * size, max_height / lines.size)
  var shapes = List<Html>()
  for index, line in lines {
    y = lettering.baseline(top + index * line_height + line_height / 2, size)
    var used = 0
    for choice in line {
      shapes.push("""
        <text x="{used * size / 100}" y="{y}" font-size="{size}" fill="{page.ink}">{choice}</text>

        """)
      used += lettering.greatest_width(choice) + gap
    }
  }

  shapes
}
