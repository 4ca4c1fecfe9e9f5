// Draws a row with its words lifted onto colored tracks, for the key and the hint sheet's example.
import markup
import ./page { Paint }
import ./tiles { Tile }

// Each track has its own height too, so the key still works when it's printed in gray.
const track_paints = [
  Paint { fill: "#dcebfa", edge: "#0b5cad" },
  Paint { fill: "#fde6d2", edge: "#b84a00" },
  Paint { fill: "#d9f2e6", edge: "#00704f" },
]

// The tracks are levels 0, 1 and perhaps 2, from the top, and the row is the level below them.
pub data Grid { column_width: Int, level_height: Int }

fn Grid.x(self, column: Int) -> Int { column * @column_width + @column_width / 2 }
fn Grid.top(self, level: Int) -> Int { page.caption_height + level * @level_height }
fn Grid.y(self, level: Int) -> Int { @top(level) + @level_height * 45 / 100 }
fn Grid.bead_radius(self) -> Int { min(@column_width, @level_height) * 45 / 100 }

fn rail(grid: Grid, track: Int, tile_count: Size) -> Html {
  y = grid.y(track)
  """
    <line x1="8" x2="{tile_count * grid.column_width - 8}" y1="{y}" y2="{y}" opacity="0.55"
      stroke="{track_paints[track].edge}" stroke-width="9" stroke-linecap="round"/>

    """
}

// A letter as a bead on its track, with a stem down to the tile that it came from.
fn bead(grid: Grid, letter: Char, column: Int, track: Int, row_top: Int) -> Html {
  paint = track_paints[track]
  (x, y) = (grid.x(column), grid.y(track))
  face = page.letter(letter, x, y, grid.bead_radius() * 4 / 3, paint.edge)
  """
    <line x1="{x}" x2="{x}" y1="{y}" y2="{row_top}" stroke="{paint.edge}" stroke-width="3"
      stroke-dasharray="4 6"/>
    <circle cx="{x}" cy="{y}" r="{grid.bead_radius()}" fill="{paint.fill}" stroke="{paint.edge}"
      stroke-width="3"/>{face}

    """
}

// A heading, and then each word in its track's color.
pub fn caption(heading: Str, spellings: [Text], size: Int) -> Html {
  var words = List<Html>()
  for track, spelling in spellings {
    joiner = if track == 0 { " " } else { " + " }
    words.push("{joiner}<tspan fill=\"{track_paints[track].edge}\">{spelling}</tspan>")
  }

  """
    <text y="40" font-size="{size}" font-weight="bold" fill="{page.ink}">{heading}{words}</text>

    """
}

// A row of tiles, with each word on its track above it. It begins below a caption's room.
pub fn lifted_row(grid: Grid, row: [Tile], track_count: Size) -> List<Html> {
  row_top = grid.top(track_count)
  var shapes = List<Html>()
  for track in 0..track_count { shapes.push(rail(grid, track, row.size)) }
  for column, tile in row {
    paint = track_paints[tile.track]
    shapes.push(bead(grid, tile.letter, column, tile.track, row_top))
    shapes.push(
      page.tile(tile.letter, column, row_top, grid.column_width, grid.level_height, paint)
    )
  }

  shapes
}
