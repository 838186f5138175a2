// The map, on which each land has the color of its ruler's house.
import extra/term_ui as ui
import extra/tui { Color, Frame, Style }
import /src/geography { Place }
import /src/lands { Land }
import /src/world { World }
import ./paint

const sea = Color.numbered(17)
const wave = Color.numbered(24)
const border = Color.numbered(234)
const lettering = Color.numbered(231)

pub fn show(world: World, selected: Land, height: ui.Length) {
  ui.canvas(height: height, (edit frame) => {
    draw_lands(edit frame, world)
    for land in Land.all { draw_name(edit frame, world, land, land == selected) }
  })
}

// Each cell is two pixels, one above the other.
fn draw_lands(edit frame: Frame, world: World) {
  (columns, rows) = (frame.columns, frame.rows)
  pixels = survey(columns, 2 * rows)
  for row in 0..rows {
    for column in 0..columns {
      upper = color_at(world, pixels, column, 2 * row)
      lower = color_at(world, pixels, column, 2 * row + 1)

      // The glyphs are chosen so that the map can still be read with no color.
      (glyph, color) = if upper != lower {
        ("▀", upper)
      } else if upper == border {
        ("█", border)
      } else if upper == sea and (column * 3 + row * 5) % 7 == 0 {
        ("~", wave)
      } else {
        (" ", upper)
      }

      frame.put(column, row, glyph, Style { color, background: lower })
    }
  }
}

// Returns the land at each pixel, with an extra row and column so that each has neighbors.
fn survey(width: Size, height: Size) -> List<List<Land?>> {
  List.filled_by(height + 1, y => List.filled_by(width + 1, x => {
    geography.land_at(Place { x: (F64(x) + 0.5) / F64(width), y: (F64(y) + 0.5) / F64(height) })
  }))
}

fn color_at(world: World, pixels: [List<Land?>], x: Size, y: Size) -> Color {
  land = pixels[y][x] else return sea
  neighbors = [pixels[y][x + 1], pixels[y + 1][x]]
  if neighbors.any(next => next is some(other) and other != land) {
    border
  } else {
    ground(world, land)
  }
}

fn ground(world: World, land: Land) -> Color {
  :numbered(paint.livery(world.person(world.ruler(land)).house).ground)
}

// Writes the land's key and name, and under them the ruler's house.
fn draw_name(edit frame: Frame, world: World, land: Land, is_selected: Bool) {
  place = geography.center(land)
  column = (place.x * F64(frame.columns)).to_int_clamped(0, frame.columns)
  row = (place.y * F64(frame.rows) - 0.5).to_int_clamped(0, frame.rows)
  style = Style { color: lettering, background: ground(world, land) }
  gap = if frame.columns >= 44 { " " } else { "" }
  title = "{paint.land_key(land)}{gap}{land.title}"
  house = world.tree.houses[world.person(world.ruler(land)).house].name
  frame.put(column - title.size / 2, row, title, Style {
    ..style,
    bold: land.is_crown,
    reverse: is_selected,
  })

  frame.put(column - house.size / 2, row + 1, house, Style { ..style, italic: true })
}
