// The colors, labels and scrolling panes that the screens share.
import extra/term_ui as ui
import extra/tui { Color, Frame, Run, Style }
import /src/family { HouseId, Id }
import /src/lands { Land }
import /src/outlook { Outlook, Standing }
import /src/why
import /src/world { World }

pub type Line = List<Run>

// Indexed colors: `ink` is for a house's names, and `ground` for its lands.
pub data Livery { ink: u8, ground: u8 }

const gentry_livery = Livery { ink: 246, ground: 240 }
const player_livery = Livery { ink: 220, ground: 136 }

const rival_liveries: List<Livery> = [
  (203, 88),
  (75, 25),
  (114, 28),
  (177, 54),
  (80, 30),
  (211, 125),
  (144, 58),
  (209, 130),
  (147, 60),
  (152, 66),
  (181, 95),
].map(((ink, ground)) => Livery { ink: u8(ink), ground: u8(ground) })

pub fn livery(house: HouseId) -> Livery {
  if house == family.gentry { return gentry_livery }
  if house == family.player { return player_livery }
  rival_liveries[(Int(house) - 2) % rival_liveries.size]
}

pub fn plain(text: Str) -> Run { Run { text } }
pub fn faint(text: Str) -> Run { Run { text, style: Style { dim: true } } }
pub fn strong(text: Str) -> Run { Run { text, style: Style { bold: true } } }
pub fn tinted(text: Str, color: Color) -> Run { Run { text, style: Style { color } } }

pub fn in_livery(text: Str, house: HouseId) -> Run { tinted(text, :numbered(livery(house).ink)) }

// A full name in the color of its house, and dimmed if they're dead or cloistered.
pub fn name(world: World, id: Id) -> Run {
  person = world.person(id)
  style = Style { color: :numbered(livery(person.house).ink), dim: not person.is_free() }
  Run { text: world.tree.full_name(id), style }
}

// Such as "♀ Maud Wren 31", or "♂ Odo Wren †1004".
pub fn person_label(world: World, id: Id) -> Line {
  person = world.person(id)
  state = if person.died is some(death) {
    faint(" †{death.year}")
  } else if person.is_in_vows() {
    faint(" {world.age(id)} in vows")
  } else {
    plain(" {world.age(id)}")
  }

  [faint(if person.sex is :male { "♂ " } else { "♀ " }), name(world, id), state]
}

// The digit that selects a land, in the order of the keyboard's top row.
pub fn land_key(land: Land) -> Char { Char("1234567890"[Int(land)]) }

// Such as " ♛Varn 2nd:Khard".
pub fn standings(outlook: Outlook, id: Id) -> Line {
  outlook.standings_of(id).map(Standing { land, place } => match place {
    0 => strong(" {if land.is_crown { "♛" } else { "♜" }}{land.title}")
    1 => plain(" heir:{land.title}")
    else => faint(" {why.ordinal(place)}:{land.title}")
  })
}

// Adds spaces, so that whatever follows starts in a column.
pub fn padded(line: Line, columns: Size) -> Line {
  line + [plain(" ".repeat(max(columns - tui.row_width(line), 1)))]
}

// Draws a heading, and as many lines as fit, scrolled so that the cursor's line is in the middle.
pub fn pane(
  title: Str,
  lines: [Line],
  cursor: Size? = none,
  is_active: Bool = true,
  follows_cursor: Bool = true,
  width: ui.Length = :fill,
  height: ui.Length = :fill,
) {
  ui.canvas(width, height, (edit frame) => {
    heading(edit frame, title, is_active and cursor is not none)
    room = max(frame.rows - 1, 0)
    middle = if follows_cursor { cursor else 0 } else { 0 }
    first = max(min(middle - room / 2, lines.size - room), 0)
    for row, line in lines[first..].first_items(room) {
      put_line(
        edit frame,
        row + 1,
        if cursor == first + row { highlighted(line, is_active) } else { line },
      )
    }

    if first + room < lines.size { frame.put(frame.columns - 1, 0, "↓", Style { dim: true }) }
  })
}

// A pane that fills its space, and only makes the lines that are in sight.
pub fn long_pane(title: Str, count: Size, cursor: Size, line_at: fn(Size) -> Line) {
  ui.with_size((_, rows) => {
    first = max(cursor - rows, 0)
    lines = List.filled_by(min(count - first, 2 * rows), at => line_at(first + at))
    pane(title, lines, cursor - first)
  })
}

// Draws a heading, and paragraphs that wrap.
pub fn prose(title: Str, paragraphs: [Line], height: ui.Length = :fill) {
  ui.with_size(height: height, (columns, _) => pane(title, wrapped(paragraphs, columns)))
}

pub fn wrapped(paragraphs: [Line], columns: Size) -> List<Line> {
  var lines = paragraphs.flat_map(paragraph => tui.wrap(paragraph, max(columns, 1)))
  for edit line in lines { tui.trim_row_end(edit line) }
  lines
}

// Wraps the paragraphs, unless that takes more rows than there's room for. Then each gets one row,
// so it should start with what matters most. Any that still don't fit are counted.
pub fn fitted(paragraphs: [Line], columns: Size, room: Int, summary: Str) -> List<Line> {
  rows = wrapped(paragraphs, columns)
  if rows.size <= room { rows } else { abridged(paragraphs, room, summary) }
}

// If the lines don't all fit, the last row has the number that are left out, and then `summary`.
pub fn abridged(lines: [Line], room: Int, summary: Str) -> List<Line> {
  if lines.size <= max(room, 1) { return lines }

  var shown = copy lines[..max(room - 1, 0)]
  shown.push([strong("{lines.size - shown.size} more {summary}")])
  shown
}

fn heading(edit frame: Frame, title: Str, is_active: Bool) {
  frame.put(0, 0, "─".repeat(frame.columns), Style { dim: true })
  frame.put(1, 0, " {title} ", Style {
    bold: true,
    color: if is_active { :yellow } else { :usual },
  })
}

fn put_line(edit frame: Frame, row: Size, line: [Run]) {
  frame.put_row(0, row, line)
  if tui.row_width(line) > frame.columns {
    frame.put(frame.columns - 1, row, "…", Style { dim: true })
  }
}

fn highlighted(line: [Run], is_active: Bool) -> Line {
  line.map(run => Run {
    text: run.text,
    style: if is_active { Style { reverse: true } } else { Style { ..run.style, underline: true } },
  })
}

// The bottom row: a notice if there is one, and otherwise each key with what it does.
pub fn footer(notice: Str, keys: [(Str, Str)]) {
  line: Line = if notice.is_empty() {
    keys.flat_map(((key, action)) => [tinted(key, :cyan), plain(" {action}  ")])
  } else {
    [Run { text: notice, style: Style { color: :yellow, bold: true } }]
  }

  ui.styled_text(line)
}

pub fn is_typed(key: Char) -> Bool { ui.is_pressed(:char(key)) }

// How far the arrows and their like move a cursor, if one was pressed.
pub fn vertical_step() -> Int? {
  if ui.is_pressed(:up) or is_typed('k') { return -1 }
  if ui.is_pressed(:down) or is_typed('j') { return 1 }
  if ui.is_pressed(:page_up) { return -10 }
  if ui.is_pressed(:page_down) { return 10 }
  none
}

pub fn horizontal_step() -> Int? {
  if ui.is_pressed(:left) { -1 } else if ui.is_pressed(:right) { 1 } else { none }
}

pub fn typed_land() -> Land? { Land.all.first_where(land => is_typed(land_key(land))) }
