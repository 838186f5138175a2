// The list of the betrothals that stand.
import extra/term_ui as ui
import /src/app { App, moved }
import /src/betrothals { Betrothal }
import /src/world { World }
import ./breach
import ./paint { Line, faint, is_typed, plain }

pub fn show(edit app: App) {
  world = app.world()
  standing =
    world.betrothals.sorted_by(each => (not each.is_ours(world.tree), each.year(world.tree)))
  ui.styled_text(
    in_columns(["Year", "Couple", "", "Children", "Your gold"].map(title => [faint(title)])),
    wraps: false,
  )
  if standing.is_empty() {
    paint.pane("Betrothals", [[plain("Nobody is promised.")]])
  } else {
    paint.pane("Betrothals, yours first", standing.map(each => row(world, each)), app.cursor)
  }

  paint.footer(app.notice, [
    ("↑↓", "choose"),
    ("enter", "go to the first"),
    ("s", "the second"),
    ("b", "break"),
    ("esc", "back"),
  ])

  if paint.vertical_step() is some(step) { app.cursor = moved(app.cursor, step, standing.size) }
  chosen = standing.get(app.cursor) else return
  if ui.is_pressed(:enter) { app.visit(chosen.suitor) }
  if is_typed('s') { app.visit(chosen.sought) }
  if is_typed('b') { breach.open(edit app, chosen) }
}

fn row(world: World, betrothal: Betrothal) -> Line {
  Betrothal { suitor, sought, children, price, dowry } = betrothal
  gold = if price > 0 {
    "paid {price}"
  } else if dowry > 0 {
    "dowry {dowry}"
  } else if betrothal.is_ours(world.tree) {
    "none"
  } else {
    ""
  }

  in_columns([
    [plain("{betrothal.year(world.tree)}")],
    paint.person_label(world, suitor),
    paint.person_label(world, sought),
    [paint.in_livery(world.tree.houses[children].name, children)],
    [plain(gold)],
  ])
}

fn in_columns(cells: [Line]) -> Line {
  var line: Line = []
  for at, end in [6, 31, 56, 68] { line = paint.padded(line + cells[at], end) }
  line + cells[4]
}
