// The betrothals that stand, and the question that's asked before one is broken.
import extra/term_ui as ui
import /src/app { App, moved }
import /src/betrothals { Betrothal }
import /src/diplomacy
import /src/outlook
import /src/world { World }
import ./paint { Line, faint, is_typed, name, plain }

pub fn show(edit app: App) {
  world = app.world()
  standing =
    world.betrothals.sorted_by(each => (not each.is_ours(world.tree), each.year(world.tree)))
  ui.styled_text(
    in_columns(["Year", "Couple", "", "Children", "Your gold"].map(title => [faint(title)])),
    wraps: false,
  )
  if standing.is_empty() {
    paint.pane("Betrothals", [[plain("Nobody is promised.")]])
  } else {
    paint.pane("Betrothals, yours first", standing.map(each => row(world, each)), app.cursor)
  }

  paint.footer(app.notice, [
    ("↑↓", "choose"),
    ("enter", "go to the first"),
    ("s", "the second"),
    ("b", "break"),
    ("esc", "back"),
  ])

  if paint.vertical_step() is some(step) { app.cursor = moved(app.cursor, step, standing.size) }
  chosen = standing.get(app.cursor) else return
  if ui.is_pressed(:enter) { app.visit(chosen.suitor) }
  if is_typed('s') { app.visit(chosen.sought) }
  if is_typed('b') { open_breach(edit app, chosen) }
}

fn row(world: World, betrothal: Betrothal) -> Line {
  Betrothal { suitor, sought, children, price, dowry } = betrothal
  gold = if price > 0 {
    "paid {price}"
  } else if dowry > 0 {
    "dowry {dowry}"
  } else if betrothal.is_ours(world.tree) {
    "none"
  } else {
    ""
  }

  in_columns([
    [plain("{betrothal.year(world.tree)}")],
    paint.person_label(world, suitor),
    paint.person_label(world, sought),
    [paint.in_livery(world.tree.houses[children].name, children)],
    [plain(gold)],
  ])
}

fn in_columns(cells: [Line]) -> Line {
  var line: Line = []
  for at, end in [6, 31, 56, 68] { line = paint.padded(line + cells[at], end) }
  line + cells[4]
}

fn open_breach(edit app: App, betrothal: Betrothal) {
  if not app.is_ready_for_orders() { return }
  app.game.check_breach(betrothal.suitor) catch objection { return app.report(objection) }
  app.open(:breach(betrothal))
}

pub fn show_breach(edit app: App, betrothal: Betrothal) {
  paint.prose("Break the betrothal?", cost_of_breach(app.game.world, betrothal))
  paint.footer(app.notice, [("y", "break it"), ("esc", "back")])
  if is_typed('y') { app.give(:break_betrothal(betrothal.suitor)) }
}

pub fn cost_of_breach(world: World, betrothal: Betrothal) -> List<Line> {
  Betrothal { suitor, sought, price, dowry, .. } = betrothal
  loss = if price > 0 {
    " of the {price} gold that you paid"
  } else if dowry > 0 {
    ", and lose the dowry of {dowry} gold"
  } else {
    ""
  }

  offense = match betrothal.jilted_house(world.tree) {
    some(house) => "House {world.tree.houses[house].name} would count the breach at {diplomacy.points_for_a_breach} against your offers, through {world.year + outlook.years_of_a_breach}."
    none => "Both are of your house, so nobody would take offense."
  }

  [
    [
      plain("The betrothal of "),
      name(world, suitor),
      plain(" and "),
      name(world, sought),
      plain(" would be broken."),
    ],
    [plain("You'd get nothing back{loss}.")],
    [paint.strong(offense)],
  ]
}

// Lists the betrothals that a supposed death or crowning would end, the player's first.
pub fn foreseen(real: World, supposed: World) -> List<Line> {
  var ours = List<Line>(), others = List<Line>()
  for entry in supposed.chronicle[real.chronicle.size..] {
    :betrothal_ended(betrothal, end) = entry.event else continue
    cause = match end {
      :death(_) => "death would end the betrothal"
      :crown(id) => "{if real.person(id).sex is :male { "his" } else { "her" }} house would break off the betrothal"
      :wedding | :vows(_) | :broken => continue
    }

    couple = "{real.person(betrothal.suitor).name} and {real.person(betrothal.sought).name}"
    if betrothal.is_ours(real.tree) {
      ours.push([
        paint.strong("{couple}: {betrothal.gold_at(end)} gold back"),
        plain(", as {cause}"),
      ])
    } else {
      others.push([plain("{couple}: {cause}")])
    }
  }

  ours + others
}
