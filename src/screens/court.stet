// The main screen, with the family tree, the selected person, the map and a line of succession.
import extra/term_ui as ui
import /src/app { App, row_of }
import /src/family { Id }
import /src/lands { Land }
import /src/pedigree
import /src/why
import /src/world { World }
import ./homecoming
import ./inquiry { Inquiry }
import ./map
import ./matchmaking
import ./news_panes
import ./paint { Line, faint, is_typed, plain }
import ./preview
import ./vows

// The tree scrolls sideways, so that the selected person is indented by no more columns than this.
const deepest_indent = 12

const portrait_rows = 7
const fewest_tree_rows = 2
const news_percent = 24

const main_hints: List<(Str, Str)> = [
  ("?", "keys"),
  ("0-9", "land"),
  ("e", "heirs"),
  ("p", "propose"),
  ("x", "try dead"),
  ("w", "why"),
  ("space", "year"),
  ("q", "quit"),
]

const all_hints: List<(Str, Str)> =
  main_hints + [("n", "skip"), ("u", "unwed"), ("v", "vows"), ("c", "chronicle")]

pub fn show(edit app: App) {
  ui.row(height: :fill, gap: 1, () => {
    ui.with_size((_, rows) => {
      room = rows - portrait_rows - fewest_tree_rows
      family_tree(app)
      portrait(app)
      if app.preview is some(supposed) {
        preview.show(app.game.world, supposed, room)
      } else {
        news_panes.show_betrothals(app, room - rows * news_percent / 100)
        news_panes.show_latest(app, :percent(news_percent))
      }
    })

    ui.column(width: :percent(44), () => {
      map.show(app.world(), app.land, :percent(58))
      line_of_succession(app)
    })
  })

  ui.with_size(
    height: :fit,
    (columns, _) => paint.footer(app.notice, if columns >= 120 { all_hints } else { main_hints }),
  )

  browse(edit app)
  pick_land(edit app)
  scheme(edit app)
  consult(edit app)
}

fn scheme(edit app: App) {
  if is_typed('x') { app.try_death() }
  if ui.is_pressed(:escape) { app.end_preview() }
  if is_typed('p') { matchmaking.open(edit app) }
  if is_typed('v') {
    is_in_vows = app.world().person(app.person).is_in_vows()
    if is_in_vows { homecoming.open(edit app) } else { vows.open(edit app) }
  }

  if is_typed(' ') { app.advance() }
  if is_typed('n') { app.skip_to_news() }
}

fn consult(edit app: App) {
  if is_typed('w') { app.open(:inquiry(Inquiry { back: 0, about: app.person })) }
  if is_typed('h') { app.open(:roster(:house(family.player))) }
  if is_typed('e') { app.open(:roster(:heirs)) }
  if is_typed('B') { app.open(:betrothals) }
  if is_typed('c') { app.open(:chronicle(:great)) }
  if is_typed('l') { app.open(:guide(:laws)) }
  if is_typed('?') { app.open(:guide(:keys)) }
}

fn browse(edit app: App) {
  person = copy app.world().person(app.person)
  if paint.vertical_step() is some(step) {
    if app.focus is :tree { app.move_in_tree(step) } else { app.move_in_line(step) }
  }

  if ui.is_pressed(:left) { app.climb() }
  if ui.is_pressed(:right) { app.descend() }
  if ui.is_pressed(:enter) { app.go_to(app.person) }
  if is_typed('f') { visit(edit app, person.father, "No father is recorded.") }
  if is_typed('m') { visit(edit app, person.mother, "No mother is recorded.") }
  if is_typed('s') {
    visit(edit app, person.marriage?.spouse else person.former_spouse, "They've never married.")
  }

  if is_typed('o') {
    visit(edit app, app.world().head_of(family.player), "Your house has no head.")
  }

  if is_typed('u') {
    visit(edit app, app.next_unwed(), "Nobody in your house is free to marry.")
  }

  if is_typed('b') { app.go_back() }
}

fn pick_land(edit app: App) {
  if paint.typed_land() is some(land) { app.choose_land(land) }
  if is_typed('r') { app.go_to(app.world().ruler(app.land)) }
  if ui.is_pressed(:tab) {
    app.focus = if app.focus is :tree { :line } else { :tree }
    if app.focus is :line { app.move_in_line(0) }
  }
}

fn visit(edit app: App, person: Id?, if_missing: Str) {
  if person is some(found) { app.go_to(found) } else { app.notice = if_missing }
}

fn family_tree(app: App) {
  world = app.world()
  rows = pedigree.rows(world.tree, app.root)
  cursor = row_of(rows, app.person)
  hidden = max(rows[cursor].branches.char_count() - deepest_indent, 0)
  lines = rows.map(row => {
    var line = [faint(scrolled(row.branches, hidden))] + paint.person_label(world, row.person)

    // The mark goes before the claims, which often run off the pane.
    if world.is_betrothed(row.person) { line.push(paint.tinted(" ◇", :cyan)) }
    line.append(paint.standings(app.outlook, row.person))
    if world.person(row.person).marriage is some(marriage) {
      line.append([faint(" ∞ "), paint.name(world, marriage.spouse)])
    }

    line
  })

  paint.pane("Family of {world.tree.full_name(app.root)}", lines, cursor, app.focus is :tree)
}

// Leaves out the first columns of a row's branches, and marks the cut.
fn scrolled(branches: Str, hidden: Size) -> Text {
  if hidden == 0 { return branches }

  var shown = "…"
  for column, glyph in branches.char_list() {
    if column > hidden { shown.push_char(glyph) }
  }

  shown
}

fn portrait(app: App) {
  (world, id) = (app.world(), app.person)
  claim_to_land = why.explain(world.tree, world.occasion(app.land), app.outlook.line(app.land), id)
  lines: List<Line> = [parentage(world, id), wedlock(world, id), [plain(claim_to_land)]]
  paint.prose(styled_name(world, id), lines, height: :fixed(7))
}

// Such as "Queen Maud Wren of Elsmere, 31".
fn styled_name(world: World, id: Id) -> Text {
  (person, held, name) = (world.person(id), world.lands_of(id), world.tree.full_name(id))
  if person.died is some(death) { return "{name}, {person.born}–{death.year}" }

  first = held.first() else return "{name}, {world.age(id)}"
  rank = match (first.is_crown, person.sex) {
    (true, :male) => "King"
    (true, :female) => "Queen"
    (false, :male) => "Count"
    (false, :female) => "Countess"
  }

  "{rank} {name} of {first.title}, {world.age(id)}"
}

fn parentage(world: World, id: Id) -> Line {
  person = world.person(id)
  [father, mother] = person.parents()[..] else return [
    faint(if person.house == family.gentry { "Of the gentry" } else { "Founder of the house" }),
  ]

  noun = if person.sex is :male { "Son" } else { "Daughter" }
  [faint("{noun} of "), paint.name(world, father), faint(" and "), paint.name(world, mother)]
}

fn wedlock(world: World, id: Id) -> Line {
  person = world.person(id)
  if person.marriage is some(marriage) {
    house = paint.in_livery(world.tree.houses[marriage.house].name, marriage.house)
    return [faint("Wed to "), paint.name(world, marriage.spouse), faint(", children named "), house]
  }

  if world.betrothal_of(id) is some(betrothal) {
    partner = paint.name(world, betrothal.partner_of(id))
    return [faint("Promised to "), partner, faint(" for {betrothal.year(world.tree)}")]
  }

  if person.house != family.gentry and person.is_single_adult(world.year) {
    return [plain("Free to marry")]
  }

  if person.former_spouse is some(spouse) {
    return [faint("Was wed to "), paint.name(world, spouse)]
  }

  [
    faint(
      if person.is_free() {
        "Comes of age in {person.born + family.age_of_consent}"
      } else {
        "Never married"
      }
    ),
  ]
}

fn line_of_succession(app: App) {
  (world, land) = (app.world(), app.land)
  var lines: List<Line> = [[paint.strong("  ♛ ")] + paint.person_label(world, world.ruler(land))]
  for at, claimant in app.outlook.line(land) {
    note = if claimant.ground is :blood(_) { " by blood" } else { "" }
    lines.push(
      [faint("{"{at + 1}".pad_start(3)} ")]
        + paint.person_label(world, claimant.person)
        + [faint(note)]
    )
  }

  if lines.size == 1 { lines.push([faint("    A new house would be raised.")]) }

  // The top of the line stays in sight unless the player is moving down it.
  is_active = app.focus is :line
  cursor = app.ruler_and_line().find(app.person)
  paint.pane(
    "{land.title}: {land.law.summary}",
    lines,
    cursor,
    is_active,
    follows_cursor: is_active,
  )
}
