// The main screen, with the family tree and the selected person.
import extra/term_ui as ui
import /src/app { App, row_of }
import /src/family { Id }
import /src/pedigree
import /src/world { World }
import ./paint { Line, faint, is_typed, plain }

pub fn show(edit app: App) {
  family_tree(app)
  portrait(app)
  paint.footer(app.notice, [("↑↓←→", "browse"), ("space", "year"), ("q", "quit")])
  browse(edit app)
  if is_typed(' ') { app.advance() }
  if is_typed('q') { ui.quit() }
}

fn browse(edit app: App) {
  person = copy app.world().person(app.person)
  if paint.vertical_step() is some(step) { app.move_in_tree(step) }
  if ui.is_pressed(:left) { app.climb() }
  if ui.is_pressed(:right) { app.descend() }
  if ui.is_pressed(:enter) { app.go_to(app.person) }
  if is_typed('f') { visit(edit app, person.father, "No father is recorded.") }
  if is_typed('m') { visit(edit app, person.mother, "No mother is recorded.") }
  if is_typed('s') {
    visit(edit app, person.marriage?.spouse else person.former_spouse, "They've never married.")
  }

  if is_typed('o') {
    visit(edit app, app.world().head_of(family.player), "Your house has no head.")
  }

  if is_typed('b') { app.go_back() }
}

fn visit(edit app: App, person: Id?, if_missing: Str) {
  if person is some(found) { app.go_to(found) } else { app.notice = if_missing }
}

fn family_tree(app: App) {
  world = app.world()
  rows = pedigree.rows(world.tree, app.root)
  lines = rows.map(row => {
    var line = [faint(row.branches)]
      + paint.person_label(world, row.person)
      + paint.standings(app.outlook, row.person)
    if world.person(row.person).marriage is some(marriage) {
      line.append([faint(" ∞ "), paint.name(world, marriage.spouse)])
    }

    line
  })

  paint.pane("Family of {world.tree.full_name(app.root)}", lines, row_of(rows, app.person))
}

fn portrait(app: App) {
  (world, id) = (app.world(), app.person)
  lines = [parentage(world, id), wedlock(world, id)]
  paint.prose(styled_name(world, id), lines, height: :fixed(7))
}

// Such as "Queen Maud Wren of Elsmere, 31".
fn styled_name(world: World, id: Id) -> Text {
  (person, held, name) = (world.person(id), world.lands_of(id), world.tree.full_name(id))
  if person.died is some(death) { return "{name}, {person.born}–{death.year}" }

  first = held.first() else return "{name}, {world.age(id)}"
  rank = match (first.is_crown, person.sex) {
    (true, :male) => "King"
    (true, :female) => "Queen"
    (false, :male) => "Count"
    (false, :female) => "Countess"
  }

  "{rank} {name} of {first.title}, {world.age(id)}"
}

fn parentage(world: World, id: Id) -> Line {
  person = world.person(id)
  [father, mother] = person.parents()[..] else return [
    faint(if person.house == family.gentry { "Of the gentry" } else { "Founder of the house" }),
  ]

  noun = if person.sex is :male { "Son" } else { "Daughter" }
  [faint("{noun} of "), paint.name(world, father), faint(" and "), paint.name(world, mother)]
}

fn wedlock(world: World, id: Id) -> Line {
  person = world.person(id)
  if person.marriage is some(marriage) {
    house = paint.in_livery(world.tree.houses[marriage.house].name, marriage.house)
    return [faint("Wed to "), paint.name(world, marriage.spouse), faint(", children named "), house]
  }

  if person.is_single_adult(world.year) { return [plain("Free to marry")] }
  if person.former_spouse is some(spouse) {
    return [faint("Was wed to "), paint.name(world, spouse)]
  }

  [
    faint(
      if person.is_free() {
        "Comes of age in {person.born + family.age_of_consent}"
      } else {
        "Never married"
      }
    ),
  ]
}
