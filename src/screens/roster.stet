// Lists of the living: the unwed heirs of other houses, and then each house in turn.
import extra/term_ui as ui
import /src/app { App, moved }
import /src/family { HouseId, Id, age_past_childbearing }
import /src/rivals
import ./paint { Line, faint, plain }

pub type Page = heirs | house(HouseId)

pub fn show(edit app: App, page: Page) {
  people = listed(app, page)
  ui.styled_text(introduction(app, page))
  paint.pane(title(app, page), people.map(id => row(app, id)), app.cursor)
  paint.footer(app.notice, [("↑↓", "person"), ("←→", "house"), ("enter", "go to"), ("esc", "back")])

  if paint.vertical_step() is some(step) { app.cursor = moved(app.cursor, step, people.size) }
  if paint.horizontal_step() is some(step) {
    pages = [Page.heirs] + app.outlook.houses().map(house => Page.house(house))
    app.open(:roster(pages[((pages.find(page) else 0) + step).floor_mod(pages.size)]))
  }

  if ui.is_pressed(:enter) and people.get(app.cursor) is some(person) { app.visit(person) }
}

fn listed(app: App, page: Page) -> List<Id> {
  world = app.world()
  if page is :house(house) { return world.members(house) + world.members_in_vows(house) }

  world.tree.living()
    .filter(id => not world.is_ours(id) and world.person(id).marriage is none)
    .filter(id => app.outlook.standings_of(id).any(each => each.land.is_crown))
    .filter(id => not world.person(id).is_past_childbearing(world.year))
    .sorted_by(
      id => (
        world.age(id) >= age_past_childbearing,
        -app.outlook.standings_of(id).sum(each => each.worth()),
      )
    )
}

fn title(app: App, page: Page) -> Text {
  if page is :house(house) {
    "House {app.world().tree.houses[house].name}, oldest first"
  } else {
    "Unwed heirs"
  }
}

fn introduction(app: App, page: Page) -> Line {
  :house(house) = page else return [
    plain(
      "Ask at any age. Rivals betroth rulers and heirs at {rivals.age_of_betrothal}, and wed the rest at {rivals.age_of_matchmaking}."
    ),
    plain("\nWomen of {age_past_childbearing} or more aren't listed, as they can't bear children."),
    plain("\nMen of {age_past_childbearing} or more come last."),
  ]

  world = app.world()
  held = world.lands_of_house(house).map(land => land.title).join(", ")
  character = if house == family.player {
    "This is your own house."
  } else {
    grudge = if app.outlook.resents(house, family.player) { " It bears you a grudge." } else { "" }
    "{temper_text(world.tree.houses[house].temper)}{grudge}"
  }

  [plain("{character} It holds {if held.is_empty() { "no land" } else { held }}.")]
}

table temper_text(temper: family.Temper) -> Str {
  :proud     => "A proud house, jealous of its name."
  :grasping  => "A grasping house, cheap to buy."
  :ambitious => "An ambitious house, hungry for claims."
  :wary      => "A wary house, afraid of the mighty."
}

fn row(app: App, id: Id) -> Line {
  world = app.world()
  state: Line = if world.person(id).marriage is some(marriage) {
    [faint("∞ "), paint.name(world, marriage.spouse)]
  } else if world.betrothal_of(id) is some(betrothal) {
    [faint("promised to "), paint.name(world, betrothal.partner_of(id))]
  } else if world.person(id).is_single_adult(world.year) {
    [paint.tinted("free to marry", :green)]
  } else {
    []
  }

  paint.padded(paint.padded(paint.person_label(world, id), 26) + state, 46)
    + paint.standings(app.outlook, id)
}
