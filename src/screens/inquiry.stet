// The heralds' answer to "why was this person passed over?", for the next succession to a land or
// for any earlier one.
import extra/term_ui as ui
import /src/app { App, moved }
import /src/family { Id, Year }
import /src/kinship
import /src/lands { Land }
import /src/succession { Claimant, Occasion }
import /src/why { Answer }
import /src/world { World }
import ./paint { Line, faint, plain, strong }

const the_heir = "♛ the heir"

// `back` counts successions into the past, and is 0 for the one that's still to come.
pub data Inquiry { back: Size, about: Id }

// `year` and `heir` are none if the succession is still to come.
data Case { occasion: Occasion, year: Year?, heir: Id? }

// Returns a land's successions, the latest first.
fn cases(world: World, land: Land) -> List<Case> {
  var found: List<Case> = [Case { occasion: world.occasion(land), year: none, heir: none }]
  for entry in reverse world.chronicle {
    if entry.event is :succession(occasion, heir) and occasion.land == land {
      found.push(Case { occasion, year: entry.year, heir })
    }
  }

  found
}

// Opens the inquiry into a succession from the chronicle.
pub fn open_past(edit app: App, occasion: Occasion, heir: Id) {
  back = cases(app.world(), occasion.land).find_last_where(each => each.occasion == occasion)
    else panic("the succession is in the chronicle")
  app.land = occasion.land
  app.open(:inquiry(Inquiry { back, about: heir }))
}

pub fn show(edit app: App, inquiry: Inquiry) {
  world = app.world()
  history = cases(world, app.land)
  Case { occasion, year, heir } = history[inquiry.back]
  line = succession.line(world.tree, occasion)

  // If nobody was in line, the land went to a stranger who was ennobled for it.
  founder = if line.is_empty() { heir } else { none }
  (people, kin) = concerned(world, occasion, line, founder, [app.person, inquiry.about])
  cursor = people.find(inquiry.about) else panic("the one who is asked about is listed")

  ruler = world.tree.full_name(occasion.ruler)
  title = if year is some(then) {
    "{app.land.title} in {then}, after {ruler}"
  } else {
    "{app.land.title}, if {ruler} died today"
  }

  ui.styled_text([strong("{app.land.law.title}. "), plain(lands.statute(app.land.law))])
  paint.long_pane(title, people.size, cursor, at => {
    id = people[at]
    brief: Text = if founder == id {
      the_heir
    } else {
      in_brief(why.answer(world.tree, occasion, line, id))
    }

    paint.padded(paint.padded([paint.name(world, id)], 24) + [faint(kin.get(id) else "")], 46)
      + [plain(brief)]
  })

  reason = if founder == inquiry.about {
    why.explain_founder(world.tree, occasion, inquiry.about)
  } else {
    why.explain(world.tree, occasion, line, inquiry.about)
  }

  paint.prose("Why", [[plain(reason)]], height: :fixed(5))
  paint.footer(app.notice, [
    ("↑↓", "person"),
    ("←→", "earlier, later"),
    ("0-9", "land"),
    ("enter", "go to"),
    ("esc", "back"),
  ])

  if paint.vertical_step() is some(step) {
    app.open(:inquiry(Inquiry { ..inquiry, about: people[moved(cursor, step, people.size)] }))
  }

  if paint.horizontal_step() is some(step) {
    app.open(:inquiry(Inquiry { ..inquiry, back: moved(inquiry.back, -step, history.size) }))
  }

  if paint.typed_land() is some(land) {
    app.land = land
    app.open(:inquiry(Inquiry { ..inquiry, back: 0 }))
  }

  if ui.is_pressed(:enter) { app.visit(inquiry.about) }
}

// Lists the heir, the ruler's near kin, the others with a lawful claim, and anyone else who is
// asked about. It also returns what the near kin are to the ruler.
fn concerned(
  world: World,
  occasion: Occasion,
  line: [Claimant],
  founder: Id?,
  asked: [Id],
) -> (List<Id>, Map<Id, Text>) {
  near = kinship.relatives(world.tree, occasion.ruler, max_up: 2)
    .filter(kin => succession.bar(world.tree, occasion, kin.person) is not some(:ruler | :unborn))
  var people = Set.of(line.first_items(1).map(heir => heir.person))
  if founder is some(heir) { people.add(heir) }
  people.extend(near.map(kin => kin.person))
  people.extend(line.filter(each => each.ground is not :blood(_)).map(each => each.person))
  people.extend(asked)
  (people.keys(), Map.of(near, kin => (kin.person, kin.word(world.person(kin.person).sex))))
}

fn in_brief(answer: Answer) -> Text {
  match answer {
    :inherits(_) => the_heir
    :behind(place, _, _) => "{why.ordinal(place)} in line"
    :barred(:ruler) => "the ruler"
    :barred(:unborn) => "came later"
    :barred(:dead) => "dead"
    :barred(:vowed) => "in vows"
    :barred(:lowborn) => "of the gentry"
    :barred(:woman) => "a woman"
    :outside(:other_house) => "of another house"
    :outside(:broken_at(_)) => "by a line that carries no claim"
    :outside(:not_of_the_line) => "not of the line"
  }
}
