// The chronicle, and the latest news from it.
import extra/term_ui as ui
import /src/app { App, moved }
import /src/betrothals { Betrothal, End }
import /src/family { HouseId, Id }
import /src/news { Weight }
import /src/world { Cause, Entry, Event, World }
import ./inquiry
import ./paint { Line, faint, is_typed, name, plain, strong }

// Shows the entries that weigh at least `least`, the latest first.
pub fn show(edit app: App, least: Weight) {
  entries = app.world().chronicle
    .filter(entry => Int(news.weight(app.world(), entry.event)) <= Int(least))
    .reversed()
  paint.long_pane("Chronicle of Orrowen: {scope(least)}", entries.size, app.cursor, at => {
    [faint("{entries[at].year}  ")] + told(app.world(), entries[at])
  })

  paint.footer(app.notice, [
    ("↑↓", "scroll"),
    ("enter", "look into"),
    ("t", "more or less"),
    ("esc", "back"),
  ])

  if paint.vertical_step() is some(step) { app.cursor = moved(app.cursor, step, entries.size) }
  if is_typed('t') {
    app.open(:chronicle(Weight.all[(Int(least) + 1) % Weight.all.size]))
  }

  if ui.is_pressed(:enter) and entries.get(app.cursor) is some(entry) {
    if entry.event is :succession(occasion, heir) {
      inquiry.open_past(edit app, occasion, heir)
    } else if news.subject(entry.event) is some(person) {
      app.visit(person)
    }
  }
}

table scope(least: Weight) -> Str {
  :great  => "great events"
  :family => "great events, and your house"
  :common => "everything"
}

// The player's comings of age go first, since the chronicle has no record of them.
pub fn latest_news(app: App, height: ui.Length) {
  world = app.world()
  entries = world.chronicle[app.news_from..]
    .filter(entry => not news.is_our_betrothal(world, entry.event))
    .sorted_by(entry => Int(news.weight(world, entry.event)))
  ours = app.debutants.filter(id => world.is_ours(id)).map(id => debut(app, id))
  theirs = app.debutants.filter(id => not world.is_ours(id)).map(id => debut(app, id))
  heirs: List<Line> = news.young_heirs(world, app.outlook).map(
    id => [name(world, id), strong(" turns {world.age(id)}")] + paint.standings(app.outlook, id)
  )
  great = entries.count(entry => news.weight(world, entry.event) is :great)
  lines = entries.map(entry => told(world, entry))
  rest = lines[..great] + heirs + theirs + lines[great..]
  ui.with_size(height: height, (_, rows) => {
    paint.pane("News", paint.abridged(ours, rows - 1, "of your house come of age") + rest)
  })
}

fn debut(app: App, id: Id) -> Line {
  [name(app.world(), id), strong(" comes of age")] + paint.standings(app.outlook, id)
}

// The player's betrothals have a pane of their own, so that no other news can crowd them out.
pub fn news_of_betrothals(app: App, room: Int) {
  world = app.world()
  lines: List<Line> = world.chronicle[app.news_from..]
    .filter(entry => news.is_our_betrothal(world, entry.event))
    .map(entry => [strong(gold_note(entry.event))] + told(world, entry))
  if lines.is_empty() { return }

  ui.with_size(height: :fit, (columns, _) => {
    rows = paint.fitted(lines, columns, room - 1, "are in the chronicle")
    paint.pane("News of your betrothals", rows, height: :fixed(rows.size + 1))
  })
}

fn gold_note(event: Event) -> Text {
  match event {
    :betrothal(made) if made.price > 0 => "{made.price} gold paid: "
    :betrothal(made) if made.dowry > 0 => "{made.dowry} gold to come: "
    :betrothal_ended(betrothal, end) if betrothal.gold_at(end) > 0 =>
      "{betrothal.gold_at(end)} gold {if end is :wedding { "in dowry" } else { "back" }}: "
    else => ""
  }
}

fn told(world: World, entry: Entry) -> Line {
  match entry.event {
    :birth(child) => [name(world, child), faint(" is born to {parents_of(world, child)}")]
    :death(person, cause) => [
      name(world, person),
      plain(" {manner(cause)}, aged {entry.year - world.person(person).born}"),
    ]
    :vows(person) => [name(world, person), plain(" takes vows")]
    :homecoming(person) => [name(world, person), plain(" comes home from the cloister")]
    :wedding(a, b, children) => wedding(world, a, b, children)
    :succession(occasion, heir) => [
      strong("{occasion.land.title} passes to "),
      name(world, heir),
      plain(" from "),
      name(world, occasion.ruler),
    ]
    :house_raised(founder) => [name(world, founder), strong(" founds a new house")]
    :house_ended(last) => [strong("A house dies out with "), name(world, last)]
    :plague => [paint.tinted("Plague sweeps the continent", :red)]
    :betrothal(betrothal) => [
      name(world, betrothal.suitor),
      plain(" is promised to "),
      name(world, betrothal.sought),
      plain(" for {betrothal.year(world.tree)}"),
    ]
    :betrothal_ended(betrothal, end) => ended(world, betrothal, end)
  }
}

fn wedding(world: World, a: Id, b: Id, children: HouseId) -> Line {
  [
    name(world, a),
    plain(" weds "),
    name(world, b),
    faint(", children named {world.tree.houses[children].name}"),
  ]
}

fn ended(world: World, betrothal: Betrothal, end: End) -> Line {
  (who, deed): (Id, Str) = match end {
    :wedding => return wedding(world, betrothal.suitor, betrothal.sought, betrothal.children)
    :death(id) => (id, " dies betrothed to ")
    :crown(id) => (id, ", now crowned, breaks with ")
    :vows(id) => (id, ", taking vows, jilts ")
    :broken => (betrothal.suitor, ", on your order, jilts ")
  }

  [name(world, who), plain(deed), name(world, betrothal.partner_of(who))]
}

fn parents_of(world: World, child: Id) -> Text {
  world.person(child).parents().map(parent => world.person(parent).name).join(" and ")
}

table manner(cause: Cause) -> Str {
  :illness    => "dies of a fever"
  :childbirth => "dies after childbirth"
  :mishap     => "dies in a fall"
  :old_age    => "dies of old age"
  :plague     => "dies of the plague"
  :supposed   => "is supposed to die"
}
