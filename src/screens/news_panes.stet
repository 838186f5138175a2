// The court's two panes of news.
import extra/term_ui as ui
import /src/app { App }
import /src/family { Id }
import /src/news
import /src/world { Event }
import ./paint { Line, name, strong }
import ./wording { told }

// The player's comings of age go first, since the chronicle has no record of them.
pub fn show_latest(app: App, height: ui.Length) {
  world = app.world()
  entries = world.chronicle[app.news.first_entry..]
    .filter(entry => not news.is_our_betrothal(world, entry.event))
    .sorted_by(entry => Int(news.weight(world, entry.event)))
  ours = app.news.comings_of_age.filter(id => world.is_ours(id)).map(id => coming_of_age(app, id))
  theirs =
    app.news.comings_of_age.filter(id => not world.is_ours(id)).map(id => coming_of_age(app, id))
  heirs: List<Line> = news.young_heirs(world, app.outlook).map(
    id => [name(world, id), strong(" turns {world.age(id)}")] + paint.standings(app.outlook, id)
  )
  great = entries.count(entry => news.weight(world, entry.event) is :great)
  lines = entries.map(entry => told(world, entry))
  rest = lines[..great] + heirs + theirs + lines[great..]
  ui.with_size(height: height, (_, rows) => {
    paint.pane("News", paint.abridged(ours, rows - 1, "of your house come of age") + rest)
  })
}

fn coming_of_age(app: App, id: Id) -> Line {
  [name(app.world(), id), strong(" comes of age")] + paint.standings(app.outlook, id)
}

// The player's betrothals have a pane of their own, so that no other news can crowd them out.
pub fn show_betrothals(app: App, room: Int) {
  world = app.world()
  lines: List<Line> = world.chronicle[app.news.first_entry..]
    .filter(entry => news.is_our_betrothal(world, entry.event))
    .map(entry => [strong(gold_note(entry.event))] + told(world, entry))
  if lines.is_empty() { return }

  ui.with_size(height: :fit, (columns, _) => {
    rows = paint.fitted(lines, columns, room - 1, "are in the chronicle")
    paint.pane("News of your betrothals", rows, height: :fixed(rows.size + 1))
  })
}

fn gold_note(event: Event) -> Text {
  match event {
    :betrothal(made) if made.price > 0 => "{made.price} gold paid: "
    :betrothal(made) if made.dowry > 0 => "{made.dowry} gold to come: "
    :betrothal_ended(betrothal, end) if betrothal.gold_at(end) > 0 =>
      "{betrothal.gold_at(end)} gold {if end is :wedding { "in dowry" } else { "back" }}: "
    else => ""
  }
}
