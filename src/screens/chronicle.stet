// The chronicle's screen.
import extra/term_ui as ui
import /src/app { App, moved }
import /src/news { Weight }
import ./inquiry
import ./paint { faint, is_typed }
import ./wording { told }

// Shows the entries that weigh at least `least`, the latest first.
pub fn show(edit app: App, least: Weight) {
  entries = app.world().chronicle
    .filter(entry => Int(news.weight(app.world(), entry.event)) <= Int(least))
    .reversed()
  paint.long_pane("Chronicle of Orrowen: {scope(least)}", entries.size, app.cursor, at => {
    [faint("{entries[at].year}  ")] + told(app.world(), entries[at])
  })

  paint.footer(app.notice, [
    ("↑↓", "scroll"),
    ("enter", "look into"),
    ("t", "more or less"),
    ("esc", "back"),
  ])

  if paint.vertical_step() is some(step) { app.cursor = moved(app.cursor, step, entries.size) }
  if is_typed('t') {
    app.open(:chronicle(Weight.all[(Int(least) + 1) % Weight.all.size]))
  }

  if ui.is_pressed(:enter) and entries.get(app.cursor) is some(entry) {
    if entry.event is :succession(occasion, heir) {
      inquiry.open_past(edit app, occasion, heir)
    } else if news.subject(entry.event) is some(person) {
      app.visit(person)
    }
  }
}

table scope(least: Weight) -> Str {
  :great  => "great events"
  :family => "great events, and your house"
  :common => "everything"
}
