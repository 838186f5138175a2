// The top row, and whichever screen is open below it.
import extra/term_ui as ui
import extra/tui { Run, Style }
import ./app { App }
import ./campaign
import ./family
import ./lands
import ./screens/breach
import ./screens/chronicle
import ./screens/court
import ./screens/ending
import ./screens/guide
import ./screens/homecoming
import ./screens/inquiry
import ./screens/matchmaking
import ./screens/paint { faint, plain, strong }
import ./screens/betrothals
import ./screens/roster
import ./screens/vows

// This runs again after every key, so the state may only change inside a key's handler.
pub fn show(edit app: App) {
  // A notice stays until the next key.
  ui.intercept_keys(_ => {
    app.notice.clear()
    false
  })

  header(app)
  match copy app.screen {
    :court => court.show(edit app)
    :inquiry(question) => inquiry.show(edit app, question)
    :matchmaking(terms) => matchmaking.show(edit app, terms)
    :roster(page) => roster.show(edit app, page)
    :guide(topic) => guide.show(edit app, topic)
    :ending(outcome) => ending.show(app, outcome)
    :betrothals => betrothals.show(edit app)
    :breach(betrothal) => breach.show(edit app, betrothal)
    :vows => vows.show(edit app)
    :homecoming => homecoming.show(edit app)
    :chronicle(least) => chronicle.show(edit app, least)
  }

  if app.screen is not :court and (ui.is_pressed(:escape) or paint.is_typed('q')) {
    app.open(:court)
  }
}

pub fn header(app: App) {
  world = app.world()
  var line: paint.Line = [
    strong("♛ Year {world.year}   "),
    paint.in_livery("House {world.tree.houses[family.player].name}", family.player),
    plain("   {app.game.gold} gold"),
    faint(" +{campaign.income(world)}"),
    plain("   Crowns: {world.crown_count(family.player)} of {lands.crowns.size}"),
  ]
  if app.preview is not none {
    line.append([
      plain("  "),
      Run { text: " PREVIEW · Esc ends ", style: Style { color: :red, reverse: true } },
    ])
  }

  ui.styled_text(line, wraps: false)
}
