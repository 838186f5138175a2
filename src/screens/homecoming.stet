// The offer to buy someone back from the cloister, with the places in line that they'd have.
import /src/app { App }
import /src/campaign
import /src/outlook { Outlook }
import /src/why
import ./paint { Line, is_typed, plain, strong }

pub fn open(edit app: App) {
  if not app.is_ready_for_orders() { return }
  app.game.check_homecoming(app.person) catch objection { return app.report(objection) }
  app.open(:homecoming)
}

pub fn show(edit app: App) {
  (world, id) = (app.game.world, app.person)
  var supposed = copy world
  supposed.bring_home(id)
  places: List<Line> = Outlook.new(supposed)
    .standings_of(id)
    .map(each => [strong("{why.ordinal(each.place)} for {each.land.title}")])
  lines: List<Line> = [
    paint.person_label(world, id),
    [plain("The abbey asks {campaign.cost_of_homecoming} gold.")],
    [plain("They'd come back single, and could never take vows again. No land would move.")],
    [
      plain(
        if places.is_empty() {
          "They wouldn't be among the first five in line for any land."
        } else {
          "Among the first five in line, they'd be:"
        }
      ),
    ],
  ]
  paint.prose("Bring home from the cloister?", lines + places)
  paint.footer(app.notice, [("y", "bring home"), ("esc", "back")])
  if is_typed('y') { app.give(:bring_home(app.person)) }
}
