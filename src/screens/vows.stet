// Vows pass lands on and end a marriage, so the player is shown what they'd do and asked first.
import /src/app { App }
import /src/campaign
import ./breach
import ./paint { Line, is_typed, plain }
import ./preview

pub fn open(edit app: App) {
  if not app.is_ready_for_orders() { return }
  app.game.check_vows(app.person) catch objection { return app.report(objection) }
  app.open(:vows)
}

pub fn show(edit app: App) {
  (world, id) = (app.game.world, app.person)
  var lines: List<Line> = [
    paint.person_label(world, id) + paint.standings(app.outlook, id),
    [plain("Vows give up every land and claim, though not the children's claims.")],
    [plain("The abbey asks {campaign.endowment(app.outlook, id)} gold.")],
  ]
  if world.person(id).marriage is some(marriage) {
    lines.push([
      plain("The marriage to "),
      paint.name(world, marriage.spouse),
      plain(" would end."),
    ])
  }

  if world.betrothal_of(id) is some(betrothal) { lines.append(breach.cost(world, betrothal)) }

  var supposed = copy world
  supposed.cloister(id)
  paint.prose(
    "Send to the cloister?",
    lines + preview.gains(world, supposed) + preview.ended_betrothals(world, supposed),
  )
  paint.footer(app.notice, [("y", "take vows"), ("esc", "back")])
  if is_typed('y') { app.give(:cloister(app.person)) }
}
