// Breaking a betrothal has a cost, so the player is shown it and asked first.
import /src/app { App }
import /src/betrothals { Betrothal }
import /src/diplomacy
import /src/outlook
import /src/world { World }
import ./paint { Line, is_typed, name, plain }

pub fn open(edit app: App, betrothal: Betrothal) {
  if not app.is_ready_for_orders() { return }
  app.game.check_breach(betrothal.suitor) catch objection { return app.report(objection) }
  app.open(:breach(betrothal))
}

pub fn show(edit app: App, betrothal: Betrothal) {
  paint.prose("Break the betrothal?", cost(app.game.world, betrothal))
  paint.footer(app.notice, [("y", "break it"), ("esc", "back")])
  if is_typed('y') { app.give(:break_betrothal(betrothal.suitor)) }
}

pub fn cost(world: World, betrothal: Betrothal) -> List<Line> {
  Betrothal { suitor, sought, price, dowry, .. } = betrothal
  loss = if price > 0 {
    " of the {price} gold that you paid"
  } else if dowry > 0 {
    ", and lose the dowry of {dowry} gold"
  } else {
    ""
  }

  offense = match betrothal.jilted_house(world.tree) {
    some(house) => "House {world.tree.houses[house].name} would count the breach at {diplomacy.points_for_a_breach} against your offers, through {world.year + outlook.years_of_a_breach}."
    none => "Both are of your house, so nobody would take offense."
  }

  [
    [
      plain("The betrothal of "),
      name(world, suitor),
      plain(" and "),
      name(world, sought),
      plain(" would be broken."),
    ],
    [plain("You'd get nothing back{loss}.")],
    [paint.strong(offense)],
  ]
}
