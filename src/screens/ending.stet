// The last page of a campaign.
import /src/app { App }
import /src/campaign { Outcome }
import /src/lands
import /src/years
import ./map
import ./paint { Line, name, plain }

pub fn show(app: App, outcome: Outcome) {
  world = app.game.world
  span = (world.year - years.first_year).with_noun("year", "years")
  (title, story): (Str, Line) = match outcome {
    :won(heir) => (
      "Victory",
      [
        plain("After {span} of weddings, "),
        name(world, heir),
        plain(" wears all {lands.crowns.size} crowns of Orrowen, and not one sword was drawn."),
      ],
    )
    :beaten(heir) => (
      "Defeat",
      [
        plain("After {span}, every crown of Orrowen is gathered, but it's "),
        name(world, heir),
        plain(" who wears them."),
      ],
    )
    :extinct => ("Defeat", [plain("After {span}, there's nobody left to carry on your name.")])
  }

  paint.prose(title, [story], height: :fixed(4))
  map.show(world, app.land, :fill)
  paint.footer(app.notice, [("esc", "look back over the families and the chronicle")])
}
