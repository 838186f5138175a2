import /src/campaign { Campaign }
import /src/diplomacy
import /src/family
import /src/lands { Land }
import /src/playing { Seat, escape, left, left_side }
import /src/seven { fated, who }
import /src/sketch { named, world_in }

fn line_for_wrenmoor(seat: Seat) -> Text {
  seat.app.outlook.line(:wrenmoor).map(each => seat.app.world().person(each.person).name).join(" ")
}

fn with_merrick_in_vows() -> Seat {
  var seat = playing.seat(seven.new_game())
  _ = seat.press_on("Merrick", "vy")
  seat
}

test "v shows the price and the place, Esc leaves things alone, and y brings Merrick home" {
  var seat = with_merrick_in_vows()
  expect seat.app.game.gold == 116 and not line_for_wrenmoor(seat).contains("Merrick")
  before = copy seat.app.game.world
  screen = seat.press("v")
  expect screen.contains("Merrick Wren 22 in vows") and screen.contains("The abbey asks 80 gold")
  expect screen.contains("3rd for Wrenmoor")
  expect seat.press(escape).contains("116 gold") and seat.app.game.world == before

  court = seat.press("vy")
  expect seat.app.game.gold == 36
    and court.contains("Free to marry")
    and not court.contains("in vows")
  expect left_side(court).contains("Merrick Wren comes home from the cloister")
  expect line_for_wrenmoor(seat).words().list()[1..4] == ["Sigmar", "Merrick", "Rhian"]
  chronicle = seat.press("ct")
  expect chronicle.contains("1000  Merrick Wren takes vows")
  expect chronicle.contains("1000  Merrick Wren comes home from the cloister")
}

test "a former ruler comes home single and landless, as heir to her son" {
  var seat = playing.seat(seven.new_game())
  screen = seat.press_on("Imogen", "vy")
  expect screen.contains("90 gold +6") and seat.app.world().ruler(:wrenmoor) == who("Ferrant")
  expect seat.press("v").contains("1st for Wrenmoor")
  expect seat.press("y").contains("10 gold +6")
    and seat.app.world().ruler(:wrenmoor) == who("Ferrant")
  expect line_for_wrenmoor(seat).starts_with("Imogen Sigmar")
  for name in ["Imogen", "Gaspard"] { expect seat.press_on(name, "").contains("Free to marry") }
  expect seat.press_on("Ferrant", "x").contains("Imogen Wren gets Wrenmoor")

  // The succession that her vows brought is still told as it was.
  expect seat.press(escape + "8w" + left).contains("Ferrant is the heir to Wrenmoor")
}

test "Jarl comes home once he can be paid for, and his betrothal stays broken" {
  var game = seven.new_game()
  game.betroth(seven.offer("Jarl", "Fenna", "Jarl"))
  var seat = playing.seat(game)
  _ = seat.press_on("Jarl", "vy")
  before = copy seat.app.game.world
  expect seat.press("vy").contains("That would take 80 gold, which is more than you have.")
  expect seat.app.game.gold == 51 and seat.app.game.world == before

  _ = seat.press(escape)
  while seat.app.game.gold < 80 { _ = seat.press(" ") }
  gold = seat.app.game.gold
  expect seat.press("vy").contains("Free to marry") and seat.app.game.gold == gold - 80

  var world = copy seat.app.game.world
  expect not world.is_betrothed(who("Jarl"))
  while world.year <= 1026 {
    appraisal =
      diplomacy.appraise(world, Outlook.new(world), who("Fenna"), who("Jarl"), family.player)
    expect appraisal.reasons.has(diplomacy.Reason { motive: :breach, points: -20 })
      == (world.year <= 1025)
    world.end_year()
  }
}

test "nobody is brought home during a preview" {
  var seat = with_merrick_in_vows()
  _ = seat.press_on(each("Merrick", "Imogen", "Vesna"), "x")
  expect seat.press_on("Merrick", "v").contains("This is only a preview")
  seat.app.give(:bring_home(who("Merrick")))
  expect seat.app.game.gold == 116 and seat.app.game.world.person(who("Merrick")).is_in_vows()
}

test "nobody is brought home after dying in the cloister" {
  var seat = playing.seat(fated(with_merrick_in_vows().app.game, ["Merrick"], ["Merrick"]))
  _ = seat.press(" ")
  expect seat.press_on("Merrick", "v").contains("The dead and the cloistered are past such things.")
}

test "nobody is brought home once the campaign is over" {
  var world = playing.small_court().app.game.world
  wat = named(world.tree, "Wat")
  world.cloister(wat)
  for name in ["Wilma", "Will"] { world.bury(named(world.tree, name), :illness) }
  var seat = playing.seat(Campaign.in_world(world, 1))
  seat.app.visit(wat)
  expect seat.press("v").contains("The campaign is over.")
}

test "a homecoming's offer gives the real place for just the lands where it's in the first five" {
  // Rex holds the crowns and Una the counties. Wat is one of their seven sons.
  var tree = sketch.empty_tree()
  rex = tree.add_stranger("Rex", :male, family.player, 0)
  una = tree.add_stranger("Una", :female, family.player, 0)
  _ = tree.add_stranger("Hal", :male, sketch.royal, 0)
  tree.wed(rex, una, family.player, 20)
  place = each(1..=7)
  for at in 1..=7 {
    _ = tree.add_child(una, if at == place { "Wat" } else { "Al" }, :male, 20 + at)
  }

  var world = world_in(50, tree, "Rex", [(:skerry, "Hal")], counties: "Una")

  wat = named(tree, "Wat")
  world.cloister(wat)
  var seat = playing.seat(Campaign.in_world(world, 1))
  seat.app.visit(wat)
  screen = seat.press("v")
  expect screen.contains("{why.ordinal(place)} for Varn") == (place <= 5)
  _ = seat.press("y")
  for land in Land.all {
    match seat.app.world().line(land).find_where(claimant => claimant.person == wat) {
      some(at) if at < 5 => expect screen.contains("{why.ordinal(at + 1)} for {land.title}")
      else => expect not screen.contains(land.title)
    }
  }
}

test "a homecoming's offer says so if the person would be near no land" {
  var tree = sketch.sketch("Rex + Una: Al")
  _ = tree.add_stranger("Will", :male, sketch.other, 0)
  _ = tree.add_stranger("Wilma", :female, family.player, 0)
  wat = tree.add_stranger("Wat", :male, family.player, 0)
  var world = world_in(28, tree, "Rex", [(:varn, "Will")])
  world.cloister(wat)
  var seat = playing.seat(Campaign.in_world(world, 1))
  seat.app.visit(wat)
  expect seat.press("v").contains("wouldn't be among the first five in line for any land")
}
