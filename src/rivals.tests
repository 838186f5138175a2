import ./campaign { Campaign }
import ./playing { Seat, escape }
import ./sketch { named, royal, sketch, world_in }

// Rex holds Varn, and his sons Al and Bo were born in 20. Hal's daughters were born in these years.
// The player's Will holds the other lands, and Wanda was born in 20.
fn realm(year: Int, daughters: [(Str, Int)] = [("Ina", 20)]) -> World {
  var tree = sketch("Rex + Una:\nHal + Gia:")
  _ = tree.add_stranger("Will", :male, family.player, 0)
  _ = tree.add_stranger("Wanda", :female, family.player, 20)
  for name in ["Al", "Bo"] { _ = tree.add_child(named(tree, "Una"), name, :male, 20) }
  for (name, born) in daughters { _ = tree.add_child(named(tree, "Gia"), name, :female, born) }
  world_in(year, tree, "Will", [(:varn, "Rex")])
}

fn arranged(world: World) -> Text {
  var after = copy world
  arrange_betrothals(edit after, Outlook.new(world))
  after.betrothals
    .map(each => "{world.person(each.suitor).name}+{world.person(each.sought).name}")
    .join(" ")
}

test "rivals betroth an heir of 12 to 15 to a partner of 12 or more, and not his brother" {
  sisters: List<(Str, Int)> = [("Ina", 19), ("Kira", 19)]
  expect [31, 32, 35, 36].map(year => arranged(realm(year, sisters)))
    == ["", "Al+Ina", "Al+Ina", ""]
  expect arranged(realm(32, [("Ina", 21)])) == "" and arranged(realm(33, [("Ina", 21)])) == "Al+Ina"
  expect arranged(realm(36, [("Ina", 21)])) == "" and arranged(realm(32, [])) == ""
}

test "n stops when a rival heir is 12, and his house betroths him unless the player asks first" {
  var seat: Seat = playing.seat(Campaign.in_world(realm(31), 1))
  al = named(seat.app.game.world.tree, "Al")
  expect seat.press("n").contains("Al Royal turns 12")
  expect seat.app.game.world.year == 32 and not seat.app.game.world.is_betrothed(al)

  bride = each("Ina Other", "Wanda Wren")
  if bride == "Wanda Wren" {
    seat.app.visit(al)
    _ = seat.press("pt\r")
  }

  row = seat.press(" B").lines().first_where(line => line.contains("Al Royal"))
    else panic("he's listed")
  expect row.starts_with("36") and row.contains(bride)
  expect seat.press(escape + "ctt").contains("32  Al Royal is promised to Ina Other for 36")
    == (bride == "Ina Other")
  expect seat.app.game.world.betrothals.map(each => each.children) == [royal]
}
