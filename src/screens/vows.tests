import /src/betrothals { Betrothal }
import /src/family
import /src/playing { escape, small_court }
import /src/seven
import /src/sketch { named, world_in }

test "vows are asked about first, and then do what was shown" {
  var seat = small_court()
  screen = seat.press("v")
  expect screen.contains("The abbey asks 120 gold") and screen.contains("Wilma Wren gets Lowfen")
  expect not screen.contains("for good")
  expect seat.press(escape).contains("150 gold")
  expect seat.press("vy").contains("Lowfen passes to Wilma Wren") and seat.app.game.gold == 30
  expect seat.press("rv").contains("only give orders to your own house")
}

test "vows warn of the betrothal that they'd break" {
  var game = seven.new_game()
  game.betroth(seven.offer("Jarl", "Fenna", "Jarl"))
  var seat = playing.seat(game)
  screen = seat.press_on("Jarl", "v")
  expect screen.contains("You'd get nothing back of the 69 gold that you paid.")
  expect screen.contains("House Belisar would count the breach at -20")
  expect seat.press("yct").contains("Jarl Wren, taking vows, jilts Fenna Belisar")
}

test "vows that crown a promised rival say so, and bring back the price" {
  // The player's Wilma holds Elsmere, and her son Al, who bears his father's name, is her heir.
  var tree = sketch.sketch("Rex + Una: Bo")
  wilma = tree.add_stranger("Wilma", :female, family.player, 2)
  tree.wed(named(tree, "Bo"), wilma, sketch.royal, 20)
  sought = tree.add_child(wilma, "Al", :male, 21)
  suitor = tree.add_stranger("Wanda", :female, family.player, 22)
  var world = world_in(28, tree, "Rex", [(:elsmere, "Wilma")])

  world.betroth(Betrothal { suitor, sought, children: family.player, price: 77 })

  var seat = playing.seat(campaign.Campaign.in_world(world, 1))
  screen = seat.press("v")
  expect screen.contains("The abbey asks 130 gold")
    and screen.contains("Wanda and Al: 77 gold back")
  _ = seat.press("y")
  expect seat.app.game.gold == 150 - 130 + 77 and not seat.app.outlook.is_jilted(sketch.royal)
}
