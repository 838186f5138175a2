import /src/campaign { Campaign }
import /src/family
import /src/playing { escape, seat }
import /src/sketch { world_in }

test "the order that gathers every crown ends the campaign" {
  var tree = sketch.empty_tree()
  _ = tree.add_stranger("Will", :male, family.player, 1050)
  _ = tree.add_stranger("Wilma", :female, family.player, 1051)
  world = world_in(1100, tree, "Will", [(:khard, "Wilma")])
  var at = seat(Campaign.in_world(world, 1))
  expect at.press("3rvy").contains("After 100 years of weddings, Will Wren wears all 7 crowns")
  expect at.press(escape + " ").contains("The campaign is over.")
}

test "a house that dies out is told so" {
  var at = seat(Campaign.new(1))
  while campaign.outcome(at.app.game.world) is none { at.app.skip_to_news() }
  expect at.press("").contains("nobody left to carry on your name")
}
