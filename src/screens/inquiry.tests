import /src/campaign { Campaign }
import /src/playing { down, escape, left, right, small_court }
import /src/sketch { named }

test "w asks about the selected person, and the arrows about anyone else" {
  var seat = small_court()
  screen = seat.press("w")
  expect screen.contains("Varn, if Rex Royal died today") and screen.contains("Only men may reign")
  expect screen.contains("Will has no lawful claim to Varn")
  expect seat.press("kk").contains("Cora is a woman, and only men may reign in Varn.")
  expect seat.press("2").contains("Cora is 4th in line, behind Al")
  expect seat.selected_after("\r") == "Cora"
}

test "a past succession is explained as things stood then" {
  var seat = small_court()

  // Rex dies, and then Al. Bo is now king, and Al is dead, but neither was so the first time.
  _ = seat.press("rxrxrw")
  expect seat.press(left).contains("Bo is the heir to Varn, by the line Rex → Bo.")
  screen = seat.press(left + left)
  expect screen.contains("Varn in 28, after Rex Royal")
    and screen.contains("Bo is 2nd in line, behind Al")
  expect seat.press(right + right).contains("Bo is the ruler of Varn.")
}

test "a succession in the chronicle leads to its inquiry" {
  var seat = small_court()
  screen = seat.press("rxc" + down + "\r")
  expect screen.contains("Sorrel in 28, after Rex Royal")
    and screen.contains("Bo is the heir to Sorrel")
  expect seat.press(escape).contains("Family of")
}

test "the founder of a house that was raised for a land is called its heir" {
  var world = small_court().app.game.world
  for name in ["Ina", "Hal"] { world.bury(named(world.tree, name), :illness) }
  founder = world.person(world.ruler(:skerry)).name
  var seat = playing.seat(Campaign.in_world(world, 1))
  screen = seat.press("7rw" + left)
  expect screen.contains("Skerry in 28, after Hal Other")
  expect screen.contains("{founder} is the heir to Skerry")
}
