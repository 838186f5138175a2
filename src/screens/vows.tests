import /src/playing { escape, small_court }
import /src/seven

test "vows are asked about first, and then do what was shown" {
  var seat = small_court()
  screen = seat.press("v")
  expect screen.contains("The abbey asks 120 gold") and screen.contains("Wilma Wren gets Lowfen")
  expect seat.press(escape).contains("150 gold")
  expect seat.press("vy").contains("Lowfen passes to Wilma Wren") and seat.app.game.gold == 30
  expect seat.press("rv").contains("only give orders to your own house")
}

test "vows warn of the betrothal that they'd break" {
  var game = seven.new_game()
  game.betroth(seven.offer("Jarl", "Fenna", "Jarl"))
  var seat = playing.seat(game)
  screen = seat.press_on("Jarl", "v")
  expect screen.contains("You'd get nothing back of the 69 gold that you paid.")
  expect screen.contains("House Belisar would count the breach at -20")
  expect seat.press("yct").contains("Jarl Wren, taking vows, jilts Fenna Belisar")
}
