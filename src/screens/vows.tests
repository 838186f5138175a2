import /src/playing { escape, small_court }

test "vows are asked about first, and then do what was shown" {
  var seat = small_court()
  screen = seat.press("v")
  expect screen.contains("The abbey asks 120 gold") and screen.contains("Wilma Wren gets Lowfen")
  expect seat.press(escape).contains("150 gold")
  expect seat.press("vy").contains("Lowfen passes to Wilma Wren") and seat.app.game.gold == 30
  expect seat.press("rv").contains("only give orders to your own house")
}
