import /src/playing { down, escape, small_court }

test "a proposal shows the other house's reasons, and costs what it asked" {
  var seat = small_court()
  screen = seat.press(down + "p")
  expect screen.contains("A match for ♂ Wat Wren 19")
    and screen.contains("How proud House Other sees it")
  expect screen.contains("-60 Their claims would leave the house")
  expect seat.press("\r").contains("more than you have")

  // Two years bring in 30 gold, and make her house a little keener.
  expect seat.press(escape + "  p").contains("asks 168 gold")
  expect seat.press("\r").contains("Wat Wren weds Ina Other")
  expect seat.app.game.gold == 12
}

test "a house gives a dowry to keep its name and gain claims" {
  var seat = small_court()
  expect seat.press(down + "pt").contains("and give a dowry of")
  expect seat.press("\r").contains("children named Other")
  expect seat.app.game.gold > 150
}

test "a match can start from the other side, and can be refused" {
  var seat = small_court()
  expect seat.press("\t" + down + "p").contains("A match for ♂ Al Royal")
  expect seat.press("\r").contains("They refuse: no gold could make up for it.")
}

test "the gentry are always there" {
  var seat = small_court()
  expect seat.press(down + "pjjjjj\r").contains("Wat Wren weds")
  expect seat.app.game.gold == 140
}

test "there's no match for the married, or in a preview" {
  var seat = small_court()
  expect seat.press("p").contains("They're already married.")
  expect seat.press("xsp").contains("This is only a preview")
}
