import /src/campaign { Campaign }
import /src/playing { down, escape, small_court }

test "a proposal shows the other house's reasons, and costs what it asked" {
  var seat = small_court()
  screen = seat.press(down + "p")
  expect screen.contains("A match for ♂ Wat Wren 19")
    and screen.contains("How proud House Other sees it")
  expect screen.contains("-60 Their claims would leave the house")
  expect seat.press("\r").contains("more than you have")

  // Two years bring in 30 gold, and make her house a little keener.
  expect seat.press(escape + "  p").contains("asks 168 gold")
  expect seat.press("\r").contains("Wat Wren weds Ina Other")
  expect seat.app.game.gold == 12
}

test "a house gives a dowry to keep its name and gain claims" {
  var seat = small_court()
  expect seat.press(down + "pt").contains("and give a dowry of")
  expect seat.press("\r").contains("children named Other")
  expect seat.app.game.gold > 150
}

test "a match can start from the other side, and can be refused" {
  var seat = small_court()
  expect seat.press("\t" + down + "p").contains("A match for ♂ Al Royal")
  expect seat.press("\r").contains("They refuse: no gold could make up for it.")
}

test "the gentry are always there" {
  var seat = small_court()
  expect seat.press(down + "pjjjjj\r").contains("Wat Wren weds")
  expect seat.app.game.gold == 140
}

test "there's no match for the married, or in a preview" {
  var seat = small_court()
  expect seat.press("p").contains("They're already married.")
  expect seat.press("xsp").contains("This is only a preview")
}

// The number that follows these words on the screen.
fn number_after(screen: Str, words: Str) -> Int? {
  rest = try screen.cut_text(words).1
  (try rest.words().first()).to_int()
}

test "every match on offer moves just the gold that the envoy named" {
  opening = playing.seat(Campaign.new(each(2, 7))).app.game
  var paid = 0, received = 0
  for keys in ["up", "upt", "uup", "uupt"] {
    for row in 0..8 {
      var seat = playing.seat(opening)
      screen = seat.press(keys + down.repeat(row))
      if not screen.contains("in all, so") { continue }

      (price, dowry) =
        (number_after(screen, "unless you pay "), number_after(screen, "a dowry of "))
      is_made = not screen.contains("they'd refuse:") and (price else 0) <= 150
      _ = seat.press("\r")
      expect (seat.app.game.world != opening.world) == is_made
      expect seat.app.game.gold == if is_made { 150 - (price else 0) + (dowry else 0) } else { 150 }
      if seat.app.game.gold < 150 { paid += 1 }
      if seat.app.game.gold > 150 { received += 1 }
    }
  }

  expect paid > 0 and received > 0
}
