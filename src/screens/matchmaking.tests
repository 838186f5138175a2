import /src/campaign { Campaign }
import /src/playing { Seat, down, escape, person_marks, rows_of, single_spaced, small_court }
import /src/seven { who }

test "a proposal shows the other house's reasons, and costs what it asked" {
  var seat = small_court()
  screen = seat.press(down + "p")
  expect screen.contains("A match for ♂ Wat Wren 19")
    and screen.contains("How proud House Other sees it")
  expect screen.contains("-60 Their claims would leave the house")
  expect seat.press("\r").contains("more than you have")

  // Two years bring in 30 gold, and make her house a little keener.
  expect seat.press(escape + "  p").contains("asks 168 gold")
  expect seat.press("\r").contains("Wat Wren weds Ina Other")
  expect seat.app.game.gold == 12
}

test "a house gives a dowry to keep its name and gain claims" {
  var seat = small_court()
  expect seat.press(down + "pt").contains("and give a dowry of")
  expect seat.press("\r").contains("children named Other")
  expect seat.app.game.gold > 150
}

test "a match can start from the other side, and can be refused" {
  var seat = small_court()
  expect seat.press("\t" + down + "p").contains("A match for ♂ Al Royal")
  expect seat.press("\r").contains("They refuse: no gold could make up for it.")
}

test "p offers a spouse from the gentry, for 10 gold" {
  var seat = small_court()
  expect seat.press(down + "pjjjjj\r").contains("Wat Wren weds")
  expect seat.app.game.gold == 140
}

test "there's no match for the married, or in a preview" {
  var seat = small_court()
  expect seat.press("p").contains("They're already married.")
  expect seat.press("xsp").contains("This is only a preview")
}

// The number that follows these words on the screen.
fn number_after(screen: Str, words: Str) -> Int? {
  rest = try screen.cut_text(words).1
  (try rest.words().first()).to_int()
}

test "every match on offer moves just the gold that the envoy named" {
  opening = playing.seat(Campaign.new(each(2, 7))).app.game
  var paid = 0, received = 0
  for keys in ["up", "upt", "uup", "uupt"] {
    for row in 0..16 {
      var seat = playing.seat(opening)
      screen = seat.press(keys + down.repeat(row))
      if not screen.contains("in all, so") { continue }

      (price, dowry) =
        (number_after(screen, "unless you pay "), number_after(screen, "a dowry of "))
      is_made = not screen.contains("they'd refuse:") and (price else 0) <= 150
      _ = seat.press("\r")
      expect (seat.app.game.world != opening.world) == is_made
      owed = seat.app.game.world.betrothals.sum(betrothal => betrothal.dowry)
      expect owed == if screen.contains("at the wedding") { dowry else 0 } else { 0 }
      expect seat.app.game.gold + owed
        == if is_made { 150 - (price else 0) + (dowry else 0) } else { 150 }
      if seat.app.game.gold < 150 { paid += 1 }
      if seat.app.game.gold > 150 { received += 1 }
    }
  }

  expect paid > 0 and received > 0
}

// Opens the screen for one person, and moves down to another.
fn Seat.consider(edit self, name: Str, candidate: Str) -> Text {
  _ = @press_on(name, "p")
  row = choices(@app)
    .find_where(each => each is :wedding(id) | :betrothal(id) and id == who(candidate))
  @press(down.repeat(row else panic("{candidate} isn't listed")))
}

// Every row of the list, with single spaces.
fn rows_for(game: Campaign, name: Str) -> List<Text> {
  var seat = playing.seat(game, (80, 60))
  rows_of(seat.press_on(name, "p"), person_marks + ["  Someone of"]).map(row => single_spaced(row))
}

test "a child can be betrothed from either side, and then p says that they're promised" {
  var seat = playing.seat(seven.new_game())
  (name, candidate) = each(("Rohese", "Madoc"), ("Madoc", "Rohese"))
  screen = seat.consider(name, candidate)
  expect screen.lines()
    .any(row => row.contains(candidate) and row.contains("asks 104 gold   weds in 1007"))
  expect screen.contains("unless you pay 104 gold now.") and not screen.contains("gentry")
  expect seat.press("\r").contains("46 gold")
  expect seat.press_on("Rohese", "p")
    .contains("They're promised to Madoc Corvane, and the wedding is set for 1007.")
  expect seat.press_on("Madoc", "p").contains("They're promised to Rohese Wren")
}

test "a betrothal's dowry is named now, and isn't paid yet" {
  var seat = playing.seat(seven.new_game())
  _ = seat.consider("Rohese", "Madoc")
  expect seat.press("t").contains("give a dowry of 5 gold at the wedding.")
  expect seat.press("\r").contains("150 gold") and seat.app.game.world.is_betrothed(who("Madoc"))
}

test "betrothals are listed after today's brides and the gentry, the best claims first" {
  game = seven.new_game()
  rows = rows_for(game, "Jarl")
  expect rows[9].starts_with("Someone of the gentry")
  for at, row in rows { expect row.contains("weds in") == (at > 9) }
  expect rows.any(row => row.starts_with("♀ Fenna Belisar 7 asks 69 gold weds in 1009"))
  expect not rows.any(row => row.contains("Petra") or row.contains("Rohese"))

  outlook = App.new(game).outlook
  expect rows[10..]
    .map(row => -outlook.birthright(game.world, who(row.words().list()[1])))
    .is_sorted()
}

test "a grown woman who is promised to a boy is no longer anyone's bride" {
  var seat = playing.seat(seven.new_game())
  expect rows_for(seat.app.game, "Jarl").any(row => row.contains("Una Corvane"))
  expect rows_for(seat.app.game, "Tobren")
    .any(row => row.starts_with("♀ Una Corvane 16 asks 14 gold weds in 1003"))
  _ = seat.consider("Tobren", "Una")
  expect seat.press("\r").contains("136 gold")
  expect not rows_for(seat.app.game, "Jarl").any(row => row.contains("Una Corvane"))
}

test "t keeps the chosen row, and Enter weds the couple on the new terms" {
  var seat = playing.seat(seven.new_game())
  expect seat.press_on("Merrick", "p{down}")
    .lines()
    .any(row => row.contains("Emma Corvane") and row.contains("asks 12 gold"))
  screen = seat.press("t")
  expect screen.lines().any(row => row.contains("Emma Corvane") and row.contains("gives 6 gold"))
  expect screen.contains("give a dowry of 6 gold.")
  expect seat.press("\r").contains("156 gold")
  expect seat.press("ct").contains("Merrick Wren weds Emma Corvane, children named Corvane")
}

test "the envoy has nobody to ask about a match within the house" {
  var seat = playing.seat(seven.new_game())
  expect seat.press_on("Merrick", "p{down.repeat(3)}")
    .contains("Both are of your house, so there's nobody to ask.")
  expect seat.press("\r").contains("Merrick Wren weds Thyra Wren")
}
