import /src/playing { court_near_the_end, escape, left_side, small_court }
import /src/seven

test "trying out deaths shows who would inherit, and changes nothing" {
  var seat = small_court()
  before = copy seat.app.game.world
  screen = seat.press("rx")
  expect screen.contains("If Rex died")
    and screen.contains("Al Royal gets Varn, Elsmere, Khard, Ambry")
  expect screen.contains("Bo Royal gets Sorrel") and screen.contains("Cora Royal gets Quill")
  expect seat.press("rx").contains("If Rex, then Al died")
  expect seat.press(" ").contains("This is only a preview")
  expect seat.press("x").contains("If Rex died")
  expect not seat.press(escape).contains("PREVIEW")
  expect seat.app.game.world == before
}

test "a preview stops at the death that gathers every crown, as a real year does" {
  var seat = court_near_the_end()
  var screen = seat.press("rxrx")
  expect screen.contains("If Rex died") and screen.contains("Crowns: 0 of 7")
  expect screen.contains("You would lose") and screen.contains("The campaign would be over")

  // The same two deaths in the other order win it.
  screen = seat.press(escape + "2rx1rx")
  expect screen.contains("If Bo, then Rex died") and screen.contains("You would win")
}

test "an order is refused during a preview, whichever screen gives it" {
  var seat = small_court()
  _ = seat.press("rxo")
  seat.app.give(:cloister(seat.app.person))
  expect seat.app.notice.starts_with("This is only a preview") and seat.app.game.gold == 150
}

test "a founder who only exists in a preview is forgotten with it" {
  var seat = small_court()
  expect seat.press("7rxrxrxr").contains("If Hal, then Ina, then Gia died")
  expect Int(seat.app.person) == seat.app.game.world.tree.people.size
  expect seat.selected_after("or" + escape) == "Hal"
  expect seat.selected_after("bbbbbb") == "Will"
}

test "a preview says that a crown would end a betrothal, which stands after Esc" {
  var seat = playing.seat(seven.with_rohese_betrothed())
  told = left_side(seat.press_on("Vesna", "x"))
  expect told.contains("Madoc Corvane gets Ambry")
  expect told.contains(
    "Rohese and Madoc: 104 gold back, as his house would break off the betrothal"
  )
  screen = seat.press(escape + "B")
  expect screen.contains("46 gold") and screen.contains("paid 104")
}

test "a preview names the gold that the same deaths would really bring back" {
  (dead, refund) = each(
    ("Madoc", 52),
    ("Rohese", 52),
    ("Rohese Madoc", 52),
    ("Vesna Madoc", 104),
    ("Madoc Vesna", 52),
  )
  var seat = playing.seat(seven.with_rohese_betrothed())
  for name in dead.words() { _ = seat.press_on(name, "x") }
  told = left_side(seat.press(""))
  expect told.contains("Rohese and Madoc: {refund} gold back") and told.count("gold back") == 1
}

test "a preview of many deaths lists every betrothal that they'd end" {
  var seat = playing.seat(seven.with_all_betrothed())
  standing = copy seat.app.game.world.betrothals
  for betrothal in standing {
    seat.app.visit(betrothal.sought)
    _ = seat.press("x")
  }

  expect standing.size == 6 and seat.press("").count("gold back") == 6

  // With every ruler dead too, there's only room to sum them up.
  refund = standing.sum(betrothal => betrothal.price / 2)
  screen = seat.press("1rx2rx3rx4rx5rx6rx7rx8rx9rx0rx")
  expect screen.contains("5 more betrothals end: {refund} gold back in all")
    and screen.contains("q quit")
  seat.session.resize((80, 40))
  expect seat.press("").count("gold back") == 6
}

test "a preview says so if no land would change hands" {
  var seat = playing.seat(seven.new_game())
  screen = seat.press_on("Merrick", "x")
  expect screen.contains("If Merrick died") and screen.contains("No land would change hands.")
}
