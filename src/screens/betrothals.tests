import /src/campaign { Campaign }
import /src/playing { Seat, down, escape, rows_of, single_spaced }
import /src/seven { who }

// Madoc is promised to a rival for 1006. Then Jarl is promised for 1009, and Tobren for 1003.
fn busy_court() -> Seat {
  var world = copy seven.new_game().world
  (suitor, sought) = (who("Madoc"), who("Odile"))
  world.betroth(Betrothal { suitor, sought, children: world.person(suitor).house })
  var game = Campaign.in_world(world, 1)
  game.betroth(seven.offer("Jarl", "Fenna", "Jarl"))
  game.betroth(seven.offer("Tobren", "Una", "Tobren"))
  playing.seat(game)
}

// Each betrothal's row begins with its year.
const years: List<Text> = ["10"]

test "B shows the wedding year, the children's house and the gold, and leads to the couple" {
  (named_after, terms) = each(("Rohese", "Wren paid 104"), ("Madoc", "Corvane dowry 5"))
  var seat = playing.seat(seven.with_rohese_betrothed(named_after))
  expect rows_of(seat.press("B"), years).map(row => single_spaced(row))
    == ["1007 ♀ Rohese Wren 9 ♂ Madoc Corvane 10 {terms}"]
  expect seat.selected_after("\r") == "Rohese" and seat.selected_after("Bs") == "Madoc"
}

test "a campaign opens with no betrothals" {
  var seat = playing.seat(Campaign.new(each(1, 2, 7)))
  expect seat.press("B{down}\rsb").contains("Nobody is promised.")
}

test "B lists the player's betrothals first, and then by wedding year" {
  var seat = busy_court()
  expect rows_of(seat.press("B"), years).map(line => line.words().list()[..3].join(" "))
    == ["1003 ♂ Tobren", "1009 ♂ Jarl", "1006 ♂ Madoc"]
}

test "a breach shows its cost and asks first, and then the envoy lists it" {
  var seat = playing.seat(seven.with_rohese_betrothed())
  screen = seat.press("Bb")
  expect screen.contains("You'd get nothing back of the 104 gold that you paid.")
  expect screen.contains(
    "House Corvane would count the breach at -20 against your offers, through 1025."
  )
  expect rows_of(seat.press("{escape}B"), years).size == 1
  expect seat.press("by").contains("46 gold") and seat.app.game.world.betrothals.is_empty()
  expect seat.press("ct").contains("1000  Rohese Wren, on your order, jilts Madoc Corvane")
  expect seat.press_on("Emma", "p").contains("-20 You broke a betrothal with them")
}

test "a rival's betrothal can't be broken, and nor can any in a preview" {
  var seat = busy_court()
  expect seat.press("B{down}{down}b").contains("only give orders to your own house")
  expect seat.press("y{escape}xBb").contains("This is only a preview")
  _ = seat.press("y")
  expect seat.app.game.world.betrothals.size == 3
}
