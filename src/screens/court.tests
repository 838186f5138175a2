import /src/playing { down, left, right, small_court, up }

test "the arrows walk the family tree" {
  var seat = small_court()
  screen = seat.press("")
  expect screen.contains("Count Will Wren of Wrenmoor, 38") and screen.contains("└─♀ Wilma Wren 18")
  expect seat.selected_after(right) == "Wat"
  expect seat.selected_after(down + down) == "Wilma"
  expect seat.selected_after(left) == "Will"
  expect seat.selected_after(left + up) == "Will"
}

test "letters jump to relatives, and back" {
  var seat = small_court()
  expect seat.selected_after(down + "m") == "Vera"
  expect seat.press("f").contains("No father is recorded.")
  expect not seat.press("s").contains("No father")
  expect seat.selected_after("bb") == "Wat"
  expect seat.selected_after("o") == "Will"
}

test "space turns the year and brings in the income" {
  var seat = small_court()
  expect seat.press(" ").starts_with("♛ Year 29   House Wren   165 gold +15")
}
