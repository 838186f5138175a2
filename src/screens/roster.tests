import /src/playing { down, left, right, small_court }

test "the houses are listed in turn, after the unwed heirs" {
  var seat = small_court()
  expect seat.press("h").contains("This is your own house. It holds Wrenmoor, Lowfen, Garth.")
  expect seat.press(right).contains("House Royal, oldest first")
  screen = seat.press(left + left)
  expect screen.contains("Unwed heirs")
    and screen.contains("Ina Other")
    and not screen.contains("Rex")
  expect seat.selected_after("\r") == "Al"
}

test "u goes round the unwed of the player's house" {
  var seat = small_court()
  expect ["u", "u", "u"].map(key => seat.selected_after(key)) == ["Wilma", "Wat", "Wilma"]
  expect seat.press("pjjjjj\rupjjjjj\ru").contains("Nobody in your house is free to marry.")
}
