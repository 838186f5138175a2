import /src/playing { right, small_court }

test "the guide gives the aim, the keys and every law" {
  var seat = small_court()
  expect seat.press("?").contains("propose a match")
  expect seat.press(right).contains("Sword law (Varn)")
  expect seat.press("j".repeat(60)).contains("raised.")
  expect seat.press(right).contains("You win when")
}

test "wrapped text loses no letters" {
  var seat = small_court()
  seat.session.resize((each(60..100), 80))
  expect not seat.press("l").contains("…")
}
