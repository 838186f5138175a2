import /src/playing { left, right, single_spaced, small_court }

test "the guide gives the aim, the keys and every law" {
  var seat = small_court()
  expect seat.press("?").contains("propose a match")
  expect seat.press(right).contains("Sword law (Varn)")
  expect seat.press("j".repeat(60)).contains("raised.")
  expect seat.press(right).contains("You win when")
}

// The whole page, as one line.
fn law_page() -> Text {
  var seat = small_court()
  seat.session.resize((80, 80))
  single_spaced(seat.press("l"))
}

test "the law page says how lands of Tress that came by different lines are dealt" {
  page = law_page()
  expect page.contains(
    "stop at the same person are dealt together, in the order Ambry, Sorrel, Quill"
  )
  expect page.contains("Lands that stop at different people take no turn from each other.")
}

test "the law page says that a child of cousins can take two shares of Tress" {
  page = law_page()
  expect page.contains(
    "under Gavel law they take the share of each dead or cloistered forebear for whom they stand"
  )
  expect page.contains("appears once in each land's line")
}

test "the law page's wrapped text loses no letters" {
  var seat = small_court()
  seat.session.resize((each(60..100), 80))
  expect not seat.press("l").contains("…")
}

test "the guide gives the rules of betrothal, and its key" {
  var seat = small_court()
  expect seat.press("?").contains("list the betrothals")
  page = single_spaced(seat.press(left) + seat.press("j".repeat(20)))
  for rule in [
    "at most ten years apart",
    "half of the price",
    "the whole price",
    "for 25 more",
    "-20 points",
    "12 to 15",
  ] {
    expect page.contains(rule)
  }
}

test "the guide and the law page give the rule of coming home" {
  var seat = small_court()
  expect seat.press("?").contains("or bring them home")
  aim = single_spaced(seat.press(left + left))
  expect aim.contains("For 80 gold") and aim.contains("nobody takes vows twice")
  expect aim.contains("Space turns the year.")  // It still fits on the first screen.
  expect law_page().contains("No land moves as they come home, though a former ruler may inherit")
}
