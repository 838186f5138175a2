import /src/playing { escape, seat, small_court }
import /src/seven

test "the chronicle tells of a succession, and leads to the people in it" {
  var at = small_court()
  expect at.press("c").contains("Chronicle of Orrowen")
  expect at.press(escape + "7rxc").contains("28  Skerry passes to Ina Other from Hal Other")
  expect not at.press("").contains("aged")
  expect at.selected_after("tt" + playing.down + "\r") == "Hal"
}

test "t takes the chronicle from great events to everything, and round again" {
  var at = seat(seven.new_game())
  for (key, shown) in [
    ("c", "great events"),
    ("t", "great events, and your house"),
    ("t", "everything"),
    ("t", "great events"),
  ] {
    expect at.press(key).contains("Chronicle of Orrowen: {shown} ─")
  }
}
