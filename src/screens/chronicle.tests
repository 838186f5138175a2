import /src/campaign { Campaign }
import /src/playing { escape, seat, small_court }

test "the chronicle tells of a succession, and leads to the people in it" {
  var at = small_court()
  expect at.press("c").contains("Chronicle of Orrowen")
  expect at.press(escape + "7rxc").contains("28  Skerry passes to Ina Other from Hal Other")
  expect not at.press("").contains("aged")
  expect at.selected_after("tt" + playing.down + "\r") == "Hal"
}

test "n skips years until there's news" {
  var at = seat(Campaign.new(2))
  for _ in 0..12 {
    before = at.app.game.world.year
    screen = at.press("n")
    skipped = at.app.game.world.year - before
    expect 1 <= skipped <= 10
    expect ["comes of age", "passes to", " dies "].any(news => screen.contains(news))
  }
}
