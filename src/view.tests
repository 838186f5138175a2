import random
import ./campaign { Campaign }
import ./playing { down, escape, left, page_down, page_up, right, seat, small_court, up }
import ./seven

const keys: List<Text> = [up, down, down, left, right, escape, "\r", "\r", "\t", page_up, page_down]
  + "1234567890 nfmsobuuxxxwpptvyehcl?rqB".char_list().map(key => "{key}")

test "no run of keys breaks a screen, at any size, or lets a preview change the campaign" (
  seed: u32,
) {
  set_time_limit(120s)
  var rng = random.new(seed)
  var at = match rng.below(5) {
    0 => seat(Campaign.new(seed))
    1 => seat(seven.with_rohese_betrothed())
    2 => {
      var cloistered = seat(seven.new_game())
      _ = cloistered.press_on("Merrick", "vyv")
      cloistered
    }
    else => small_court()
  }

  at.session.resize(
    rng.choice([(80, 24), (80, 24), (40, 12), (7, 3), (1, 1)]) else panic("there are sizes")
  )
  for _ in 0..80 {
    before = if at.app.preview is none { none } else { some(copy at.app.game) }
    _ = at.press(keys[rng.below(keys.size)])
    if before is some(game) {
      expect at.app.game.world == game.world and at.app.game.gold == game.gold
    }
  }
}
