// Stops the built program while it's behind on keys, and checks that the play was kept.
import exec
import io
import tasks
import ./game { Game, Stop, expect_files, sudden_stops, year_saved }

// Input that previews, plays, browses, opens screens, saves, asks, and does nothing at all.
const floods: List<Text> = ["x", " ", "n", "jk", "eq", "S", "Q", "\x1b[<64;5;5M"]

fn stop_while_behind(keys: Str, stop: Stop) {
  var game = Game.in_1003(160, 50)
  game.press(keys)
  _ = tasks.limit_waits(300ms, () => while game.read() is not none {}) catch _ {}
  shown = game.year()
  game.stop(stop)
  if stop is :signal(_) {
    while game.read() is not none {}
  }

  _ = exec.wait_for_end(game.child)
  errors = io.read_text("errors")
  if not errors.is_empty() { panic("after {stop}, it said {errors}") }

  expect_files(["campaign.save"])
  saved = year_saved()
  if saved < shown or (saved != 1003 and not keys.has(' ') and not keys.has('n')) {
    panic("after {stop}, it saved {saved}, and had shown {shown}")
  }
}

fn main() {
  for keys in floods {
    for stop in sudden_stops { stop_while_behind(keys.repeat(4000 / keys.size), stop) }
  }
}
