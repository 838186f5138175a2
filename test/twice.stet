// Stops the built program again just as it leaves its screen, and checks that the play was kept.
import exec
import io
import ./game { Game, Stop, expect_files, sudden_stops, year_saved }

fn stop_twice(first: Stop, second: Stop, is_file_taken: Bool) {
  var game = Game.in_1003(), output = List<u8>()
  if is_file_taken { io.save("saves/campaign.save", "shopping list") }
  game.stop(first)
  while not output.contains("\x1b[?1049l") {
    output.append(game.read() else panic("it didn't leave its screen"))
  }

  game.stop(second)
  _ = exec.wait_for_end(game.child)
  if is_file_taken {
    expect_files(["campaign.save", "campaign.save.rescued"])
    if io.read_text("saves/campaign.save") != "shopping list" { panic("it wrote over the file") }
    if not io.read_text("errors").contains("campaign.save.rescued") { panic("it didn't say where") }
    io.rename("saves/campaign.save.rescued", "saves/campaign.save")
  }

  expect_files(["campaign.save"])
  if year_saved() != 1003 { panic("it saved another year") }
}

fn main() {
  for _ in 0..20 {
    for second in [Stop.ctrl_c, :closed_terminal] { stop_twice(:ctrl_c, second, false) }
  }

  stops = [Stop.ctrl_c] + sudden_stops
  for first in stops.filter(stop => stop is not :closed_terminal) {
    for second in stops {
      for is_file_taken in [false, true] { stop_twice(first, second, is_file_taken) }
    }
  }
}
