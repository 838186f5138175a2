// Stops the built program again just as it leaves its screen, and checks that the play was kept.
import exec
import io
import ./game { Game, Stop, expect_files, year_saved }

// With no `second`, that's another Ctrl-C.
fn stop_twice(second: Stop?, is_file_taken: Bool) {
  var game = Game.in_1003(), output = List<u8>()
  if is_file_taken { io.save("saves/campaign.save", "shopping list") }
  game.press("\x03")
  while not output.contains("\x1b[?1049l") {
    output.append(game.read() else panic("it didn't leave its screen"))
  }

  // If the game has already gone, there's nothing to type into.
  if second is some(stop) {
    game.stop(stop)
  } else {
    game.press("\x03") catch _ {}
  }

  _ = exec.wait_for_end(game.child)
  if is_file_taken {
    expect_files(["campaign.save", "campaign.save.rescued"])
    if io.read_text("saves/campaign.save") != "shopping list" { panic("it wrote over the file") }
    if not io.read_text("errors").contains("campaign.save.rescued") { panic("it didn't say where") }
    io.rename("saves/campaign.save.rescued", "saves/campaign.save")
  }

  expect_files(["campaign.save"])
  if year_saved() != 1003 { panic("it saved another year") }
}

fn main() {
  for attempt in 0..25 {
    stop_twice(none, is_file_taken: attempt >= 20)
    stop_twice(:closed_terminal, is_file_taken: attempt >= 20)
  }
}
