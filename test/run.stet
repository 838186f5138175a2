// Types into the built program, and checks what it draws.
import io
import ./game { Game }

// Starts the game, types each step's keys and waits for its text, and then quits.
fn play(steps: [(Str, Str)]) {
  var game = Game.start()
  for (keys, text) in steps { game.press(keys, text) }
  game.press("q")
  game.expect_exit(0)
}

fn main() {
  play([("", "You win when"), ("q", "Year 1000"), ("rx", "gets Varn"), ("x   ", "Year 1003")])

  // The second run finds the first one's campaign, and lets the house die out unmarried.
  play([
    ("", "Year 1003"),
    ("w", "Sword law"),
    ("q{" ".repeat(120)}", "Defeat"),
    ("q", "Family of"),
  ])

  // Something else writes the file during a new campaign, which Ctrl-C then saves beside it.
  io.remove("saves/campaign.save")
  var game = Game.start()
  game.press("q  ", "Year 1002")
  io.save("saves/campaign.save", "shopping list")
  game.press("\x03")
  game.expect_exit(1)

  if io.read_text("saves/campaign.save") != "shopping list" { panic("it wrote over the file") }
  io.rename("saves/campaign.save.rescued", "saves/campaign.save")
  play([("", "Year 1002"), ("B", "Betrothals"), ("q", "Family of")])
}
