// Types into the built program, PROGRAM, on a terminal of its own, and checks what it draws.
import exec
import io
import net
import settings
import tasks
import extra/tui

// Plays the program's output on `screen`, which is a terminal emulator, until that shows `text`.
fn wait_for(terminal: net.Conn, edit screen: tui.Pane, text: Str) {
  while not screen.frame(0).text().contains(text) {
    output = tasks.limit_waits(10s, () => terminal.next()) catch _ { none }
    _ = screen.push(output else panic("it didn't show {text}, but {screen.frame(0).text()}"))
  }
}

// Starts the game, types each step's keys and waits for its text, and then has `leave` end it. The
// save is outside the game's working folder, since that's where its limits could get in the way.
fn run<E>(steps: [(Str, Str)], status: Int, leave: fn(net.Conn) fails E) {
  program = settings.program("PROGRAM") else panic("PROGRAM isn't set")
  options = exec.Start {
    input: :terminal,
    output: :terminal,
    folder: "working",
    rows: 24,
    columns: 80,
    input_permit: exec.any_input(),
  }

  :started(child) = exec.start("{program} ../campaign.save", options) else panic("it didn't start")
  terminal = Exec.stream(child, :input) else panic("it has no terminal")
  var screen = tui.Pane.new(80, 24, 0)
  wait_for(terminal, edit screen, "House Wren")
  for (keys, text) in steps {
    terminal.add(keys.bytes)
    wait_for(terminal, edit screen, text)
  }

  leave(terminal)

  // Read to the end, since it can't end while the terminal's buffer is full.
  while tasks.limit_waits(10s, () => terminal.next()) is not none {}
  :exited(code) = exec.wait_for_end(child) else panic("it didn't exit")
  if code != status { panic("it exited with {code}") }
}

fn play(steps: [(Str, Str)]) { run(steps, 0, terminal => terminal.add("q".bytes)) }

fn main() {
  io.make_folders("working")
  play([("", "You win when"), ("q", "Year 1000"), ("rx", "gets Varn"), ("x   ", "Year 1003")])

  // The second run finds the first one's campaign, and lets the house die out unmarried.
  play([
    ("", "Year 1003"),
    ("w", "Sword law"),
    ("q{" ".repeat(120)}", "Defeat"),
    ("q", "Family of"),
  ])

  // Something else writes the file during a new campaign, which Ctrl-C then saves beside it.
  io.remove("campaign.save")
  run([("q  ", "Year 1002")], 1, terminal => {
    io.save("campaign.save", "shopping list")
    terminal.add("\x03".bytes)
  })

  if io.read_text("campaign.save") != "shopping list" { panic("it wrote over the file") }
  io.rename("campaign.save.rescued", "campaign.save")
  play([("", "Year 1002"), ("B", "Betrothals"), ("q", "Family of")])
}
