// The built program, PROGRAM, on a terminal of its own, for the scripts beside this file.
import exec
import io
import net { Net }
import settings
import tasks
import unix
import extra/tui

pub type Stop = ctrl_c | signal(unix.SignalKind) | closed_terminal

// Unlike Ctrl-C, these don't wait their turn behind other keys.
pub const sudden_stops: List<Stop> = [
  :signal(:term),
  :signal(:hup),
  :signal(:int),
  :signal(:quit),
  :closed_terminal,
]

// `screen` is a terminal emulator, on which the program's output is played.
pub data Game { child: exec.Child, terminal: net.ConnId, screen: tui.Pane }

// Opens saves/campaign.save. That's outside the game's working folder, since that's where its
// limits could get in the way.
pub fn Game.start(columns: Size = 80, rows: Size = 24) -> Game {
  io.make_folders("working")
  io.make_folders("saves")
  program = settings.program("PROGRAM") else panic("PROGRAM isn't set")
  options = exec.Start {
    input: :terminal,
    output: :terminal,
    error: :file("errors", :truncate),
    folder: "working",
    rows,
    columns,
    input_permit: exec.any_input(),
  }

  :started(child) =
    exec.start("{program} ../saves/campaign.save", options) else panic("it didn't start")
  terminal = Exec.stream(child, :input) else panic("it has no terminal")
  var game = Game { child, terminal, screen: tui.Pane.new(columns, rows, 0) }
  game.press("", "House Wren")
  game
}

// A new campaign, in an empty folder, with three years of unsaved play.
pub fn Game.in_1003(columns: Size = 80, rows: Size = 24) -> Game {
  io.remove_tree("saves")
  var game = Game.start(columns, rows)
  game.press("q   ", "Year 1003")
  game
}

// Returns the next piece of output, or none at its end.
pub fn Game.read(edit self) -> List<u8>? {
  output = try tasks.limit_waits(10s, () => @terminal.next())
  _ = @screen.push(output)
  output
}

pub fn Game.text(self) -> Text { @screen.frame(0).text() }

pub fn Game.year(self) -> Int {
  @text().words().get(2)?.to_int() else panic("there's no year in {@text()}")
}

// Types the keys, and waits until the screen shows `text`.
pub fn Game.press(edit self, keys: Str, text: Str = "") {
  @terminal.add(keys.bytes)
  while not @text().contains(text) {
    if (@read() catch _ { none }) is none { panic("it didn't show {text}, but {@text()}") }
  }
}

pub fn Game.stop(self, stop: Stop) {
  match stop {
    :ctrl_c => @terminal.add("\x03".bytes) catch _ {}  // The game may have gone already.
    :signal(kind) => _ = Exec.signal(@child, kind, false)
    :closed_terminal => Net.close(@terminal)
  }
}

pub fn Game.expect_exit(edit self, status: Int) {
  // Read to the end, since it can't end while the terminal's buffer is full.
  while @read() is not none {}
  :exited(code) = exec.wait_for_end(@child) else panic("it didn't exit")
  if code != status { panic("it exited with {code}") }
}

// Hidden files count too.
pub fn expect_files(expected: [Text]) {
  names = io.list_names("saves")
  if names != expected { panic("the folder holds {names}") }
}

pub fn year_saved() -> Int {
  var game = Game.start()
  year = game.year()
  game.press("Q")
  game.expect_exit(0)
  year
}
