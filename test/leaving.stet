// Stops the built program at awkward moments, and checks that the play was kept.
import exec
import io
import net { Net }
import tasks
import unix
import ./game { Game }

type Stop = signal(unix.SignalKind) | closed_terminal

const stops: List<Stop> = [
  :signal(:term),
  :signal(:hup),
  :signal(:int),
  :signal(:quit),
  :closed_terminal,
]

// Input that previews, plays, browses, opens screens, saves, asks, and does nothing at all.
const floods: List<Text> = ["x", " ", "n", "jk", "eq", "S", "Q", "\x1b[<64;5;5M"]

fn new_game_in_1003(columns: Size = 80, rows: Size = 24) -> Game {
  io.remove_tree("saves")
  var game = Game.start(columns, rows)
  game.press("q   ", "Year 1003")
  game
}

fn stop_game(game: Game, stop: Stop) {
  match stop {
    :signal(kind) => _ = Exec.signal(game.child, kind, false)
    :closed_terminal => Net.close(game.terminal)
  }
}

fn year_shown(game: Game) -> Int {
  game.text().words().get(2)?.to_int() else panic("there's no year in {game.text()}")
}

fn year_saved() -> Int {
  names = io.list_names("saves")
  if names != ["campaign.save"] { panic("the folder holds {names}") }
  var game = Game.start()
  year = year_shown(game)
  game.press("Q")
  game.expect_exit(0)
  year
}

fn stop_while_behind(keys: Str, stop: Stop) {
  var game = new_game_in_1003(160, 50)
  game.press(keys)
  _ = tasks.limit_waits(300ms, () => while game.read() is not none {}) catch _ {}
  shown = year_shown(game)
  stop_game(game, stop)
  if stop is :signal(_) {
    while game.read() is not none {}
  }

  _ = exec.wait_for_end(game.child)
  errors = io.read_text("errors")
  if not errors.is_empty() { panic("after {stop}, it said {errors}") }

  saved = year_saved()
  if saved < shown or (saved != 1003 and not keys.has(' ') and not keys.has('n')) {
    panic("after {stop}, it saved {saved}, and had shown {shown}")
  }
}

fn main() {
  for keys in floods {
    for stop in stops { stop_while_behind(keys.repeat(4000 / keys.size), stop) }
  }
}
