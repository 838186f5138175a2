// These tests run the real main on a fake terminal and disk. Time is simulated, so waiting takes no
// time.
import file_details
import random
import sockets { FakeSignals }
import system { FakeDisk, FakeEnv, FakeLog, FakeStdin, FakeStdout }
import tasks
import unix { FakeTerminal }
import extra/tui
import ./playing { down, escape, single_spaced }
import ./saves { saved_year }
import ./seven
import ./sketch { world_in }

with Env = FakeEnv.new(),
  Fs, Disk, FileInfo, FileControl = FakeDisk.new(),
  Log = FakeLog.new(),
  Signals = FakeSignals.new(),
  Stdin = FakeStdin { input: [], stays_open: true },
  Stdout, Console = FakeStdout.new(),
  Terminal = FakeTerminal.new()

test "q saves and quits, the terminal is put back, and the next run carries on" {
  run_as_written()  // If the q were lost, the program would rightly keep running.
  Stdin.after(1s, "q  q")
  expect main() == 0 and Terminal.mode is :normal
  expect saved_year() == 1002

  Stdin.after(1s, " q")
  expect main() == 0 and saved_year() == 1003
}

test "S saves at once, and Q quits without saving" {
  run_as_written()
  Stdin.after(1s, "q S Qy")
  expect main() == 0 and saved_year() == 1001
}

// What the terminal last showed before the game left its screen.
fn last_screen() -> Text {
  var pane = tui.Pane.new(Terminal.columns, Terminal.rows, 0)
  _ = pane.push(Stdout.out.cut_bytes("\x1b[?1049l").0)
  pane.frame(0).text()
}

// Begins the campaign of seed 7, and types each of these a second after the one before.
fn play_seven(keys: [Str]) -> u8 {
  run_as_written()
  Env.arguments = ["--seed", "7"]
  for at, each in [escape] + keys { Stdin.after(1s * (at + 1), each) }
  main()
}

test "the first moves in README.md show what it says" {
  moves: List<(Text, List<Text>)> = [
    ("", ["Year 1000   House Wren   150 gold +9   Crowns: 0 of 7"]),
    ("rx", ["If Osric died", "Godwin Ostrand gets Varn"]),
    ("{escape}uuuu", ["Merrick Wren, 22", "Free to marry"]),
    ("p", ["Yrsa Corvane", "heir:Lowfen", "-26 in all, so they'd refuse, unless you pay 52 gold."]),
    ("\r", ["Merrick Wren weds Yrsa Corvane", "98 gold"]),
    (" ", ["Year 1001   House Wren   107 gold"]),
  ]
  last = each(0..moves.size)
  expect play_seven([moves[..last + 1].map(move => copy move.0).join(""), "\x03"]) == 130
  for text in moves[last].1 { expect last_screen().contains(text) }
}

const question = "Quit without saving?"

test "Q asks on any screen if there's unsaved play, and Ctrl-C then saves" {
  opening = each("", "h", "e", "c", "B", "w", "?", "x", "up", "uv")
  expect play_seven(["   ", opening, "Q", "\x03"]) == 130
  expect last_screen().contains(question) and saved_year() == 1003
}

test "y or Y answers Q by quitting unsaved, and isn't taken for an answer to the screen behind" {
  expect play_seven(["   ", each("h", "uv"), "Q", each("y", "Y")]) == 0
  expect Fs.files.is_empty()
}

test "a key other than y answers Q by going back to the same row, and does nothing else" {
  other = each("Q", "q", "S", " ", "n", "\r", "\x1a", "\x1bOP", "\x1b[200~y\x1b[201~", down, escape)
  (opening, rest) = each(("h{down}{down}", ""), ("h{down}{down}", "\r"), ("", ""))
  var unasked = playing.seat(seven.new_game())
  expected = unasked.press("   {opening}{rest}")
  expect play_seven(["   {opening}", "Q", other, rest, "\x03"]) == 130
  expect last_screen() == expected
}

test "Q quits at once if nothing has been played since the last save" {
  (keys, year) = each(("hq", none), ("   S", some(1003)), ("   Sx", some(1003)))
  expect play_seven([keys, "Q", "\x03"]) == 0 and saved_year() == year
}

test "Q asks again once a year or a wedding has followed the save" {
  merrick_weds_thyra = "uuuuup{down}\r"
  expect play_seven(["   S", each(" ", merrick_weds_thyra), "Q", "\x03"]) == 130
  expect last_screen().contains(question)
}

test "Esc and a key that arrives right behind it are two keys" {
  run_as_written()
  Stdin.after(1s, "{escape} SQ")
  expect main() == 0 and saved_year() == 1001
}

test "Ctrl-C saves, but isn't a success" {
  run_as_written()
  Stdin.after(1s, "q \x03")
  expect main() == 130 and saved_year() == 1001
}

test "SIGTERM saves, and the terminal is put back" {
  run_as_written()  // If the signal were lost, the program would rightly keep running.
  Stdin.after(1s, "q ")
  Signals.after(2s, :term)
  _ = main()
  expect Terminal.mode is :normal and Signals.exit_signal == :term and saved_year() == 1001
}

test "a preview is never saved" {
  run_as_written()
  Stdin.after(1s, "qxq")
  expect main() == 0
  var slot = Slot.new("crowns.save")
  game = slot.load() else panic("it was saved")
  expect not game.world.chronicle.any(entry => entry.event is :death(_, :supposed))
}

test "a preview is just as it was after Q and Esc" {
  var unasked = playing.seat(seven.new_game())
  expected = unasked.press(" 1rx")
  expect expected.contains("Year 1001") and expected.contains("If Osric died")
  expect play_seven([" 1rx", "Q", escape, "\x03"]) == 130 and last_screen() == expected
}

test "S saves the real world during a preview, which stays on the screen" {
  run_as_written()
  Env.arguments = ["new.save", "--seed", "7"]
  Stdin.after(1s, "{escape} 1rxQ{escape}S")

  // A key would clear the notice. The signal saves too, so the file is read before it comes.
  Signals.after(3s, :term)
  _ = run_while(() => {
    var slot = Slot.new("new.save")
    world = (slot.load() else panic("it was saved")).world
    expect world.year == 1001 and world.person(seven.who("Osric")).died is none
  })

  expect last_screen().contains("Saved.") and last_screen().contains("If Osric died")
}

test "vows that give a rival every crown lose the campaign, and Q asks on that page too" {
  run_as_written()
  world = world_in(1000, seven.new_game().world.tree, "Ferrant", [(:elsmere, "Imogen")])
  var slot = Slot.new("crowns.save")
  slot.save(campaign.with_gold(Campaign.in_world(world, 1), 1000))
  (keys, is_asking) = each(("", false), ("Q", true), ("Qj", false))
  Stdin.after(1s, "2rvy{keys}")
  Stdin.after(2s, "\x03")
  expect main() == 130
  page = single_spaced(last_screen())
  expect page.contains(question) == is_asking
  expect is_asking
    or (page.contains("─ Defeat ─")
      and page.contains(
        "After 0 years, every crown of Orrowen is gathered, but it's Ferrant Corvane who wears them."
      ))
}

test "the game stays open if it can't be saved" {
  run_as_written()
  Fs.free_bytes = 0
  Stdin.after(1s, "q q")
  Stdin.after(2s, "Qy")
  expect main() == 0 and Stdout.out.contains("Not saved") and saved_year() is none
}

test "a file that isn't a campaign is left alone" {
  Fs.files["crowns.save"] = copy "shopping list".bytes
  Stdin.after(1s, "Q")
  expect main() == 1 and Fs.files["crowns.save"] == "shopping list"
}

test "a seed doesn't replace a saved campaign" {
  run_as_written()
  Stdin.after(1s, "q q")
  expect main() == 0
  Env.arguments = ["--seed", "5"]
  expect main() == 1 and saved_year() == 1001
}

// Runs main, and has something else happen two seconds in. Returns the exit status.
fn run_while<E>(meddle: concurrent fn() fails E) -> u8 {
  (status, _) = tasks.all(
    () => main(),
    () => {
      _ = tasks.sleep(2s)
      meddle()
    },
  )

  status
}

fn has_logged(words: Str) -> Bool { Log.lines.any(line => line.contains(words)) }

test "Ctrl-C saves beside a file that a second copy has saved" {
  run_as_written()
  var game = Campaign.new(1), slot = Slot.new("crowns.save")
  slot.save(game)
  game.advance()
  Stdin.after(1s, " ".repeat(30))
  Stdin.after(3s, "\x03")
  status = run_while(() => {
    var second = copy slot
    second.save(game)
  })

  expect status == 1 and saved_year() == 1001
  expect saved_year("crowns.save.rescued") == 1030 and has_logged("crowns.save.rescued")
}

type Stop = ctrl_c | signal(unix.SignalKind) | input_closed

const stops: List<Stop> = [
  :ctrl_c,
  :signal(:term),
  :signal(:hup),
  :signal(:int),
  :signal(:quit),
  :input_closed,
]

fn stop_after(time: Duration, stop: Stop) {
  match stop {
    :ctrl_c => Stdin.after(time, "\x03")
    :signal(kind) => Signals.after(time, kind)
    :input_closed => {
      Stdin.after(time, "j")
      Stdin.stays_open = false
    }
  }
}

// These play, save, quit, answer questions, and move between screens.
const mixed_keys: List<Text> = [escape, "up\r", "uv"] + "   nhySqQQ".char_list().map(key => "{key}")

test "whatever I press and however I leave, what I last saw is saved, unless I said yes" {
  set_time_limit(120s)
  run_as_written()
  var rng = random.new(each(0..60)), slot = Slot.new("crowns.save"), last = ""
  slot.save(playing.small_court().app.game)
  count = 1 + rng.below(8)
  for at in 0..count {
    key = mixed_keys[rng.below(mixed_keys.size)]
    if last == "Q" and key == "y" { continue }
    Stdin.after(1s * (at + 1), key)
    last = key
  }

  stop_after(1s * (count + 1), stops[rng.below(stops.size)])
  _ = main()
  game = slot.load() else panic("it was saved")
  expect last_screen().contains("Year {game.world.year}   House Wren   {game.gold} gold")
}

type Intruder = other_bytes | empty_file | unreadable_file | folder

test "however play is stopped and whatever took the file's place, neither is lost" {
  run_as_written()
  name = each("crowns.save", "games/second.save")
  if name != "crowns.save" { Env.arguments = [name] }
  path = system.any_path(name)
  io.make_folders("games")
  var slot = Slot.new(path)
  slot.save(playing.small_court().app.game)
  (taken, free) = each((0, ".rescued"), (1, ".rescued2"), (2, ".rescued3"))
  for suffix in [".rescued", ".rescued2"][..taken] + [".rescued4"] {
    Fs.files["{name}{suffix}"] = []
  }

  Stdin.after(1s, " ")
  stop = each(stops)
  stop_after(3s, stop)
  intruder = each(Intruder.all)
  status = run_while(() => match intruder {
    :other_bytes => io.save(path, "shopping list")
    :empty_file => io.save(path, "")
    :unreadable_file => {
      io.save(path, "shopping list")
      file_details.chmod(path, 0)
    }
    :folder => {
      io.remove(path)
      io.make_folders(path)
    }
  })

  expect status == 1 and (Signals.exit_signal is not none) == (stop is :signal(_))
  expect saved_year(system.any_path("{name}{free}")) == 29 and has_logged("{name}{free}")
  expect match intruder {
    :other_bytes | :unreadable_file => Fs.files[name] == "shopping list"
    :empty_file => Fs.files[name].is_empty()
    :folder => Fs.is_folder(name)
  }

  expect Fs.files.count((file, contents) => file != name and contents.is_empty()) == taken + 1
}

test "standard error says so if neither the save nor the rescue works" {
  run_as_written()
  Stdin.after(1s, "q ")
  Stdin.after(3s, "\x03")
  status = run_while(() => {
    io.save("crowns.save", "shopping list")
    Fs.free_bytes = 0
  })

  expect status == 1 and has_logged("saving beside it failed too")
  expect Fs.files.keys() == ["crowns.save"] and Fs.files["crowns.save"] == "shopping list"
}

test "nothing is rescued by S, q or Q, or if nothing was played" {
  run_as_written()
  (keys, expected) = each(("q Sq", 0), ("q\x03", 130))
  Stdin.after(3s, keys)
  Stdin.after(4s, "Qy")
  expect run_while(() => io.save("crowns.save", "shopping list")) == expected
  expect Stdout.out.contains("Not saved") == (expected == 0)
  expect Fs.files.keys() == ["crowns.save"] and Fs.files["crowns.save"] == "shopping list"
}

test "the game refuses to start if there's no terminal" {
  Terminal.attached = false
  expect main() == 1 and has_logged("can't use the terminal")
  expect saved_year() is none
}

test "a betrothal is listed again after saving and loading" {
  run_as_written()
  Env.arguments = ["--seed", "7"]

  // Madoc is first in line for Ambry, and Rohese is the first of his two possible brides.
  Stdin.after(1s, "q4\tjp\rq")
  expect main() == 0
  var slot = Slot.new("crowns.save")
  var seat = playing.seat(slot.load() else panic("it was saved"))
  screen = seat.press("B")
  expect ["46 gold", "Rohese Wren", "Madoc Corvane", "paid 104"].all(text => screen.contains(text))
}

test "a campaign doesn't start in a missing folder, but does once that has been made" {
  run_as_written()
  Env.arguments = if each(false, true) { ["nodir/x.save", "--seed", "7"] } else { ["nodir/x.save"] }
  Stdin.after(1s, "{escape}SQ")
  expect main() == 1 and has_logged("folder is missing") and has_logged("nodir")
  expect Stdout.out.is_empty() and Fs.files.is_empty() and not Fs.is_folder("nodir")

  io.make_folders("nodir")
  expect main() == 0 and saved_year("nodir/x.save") == 1000
}

test "whatever FILE names, either the game refuses to start or my play is kept" {
  set_time_limit(120s)
  run_as_written()
  io.make_folders("games")
  io.save("list", "shopping list")
  before = copy Fs.files
  (folder, is_there) = each(
    ("", true),
    ("games/", true),
    ("games/../", true),
    ("gone/", false),
    ("games/gone/", false),
    ("gone/../", false),
    ("/gone/", false),
    ("list/", false),
  )
  name = each("x.save", "x.save/", ".", "..")
  Env.arguments = ["{folder}{name}", "--seed", "7"]
  Stdin.after(1s, "{escape} \x03")
  status = main()
  if is_there and name == "x.save" {
    expect status == 130 and saved_year(system.any_path("{folder}{name}")) == 1001
  } else {
    expect status == 1 and Stdout.out.is_empty() and Fs.files == before
  }
}
