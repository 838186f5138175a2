// A seat at the game for tests, with no terminal.
import extra/term_ui as ui
import ./app { App }
import ./campaign { Campaign }
import ./family
import ./seven
import ./sketch { named, small_world, world_in }
import ./view

pub const up = "\x1b[A"
pub const down = "\x1b[B"
pub const right = "\x1b[C"
pub const left = "\x1b[D"
pub const page_up = "\x1b[5~"
pub const page_down = "\x1b[6~"
pub const escape = "\x1b"

pub data Seat { app: App, session: ui.Session }

pub fn seat(take game: Campaign, size: (Int, Int) = (80, 24)) -> Seat {
  Seat { app: App.new(game), session: ui.Session.new(size) }
}

// Types the keys, and returns the screen.
pub fn Seat.press(edit self, keys: Str) -> Text {
  @session.send_keys(keys, uses_alt: false)
  @session.render((edit provider) => with ui.View = edit provider { view.show(edit @app) }).text()
}

// Types the keys, and returns the name of whoever is then selected.
pub fn Seat.selected_after(edit self, keys: Str) -> Text {
  _ = @press(keys)
  @app.world().person(@app.person).name
}

// Goes to someone of seed 7's opening, types the keys, and returns the screen.
pub fn Seat.press_on(edit self, name: Str, keys: Str) -> Text {
  @app.visit(seven.who(name))
  @press(keys)
}

// How a row of a list begins if it's about a man or a woman.
pub const person_marks: List<Text> = ["♂", "♀"]

// The rows of the screen that begin in one of these ways.
pub fn rows_of(screen: Str, starts: [Text] = person_marks) -> List<Text> {
  screen.lines().filter(row => starts.any(start => row.starts_with(start))).map(row => copy row)
}

pub fn single_spaced(text: Str) -> Text { text.words().list().join(" ") }

// The text of the court's left side at 80 columns, as one line.
pub fn left_side(screen: Str) -> Text {
  var text = ""
  for row in screen.lines() {
    for glyph in row.char_list().first_items(45) { text.push_char(glyph) }
    text.add(" ")
  }

  single_spaced(text)
}

// The small world of sketch.tests, in which the player's Will has two children, Wat and Wilma.
pub fn small_court() -> Seat {
  world = small_world(28, (edit tree) => {
    will = tree.add_stranger("Will", :male, family.player, -10)
    vera = tree.add_stranger("Vera", :female, family.gentry, -10)
    tree.wed(will, vera, family.player, 8)
    _ = tree.add_child(vera, "Wat", :male, 9)
    _ = tree.add_child(vera, "Wilma", :female, 10)
  })

  seat(Campaign.in_world(world, 1))
}

// Rex holds Varn, and his son Bo holds everything else. Bo's son Wat is of the player's house.
pub fn court_near_the_end() -> Seat {
  var tree = sketch.sketch("Rex + Una: Bo\ndead: Una")
  wilma = tree.add_stranger("Wilma", :female, family.player, 2)
  tree.wed(named(tree, "Bo"), wilma, family.player, 20)
  _ = tree.add_child(wilma, "Wat", :male, 21)
  seat(Campaign.in_world(world_in(28, tree, "Bo", [(:varn, "Rex")]), 1))
}
