import /src/campaign { Campaign }
import /src/playing { down, left, right, small_court, up }
import /src/seven
import /src/sketch { world_in }

test "the arrows walk the family tree" {
  var seat = small_court()
  screen = seat.press("")
  expect screen.contains("Count Will Wren of Wrenmoor, 38") and screen.contains("└─♀ Wilma Wren 18")
  expect seat.selected_after(right) == "Wat"
  expect seat.selected_after(down + down) == "Wilma"
  expect seat.selected_after(left) == "Will"
  expect seat.selected_after(left + up) == "Will"
}

// A line of Wrens from Heir0 down, each of whom has a son and a daughter. Heir0 is selected.
fn long_dynasty(generations: Size) -> playing.Seat {
  var tree = sketch.empty_tree()
  var father = tree.add_stranger("Heir0", :male, family.player, 0)
  for count in 1..=generations {
    year = 20 * count
    mother = tree.add_stranger("Wife", :female, family.gentry, year - 20)
    tree.wed(father, mother, family.player, year)
    father = tree.add_child(mother, "Heir{count}", :male, year)
    _ = tree.add_child(mother, "Sister{count}", :female, year)
  }

  playing.seat(Campaign.in_world(world_in(20 * generations, tree, "Heir0"), 1))
}

test "names can still be read twenty generations down the tree" {
  var seat = long_dynasty(20)
  expect seat.press(right.repeat(20)).contains("♂ Heir20 Wren 0")
}

test "the tree shows the selected person's name and age, on every row of any depth" {
  generations = each(1, 6, 7, 15, 40)
  var seat = long_dynasty(generations)
  seat.session.resize(each((80, 24), (120, 40)))
  for _ in 0..2 * generations {
    screen = seat.press(down)
    label = paint.person_label(seat.app.world(), seat.app.person).map(run => run.text).join("")
    expect screen.contains("─{label}")
  }
}

test "letters jump to relatives, and back" {
  var seat = small_court()
  expect seat.selected_after(down + "m") == "Vera"
  expect seat.press("f").contains("No father is recorded.")
  expect not seat.press("s").contains("No father")
  expect seat.selected_after("bb") == "Wat"
  expect seat.selected_after("o") == "Will"
}

test "a widow of the gentry isn't called free to marry" {
  var seat = small_court()
  screen = seat.press("vys")
  expect screen.contains("Was wed to Will Wren") and not screen.contains("Free to marry")
  expect seat.press("p").contains("The widowed gentry don't marry again.")
}

test "someone is called free to marry, or not yet of age, just when a match can be sought" {
  var seat = playing.seat(Campaign.new(each(1, 2)))
  tree = copy seat.app.game.world.tree
  for id: Id, _ in tree.people {
    seat.app.visit(id)
    is_called_free = seat.press("")
      .contains(if seat.app.game.world.age(id) >= 16 { "Free to marry" } else { "Comes of age in" })
    expect seat.app.game.world.age(id) >= 16 or not seat.press("").contains("Free to marry")
    answer = seat.press("p")
    expect is_called_free
      == (answer.contains("A match for") or answer.contains("Nobody in your house is free"))
  }
}

test "space turns the year and brings in the income" {
  var seat = small_court()
  expect seat.press(" ").starts_with("♛ Year 29   House Wren   165 gold +15")
}

test "Tab moves down the line of the chosen land, and each person's place is explained" {
  var seat = small_court()
  expect seat.selected_after("2\t") == "Rex"
  expect seat.selected_after(down + down + down + down) == "Cora"
  screen = seat.press("")
  expect screen.contains("Elsmere: sons, then daughters")
    and screen.contains("Cora is 4th in line, behind Al")
  expect seat.selected_after("7") == "Hal"
}

test "the map names every land, however the terminal is sized" {
  var seat = small_court()
  seat.session.resize(each((80, 24), (100, 30), (200, 60)))
  screen = seat.press("").replace(" ", "")
  for land in Land.all { expect screen.contains("{paint.land_key(land)}{land.title}") }
}

test "the panel says to whom someone is promised, and the tree marks just them" {
  (name, partner) = each(("Rohese", "Madoc Corvane"), ("Madoc", "Rohese Wren"))
  var seat = playing.seat(seven.with_rohese_betrothed())
  screen = seat.press_on(name, "")
  marked = screen.lines().filter(row => row.contains("◇"))
  expect marked.size == 1 and marked[0].contains(name)
  expect screen.contains("Promised to {partner} for 1007")
}

test "a child can't take vows, and has no spouse to go to" {
  var seat = playing.seat(seven.new_game())
  expect seat.press_on("Rohese", "v").contains("They have to be 16 first.")
  expect seat.press("s").contains("They've never married.")
}

test "the dead can't be tried out as dead, or proposed for" {
  var seat = playing.seat(seven.new_game())
  expect seat.press("of")
    .lines()
    .any(row => row.contains("─ Caspar Wren, ") and row.contains("–988"))
  expect seat.press("x").contains("They're dead already.") and seat.app.preview is none
  expect seat.press("p").contains("The dead and the cloistered are past such things.")
}

test "the court's footer names four more keys from 120 columns on" {
  (columns, last) = each((119, "q quit"), (120, "q quit  n skip  u unwed  v vows  c chronicle"))
  var seat = playing.seat(seven.new_game(), (columns, 24))
  expect seat.press("").lines()[23].trim().ends_with(last)
}
