import /src/campaign { Campaign }
import /src/diplomacy
import /src/lands { Land }
import /src/playing { down, left, page_down, page_up, right, rows_of, small_court }
import /src/seven
import /src/sketch { named, sketch, world_in }

test "the houses are listed in turn, after the unwed heirs" {
  var seat = small_court()
  expect seat.press("h").contains("This is your own house. It holds Wrenmoor, Lowfen, Garth.")
  expect seat.press(right).contains("House Royal, oldest first")
  screen = seat.press(left + left)
  expect screen.contains("Unwed heirs")
    and screen.contains("Ina Other")
    and not screen.contains("Rex")
  expect seat.selected_after("\r") == "Al"
}

// Al, who is 46, is heir to Varn, and Ed, who is 8, is fifth behind three married brothers. Ina,
// who is 45, is heir to Elsmere, and Jana, who is 44, is second.
fn court_with_old_heirs() -> playing.Seat {
  var tree = sketch("Rex + Una:\nHal + Gia:")
  (una, gia) = (named(tree, "Una"), named(tree, "Gia"))
  _ = tree.add_stranger("Will", :male, family.player, 20)
  _ = tree.add_child(una, "Al", :male, 24)
  _ = tree.add_child(gia, "Ina", :female, 25)
  _ = tree.add_child(gia, "Jana", :female, 26)
  brothers = ["Bo", "Cy", "Dan"].map(name => tree.add_child(una, name, :male, 30))
  _ = tree.add_child(una, "Ed", :male, 62)
  var world = world_in(70, tree, "Will", [(:varn, "Rex"), (:elsmere, "Hal")])
  for brother in brothers { world.wed_gentry(brother) }
  playing.seat(Campaign.in_world(world, 1))
}

test "a man of 46 is the last of the unwed heirs, and the screen says why a woman of 45 isn't one" {
  var seat = court_with_old_heirs()
  screen = seat.press("e")
  expect rows_of(screen).map(row => row.words().list()[1]).join(" ") == "Jana Ed Al"
  expect screen.contains("Women of 45 or more aren't listed, as they can't bear children.")
  expect screen.contains("Men of 45 or more come last.")
}

test "every unwed rival near a crown is listed just if they can have children, and the old last" {
  var game = Campaign.new(each(1, 2)), old_men = 0
  for _ in 0..40 {
    game.advance()

    // Rivals soon marry again, so the mature are widowed here.
    var world = copy game.world
    for id in game.world.tree.living() {
      if world.age(id) >= 43 and world.person(id).marriage is some(marriage) {
        world.bury(marriage.spouse, :illness)
      }
    }

    state = App.new(Campaign.in_world(world, 1))
    near = lands.crowns.flat_map(
      land => [world.ruler(land)] + world.line(land).first_items(5).map(each => each.person)
    )
    expected = near
      .filter(id => world.person(id).house != family.player and world.person(id).marriage is none)
      .filter(id => world.person(id).sex is :male or diplomacy.hope_of_children(world.age(id)) > 0)
    people = listed(state, :heirs)
    expect people.sorted() == Set.of(expected).keys().sorted()
    expect people.map(id => world.age(id) > 44).is_sorted()
    for _, group in people.group_by(id => world.age(id) > 44) {
      expect group
        .map(id => state.outlook.standings_of(id).sum(each => each.worth()))
        .reversed()
        .is_sorted()
    }

    old_men += people.count(id => world.age(id) > 44)
  }

  expect old_men > 0
}

test "h lists the living who are in vows after the others, oldest first, and leads to them" {
  var seat = playing.seat(seven.new_game())
  count = rows_of(seat.press("h")).size
  _ = seat.press_on("Merrick", "vy")
  var rows = rows_of(seat.press("h"))
  expect rows.size == count and rows[count - 2].starts_with("♀ Rohese Wren")
  expect rows[count - 1].trim() == "♂ Merrick Wren 22 in vows"

  _ = seat.press_on("Imogen", "vy")
  rows = rows_of(seat.press("h"))
  expect rows.size == count and rows[count - 2].starts_with("♀ Imogen Wren")
  expect seat.selected_after(down.repeat(count) + "\r") == "Merrick"
}

test "h drops someone who dies in the cloister, and puts back someone who comes home" {
  var seat = playing.seat(seven.new_game())
  before = rows_of(seat.press("h"))
  _ = seat.press_on("Merrick", "vy")
  var bereaved = playing.seat(seven.fated(seat.app.game, ["Merrick"], ["Merrick"]))
  expect not bereaved.press(" h").contains("Merrick")
  expect rows_of(seat.press("vyh")) == before
}

test "u goes round the unwed of the player's house" {
  var seat = small_court()
  expect ["u", "u", "u"].map(key => seat.selected_after(key)) == ["Wilma", "Wat", "Wilma"]
  expect seat.press("pjjjjj\rupjjjjj\ru").contains("Nobody in your house is free to marry.")
}

test "e and h say to whom someone is promised, and nothing calls them free to marry" {
  var game = seven.new_game()
  game.betroth(seven.offer("Tobren", "Una", "Tobren"))
  var seat = playing.seat(game)
  at = listed(seat.app, :heirs).find(seven.who("Una")) else panic("Una is listed")
  screen = seat.press("e" + down.repeat(at))
  una = screen.lines().first_where(line => line.starts_with("♀ Una")) else panic("Una is shown")
  expect una.contains("promised to Tobren Wren") and not una.contains("free to marry")
  expect not seat.press("\r").contains("Free to marry")
  expect seat.press("h").contains("promised to Una Corvane")
}

test "u skips the promised" {
  var game = seven.new_game()
  is_betrothed = each(false, true)
  if is_betrothed { game.betroth(seven.offer("Jarl", "Fenna", "Jarl")) }
  var seat = playing.seat(game)
  expect List.filled_by(10, _ => seat.selected_after("u")).has("Jarl") == not is_betrothed
}

test "Page Down and Page Up move ten rows in h and e, and stop at the ends" {
  (keys, name) = each(
    ("h{page_down}", "Rohese Wren"),
    ("h{page_down}{page_up}", "Rhian Wren"),
    ("e{page_down}", "Dagny Corvane"),
  )
  var seat = playing.seat(seven.new_game())
  expect rows_of(seat.press("h")).size == 9
  expect rows_of(seat.press("qe"))[10].contains("Dagny Corvane")
  _ = seat.press("q{keys}\r")
  expect seat.app.world().tree.full_name(seat.app.person) == name
}

test "h gives each rival house's temper and lands, and goes round past the unwed heirs" {
  var seat = playing.seat(seven.new_game())
  expect seat.press("h{right}").contains("A proud house, jealous of its name. It holds Varn.")
  expect seat.press(right).contains("An ambitious house, hungry for claims. It holds Elsmere.")
  expect seat.press("qh{left}").contains("Unwed heirs")
  expect seat.press(left).contains("House Harrow, oldest first")
}
