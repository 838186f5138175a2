import random
import /src/betrothals { Betrothal }
import /src/campaign { Campaign }
import /src/lands { Land }
import /src/playing { escape, left_side, seat }
import /src/seven { fated, with_rohese_betrothed }
import /src/sketch { world_in }
import /src/world { World }

test "n skips years until there's news" {
  var at = seat(Campaign.new(2))
  for _ in 0..12 {
    before = at.app.game.world.year
    screen = at.press("n")
    skipped = at.app.game.world.year - before
    expect 1 <= skipped <= 10
    expect ["comes of age", "turns 12", "passes to", " dies "].any(news => screen.contains(news))
  }
}

test "the news and the chronicle tell of a betrothal, and the news of its gold" {
  (named_after, gold) = each(("Rohese", "104 gold paid"), ("Madoc", "5 gold to come"))
  var at = seat(with_rohese_betrothed(named_after))
  story = "Rohese Wren is promised to Madoc Corvane for 1007"
  expect left_side(at.press("")).contains("{gold}: {story}")
  expect at.press("ct").contains("1000  {story}")
}

test "n stops when the player's betrothal ends, and the news says why, with the gold" {
  (dead, gold, story) = each(
    ("Vesna", 104, "Madoc Corvane, now crowned, breaks with Rohese Wren"),
    ("Madoc", 52, "Madoc Corvane dies betrothed to Rohese Wren"),
  )
  var at = seat(fated(with_rohese_betrothed(), [dead]))
  expect left_side(at.press("n")).contains("{gold} gold back: {story}")
  expect at.app.game.world.year == 1001 and at.press("ct").contains("1000  {story}")
}

test "a betrothal's wedding is news as its year opens, and the chronicle dates it then" {
  var game = with_rohese_betrothed("Madoc")
  while game.world.year < 1006 {
    game = fated(game)
    game.advance()
  }

  var at = seat(fated(game))
  story = "Rohese Wren weds Madoc Corvane, children named Corvane"
  expect left_side(at.press("n")).contains("5 gold in dowry: {story}")
  expect at.app.game.world.year == 1007 and at.press("ct").contains("1007  {story}")
}

test "the news has room for many betrothals" {
  var at = seat(seven.with_all_betrothed())
  screen = at.press("")
  expect screen.count(" is prom") == 6 and screen.contains("q quit")
}

// It's the year 100. Wat Wren is 15 and Ina is 12, and the two rulers have no kin.
fn quiet_court(is_betrothed: Bool) -> playing.Seat {
  var tree = sketch.empty_tree()
  _ = tree.add_stranger("Rex", :male, sketch.royal, 70)
  _ = tree.add_stranger("Una", :female, sketch.royal, 70)
  suitor = tree.add_stranger("Wat", :male, family.player, 85)
  sought = tree.add_stranger("Ina", :female, sketch.other, 88)
  var world = world_in(100, tree, "Rex", [(:skerry, "Una")])
  if is_betrothed {
    world.betroth(Betrothal { suitor, sought, children: family.player })
  }

  seat(Campaign.in_world(world, 1), (80, 60))
}

test "n passes the year in which a promised Wren turns 16, and stops for the wedding" {
  var at = quiet_court(true)
  screen = left_side(at.press("n"))
  expect at.app.game.world.year == 104 and screen.contains("Wat Wren weds Ina Other")
  expect screen.count("Wat Wren comes of age") == 1
  expect not at.press(" ").contains("comes of age")
}

test "n stops when an unpromised Wren turns 16, and that's news whether promised or not" {
  (is_betrothed, key) = each((false, "n"), (true, " "))
  var at = quiet_court(is_betrothed)
  expect at.press(key).contains("Wat Wren comes of age") and at.app.game.world.year == 101
}

// The rows of the pane of news, which are the last above the footer at 80 by 24.
fn news_rows(screen: Str) -> List<Text> {
  rows = screen.lines().map(row => left_side(row))
  expect rows[18].starts_with("─ News ─")
  rows[19..23]
}

test "a Wren's coming of age goes before a plague and successions, which keep their order" {
  [debut, plague, quill, garth] =
    news_rows(seat(Campaign.new(22)).press("nnnnnnnn"))[..] else panic("there are four rows")
  expect debut.starts_with("Hale Wren comes of age") and plague == "Plague sweeps the continent"
  expect quill.starts_with("Quill passes to") and garth.starts_with("Garth passes to")
}

test "four comings of age are all named, and of more, three are named and the rest counted" {
  var tree = sketch.empty_tree()
  _ = tree.add_stranger("Rex", :male, sketch.royal, 70)
  _ = tree.add_stranger("Una", :female, sketch.royal, 70)
  (count, last) = each(
    (4, "W3 Wren comes of age"),
    (5, "2 more of your house come of age"),
    (6, "3 more of your house come of age"),
  )
  for at in 0..count { _ = tree.add_stranger("W{at}", :male, family.player, 85) }
  world = world_in(100, tree, "Rex", [(:skerry, "Una")])
  expect news_rows(seat(Campaign.in_world(world, 1)).press(" "))
    == ["W0", "W1", "W2"].map(name => "{name} Wren comes of age") + [last]
}

// It's the year 100, and every ruler is likely to die. Up to nine Wrens are near 16, and some of
// them are promised, to partners who may be older or younger.
fn crowded_court(seed: Int) -> playing.Seat {
  var rng = random.new(seed), tree = sketch.empty_tree(), betrothals = List<Betrothal>()
  rulers = Land.all.map(land => tree.add_stranger("Old{Int(land)}", :male, sketch.royal, 15))
  share_betrothed = rng.below(4)
  for at in 0..=rng.below(9) {
    suitor = tree.add_stranger("Wat{at}", :male, family.player, 85 + rng.below(4) / 2)
    sought = tree.add_stranger("Ina{at}", :female, sketch.other, 83 + rng.below(8))
    if rng.below(3) < share_betrothed {
      betrothals.push(Betrothal { suitor, sought, children: family.player })
    }
  }

  _ = tree.add_stranger("Heir", :male, sketch.royal, 85)
  var world = World.new(100, tree, rulers)
  for betrothal in betrothals { world.betroth(betrothal) }
  seat(Campaign.in_world(world, u64(seed)))
}

test "whatever else happens, the news opens by naming or counting each Wren who came of age" {
  set_time_limit(120s)
  var at = crowded_court(each(0..40))
  key = each(" ", "n")
  for _ in 0..2 {
    before = at.app.game.world.year
    var screen = at.press(key)
    if at.app.screen is :ending(_) { screen = at.press(escape) }
    world = at.app.game.world
    grown = world.tree.people
      .filter(person => person.house == family.player)
      .filter(person => before < person.born + 16 <= (person.died?.year else world.year))
      .sorted_by(person => -person.born)
    rows = news_rows(screen)
    named = if grown.size <= 4 { grown.size } else { 3 }
    for row, person in grown[..named] {
      expect rows[row].starts_with("{person.name} Wren comes of age")
    }

    expect named == grown.size or rows[3].starts_with("{grown.size - named} more")
  }
}

test "an order leaves a coming of age in the news, until it weds that person" {
  var at = seat(seven.new_game())
  _ = at.press("   ")
  expect news_rows(at.press_on("Merrick", "p\r"))[0] == "Tobren Wren comes of age"
  screen = at.press_on("Tobren", "p\r")
  expect screen.contains("Tobren Wren weds") and not screen.contains("comes of age")
}

test "n doesn't stop for the death of a wife whose vows had ended the marriage" {
  var game = seven.new_game()
  game.propose(seven.offer("Merrick", "Thyra", "Merrick"))
  game.cloister(seven.who("Thyra"))
  var at = seat(game)
  for year in [1002, 1003, 1004, 1006, 1007, 1008, 1012, 1013, 1016, 1019] {
    _ = at.press("n")
    expect at.app.game.world.year == year
  }

  expect at.app.game.world.person(seven.who("Thyra")).died?.year == 1016
}
