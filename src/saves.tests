import random
import sim
import system { FakeDisk }
import tasks
import ./betrothals { Betrothal }
import ./family
import ./forgery
import ./playing { down, escape, left, right, small_court, up }
import ./screens/inquiry
import ./seven
import ./sketch { named }
import ./steward
import ./years

with Fs, Disk, FileInfo, FileControl = FakeDisk.new()

test "a loaded campaign goes on exactly as the original does" {
  var original = Campaign.new(each(1, 2))
  for _ in 0..40 { steward.play_year(edit original) }
  var loaded = decode(encode(original)) else panic("it reads back")
  for _ in 0..40 {
    steward.play_year(edit original)
    steward.play_year(edit loaded)
  }

  expect loaded.world == original.world and loaded.gold == original.gold
}

// The first release saved this, after vows, a wedding and twelve years with seed 7.
const first_release: [u8] = embed "samples/first-release.bin"

fn numbers_of(file: [u8]) -> List<Int> {
  forgery.numbers_in(file[header.size + 4..]).map(spot => spot.value)
}

test "a save from the first release still loads, and is written back with all that it held" {
  game = decode(first_release) else panic("it's refused")
  written = encode(game)
  expect game.world.year == 1012 and decode(written)?.world == game.world
  expect numbers_of(written) == numbers_of(first_release)
}

test "someone who took vows in the first release can be brought home, and saved again" {
  var game = decode(first_release) else panic("it's refused")
  [monk] = game.world.tree.living().filter(id => game.world.person(id).is_in_vows())[..]
    else panic("one Wren is in vows")
  gold = game.gold
  game.bring_home(monk)
  loaded = decode(encode(game)) else panic("it reads back")
  expect loaded.world == game.world and loaded.gold == gold - 80
  expect loaded.world.line(:wrenmoor).any(each => each.person == monk)
}

test "a homecoming is saved, and after loading Merrick can wed but can't take vows again" {
  var before = playing.seat(seven.new_game())
  _ = before.press_on("Merrick", "vyvy")
  var seat = playing.seat(decode(encode(before.app.game)) else panic("it reads back"))
  expect seat.app.game.world == before.app.game.world and seat.app.game.gold == 36
  expect seat.press_on("Merrick", "v").contains("can't take vows again")

  _ = seat.press("o")
  expect ["u"; 10].any(key => seat.selected_after(key) == "Merrick")
  _ = seat.press("p")
  expect [down; 40].any(key => seat.press(key).contains("The gentry bring no claims"))
  _ = seat.press("\r")
  spouse = seat.app.world().person(seven.who("Merrick")).marriage?.spouse else panic("he's wed")
  expect seat.app.world().person(spouse).house == family.gentry and seat.app.game.gold == 26
}

// This was saved when all of a ruler's lands in Tress were dealt as one pile. Rex has just died,
// and Sorrel has gone back to his mother's family of Bo, Cy and Di, and to Cy.
const one_pile: [u8] = embed "samples/one-pile.bin"

test "a succession that was dealt as one pile stands, and is explained as it was" {
  var game = decode(one_pile) else panic("it's refused")
  if each(false, true) { game = decode(encode(game)) else panic("it reads back") }
  expect game.world.ruler(:sorrel) == named(game.world.tree, "Cy")

  var seat = playing.seat(game)
  screen = seat.press("5w{left}")
  expect screen.contains("Sorrel in 40, after Rex Royal")
  for (name, place) in [
    ("Cy Other", "the heir"),
    ("Di Other", "2nd in line"),
    ("Bo Other", "3rd in line"),
  ] {
    expect screen.lines().any(row => row.starts_with(name) and row.contains(place))
  }
}

test "in an older save that's played on, why names the real heir of every past succession" {
  older = decode(each(first_release, one_pile)) else panic("it's refused")
  var world = copy older.world, dice = random.new(1)
  for _ in 0..80 { years.pass_year(edit world, edit dice, :prehistory) }

  // Then everyone dies, the rulers last, so that lands fall to blood and to new houses too.
  for id in world.tree.living().sorted_by(id => world.lands_of(id).size) { world.bury(id, :plague) }

  var seat =
    playing.seat(decode(encode(Campaign.in_world(world, 1))) else panic("it reads back"), (80, 200))
  for entry in world.chronicle {
    :succession(occasion, heir) = entry.event else continue
    inquiry.open_past(edit seat.app, occasion, occasion.ruler)
    crowned = seat.press("").lines().filter(row => row.contains("♛ the heir")).map(row => copy row)
    expect crowned.size == 1 and crowned[0].starts_with(world.tree.full_name(heir))
    inquiry.open_past(edit seat.app, occasion, heir)
    expect seat.press("").contains("{world.person(heir).name} is the heir to {occasion.land.title}")
  }
}

test "a file that's cut short or has a wrong byte is refused" {
  whole = encode(Campaign.new(1))
  for at in 0..whole.size by 7 {
    var altered = copy whole
    altered[at] ^= 1
    expect decode(altered) is none and decode(whole[..at]) is none
  }
}

// A short campaign with births, a wedding, vows, a homecoming, deaths, a new house, recorded
// descents, a betrothal that has ended and one that stands.
fn eventful_campaign() -> Campaign {
  var world = small_court().app.game.world
  id = copy world.tree
  world.wed(named(id, "Wat"), named(id, "Cora"), family.player)
  world.bear_child(named(id, "Cora"), :male)
  son = family.Id(world.tree.people.size - 1)
  for is_lost in [true, false] {
    world.bear_child(named(id, "Gia"), :female)
    bride = family.Id(world.tree.people.size - 1)
    world.betroth(Betrothal { suitor: son, sought: bride, children: sketch.other, price: 30 })
    if is_lost { world.bury(bride, :illness) }
  }

  _ = world.raise_house(:male)
  for name in ["Dan", "Wilma", "Bo"] { world.cloister(named(id, name)) }
  world.bring_home(named(id, "Bo"))
  for name in ["Will", "Ina", "Hal"] { world.bury(named(id, name), :illness) }
  Campaign.in_world(world, 1)
}

// The file, with a right checksum.
fn sealed(body: [u8]) -> List<u8> { concat([header, crc.crc32(0, body).be_bytes(), body]) }

test "a save is refused if a husband and wife name different houses for their children" {
  body = bytes.encode(eventful_campaign())
  for spot in forgery.numbers_in(body) {
    game = decode(sealed(forgery.with_number(body, spot, Int(family.player)))) else continue
    for person in game.world.tree.people {
      marriage = person.marriage else continue
      expect game.world.person(marriage.spouse).marriage?.house == marriage.house
    }
  }
}

test "a save is refused if a land was dealt after one whose descent isn't real" {
  // Al leaves Ambry to Bo, who has Sorrel. Both came from Rex.
  var world = small_court().app.game.world
  for name in ["Rex", "Al", "Bo"] { world.bury(named(world.tree, name), :illness) }
  body = bytes.encode(Campaign.in_world(world, 1))
  var seen = 0
  for spot in forgery.numbers_in(body) {
    game = decode(sealed(forgery.with_number(body, spot, 250))) else continue
    for entry in game.world.chronicle {
      :succession(occasion, _) = entry.event else continue
      for forebear in occasion.earlier_descents.flat_map(descent => descent) {
        expect forebear == named(world.tree, "Rex")
        seen += 1
      }
    }
  }

  expect seen > 0
}

test "a betrothal is saved, and older saves have none" {
  game = seven.with_rohese_betrothed()
  expect decode(encode(game))?.world == game.world
  expect decode(each(first_release, one_pile))?.world.betrothals.size == 0
}

test "a save is refused if a betrothal couldn't be kept" {
  set_time_limit(120s)
  body = bytes.encode(seven.with_rohese_betrothed())
  var loaded = 0
  for spot in forgery.numbers_in(body)
      .filter(each => each.value is 1000 or each.value == Int(seven.who("Madoc"))) {
    for value in spot.value - 25..spot.value + 25 {
      game = decode(sealed(forgery.with_number(body, spot, value))) else continue
      var world = copy game.world
      Betrothal { suitor, sought, .. } = world.betrothals[0]
      expect min(world.age(suitor), world.age(sought)) < 16
      while min(world.age(suitor), world.age(sought)) < 16 { world.end_year() }
      world.keep_betrothals()
      expect world.person(suitor).marriage?.spouse == sought
      loaded += 1
    }
  }

  expect loaded > 10
}

// Opens every screen, gives every order and passes two years. Any bug panics.
fn play_everywhere(game: Campaign) {
  var seat = playing.seat(game, (20, 14))

  // This has a seat of its own, to leave gold for the other orders.
  if game.world.tree.living().last_where(id => game.world.person(id).is_in_vows()) is some(monk) {
    var abbey = playing.seat(game, (20, 14))
    abbey.app.visit(monk)
    _ = abbey.press("vy{escape} ")
  }

  for keys in [
    "{right}{down}{left}{left}sfmb",
    "ctt{escape}",
    "h{right}{escape}",
    "e{escape}",
    "8w{left}{down}7{left}{escape}",
    "1\t{down}{up}xrx{escape}",
    "up{down.repeat(9)}\r{escape}",
    "Bsx{escape}",
    "ovy{escape}",
    "  ",
    "Bby{escape}",
  ] {
    _ = seat.press(keys)
  }
}

// Next to its true value, past every list's end, and at the limits of the types.
fn wrong_values(value: Int) -> List<Int> {
  [0, value -% 1, value +% 1, 250, -1_000_000_000, 1_000_000_000, Size.largest()]
}

test "a small save with any one number changed is refused or else can be played" {
  set_time_limit(120s)
  body = bytes.encode(eventful_campaign())
  expect decode(sealed(body)) is not none
  var refused = 0, played = 0
  for spot in forgery.numbers_in(body) {
    for value in wrong_values(spot.value) {
      if value == spot.value { continue }
      if decode(sealed(forgery.with_number(body, spot, value))) is some(game) {
        play_everywhere(game)
        played += 1
      } else {
        refused += 1
      }
    }
  }

  expect refused > 500 and played > 50
}

test "a real campaign's save with one number changed is refused or else can be played" (
  choice: u16,
  wrong: u8,
) {
  set_time_limit(120s)
  body = first_release[header.size + 4..]
  spots = forgery.numbers_in(body)
  spot = spots[Int(choice) * 7919 % spots.size]
  values = wrong_values(spot.value)
  if decode(sealed(forgery.with_number(body, spot, values[wrong % values.size]))) is some(game) {
    play_everywhere(game)
  }
}

pub fn saved_year(path: Path = "crowns.save") -> Int? {
  var slot = Slot.new(path)
  slot.load()?.world.year
}

test "of two copies that save at once, one is told, and the other's campaign is kept" {
  games = [Campaign.new(1), Campaign.new(2)]
  kept = tasks.map(games, game => {
    var slot = Slot.new("crowns.save")
    slot.save(game) catch Problem(_) { return false }
    true
  })

  expect kept.count(is_kept => is_kept) == 1
  var slot = Slot.new("crowns.save")
  expect slot.load()?.world == games[if kept[0] { 0 } else { 1 }].world
}

test "copies that are rescued at once each get a file of their own" {
  games = [1, 2, 3].map(seed => Campaign.new(u64(seed)))
  paths = tasks.map(games, game => Slot.new("crowns.save").rescue(game))
  for at, path in paths {
    var slot = Slot.new(path)
    expect slot.load()?.world == games[at].world
  }
}

test "a crash or a failing disk leaves the old campaign or the new one" {
  var game = small_court().app.game, first = Slot.new("crowns.save")
  first.save(game)
  game.advance()
  simulate(() => sim.with_crashes(() => {
    var slot = copy first
    slot.save(game) catch _ {}
  }))

  Disk.restart(Sim.below(9))
  expect saved_year() is some(28 | 29)
}

test "a save that fails after it has replaced the file isn't taken for someone else's" {
  var game = small_court().app.game, slot = Slot.new("crowns.save")
  simulate(
    replay: "lost_request(Disk.sync_yielding, 2), errors(Disk.sync, 1, failed(full))",
    () => { expect slot.save(game) fails io.Error { .. } },
  )

  expect saved_year() == 28
  game.advance()
  slot.save(game)
  expect saved_year() == 29
}

test "however earlier saves failed, the next one works once the disk does" {
  var game = small_court().app.game, slot = Slot.new("crowns.save")
  if each(false, true) { slot.save(game) }
  simulate(
    () => for _ in 0..2 {
      game.advance()
      slot.save(game) catch _ {}
    }
  )

  game.advance()
  slot.save(game)
  expect saved_year() == 31
}
