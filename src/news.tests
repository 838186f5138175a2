import random
import ./betrothals { Betrothal }
import ./sketch { named, sketch, world_in }

// Rex holds Varn, and his heir Al was born in 2. The player's Will, who holds the rest, and Wilma
// were born in -30, and Wanda in 3.
fn quiet_world(year: Int) -> World {
  var tree = sketch("Rex + Una: Al Bo Cy Dan Ed\nHal + Gia: Ina")
  _ = tree.add_stranger("Will", :male, family.player, -30)
  _ = tree.add_stranger("Wilma", :female, family.player, -30)
  _ = tree.add_stranger("Wanda", :female, family.player, 3)
  world_in(year, tree, "Will", [(:varn, "Rex")])
}

fn stops(world: World) -> Bool {
  calls_for_attention(world, Outlook.new(world), world.chronicle)
}

test "the end or the wedding of a betrothal calls for attention just if it's the player's" {
  var world = quiet_world(10)
  (suitor, sought) = (named(world.tree, each("Wanda", "Ina")), named(world.tree, "Ed"))
  world.betroth(Betrothal { suitor, sought, children: sketch.royal })
  expect not stops(world)

  if each(false, true) {
    world.bury(sought, :illness)
  } else {
    while world.is_betrothed(sought) {
      world.end_year()
      world.keep_betrothals()
    }
  }

  expect stops(world) == world.is_ours(suitor)
}

test "a widowed man of the player's calls for attention at any age, and a woman until 45" {
  (name, age) = (each("Will", "Wilma"), each(44, 45, 80))
  var world = quiet_world(age - 30)
  person = named(world.tree, name)
  world.wed_gentry(person)
  world.bury(world.person(person).marriage?.spouse else panic("they're wed"), :illness)
  expect stops(world) == (name == "Will" or age == 44)
}

test "a death widows nobody if vows had ended the marriage, unless the two wed again" {
  var world = quiet_world(10)
  (will, wilma) = (named(world.tree, "Will"), named(world.tree, "Wilma"))
  world.wed(will, wilma, family.player)
  world.cloister(wilma)
  world.bring_home(wilma)
  has_wed_again = each(false, true)
  if has_wed_again { world.wed(will, wilma, family.player) }

  expect stops_for_death(edit world, each(will, wilma)) == has_wed_again
}

// Buries someone, and looks only at the death, and not at any successions that follow it.
fn stops_for_death(edit world: World, person: Id) -> Bool {
  first = world.chronicle.size
  world.bury(person, :illness)
  calls_for_attention(world, Outlook.new(world), world.chronicle[first..first + 1])
}

test "a man is widowed by his wife's death, and not by that of an earlier wife in vows" {
  var world = quiet_world(10)
  (will, wilma) = (named(world.tree, "Will"), named(world.tree, "Wilma"))
  world.wed(will, wilma, family.player)
  world.cloister(wilma)
  world.wed_gentry(will)
  expect stops_for_death(edit world, world.person(will).marriage?.spouse else panic("he's wed"))
  expect not stops_for_death(edit world, wilma)
}

test "vows that came before a betrothal's wedding don't hide a widowing" {
  var world = quiet_world(19)
  (suitor, sought) = (named(world.tree, "Wanda"), named(world.tree, "Ed"))
  world.cloister(suitor)
  world.bring_home(suitor)
  world.betroth(Betrothal { suitor, sought, children: sketch.royal })
  while world.is_betrothed(sought) {
    world.end_year()
    world.keep_betrothals()
  }

  expect stops_for_death(edit world, sought)
}

test "after any weddings, vows and homecomings, a death is a widowing just if it ends a marriage" {
  set_time_limit(120s)
  var rng = random.new(each(0..100)), tree = sketch.empty_tree()
  _ = tree.add_stranger("Rex", :male, sketch.royal, 0)
  people = List.filled_by(6, at => {
    tree.add_stranger(
      "P{at}",
      family.Sex.all[at % 2],
      if at < 4 { family.player } else { sketch.other },
      0,
    )
  })

  var world = world_in(30, tree, "Rex")
  for _ in 0..60 {
    (id, other) = (people[rng.below(6)], people[rng.below(6)])
    person = copy world.person(id)
    if person.died is not none { continue }
    match rng.below(12) {
      0 => expect stops_for_death(edit world, id)
        == (person.marriage is some(marriage) and world.is_ours(marriage.spouse))
      1 | 2 if person.vowed is none => world.cloister(id)
      3 | 4 if person.is_in_vows() => world.bring_home(id)
      else => if world.tree.impediment(id, other, world.year) is none {
        world.wed(id, other, family.player)
      }
    }
  }
}

test "a Wren or a rival's heir who turns 16 is news, but calls for attention only if unpromised" {
  (name, year) = each(("Wanda", 19), ("Al", 18))
  var world = quiet_world(year)
  person = named(world.tree, name)
  expect stops(world)

  sought = named(world.tree, if name == "Al" { "Ina" } else { "Ed" })
  world.betroth(Betrothal { suitor: person, sought, children: sketch.royal })
  told = News { first_entry: 0 }.after(each(Turn.all), world, Outlook.new(world))
  expect not stops(world) and told.comings_of_age == [person]
}

test "a rival's heir who turns 12 calls for attention unless promised, and the next in line doesn't" {
  expect not stops(quiet_world(13)) and stops(quiet_world(14)) and not stops(quiet_world(15))

  var world = quiet_world(14)
  (suitor, sought) = (named(world.tree, "Wanda"), named(world.tree, "Al"))
  world.betroth(Betrothal { suitor, sought, children: sketch.royal })
  expect not stops(world)
}
