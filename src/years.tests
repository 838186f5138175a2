import ./diplomacy
import ./sketch { named, sketch, world_in }
import ./succession
import ./world { Entry }

fn history(seed: Int, years: Size, check: fn(World, World)) {
  var dice = random.new(seed), world = opening_world(edit dice)
  for _ in 0..years {
    before = world
    pass_year(edit world, edit dice, :prehistory)
    check(before, world)
  }
}

fn news(before: World, after: World) -> List<Entry> {
  copy after.chronicle[before.chronicle.size..]
}

test "a campaign opens with a minor house and no crown" {
  var dice = random.new(each(1..4))
  world = opening_world(edit dice)
  expect world.year == 1000 and world.lands_of_house(family.player) == [:wrenmoor]
}

test "a year's deaths do just what trying them out foretold" {
  var compared = 0
  history(each(1..4), 150, (before, after) => {
    var dead = List<Id>()
    for entry in news(before, after) {
      if entry.event is :death(person, _) { dead.push(person) }
    }

    supposed = before.supposing_dead(dead)
    for land in Land.all {
      expect supposed.ruler(land) == after.ruler(land)
      expect supposed.tree.full_name(supposed.ruler(land))
        == after.tree.full_name(after.ruler(land))
      if before.ruler(land) != after.ruler(land) { compared += 1 }
    }
  })

  expect compared > 40
}

test "a death that gathers every crown ends the year, so no later death can undo it" {
  // Nobody survives a year at this age, and the order of their deaths is up to the dice.
  tree = sketch("Rex + Una: Bo\ndead: Una")
  (rex, bo) = (named(tree, "Rex"), named(tree, "Bo"))
  var world = world_in(200, tree, "Bo", [(:varn, "Rex")])
  var dice = random.new(each(0..12))
  pass_year(edit world, edit dice, :prehistory)
  heir = world.sovereign() else panic("one of the two inherits from the other")
  expect heir == rex or heir == bo
  expect world.chronicle.last()?.event is some(:succession(_, _))
}

test "every past succession can be worked out again, centuries later" {
  var dice = random.new(each(1..3)), world = opening_world(edit dice)
  for _ in 0..300 { pass_year(edit world, edit dice, :prehistory) }
  for at, entry in world.chronicle {
    :succession(occasion, heir) = entry.event else continue
    is_new_house = world.chronicle[at - 1].event == :house_raised(heir)
    expect succession.line(world.tree, occasion).first()?.person
      == if is_new_house { none } else { heir }
  }
}

test "rivals wed only when both houses gain, and never touch a house that's left out" {
  var dice = random.new(each(1..3)), world = opening_world(edit dice), weddings = 0
  for _ in 0..100 {
    fate.reap(edit world, edit dice)
    fate.bring_births(edit world, edit dice)
    var replayed = copy world
    rivals.hold_weddings(edit world, Outlook.new(replayed), house => house != family.player)
    for entry in news(replayed, world) {
      :wedding(a, b, children) = entry.event else panic("only weddings are held")
      expect world.person(a).house != family.player and world.person(b).house != family.player
      if world.person(b).house == family.gentry {
        replayed.wed_gentry(a)
        continue
      }

      outlook = Outlook.new(replayed)
      expect diplomacy.appraise(replayed, outlook, a, b, children).score() >= 0
      expect diplomacy.appraise(replayed, outlook, b, a, children).score() >= 0
      replayed.wed(a, b, children)
      weddings += 1
    }

    world.end_year()
  }

  expect weddings >= 20
}

test "the nobility neither dies out nor overruns the continent" {
  history(each(1..3), 400, (_, after) => expect 40 <= after.tree.living().size <= 220)
}
