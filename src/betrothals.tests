import ./family { Impediment }
import ./sketch { named, royal, sketch, world_in }
import ./world { World }

// Each is a year younger than the one before: Al was born in 2, Fia in 7 and Mia in 13.
fn nursery(year: Int = 14) -> World {
  var tree = sketch("Rex + Una: Al Bo Cy Dan Ed Fia\nHal + Gia: Ina Jo Kira Mia")
  _ = tree.add_stranger("Vera", :female, family.gentry, 5)
  world_in(year, tree, "Hal", [(:varn, "Rex")])
}

fn World.id(self, name: Str) -> Id { named(@tree, name) }

fn World.bar(self, a: Str, b: Str) -> Impediment? {
  found = @impediment_to_betrothal(@id(a), @id(b))
  expect found == @impediment_to_betrothal(@id(b), @id(a))
  found
}

fn World.betroth_by_name(edit self, a: Str, b: Str, children: HouseId = royal) -> Betrothal {
  betrothal = Betrothal { suitor: @id(a), sought: @id(b), children }
  @betroth(betrothal)
  betrothal
}

test "two nobles may be betrothed if only age parts them, and by at most ten years" {
  world = nursery()
  expect world.bar("Al", "Kira") is none and world.bar("Al", "Mia") == :far_apart
  expect world.bar("Al", "Fia") == :close_kin and world.bar("Al", "Jo") == :same_sex
  expect world.bar("Al", "Gia") == :married and world.bar("Al", "Vera") == :not_noble
  expect nursery(27).bar("Al", "Kira") is none and nursery(28).bar("Al", "Kira") == :both_of_age
}

test "the promised can't marry or be promised to anyone else" {
  var world = nursery(26)
  expect world.impediment(world.id("Al"), world.id("Ina")) is none
  _ = world.betroth_by_name("Al", "Kira")
  expect world.impediment(world.id("Al"), world.id("Ina")) == :betrothed
  expect world.bar("Bo", "Kira") == :betrothed and not world.is_free_to_marry(world.id("Al"))
}

test "each betrothed couple weds in the year that the younger is 16" {
  var world = nursery()
  couples = [world.betroth_by_name("Al", "Kira"), world.betroth_by_name("Ina", "Bo")]
  while world.year < 30 {
    world.end_year()
    world.keep_betrothals()
    for (betrothal, year) in [(couples[0], 28), (couples[1], 26)] {
      expect world.betrothals.has(betrothal) == (world.year < year)
      expect world.person(betrothal.suitor).marriage
        == if world.year < year {
          none
        } else {
          family.Marriage { spouse: betrothal.sought, house: royal }
        }
    }
  }
}

test "a death or vows end that person's betrothal alone, and leave the partner free" {
  var world = nursery()
  (ended, standing) = (world.betroth_by_name("Al", "Kira"), world.betroth_by_name("Bo", "Ina"))
  al = world.id("Al")
  end = each(End.death(al), End.vows(al))
  if end is :death(_) { world.bury(al, :illness) } else { world.cloister(al) }
  expect world.betrothals == [standing] and world.bar("Cy", "Kira") is none
  expect world.chronicle.last()?.event == :betrothal_ended(ended, end)
}

fn World.ends(self) -> List<End> {
  @chronicle.filter_map(entry => if entry.event is :betrothal_ended(_, end) { end } else { none })
}

test "a rival who gains a crown ends a betrothal just if the children would bear another name" {
  var world = nursery()
  (al, rex, children) = (world.id("Al"), world.id("Rex"), each(royal, sketch.other))
  (suitor, sought) = each(("Al", "Kira"), ("Kira", "Al"))
  _ = world.betroth_by_name(suitor, sought, children)
  if each(false, true) { world.bury(rex, :illness) } else { world.cloister(rex) }
  expect world.ruler(:varn) == al and world.is_betrothed(al) == (children == royal)
  if children != royal { expect world.ends() == [End.crown(al)] }
}

// Will is of the player's house. Rex holds the crowns, and Hal the counties.
fn cousins() -> World {
  var tree = sketch("Rex + Una: Al Bo\nHal + Gia: Ina\nBo + Eva: Kira")
  wilma = tree.add_stranger("Wilma", :female, family.player, 2)
  tree.wed(named(tree, "Al"), wilma, family.player, sketch.late_year)
  _ = tree.add_child(wilma, "Will", :male, 9)
  tree.depart(named(tree, "Al"), :death, 10)
  world_in(14, tree, "Rex", counties: "Hal")
}

test "a county ends no betrothal, and nor does a crown in the player's house" {
  var world = cousins()
  betrothal = world.betroth_by_name("Will", "Ina", family.player)
  for name in ["Hal", "Rex"] { world.bury(world.id(name), :illness) }
  expect world.ruler(:garth) == world.id("Ina") and world.ruler(:varn) == world.id("Will")
  expect world.betrothals == [betrothal]
}

test "a betrothal ends by the partner's death or vows, even if those bring the other a crown" {
  var tree = copy cousins().tree
  will = named(tree, "Will")
  for name in ["Rex", "Una", "Bo", "Wilma"] { tree.depart(named(tree, name), :death, 10) }
  var world = world_in(14, tree, "Will")
  _ = world.betroth_by_name("Will", "Kira", family.player)
  end = each(End.death(will), End.vows(will))
  if end is :death(_) { world.bury(will, :illness) } else { world.cloister(will) }
  expect world.ruler(:elsmere) == world.id("Kira") and world.ends() == [end]
}
