import ./family { Impediment }
import ./lands { Land }
import ./sketch { named, royal, sketch }
import ./world { World }

// Each is a year younger than the one before: Al was born in 2, Fia in 7 and Mia in 13.
fn nursery(year: Int = 14) -> World {
  var tree = sketch("Rex + Una: Al Bo Cy Dan Ed Fia\nHal + Gia: Ina Jo Kira Mia")
  _ = tree.add_stranger("Vera", :female, family.gentry, 5)
  World.new(
    year,
    tree,
    Land.all.map(land => named(tree, if land is :varn { "Rex" } else { "Hal" })),
  )
}

fn World.id(self, name: Str) -> Id { named(@tree, name) }

fn World.bar(self, a: Str, b: Str) -> Impediment? {
  found = @impediment_to_betrothal(@id(a), @id(b))
  expect found == @impediment_to_betrothal(@id(b), @id(a))
  found
}

fn World.promise(edit self, a: Str, b: Str, children: HouseId = royal) -> Betrothal {
  betrothal = Betrothal { suitor: @id(a), sought: @id(b), children }
  @betroth(betrothal)
  betrothal
}

test "two nobles may be betrothed if only age parts them, and by at most ten years" {
  world = nursery()
  expect world.bar("Al", "Kira") is none and world.bar("Al", "Mia") == :far_apart
  expect world.bar("Al", "Fia") == :close_kin and world.bar("Al", "Jo") == :same_sex
  expect world.bar("Al", "Gia") == :married and world.bar("Al", "Vera") == :not_noble
  expect nursery(27).bar("Al", "Kira") is none and nursery(28).bar("Al", "Kira") == :both_of_age
}

test "the promised can't marry or be promised to anyone else" {
  var world = nursery(26)
  expect world.impediment(world.id("Al"), world.id("Ina")) is none
  _ = world.promise("Al", "Kira")
  expect world.impediment(world.id("Al"), world.id("Ina")) == :promised
  expect world.bar("Bo", "Kira") == :promised and not world.is_free_to_marry(world.id("Al"))
}

test "each couple weds in the year that the younger is 16" {
  var world = nursery()
  promised = [world.promise("Al", "Kira"), world.promise("Ina", "Bo")]
  while world.year < 30 {
    world.end_year()
    world.keep_betrothals()
    for (betrothal, year) in [(promised[0], 28), (promised[1], 26)] {
      expect world.betrothals.has(betrothal) == (world.year < year)
      expect world.person(betrothal.suitor).marriage
        == if world.year < year {
          none
        } else {
          family.Marriage { spouse: betrothal.sought, house: royal }
        }
    }
  }
}

test "a death or vows end that betrothal alone, and leave the partner free" {
  var world = nursery()
  (ended, standing) = (world.promise("Al", "Kira"), world.promise("Bo", "Ina"))
  al = world.id("Al")
  end = each(End.death(al), End.vows(al))
  if end is :death(_) { world.bury(al, :illness) } else { world.cloister(al) }
  expect world.betrothals == [standing] and world.bar("Cy", "Kira") is none
  expect world.chronicle.last()?.event == :betrothal_ended(ended, end)
}
