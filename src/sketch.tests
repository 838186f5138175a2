// Family trees and worlds for tests, either written out by name or generated.
import random
import ./family { House, HouseId, Id, Sex, Tree }
import ./lands { Land }
import ./succession { Occasion }
import ./world { World }

pub const royal = HouseId(2)
pub const other = HouseId(3)

// In a sketch, everyone is old enough to marry by this year.
pub const late_year = 5000

pub fn empty_tree() -> Tree {
  var tree = Tree.new()
  for name in ["Wren", "Royal", "Other"] { _ = tree.add_house(House { name, temper: :proud }) }
  tree
}

pub fn named(tree: Tree, name: Str) -> Id {
  Id(tree.people.find_where(person => person.name == name) else panic("there's no {name}"))
}

// A name that ends in "a" is a woman's.
fn sex_of(name: Str) -> Sex {
  if name.ends_with("a") { :female } else { :male }
}

// Reads lines such as "Rex + Una: Al Bea", for a couple and their children, and "dead: Al Una".
// Each person is a year younger than the one before. The first is royal, any other stranger is of
// the other house, and children take the house of the parent who is named first.
pub fn sketch(text: Str) -> Tree {
  var tree = empty_tree()
  for line in text.lines() {
    (left, some(right)) = line.cut(':') else panic("a line needs a colon")
    names = right.words().list()
    match left.words().list()[..] {
      ["dead"] => for name in names { tree.depart(named(tree, name), :death, late_year) }
      ["vows"] => for name in names { tree.depart(named(tree, name), :vows, late_year) }
      ["home"] => for name in names { tree.bring_home(named(tree, name), late_year) }
      [first, "+", second] => add_family(edit tree, first, second, names)
      else => panic("can't read {line}")
    }
  }

  tree
}

fn add_family(edit tree: Tree, first: Str, second: Str, children: [Str]) {
  for name in [first, second] {
    if tree.people.any(person => person.name == name) { continue }
    house = if tree.people.is_empty() { royal } else { other }
    _ = tree.add_stranger(name, sex_of(name), house, tree.people.size)
  }

  (a, b) = (named(tree, first), named(tree, second))
  if a.marriage is none { tree.wed(a, b, a.house, late_year) }
  mother = if a.sex is :female { a } else { b }
  for name in children {
    _ = tree.add_child(mother, name, sex_of(name), tree.people.size)
  }
}

// A world in which `ruler` holds every land, except the counties if someone is named for those, and
// any that `others` gives to someone else.
pub fn world_in(
  year: Int,
  tree: Tree,
  ruler: Str,
  others: [(Land, Str)] = [],
  counties: Str? = none,
) -> World {
  rulers = Land.all.map(land => {
    usual = if land.is_crown { ruler } else { counties else ruler }
    name = others.first_where(each => each.0 == land)?.1 else usual
    tree.living().first_where(id => tree.people[id].name == name) else panic("no {name} is alive")
  })

  World.new(year, tree, rulers)
}

// Rex holds every crown but Skerry, which is Hal's. `add_wrens` adds the player's house, whose Will
// holds the counties.
pub fn small_world(year: Int, add_wrens: fn(edit Tree)) -> World {
  var tree = sketch("Rex + Una: Al Bo Cora Dan\nHal + Gia: Ina")
  add_wrens(edit tree)
  world_in(year, tree, "Rex", [(:skerry, "Hal")], counties: "Will")
}

// Grows a small, inbred population, in which many people die young, some take vows, and some of
// those come home.
pub fn tangled_tree(seed: Int, steps: Size) -> Tree {
  var tree = empty_tree(), rng = random.new(seed)
  for step in 0..steps {
    free = tree.living().filter(id => tree.people[id].is_free())
    (sex, house) = (Sex.all[rng.below(2)], [family.gentry, royal, royal, other][rng.below(4)])
    if free.size < 4 or rng.below(25) == 0 {
      _ = tree.add_stranger("S{step}", sex, house, step / 3 - rng.below(9))
      continue
    }

    if rng.below(25) == 0
        and rng.choice(tree.living().filter(id => tree.people[id].is_in_vows())) is some(monk) {
      tree.bring_home(monk, step / 3)
    }

    person = free[rng.below(free.size)]
    if rng.below(30) < free.size {
      takes_vows = rng.below(4) == 0 and tree.people[person].vowed is none
      tree.depart(person, if takes_vows { :vows } else { :death }, step / 3)
    } else if tree.people[person].marriage is some(marriage) {
      mother = if tree.people[person].sex is :female { person } else { marriage.spouse }
      _ = tree.add_child(mother, "C{step}", sex, step / 3)
    } else if rng.choice(free.filter(id => tree.impediment(person, id, late_year) is none))
        is some(spouse) {
      tree.wed(
        person,
        spouse,
        if tree.people[person].house == family.gentry { other } else { tree.people[person].house },
        late_year,
      )
    }
  }

  tree
}

// Picks a ruler, and a line of forebears for them.
pub fn some_occasion(tree: Tree, land: Land, choice: u16) -> Occasion {
  ruler = Id(choice % tree.people.size)
  var descent = List<Id>(), last = ruler
  while (if (choice / (descent.size + 3)) % 2 == 0 { last.father } else { last.mother })
      is some(parent) {
    descent.push(parent)
    last = parent
  }

  Occasion { land, ruler, descent, tick: tree.now }
}

// Climbs from the ruler by either parent at each step, and now and then stops short.
pub fn some_descent(tree: Tree, ruler: Id, edit rng: random.Rng) -> List<Id> {
  var descent = List<Id>(), last = ruler
  while rng.below(10) > 0 and rng.choice(last.parents()) is some(parent) {
    descent.push(parent)
    last = parent
  }

  descent
}

// Puts this many of the ruler's lands before the occasion's. One time in three, they're only
// counted, as in an older save.
pub fn dealt_after(tree: Tree, occasion: Occasion, count: Size, seed: Int) -> Occasion {
  var rng = random.new(seed)
  if rng.below(3) == 0 { return Occasion { ..occasion, fixed_share: count } }

  earlier_descents = List.filled_by(count, _ => some_descent(tree, occasion.ruler, edit rng))
  Occasion { ..occasion, earlier_descents }
}
