// Births and deaths. They're decided in the year that they happen, by dice that no house can see.
import random { Rng }
import ./family { Id, Sex }
import ./world { Cause, World, has_same_reigns, have_died }

// Every chance here is in thousandths a year.
const chance_of_plague = 20
const toll_of_plague = 90
const toll_of_childbirth = 12

table mortality(age: Int) -> Int {
  ..=1    => 45
  2..=5   => 15
  6..=39  => 6
  40..=49 => 14
  50..=59 => 30
  60..=69 => 65
  70..=79 => 140
  80..=94 => 280
  else    => 1000
}

table fertility(age: Int) -> Int {
  ..=32   => 340
  33..=38 => 200
  39..=44 => 70
  else    => 0
}

claim every age: Int {
  (fertility(age) == 0) == (age >= family.age_past_childbearing)
}

fn happens(edit dice: Rng, thousandths: Int) -> Bool { dice.below(1000) < thousandths }

// People die one at a time, and each one's lands pass on before the next. This stops if that
// gathers every crown, since a second death in the same year mustn't undo the end of the game.
pub fn reap(edit world: World, edit dice: Rng) {
  // The year's deaths obey the rule that a preview of them does.
  claim world.deaths().size >= (old world).deaths().size
    and have_died(old world, world, world.deaths()[(old world).deaths().size..])
  claim every betrothal in world.betrothals { (old world).betrothals.has(betrothal) }

  is_plague = happens(edit dice, chance_of_plague)
  if is_plague { world.begin_plague() }

  var people = world.tree.living()
  dice.shuffle(edit people)
  spec var dead: [Id] = []
  for person in people {
    invariant have_died(old world, world, dead) and world.deaths() == (old world).deaths() + dead
    invariant every betrothal in world.betrothals { (old world).betrothals.has(betrothal) }

    if cause_of_death(world, person, is_plague, edit dice) is some(cause) {
      world.bury(person, cause)
      spec dead = dead + [person]
      if world.sovereign() is not none { return }
    }
  }
}

fn cause_of_death(world: World, id: Id, is_plague: Bool, edit dice: Rng) -> Cause? {
  (person, age) = (world.person(id), world.age(id))
  is_new_mother = person.sex is :female and person.children.any(child => world.age(child) == 1)
  if is_plague and happens(edit dice, toll_of_plague) { return :plague }
  if is_new_mother and happens(edit dice, toll_of_childbirth) { return :childbirth }
  if not happens(edit dice, mortality(age)) { return none }
  if age >= 65 { :old_age } else if age >= 10 and dice.below(3) == 0 { :mishap } else { :illness }
}

pub fn bring_births(edit world: World, edit dice: Rng) {
  claim has_same_reigns(old world, world)

  for id in world.tree.living() {
    person = world.person(id)
    if person.sex is :male or person.marriage is none { continue }

    // A full nursery makes another child less likely.
    children = person.children.count(child => world.person(child).died is none)
    if happens(edit dice, fertility(world.age(id)) * 5 / (5 + 2 * children)) {
      world.bear_child(id, Sex.all[dice.below(2)])
    }
  }
}
