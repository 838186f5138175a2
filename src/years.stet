// The turn of a year, and the history that comes before a campaign.
import random { Rng }
import ./family { House, Id, Sex, Temper, Tree }
import ./fate
import ./lands { Land }
import ./names
import ./outlook { Outlook }
import ./rivals
import ./world { World }

pub const first_year = 1000
const years_of_prehistory = 62
const age_of_first_rulers = 22

// When fewer houses than this are left, a new one is raised, so that there's someone to marry.
const fewest_houses = 8

// The player's house has to come first.
table Dynasty | title: Str | temper: Temper | founder: Sex {
  wren        | "Wren"     | :ambitious     | :male
  ostrand     | "Ostrand"  | :proud         | :male
  belisar     | "Belisar"  | :ambitious     | :male
  turgan      | "Turgan"   | :wary          | :male
  corvane     | "Corvane"  | :grasping      | :male
  maelith     | "Maelith"  | :proud         | :female
  pell        | "Pell"     | :grasping      | :female
  harrow      | "Harrow"   | :ambitious     | :male
}

table first_dynasty(land: Land) -> Dynasty {
  :varn                       => :ostrand
  :elsmere                    => :belisar
  :khard                      => :turgan
  :ambry or :sorrel or :quill => :corvane
  :skerry                     => :maelith
  :wrenmoor                   => :wren
  :lowfen                     => :pell
  :garth                      => :harrow
}

// Before the campaign begins, the player's house makes its own weddings as the rivals do, and
// nobody is betrothed.
pub type Era = prehistory | campaign

// Deaths come first, so that the first of them meets just the world that the player last saw.
pub fn pass_year(edit world: World, edit dice: Rng, era: Era) {
  claim if era is :prehistory and (old world).betrothals.is_empty() { world.betrothals.is_empty() }

  fate.reap(edit world, edit dice)
  if world.sovereign() is none {
    fate.bring_births(edit world, edit dice)

    // No match changes a line of succession, so one outlook serves for all of them.
    outlook = Outlook.new(world)
    rivals.hold_weddings(edit world, outlook, house => era is :prehistory or house != family.player)
    if era is :campaign { rivals.arrange_betrothals(edit world, outlook) }
    if living_houses(world) < fewest_houses { _ = world.raise_house(Sex.all[dice.below(2)]) }
  }

  world.end_year()
}

fn living_houses(world: World) -> Size {
  Set.of(
    world.tree.living().map(id => world.person(id).house).filter(house => house != family.gentry)
  ).size
}

// Plays out a few generations, so that there are family trees to scheme with. It tries again until
// they make a fair start.
pub fn opening_world(edit dice: Rng) -> World {
  claim result.betrothals.is_empty()

  loop {
    var world = founders()
    while world.year < first_year { pass_year(edit world, edit dice, :prehistory) }

    if is_fair_start(world) { return world }
  }
}

fn founders() -> World {
  year = first_year - years_of_prehistory
  var tree = Tree.new(), heads = List<Id>()
  for dynasty in Dynasty.all {
    house = tree.add_house(House { name: dynasty.title, temper: dynasty.temper })
    name = names.given_name(tree, dynasty.founder)
    heads.push(tree.add_stranger(name, dynasty.founder, house, year - age_of_first_rulers))
  }

  var world = World.new(year, tree, Land.all.map(land => heads[Int(first_dynasty(land))]))
  for head in heads { world.wed_gentry(head) }
  world
}

// Each land is still with its first house, and the player has young men and women to marry off.
fn is_fair_start(world: World) -> Bool {
  unwed = world.members(family.player)
    .filter(id => world.person(id).marriage is none and 8 <= world.age(id) <= 26)
  Land.all.all(land => Int(world.person(world.ruler(land)).house) == Int(first_dynasty(land)) + 1)
    and unwed.size >= 4
    and unwed.any(id => world.age(id) >= family.age_of_consent)
    and Sex.all.all(sex => unwed.any(id => world.person(id).sex == sex))
}
