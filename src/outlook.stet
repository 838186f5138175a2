// What anyone at court could work out about the world today: who stands where, and which houses are
// strong, thin or aggrieved.
import ./family { HouseId, Id }
import ./lands { Land }
import ./succession { Claimant }
import ./world { World }

const years_of_a_grudge = 25
pub const years_of_a_breach = 25

// The percentage of a land's worth that's credited to its ruler, its heir, the next in line and so
// on.
const chances: List<Int> = [100, 60, 30, 15, 8, 4]

// Place 0 is the ruler's, and 1 is the heir's.
pub data Standing { land: Land, place: Size }

pub type Outlook {
  lines: List<List<Claimant>>,
  standings: Map<Id, List<Standing>>,
  members: Map<HouseId, List<Id>>,
  grudges: Set<(HouseId, HouseId)>,
  jilted: Set<HouseId>,
}

pub fn Outlook.new(world: World) -> Outlook {
  lines = Land.all.map(land => world.line(land))
  var standings = Map<Id, List<Standing>>()
  for land in Land.all {
    nearest =
      [world.ruler(land)] + lines[Int(land)].first_items(chances.size - 1).map(each => each.person)
    for place, person in nearest {
      standings.get_or_insert(person, []).push(Standing { land, place })
    }
  }

  for _, edit held in standings { held.sort_by(standing => -standing.worth()) }
  members = world.tree.living()
    .filter(id => world.person(id).is_free())
    .group_by(id => world.person(id).house)
  Outlook { lines, standings, members, grudges: grudges(world), jilted: jilted(world) }
}

// Returns each house that has lately lost a land, with the house that gained it.
fn grudges(world: World) -> Set<(HouseId, HouseId)> {
  var found = Set<(HouseId, HouseId)>()
  for entry in reverse world.chronicle {
    if world.year - entry.year > years_of_a_grudge { break }
    if entry.event is :succession(occasion, heir)
        and world.person(occasion.ruler).house != world.person(heir).house {
      found.add((world.person(occasion.ruler).house, world.person(heir).house))
    }
  }

  found
}

// Returns each house whose betrothal the player has lately broken.
fn jilted(world: World) -> Set<HouseId> {
  var found = Set<HouseId>()
  for entry in reverse world.chronicle {
    if world.year - entry.year > years_of_a_breach { break }
    if entry.event is :betrothal_ended(betrothal, :broken | :vows(_))
        and betrothal.jilted_house(world.tree) is some(house) {
      found.add(house)
    }
  }

  found
}

// What a land is worth to a house, in the points by which it weighs a match.
fn worth(land: Land) -> Int {
  if not land.is_crown { 30 } else if land.law is :partition { 50 } else { 100 }
}

pub fn Standing.worth(self) -> Int { worth(@land) * chances[@place] / 100 }

pub fn Outlook.line(self, land: Land) -> [Claimant] { @lines[Int(land)] }

// The lands that this person rules or is near to inheriting, the best first.
pub fn Outlook.standings_of(self, person: Id) -> List<Standing> { @standings.get(person) else [] }

pub fn Outlook.is_crowned_or_heir(self, person: Id) -> Bool {
  @standings_of(person).any(each => each.land.is_crown and each.place <= 1)
}

// The members of a house who are alive and not in vows.
pub fn Outlook.members_of(self, house: HouseId) -> List<Id> { @members.get(house) else [] }

// The noble houses that still have such members.
pub fn Outlook.houses(self) -> List<HouseId> {
  @members.keys().filter(house => house != family.gentry).sorted()
}

pub fn Outlook.resents(self, loser: HouseId, gainer: HouseId) -> Bool {
  @grudges.has((loser, gainer))
}

pub fn Outlook.is_jilted(self, house: HouseId) -> Bool { @jilted.has(house) }

// The worth of the claims that this person's children would have through them. Elder law gives its
// claims by a house's name, and not through a parent.
pub fn Outlook.birthright(self, world: World, person: Id) -> Int {
  @standings_of(person)
    .filter(
      each => each.land.law is not :seniority
        and succession.passes_claim(each.land.law, world.person(person).sex)
    )
    .sum(each => each.worth())
}
