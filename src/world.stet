// The continent as everyone can see it: its families, its rulers and its history. A World holds no
// dice, so nothing that's given one can know the future.
import bytes { Bytes }
import ./betrothals { Betrothal, End }
import ./family { Departure, HouseId, Id, Impediment, Marriage, Person, Sex, Tree, Year }
import ./lands { Land }
import ./names
import ./statutes
import ./succession { Claimant, Occasion }

part world/betrothals, world/specs, world/tress, proofs/tress

const age_of_founders = 24

// `descent` lists the forebears through whom the land came to the ruler, nearest first.
pub data Reign { ruler: Id, descent: List<Id> = [] }

// A land that's about to pass on. `successor` is none if its ruler has no heir at all.
data Bequest { occasion: Occasion, successor: Reign? }

pub type Cause = illness | childbirth | mishap | old_age | plague | supposed

pub type Event =
  | birth(child: Id)
  | death(person: Id, Cause)
  | vows(person: Id)
  | homecoming(person: Id)
  | wedding(Id, Id, children: HouseId)
  | succession(Occasion, heir: Id)
  | house_raised(founder: Id)
  | house_ended(last: Id)
  | plague
  | betrothal(Betrothal)
  | betrothal_ended(Betrothal, End)  // If it ends in a wedding, this is that wedding's only entry.

pub data Entry { year: Year, event: Event }

pub type World {
  pub readonly year: Year,
  pub readonly tree: Tree,
  reigns: List<Reign>,  // one for each land
  pub readonly chronicle: List<Entry> = [],
  pub readonly betrothals: List<Betrothal> = [],  // those that stand, oldest first
}
  // Every land has one ruler, who is alive and not in vows.
  claim @reigns.size == Land.all.size and every reign in @reigns { is_free(@tree, reign.ruler) }
  // Each land came down to its ruler by a real line of parents.
  claim every reign in @reigns { statutes.is_true_descent(@tree, reign.ruler, reign.descent) }
  // The chronicle only tells of the past, and of people and houses that exist.
  claim every entry in @chronicle { entry.year <= @year and is_within(@tree, entry.event) }
  claim Int(family.player) < @tree.houses.size
  // Nobody was born in a year that's still to come.
  claim every person in @tree.people { person.born <= @year }
  // A betrothal joins two living, unwed, uncloistered people, who are promised only to each other.
  claim every betrothal in @betrothals { betrothals.is_sound(@tree, betrothal) }
  // allow(slow-guard): each betrothal that stands has a living child in it, so they're few
  claim betrothals.are_apart(@betrothals)
  // The chronicle is only added to.
  claim every method { (old @chronicle).is_prefix_of(@chronicle) }
  // Only a death or vows move a land. A wedding, a birth, a homecoming or a new house moves none.
  claim every method except [bury, cloister, depart, pass_on] { has_same_reigns(old self, self) }
  // A betrothal's gold goes with its end in the chronicle, and it gets just one, as it stops
  // standing.
  claim every method except [betroth, record] { has_same_tally(old self, self) }

pub World is Bytes

// `rulers` has one person for each land.
pub fn World.new(year: Year, take tree: Tree, rulers: [Id]) -> World {
  require rulers.size == Land.all.size, Int(family.player) < tree.houses.size
  require rulers.all(id => is_free(tree, id))
  require tree.people.all(person => person.born <= year)

  World { year, tree, reigns: rulers.map(ruler => Reign { ruler }) }
}

fn is_free(tree: Tree, id: Id) -> Bool {
  tree.people.get(Int(id)) is some(person) and person.is_free()
}

pub fn World.person(self, id: Id) -> read Person { @tree.people[id] }

pub fn World.age(self, id: Id) -> Int { id.age(@year) }

pub fn World.is_ours(self, id: Id) -> Bool { id.is_ours() }

pub fn World.ruler(self, land: Land) -> Id { @reigns[Int(land)].ruler }

pub fn World.lands_of(self, person: Id) -> List<Land> {
  Land.all.filter(land => @ruler(land) == person)
}

pub fn World.lands_of_house(self, house: HouseId) -> List<Land> {
  Land.all.filter(land => @ruler(land).house == house)
}

pub fn World.crown_count(self, house: HouseId) -> Size {
  lands.crowns.count(land => @ruler(land).house == house)
}

// The members of a house who are alive and not in vows, oldest first.
pub fn World.members(self, house: HouseId) -> List<Id> {
  claim every id: Id {
    result.has(id) == (is_free(@tree, id) and @tree.people[id].house == house)
  }

  @tree.living().filter(id => id.house == house and id.is_free()).sorted_by(id => id.born)
}

// The living members of a house who are in vows, oldest first.
pub fn World.members_in_vows(self, house: HouseId) -> List<Id> {
  @tree.living().filter(id => id.house == house and id.is_in_vows()).sorted_by(id => id.born)
}

// The member with the most crowns, then the most lands, and then the most years.
pub fn World.head_of(self, house: HouseId) -> Id? {
  @members(house).min_by(id => {
    held = @lands_of(id)
    (-held.count(land => land.is_crown), -held.size)
  })
}

// The one person who wears every crown, if there is one.
pub fn World.sovereign(self) -> Id? {
  first = @ruler(lands.crowns[0])
  if lands.crowns.all(land => @ruler(land) == first) { first } else { none }
}

// The succession that there would be if this land's ruler died now.
pub fn World.occasion(self, land: Land) -> Occasion {
  claim result == occasion_of(self, land)

  Reign { ruler, descent } = @reigns[Int(land)]
  earlier_descents = Land.all[..Int(land)]
    .filter(other => land.law is :partition and other.law is :partition and @ruler(other) == ruler)
    .map(other => copy @reigns[Int(other)].descent)
  Occasion { land, ruler, descent, earlier_descents, tick: @tree.now }
}

pub fn World.line(self, land: Land) -> List<Claimant> {
  claim statutes.is_heir(@tree, occasion_of(self, land), result.first()?.person)

  succession.line(@tree, @occasion(land))
}

pub fn World.bury(edit self, person: Id, cause: Cause) {
  require person.died is none
  claim has_departed(old self, self, person, :death)
  claim has_released(old self, self, person)
  claim @deaths() == (old self).deaths() + [person]

  // Their own betrothal ends first, so it counts as a death even if the partner inherits a crown.
  @record(:death(person, cause))
  @release(person, :death(person))
  @depart(person, :death)
  @release_the_crowned()
  house = person.house
  if house != family.gentry and not @tree.living().any(id => id.house == house) {
    @record(:house_ended(person))
  }
}

pub fn World.cloister(edit self, person: Id) {
  require person.is_free(), person.vowed is none
  claim has_departed(old self, self, person, :vows)
  claim has_released(old self, self, person)

  @record(:vows(person))
  @release(person, :vows(person))
  @depart(person, :vows)
  @release_the_crowned()
}

pub fn World.bring_home(edit self, person: Id) {
  require person.is_in_vows()
  claim has_come_home(old self, self, person)

  // Their vows no longer bar them from any land, even one that they gave up.
  claim every land: Land {
    statutes.is_eligible(@tree, occasion_of(self, land), person)
      == (@tree.people[person].house != family.gentry
        and (@tree.people[person].sex is :male or land.law is not :sword))
  }

  // They don't turn up in a succession that has already passed them over.
  claim every entry in old @chronicle {
    if entry.event is :succession(occasion, _) {
      statutes.is_eligible(@tree, occasion, person)
        == statutes.is_eligible(old @tree, occasion, person)
    }
  }

  @tree.bring_home(person, @year)
  @record(:homecoming(person))
}

// Returns the world as it would be if these people died now, in this order.
pub fn World.supposing_dead(self, people: [Id]) -> World {
  claim have_died(self, result, people)

  var supposed = self
  for person in people { supposed.bury(person, :supposed) }

  supposed
}

fn World.depart(edit self, person: Id, how: Departure) {
  require Int(person) < @tree.people.size
  proved require family.may_depart(@tree, person, how), not @is_betrothed(person)
  claim has_departed(old self, self, person, how)
  claim @deaths() == (old self).deaths()

  // Every heir is found before any land changes hands, since that fixes the shares of a partition.
  bequests = Land.all.map(land => @bequest(person, land))
  for at, bequest in bequests {
    invariant is_handing_on(old self, self, person, at)

    if bequest is some(Bequest { occasion, successor }) { @pass_on(occasion, successor) }
  }

  @tree.depart(person, how, @year)
}

// Returns none if the land isn't this person's.
fn World.bequest(self, person: Id, land: Land) -> Bequest? {
  claim (result is none) == (@ruler(land) != person)
  claim if result is some(due) { is_lawful_bequest(self, land, due) }

  if @ruler(land) != person { return none }
  occasion = @occasion(land)
  Bequest { occasion, successor: next_reign(@tree, occasion) }
}

// Returns none if the ruler has no heir at all.
fn next_reign(tree: Tree, occasion: Occasion) -> Reign? {
  proved require statutes.is_true_descent(tree, occasion.ruler, occasion.descent)
  claim if result is some(reign) { statutes.is_true_descent(tree, reign.ruler, reign.descent) }
  claim result?.ruler == succession.line(tree, occasion).first()?.person
  claim statutes.is_heir(tree, occasion, result?.ruler)
  claim if result is some(reign) { reign.descent == statutes.descent_of_heir(tree, occasion) }

  heir = try succession.line(tree, occasion).first()
  proof statutes.heirs_descent_is_true(tree, occasion, heir.person)
  Reign { ruler: heir.person, descent: succession.descent_of(tree, occasion, heir) }
}

fn World.pass_on(edit self, occasion: Occasion, successor: Reign?) {
  proved require is_within(@tree, :succession(occasion, occasion.ruler))
  proved require if successor is some(reign) {
    is_free(@tree, reign.ruler) and statutes.is_true_descent(@tree, reign.ruler, reign.descent)
  }

  claim @tree.now >= old @tree.now and is_chronicled(self, occasion)
  claim @reigns.size == old @reigns.size and @deaths() == (old self).deaths()
  claim every at in 0..@reigns.size { at == Int(occasion.land) or @reigns[at] == (old @reigns)[at] }
  claim if successor is some(reign) {
    @reigns[Int(occasion.land)] == reign
  } else {
    Int(@ruler(occasion.land)) >= old @tree.people.size
      and @reigns[Int(occasion.land)].descent.is_empty()
  }

  claim family.has_only_strangers_from(@tree, old @tree.people.size) and @year == old @year
  claim every at in 0..old @tree.people.size { @tree.people[at] == (old @tree.people)[at] }

  sex: Sex = if occasion.land.law is :distaff { :female } else { :male }
  reign = successor else Reign { ruler: @raise_house(sex) }
  @record(:succession(occasion, reign.ruler))
  @reigns[Int(occasion.land)] = reign
}

// Ennobles a stranger, and returns them.
pub fn World.raise_house(edit self, sex: Sex) -> Id {
  house = @tree.add_house(names.new_house(@tree))
  founder = @tree.add_stranger(names.given_name(@tree, sex), sex, house, @year - age_of_founders)
  @record(:house_raised(founder))
  founder
}

pub fn World.wed(edit self, a: Id, b: Id, children: HouseId) {
  claim @person(a).marriage == Marriage { spouse: b, house: children }
  claim (old self).age(a) >= 16 and (old self).age(b) >= 16

  if @is_betrothed(a) or @is_betrothed(b) { panic("one of them is promised") }
  @tree.wed(a, b, children, @year)
  @record(:wedding(a, b, children))
}

// Marries this person to one of the gentry. A groom is given a bride who is still young.
pub fn World.wed_gentry(edit self, person: Id) {
  sex = person.sex.opposite()
  age = if sex is :female { min(person.age(@year), 26) } else { person.age(@year) + 2 }
  spouse = @tree.add_stranger(names.given_name(@tree, sex), sex, family.gentry, @year - age)
  @wed(person, spouse, person.house)
}

pub fn World.bear_child(edit self, mother: Id, sex: Sex) {
  child = @tree.add_child(mother, names.given_name(@tree, sex), sex, @year)
  @record(:birth(child))
}

pub fn World.begin_plague(edit self) { @record(:plague) }

pub fn World.end_year(edit self) { @year += 1 }

fn World.record(edit self, take event: Event) {
  proved require is_within(@tree, event)

  @chronicle.push(Entry { year: @year, event })
}
