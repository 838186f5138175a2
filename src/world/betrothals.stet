// How the world's betrothals are made, kept and ended.
part of world

pub fn World.betrothal_of(self, id: Id) -> Betrothal? {
  @betrothals.first_where(betrothal => betrothal.binds(id))
}

pub fn World.is_betrothed(self, id: Id) -> Bool {
  @betrothals.any(betrothal => betrothal.binds(id))
}

pub fn World.is_free_to_marry(self, id: Id) -> Bool {
  @person(id).is_single_adult(@year) and not @is_betrothed(id)
}

// Returns what forbids these two to marry today.
pub fn World.impediment(self, a: Id, b: Id) -> Impediment? {
  if @is_betrothed(a) or @is_betrothed(b) { :betrothed } else { @tree.impediment(a, b, @year) }
}

// Only age keeps these two nobles from marrying, and they were born at most ten years apart.
pub spec fn World.may_betroth(self, a: Id, b: Id) -> Bool {
  one = @tree.people.get(Int(a)) else return false
  other = @tree.people.get(Int(b)) else return false
  betrothals.is_unwed_noble(one)
    and betrothals.is_unwed_noble(other)
    and one.sex != other.sex
    and not family.are_too_close(@tree, a, b)
    and (@year - one.born < 16 or @year - other.born < 16)
    and -10 <= one.born - other.born <= 10
    and every each in @betrothals { not each.binds(a) and not each.binds(b) }
}

pub fn World.impediment_to_betrothal(self, a: Id, b: Id) -> Impediment? {
  claim (result is none) == @may_betroth(a, b)

  if a.house == family.gentry or b.house == family.gentry { return :not_noble }
  if @is_betrothed(a) or @is_betrothed(b) { return :betrothed }
  if (a.born - b.born).abs() > betrothals.widest_gap { return :far_apart }

  year = betrothals.wedding_year(@tree, a, b)
  if year <= @year { :both_of_age } else { @tree.impediment(a, b, year) }
}

pub fn World.betroth(edit self, betrothal: Betrothal) {
  proved require betrothals.is_sound(@tree, betrothal)
  claim @betrothals == old @betrothals + [betrothal]
  claim not family.are_too_close(@tree, betrothal.suitor, betrothal.sought)

  if @impediment_to_betrothal(betrothal.suitor, betrothal.sought) is not none {
    panic("the betrothal is forbidden")
  }

  @record(:betrothal(betrothal))
  @betrothals.push(betrothal)
}

// Whether one of the couple is still under age.
pub fn World.is_too_soon_for(self, betrothal: Betrothal) -> Bool {
  @is_minor(betrothal.suitor) or @is_minor(betrothal.sought)
}

fn World.is_minor(self, id: Id) -> Bool {
  claim result == (Int(id) < @tree.people.size and @year - @tree.people[id].born < 16)

  @tree.people.get(Int(id)) is some(person) and person.age(@year) < family.age_of_consent
}

// Weds each couple whose year has come.
pub fn World.keep_betrothals(edit self) {
  claim @year == old @year
  claim every betrothal in @betrothals { @is_too_soon_for(betrothal) }
  claim every betrothal in old @betrothals {
    @betrothals.has(betrothal) or is_kept(self, betrothal)
  }

  while @betrothals.find_where(betrothal => not @is_too_soon_for(betrothal)) is some(at) {
    @keep_betrothal(at)
  }
}

// The couple are of age, and married on the terms that were agreed.
spec fn is_kept(world: World, betrothal: Betrothal) -> Bool {
  suitor = world.tree.people.get(Int(betrothal.suitor)) else return false
  sought = world.tree.people.get(Int(betrothal.sought)) else return false
  suitor.marriage == Marriage { spouse: betrothal.sought, house: betrothal.children }
    and world.year - max(suitor.born, sought.born) >= 16
}

fn World.keep_betrothal(edit self, at: Size) {
  require at < @betrothals.size
  claim is_kept(self, (old @betrothals)[at])
  claim every other: Betrothal {
    if is_kept(old self, other) { is_kept(self, other) }
  }

  claim has_only_ended(old self, self, (old @betrothals)[at].suitor)

  Betrothal { suitor, sought, children, .. } = @betrothals[at]
  @end_betrothal(at, :wedding)
  prove every other in @betrothals { not other.binds(suitor) and not other.binds(sought) }
  @tree.wed(suitor, sought, children, @year)
}

// This person's betrothal is gone, and every other stands.
pub spec fn has_only_ended(before: World, after: World, person: Id) -> Bool {
  every each: Betrothal {
    after.betrothals.has(each) == (before.betrothals.has(each) and not each.binds(person))
  }
}

// A death or vows have ended this person's betrothal, those that a crown now forbids, and no other.
pub spec fn has_released(before: World, after: World, person: Id) -> Bool {
  every each: Betrothal {
    after.betrothals.has(each)
      == (before.betrothals.has(each)
        and not each.binds(person)
        and not is_beneath(after, each, lands.crowns))
  }
}

// Whether it binds a rival who rules one of these lands, and whose children would bear another
// name.
spec fn is_beneath(world: World, betrothal: Betrothal, crowns: [Land]) -> Bool {
  any land in crowns {
    house = world.tree.people[world.ruler(land)].house
    betrothal.binds(world.ruler(land)) and house != family.player and house != betrothal.children
  }
}

// Each betrothal that has stopped standing has gained one end in the chronicle, and no other has.
spec fn has_same_tally(before: World, after: World) -> Bool {
  every betrothal: Betrothal { tally(after, betrothal) == tally(before, betrothal) }
}

spec fn tally(world: World, betrothal: Betrothal) -> Int {
  world.betrothals.count(each => each == betrothal)
    + world.chronicle.count(entry => entry.event is :betrothal_ended(each, _) and each == betrothal)
}

// Breaks this person's betrothal, on the player's order.
pub fn World.break_betrothal(edit self, person: Id) {
  claim has_only_ended(old self, self, person)

  @release(person, :broken)
}

// What the player gets for the betrothals that have ended since this entry of the chronicle.
pub fn World.gold_since(self, first: Size) -> Int {
  @chronicle[first..].sum(entry => gold_from(entry.event))
}

fn gold_from(event: Event) -> Size {
  if event is :betrothal_ended(betrothal, end) { betrothal.gold_at(end) } else { 0 }
}

// Ends this person's betrothal, if they have one.
fn World.release(edit self, person: Id, end: End) {
  proved require end is not (:death(id) | :crown(id) | :vows(id)) or id == person
  claim has_only_ended(old self, self, person) and @deaths() == (old self).deaths()

  if @betrothals.find_where(betrothal => betrothal.binds(person)) is some(at) {
    @end_betrothal(at, end)
  }
}

// A rival house breaks off a match that would give a crowned head's children another name.
fn World.release_the_crowned(edit self) {
  claim @deaths() == (old self).deaths()
  claim every each: Betrothal {
    @betrothals.has(each)
      == ((old @betrothals).has(each) and not is_beneath(old self, each, lands.crowns))
  }

  for at, land in lands.crowns {
    invariant every each: Betrothal {
      @betrothals.has(each)
        == ((old @betrothals).has(each) and not is_beneath(old self, each, lands.crowns[..at]))
    }

    ruler = @ruler(land)
    if not ruler.is_ours()
        and @betrothal_of(ruler) is some(betrothal)
        and betrothal.children != ruler.house {
      @release(ruler, :crown(ruler))
    }
  }
}

fn World.end_betrothal(edit self, at: Size, end: End) {
  require at < @betrothals.size
  proved require is_within(@tree, :betrothal_ended(@betrothals[at], end))
  claim has_only_ended(old self, self, (old @betrothals)[at].suitor)
  claim has_only_ended(old self, self, (old @betrothals)[at].sought)
  claim @deaths() == (old self).deaths()

  betrothal = @betrothals.remove(at)
  @record(:betrothal_ended(betrothal, end))
}
