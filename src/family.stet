// Everyone who has ever lived, how they're related, and who may marry whom.
import bytes { Bytes }

part proofs/family

pub const age_of_consent = 16

// Women bear no children from this age.
pub const age_past_childbearing = 45

pub type Id = index of Tree.people
pub type HouseId = index of Tree.houses

pub Id is Bytes
pub HouseId is Bytes

// The gentry are the untitled spouses that anyone can find. They're kept as a house of their own.
pub const gentry = HouseId(0)
pub const player = HouseId(1)

pub type Sex = male | female
pub type Temper = proud | grasping | ambitious | wary

pub data House { name: Text, temper: Temper }

// Ticks count the changes to the tree. They order what happens within one year, so that the tree
// can be read as it stood at any moment of the past.
pub type Tick = Size
pub type Year = Int where -1_000_000_000 <= it <= 1_000_000_000
pub data Date { year: Year, tick: Tick }

// `house` is the house that the children will be born into.
pub data Marriage { spouse: Id, house: HouseId }

pub data Person {
  name: Text,
  sex: Sex,
  house: HouseId,  // This is the house of their birth, which marriage doesn't change.
  born: Year,
  added: Tick,
  father: Id? = none,
  mother: Id? = none,
  children: List<Id> = [],  // eldest first
  marriage: Marriage? = none,
  former_spouse: Id? = none,
  died: Date? = none,
  vowed: Date? = none,  // This stays after they come home, so that the past can be explained.
  came_home: Date? = none,
}

pub type Departure = death | vows

pub type Impediment =
  | not_free
  | married
  | betrothed
  | under_age
  | same_sex
  | close_kin
  // These only forbid a betrothal.
  | not_noble
  | far_apart
  | both_of_age

pub type Tree {
  pub readonly houses: List<House>,
  pub readonly people: List<Person> = [],
  pub readonly now: Tick = 0,
}
  // Children are added after their parents, so nobody is their own ancestor.
  claim every at, person in @people {
    every child in person.children { at < Int(child) < @people.size }
  }
  // Everyone's children are just those who name them as father or mother.
  claim every at, person in @people {
    every child in person.children { is_child_of(@people, child, at) }
  }
  // allow(slow-guard): the inner loop is over one parent's children
  claim every at, person in @people {
    is_parent_of(@people, person.father, :male, at)
      and is_parent_of(@people, person.mother, :female, at)
  }
  // Children are listed eldest first, and twins in the order that they came.
  claim every person in @people {
    every at in 1..person.children.size {
      is_elder(@people, person.children[at - 1], person.children[at])
    }
  }
  // Every house and former spouse that's named exists.
  claim every person in @people {
    Int(person.house) < @houses.size
      and (person.marriage is not some(marriage) or Int(marriage.house) < @houses.size)
      and (person.former_spouse is not some(spouse) or Int(spouse) < @people.size)
  }
  // A marriage joins one man and one woman, each of whom has only the other, and is still free.
  claim every at, person in @people {
    person.marriage is none or (person.is_free() and is_returned(@people, at, person))
  }
  // The tree holds nothing about the future.
  claim every person in @people {
    person.added <= @now
      and (person.died?.tick else 0) <= @now
      and (person.vowed?.tick else 0) <= @now
  }
  // Only someone who has taken vows comes home, and that too is in the past.
  claim every person in @people {
    person.came_home is not some(home)
      or (person.vowed is some(vows) and vows.tick < home.tick <= @now)
  }
  // Past successions are explained from today's tree, so no change may rewrite the past.
  claim every method { keeps_the_past(old self, self) }
  // Every marriage is made by `wed`, and so obeys its claims.
  claim every method except [wed] {
    every at, person in @people {
      person.marriage is none
        or (at < old @people.size and person.marriage == (old @people)[at].marriage)
    }
  }

pub Tree is Bytes

fn is_child_of(people: [Person], child: Id, parent_at: Int) -> Bool {
  person = people.get(Int(child)) else return false
  (person.father is some(father) and Int(father) == parent_at)
    or (person.mother is some(mother) and Int(mother) == parent_at)
}

// Whether this parent, if one is recorded, is of this sex and lists the child.
fn is_parent_of(people: [Person], parent: Id?, sex: Sex, child_at: Int) -> Bool {
  person = people.get(Int(parent else return true)) else return false
  person.sex == sex and person.children.any(child => Int(child) == child_at)
}

fn is_elder(people: [Person], elder: Id, younger: Id) -> Bool {
  elder < younger
    and Int(younger) < people.size
    and people[Int(elder)].born <= people[Int(younger)].born
}

// Whether the spouse of the person at this position is of the other sex, and married to them on the
// same terms.
fn is_returned(people: [Person], at: Int, person: Person) -> Bool {
  marriage = person.marriage else return false
  spouse = people.get(Int(marriage.spouse)) else return false
  spouse.sex != person.sex
    and spouse.marriage is some(returned)
    and Int(returned.spouse) == at
    and returned.house == marriage.house
}

// Nobody's birth or parents change, and each new arrival, death, vow or homecoming has a later
// tick.
spec fn keeps_the_past(before: Tree, after: Tree) -> Bool {
  after.now >= before.now
    and after.people.size >= before.people.size
    and every at, now in after.people {
      if before.people.get(at) is some(was) {
        (now.name, now.sex, now.house, now.born, now.added)
            == (was.name, was.sex, was.house, was.born, was.added)
          and (now.father, now.mother) == (was.father, was.mother)
          and is_same_or_later(was.died, now.died, before.now)
          and is_same_or_later(was.vowed, now.vowed, before.now)
          and is_same_or_later(was.came_home, now.came_home, before.now)
      } else {
        now.added > before.now
      }
    }
}

spec fn is_same_or_later(was: Date?, now: Date?, tick: Tick) -> Bool {
  now == was or (was is none and now is some(date) and date.tick > tick)
}

// Whether this is the first time that they'd leave in this way.
pub spec fn may_depart(tree: Tree, id: Id, how: Departure) -> Bool {
  tree.people.get(Int(id)) is some(person)
    and (if how is :death { person.died } else { person.vowed }) is none
}

// Whether anyone who was added after the first `count` people is free, and of no known family.
pub spec fn has_only_strangers_from(tree: Tree, count: Size) -> Bool {
  count <= tree.people.size and every at in count..tree.people.size {
    person = tree.people[at]
    person.is_free()
      and person.father is none
      and person.mother is none
      and person.children.is_empty()
  }
}

// This person has left, and nobody else has changed except in their marriage.
pub spec fn has_only_lost(before: Tree, after: Tree, person: Id, how: Departure) -> Bool {
  has_only_strangers_from(after, before.people.size) and every at, was in before.people {
    now = Person { ..after.people[at], marriage: was.marriage, former_spouse: was.former_spouse }
    if at != Int(person) {
      now == was
    } else if how is :death {
      now.died is not none and now == Person { ..was, died: now.died }
    } else {
      now.vowed is not none and now == Person { ..was, vowed: now.vowed }
    }
  }
}

// This person is free again and single, and nothing else about anyone has changed.
pub spec fn has_only_regained(before: Tree, after: Tree, person: Id) -> Bool {
  after.people.size == before.people.size and every at, was in before.people {
    now = after.people[at]
    if at != Int(person) {
      now == was
    } else {
      now.is_free() and now.marriage is none and now == Person { ..was, came_home: now.came_home }
    }
  }
}

pub spec fn is_descendant(tree: Tree, id: Id, ancestor: Id) -> Bool {
  decreases Int(id)
  claim if result { ancestor < id }

  person = tree.people.get(Int(id)) else return false
  (person.father is some(father) and (father == ancestor or is_descendant(tree, father, ancestor)))
    or (person.mother is some(mother)
      and (mother == ancestor or is_descendant(tree, mother, ancestor)))
}

// Nobody may marry a descendant of their own or of either parent.
spec fn may_not_marry(tree: Tree, id: Id, other: Id) -> Bool {
  person = tree.people.get(Int(id)) else return false
  is_descendant(tree, other, id)
    or (person.father is some(father) and is_descendant(tree, other, father))
    or (person.mother is some(mother) and is_descendant(tree, other, mother))
}

pub spec fn are_too_close(tree: Tree, a: Id, b: Id) -> Bool {
  may_not_marry(tree, a, b) or may_not_marry(tree, b, a)
}

// Every change to a tree keeps the past, so a couple who may be betrothed never become too close.
pub proof fn kinship_never_changes(before: Tree, after: Tree, a: Id, b: Id) {
  require keeps_the_past(before, after), Int(a) < before.people.size, Int(b) < before.people.size
  claim are_too_close(after, a, b) == are_too_close(before, a, b)

  descent_never_changes(before, after, a)
  descent_never_changes(before, after, b)
}

// Whether `other` is this person's child or grandchild, their brother or sister by either parent,
// or a child of one. It's worded by the lists of children, as a check on `are_too_close`.
spec fn is_in_household(tree: Tree, id: Id, other: Id) -> Bool {
  any at, head in tree.people {
    (at == Int(id) or head.children.has(id))
      and any child in head.children { child == other or tree.people[child].children.has(other) }
  }
}

pub fn Sex.opposite(self) -> Sex {
  if self is :male { :female } else { :male }
}

// Whether they're alive and not in vows.
pub fn Person.is_free(self) -> Bool { @died is none and not @is_in_vows() }

// Whether they're alive and in the cloister.
pub fn Person.is_in_vows(self) -> Bool {
  @died is none and @vowed is not none and @came_home is none
}

// Whether they're of the player's house.
pub fn Person.is_ours(self) -> Bool { @house == player }

pub fn Person.age(self, year: Year) -> Int { year - @born }

pub fn Person.parents(self) -> List<Id> {
  claim every id: Id { result.has(id) == (@father == id or @mother == id) }

  [@father, @mother].filter_map(parent => parent)
}

pub fn Person.is_single_adult(self, year: Year) -> Bool {
  @is_free() and @marriage is none and @age(year) >= age_of_consent
}

pub fn Person.is_past_childbearing(self, year: Year) -> Bool {
  @sex is :female and @age(year) >= age_past_childbearing
}

pub fn Tree.new() -> Tree {
  Tree { houses: [House { name: "gentry", temper: :grasping }] }
}

pub fn Tree.add_house(edit self, take house: House) -> HouseId {
  @houses.push(house)
  HouseId(@houses.size - 1)
}

// Adds someone whose parents aren't known.
pub fn Tree.add_stranger(edit self, name: Str, sex: Sex, house: HouseId, born: Year) -> Id {
  require Int(house) < @houses.size

  @now += 1
  @people.push(Person { name, sex, house, born, added: @now })
  Id(@people.size - 1)
}

// Adds a child of this woman and her husband.
pub fn Tree.add_child(edit self, mother: Id, name: Str, sex: Sex, born: Year) -> Id {
  require mother.sex is :female
  proved require every person in @people { person.born <= born }
  claim Int(result) == old @people.size
    and @people[result].born == born
    and @people[result].mother == mother
  claim (old self).people[mother].marriage is some(marriage)
    and @people[result].father == marriage.spouse
    and @people[result].house == marriage.house

  Marriage { spouse: father, house } = mother.marriage else panic("the mother isn't married")
  child = Id(@people.size)
  @now += 1
  @people.push(Person { name, sex, house, born, added: @now, father, mother })
  @people[father].children.push(child)
  @people[mother].children.push(child)
  child
}

// Returns what forbids this marriage, whatever the two houses might wish.
pub fn Tree.impediment(self, a: Id, b: Id, year: Year) -> Impediment? {
  claim (result is none)
    == (@people[a].is_free()
      and @people[b].is_free()
      and @people[a].marriage is none
      and @people[b].marriage is none
      and year - @people[a].born >= 16
      and year - @people[b].born >= 16
      and @people[a].sex != @people[b].sex
      and not are_too_close(self, a, b))
  claim if result is some(:close_kin) { are_too_close(self, a, b) }

  if not a.is_free() or not b.is_free() { return :not_free }
  if a.marriage is not none or b.marriage is not none { return :married }
  if a.age(year) < age_of_consent or b.age(year) < age_of_consent { return :under_age }
  if a.sex == b.sex { return :same_sex }
  if @is_near_line_of(a, b) or @is_near_line_of(b, a) { return :close_kin }
  none
}

// Whether `junior` descends from `senior`, or from a parent of `senior`. That covers brothers and
// sisters, nephews and nieces, and leaves cousins free to marry.
fn Tree.is_near_line_of(self, junior: Id, senior: Id) -> Bool {
  claim result == may_not_marry(self, senior, junior)

  @descends_from(junior, senior) or senior.parents().any(parent => @descends_from(junior, parent))
}

pub fn Tree.descends_from(self, person: Id, ancestor: Id) -> Bool {
  claim result == is_descendant(self, person, ancestor)

  // Parents are added before their children, so the search can stop at any lower id. Without
  // `seen`, centuries of cousin marriages would have it follow millions of paths.
  var pending = person.parents(), seen = Set<Id>()
  while pending.pop() is some(parent) {
    invariant every id in pending {
      if id == ancestor or is_descendant(self, id, ancestor) {
        is_descendant(self, person, ancestor)
      }
    }

    invariant not seen.has(ancestor) and is_followed(self, person, ancestor, seen, pending)
    invariant every id in seen { is_followed(self, id, ancestor, seen, pending) }

    if parent == ancestor { return true }
    if parent > ancestor and not seen.has(parent) {
      seen.add(parent)
      pending.append(parent.parents())
    }
  }

  proof finds_every_ancestor(self, person, ancestor, seen)
  false
}

pub fn Tree.wed(edit self, a: Id, b: Id, house: HouseId, year: Year) {
  require Int(house) < @houses.size
  claim @people[a].age(year) >= 16 and @people[b].age(year) >= 16
  claim not are_too_close(old self, a, b)
  claim not is_in_household(old self, a, b) and not is_in_household(old self, b, a)
  claim @people[a].marriage == Marriage { spouse: b, house }

  if @impediment(a, b, year) is not none { panic("the marriage is forbidden") }
  proof household_is_too_close(self, a, b)
  proof household_is_too_close(self, b, a)
  @people[a].marriage = Marriage { spouse: b, house }
  @people[b].marriage = Marriage { spouse: a, house }
}

// Death and vows both end a marriage.
pub fn Tree.depart(edit self, person: Id, how: Departure, year: Year) {
  proved require may_depart(self, person, how)
  claim @people.size == old @people.size
  claim every at in 0..@people.size {
    at == Int(person) or @people[at].is_free() == (old @people)[at].is_free()
  }

  claim has_only_lost(old self, self, person, how)

  if person.marriage is some(Marriage { spouse, .. }) {
    @people[spouse].marriage = none
    @people[spouse].former_spouse = person
    @people[person].marriage = none
    @people[person].former_spouse = spouse
  }

  @now += 1
  date = Date { year, tick: @now }
  match how {
    :death => @people[person].died = date
    :vows => @people[person].vowed = date
  }
}

pub fn Tree.bring_home(edit self, person: Id, year: Year) {
  require person.is_in_vows()
  claim has_only_regained(old self, self, person)

  @now += 1
  @people[person].came_home = Date { year, tick: @now }
}

pub fn Tree.living(self) -> List<Id> {
  claim every id: Id {
    result.has(id) == (Int(id) < @people.size and @people[id].died is none)
  }

  // Everyone has an id, so nobody is left out.
  claim @people.size <= 1 << 32

  var found = List<Id>()
  for id: Id, person in @people {
    if person.died is none { found.push(id) }
  }

  found
}

pub fn Tree.full_name(self, id: Id) -> Text {
  if id.house == gentry { id.name } else { "{id.name} {@houses[id.house].name}" }
}
