// The laws of inheritance, stated for the prover. None of this runs, and it calls nothing of the
// code that it judges.
import ./family { Id, Sex, Tree }
import ./kinship { Kin }
import ./lands { Law }
import ./succession { Claimant, Occasion }

part proofs/statutes

// Whether this person could take the land if it came to them.
pub spec fn is_eligible(tree: Tree, occasion: Occasion, id: Id) -> Bool {
  if Int(id) >= tree.people.size { return false }
  person = tree.people[id]
  id != occasion.ruler
    and person.added <= occasion.tick
    and not (person.died is some(death) and death.tick <= occasion.tick)
    and (not (person.vowed is some(vows) and vows.tick <= occasion.tick)
      or (person.came_home is some(home) and home.tick <= occasion.tick))
    and person.house != family.gentry
    and (person.sex is :male or occasion.land.law is not :sword)
}

// Whether this person, or a descendant who can claim through them, is eligible.
pub spec fn has_heir(tree: Tree, occasion: Occasion, id: Id) -> Bool {
  decreases tree.people.size - Int(id)

  if Int(id) >= tree.people.size { return false }
  person = tree.people[id]
  is_barred_sex = if person.sex is :male {
    occasion.land.law is :distaff
  } else {
    occasion.land.law is :sword
  }

  is_eligible(tree, occasion, id)
    or (not is_barred_sex and any child in person.children { has_heir(tree, occasion, child) })
}

pub spec fn is_son(tree: Tree, id: Id) -> Bool {
  Int(id) < tree.people.size and tree.people[id].sex is :male
}

// Which of these children, who are listed eldest first, the law prefers.
pub spec fn preferred(tree: Tree, law: Law, children: [Id], share: Int) -> Id? {
  claim if result is some(child) { children.has(child) }

  if children.is_empty() or share < 0 { return none }
  match law {
    :youngest_child => children[children.size - 1]
    :sons_first => children.filter(id => is_son(tree, id)).first() else children[0]
    :partition => children[share % children.size]
    :sword | :distaff | :eldest_child | :seniority => children[0]
  }
}

// Who gets a land that falls to this person: themselves if they're eligible, and otherwise whoever
// gets it in the preferred branch of those that haven't died out.
pub spec fn heir_in_branch(tree: Tree, occasion: Occasion, id: Id, share: Int) -> Id? {
  decreases tree.people.size - Int(id)

  if not has_heir(tree, occasion, id) { return none }
  if is_eligible(tree, occasion, id) { return id }
  branches = tree.people[id].children.filter(child => has_heir(tree, occasion, child))
  next = preferred(tree, occasion.land.law, branches, share) else return none
  heir_in_branch(tree, occasion, next, share / branches.size)
}

// The line that leads from this person down to that heir, including both.
pub spec fn path_in_branch(tree: Tree, occasion: Occasion, id: Id, share: Int) -> [Id] {
  decreases tree.people.size - Int(id)

  if not has_heir(tree, occasion, id) { return [] }
  if is_eligible(tree, occasion, id) { return [id] }
  branches = tree.people[id].children.filter(child => has_heir(tree, occasion, child))
  next = preferred(tree, occasion.land.law, branches, share) else return []
  [id] + path_in_branch(tree, occasion, next, share / branches.size)
}

// This person, and then their father and his fathers, or else their mother and her mothers.
pub spec fn line_of_parents(tree: Tree, id: Id, sex: Sex) -> [Id] {
  decreases Int(id)

  if Int(id) >= tree.people.size { return [id] }
  person = tree.people[id]
  parent = (if sex is :male { person.father } else { person.mother }) else return [id]
  [id] + line_of_parents(tree, parent, sex)
}

// The ruler, and then the forebears whose branches are searched, nearest first.
pub spec fn searched(tree: Tree, occasion: Occasion) -> [Id] {
  match occasion.land.law {
    :sword => line_of_parents(tree, occasion.ruler, :male)
    :distaff => line_of_parents(tree, occasion.ruler, :female)
    :sons_first | :seniority | :partition | :eldest_child | :youngest_child =>
      [occasion.ruler] + occasion.descent
  }
}

// Whether the search along this line of forebears stops at this person: the nearest, of the ruler
// and those forebears, whose branch has an heir.
pub spec fn stops_at(tree: Tree, occasion: Occasion, descent: [Id], id: Id) -> Bool {
  line = [occasion.ruler] + descent
  line.find_where(each => has_heir(tree, occasion, each)) is some(up) and line[up] == id
}

// This land's turn, if it stops at this person. Only the lands that stop there too take a turn
// first.
pub spec fn share_at(tree: Tree, occasion: Occasion, id: Id) -> Int {
  occasion.fixed_share + occasion.earlier_descents.count(each => stops_at(tree, occasion, each, id))
}

// The heir in the first of these forebears' branches that has one.
pub spec fn heir_by_descent(tree: Tree, occasion: Occasion, forebears: [Id]) -> Id? {
  last = forebears.last() else return none
  heir_by_descent(tree, occasion, forebears[..forebears.size - 1])
    else heir_in_branch(tree, occasion, last, share_at(tree, occasion, last))
}

// The forebears through whom the land comes to its heir, nearest first. They lead up to the
// forebear in whose branch the heir was found, and on from there as the old ruler's did. There are
// none for an heir by age or by blood, who founds a new line.
pub spec fn descent_of_heir(tree: Tree, occasion: Occasion) -> [Id] {
  if occasion.land.law is :seniority { return [] }
  forebears = searched(tree, occasion)
  up = forebears.find_where(id => has_heir(tree, occasion, id)) else return []
  path = path_in_branch(tree, occasion, forebears[up], share_at(tree, occasion, forebears[up]))
  if path.is_empty() { [] } else { path.reversed()[1..] + forebears[up + 1..] }
}

pub spec fn is_parent(tree: Tree, parent: Id, child: Id) -> Bool {
  tree.people.get(Int(child)) is some(person)
    and (person.father == parent or person.mother == parent)
}

// Whether the descent begins with a parent of the ruler, and goes on from child to parent.
pub spec fn is_true_descent(tree: Tree, ruler: Id, descent: [Id]) -> Bool {
  Int(ruler) < tree.people.size and every at, forebear in descent {
    is_parent(tree, forebear, if at == 0 { ruler } else { descent[at - 1] })
  }
}

// Whether this person is eligible, and was born into the ruler's house.
pub spec fn is_royal(tree: Tree, occasion: Occasion, id: Id) -> Bool {
  is_eligible(tree, occasion, id)
    and Int(occasion.ruler) < tree.people.size
    and tree.people[id].house == tree.people[occasion.ruler].house
}

// Of two who were born in one year, the elder is the one who was added to the tree first.
pub spec fn is_no_younger(tree: Tree, id: Id, other: Id) -> Bool {
  Int(id) < tree.people.size
    and Int(other) < tree.people.size
    and (tree.people[id].born < tree.people[other].born
      or (tree.people[id].born == tree.people[other].born and id <= other))
}

// If anyone is royal, the line starts with the oldest who is.
pub spec fn is_led_by_oldest(tree: Tree, occasion: Occasion, line: [Claimant]) -> Bool {
  every id: Id {
    if is_royal(tree, occasion, id) {
      line.size > 0
        and is_royal(tree, occasion, line[0].person)
        and is_no_younger(tree, line[0].person, id)
    }
  }
}

// Whether `id` is this many generations above `person`.
pub spec fn is_forebear(tree: Tree, person: Id, id: Id, up: Int) -> Bool {
  decreases up

  if Int(id) >= tree.people.size or up < 0 { return false }
  if up == 0 { return id == person }
  any child in tree.people[id].children { is_forebear(tree, person, child, up - 1) }
}

// Whether `id` is `down` generations below someone who is `up` generations above `person`.
pub spec fn is_kin(tree: Tree, person: Id, id: Id, up: Int, down: Int) -> Bool {
  decreases down

  if Int(id) >= tree.people.size or down < 0 { return false }
  if down == 0 { return is_forebear(tree, person, id, up) }
  (tree.people[id].father is some(father) and is_kin(tree, person, father, up, down - 1))
    or (tree.people[id].mother is some(mother) and is_kin(tree, person, mother, up, down - 1))
}

// Descendants come first, then the parents and their descendants, and so on. Among those it's the
// nearer generation, and then the elder.
pub spec fn is_no_further(tree: Tree, kin: Kin, other: Kin) -> Bool {
  if kin.up != other.up { return kin.up < other.up }
  if kin.down != other.down { return kin.down < other.down }
  is_no_younger(tree, kin.person, other.person)
}

pub spec fn is_eligible_kin(tree: Tree, occasion: Occasion, kin: Kin) -> Bool {
  is_eligible(tree, occasion, kin.person)
    and is_kin(tree, occasion.ruler, kin.person, kin.up, kin.down)
}

pub spec fn is_nearest_blood(tree: Tree, occasion: Occasion, kin: Kin) -> Bool {
  is_eligible_kin(tree, occasion, kin) and every other: Kin {
    if is_eligible_kin(tree, occasion, other) { is_no_further(tree, kin, other) }
  }
}

// Whether the land's own law finds anybody.
pub spec fn has_lawful_heir(tree: Tree, occasion: Occasion) -> Bool {
  if occasion.land.law is :seniority {
    return any id: Id { is_royal(tree, occasion, id) }
  }

  heir_by_descent(tree, occasion, searched(tree, occasion)) is not none
}

// The whole law. `heir` is none if a new house has to be raised.
pub spec fn is_heir(tree: Tree, occasion: Occasion, heir: Id?) -> Bool {
  if not has_lawful_heir(tree, occasion) {
    return match heir {
      some(id) => any kin: Kin { kin.person == id and is_nearest_blood(tree, occasion, kin) }
      none => every kin: Kin { not is_eligible_kin(tree, occasion, kin) }
    }
  }

  if occasion.land.law is :seniority {
    heir is some(oldest) and is_royal(tree, occasion, oldest) and every id: Id {
      if is_royal(tree, occasion, id) { is_no_younger(tree, oldest, id) }
    }
  } else {
    heir == heir_by_descent(tree, occasion, searched(tree, occasion))
  }
}

// The law never leaves a choice.
pub proof fn names_one_heir(tree: Tree, occasion: Occasion, heir: Id?, rival: Id?) {
  require is_heir(tree, occasion, heir), is_heir(tree, occasion, rival)
  claim heir == rival
}
