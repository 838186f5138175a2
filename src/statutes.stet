// The laws of inheritance, stated for the prover. None of this runs, and it calls nothing of the
// code that it judges.
import ./family { Id, Sex, Tree }
import ./lands { Law }
import ./succession { Claimant, Occasion }

// Whether this person could take the land if it came to them.
pub spec fn is_eligible(tree: Tree, occasion: Occasion, id: Id) -> Bool {
  if Int(id) >= tree.people.size { return false }
  person = tree.people[id]
  id != occasion.ruler
    and person.added <= occasion.tick
    and not (person.died is some(death) and death.tick <= occasion.tick)
    and not (person.vowed is some(vows) and vows.tick <= occasion.tick)
    and person.house != family.gentry
    and (person.sex is :male or occasion.land.law is not :sword)
}

// Whether this person, or a descendant who can claim through them, is eligible.
pub spec fn has_heir(tree: Tree, occasion: Occasion, id: Id) -> Bool {
  decreases tree.people.size - Int(id)

  if Int(id) >= tree.people.size { return false }
  person = tree.people[id]
  is_barred_sex = if person.sex is :male {
    occasion.land.law is :distaff
  } else {
    occasion.land.law is :sword
  }

  is_eligible(tree, occasion, id)
    or (not is_barred_sex and any child in person.children { has_heir(tree, occasion, child) })
}

pub spec fn is_son(tree: Tree, id: Id) -> Bool {
  Int(id) < tree.people.size and tree.people[id].sex is :male
}

// Which of these children, who are listed eldest first, the law prefers.
pub spec fn preferred(tree: Tree, law: Law, children: [Id], share: Int) -> Id? {
  claim if result is some(child) { children.has(child) }

  if children.is_empty() or share < 0 { return none }
  match law {
    :youngest_child => children[children.size - 1]
    :sons_first => children.filter(id => is_son(tree, id)).first() else children[0]
    :partition => children[share % children.size]
    :sword | :distaff | :eldest_child | :seniority => children[0]
  }
}

// Who gets a land that falls to this person: themselves if they're eligible, and otherwise whoever
// gets it in the preferred branch of those that haven't died out.
pub spec fn heir_in_branch(tree: Tree, occasion: Occasion, id: Id, share: Int) -> Id? {
  decreases tree.people.size - Int(id)

  if not has_heir(tree, occasion, id) { return none }
  if is_eligible(tree, occasion, id) { return id }
  branches = tree.people[id].children.filter(child => has_heir(tree, occasion, child))
  next = preferred(tree, occasion.land.law, branches, share) else return none
  heir_in_branch(tree, occasion, next, share / branches.size)
}

// This person, and then their father and his fathers, or else their mother and her mothers.
pub spec fn line_of_parents(tree: Tree, id: Id, sex: Sex) -> [Id] {
  decreases Int(id)

  if Int(id) >= tree.people.size { return [id] }
  person = tree.people[id]
  parent = (if sex is :male { person.father } else { person.mother }) else return [id]
  [id] + line_of_parents(tree, parent, sex)
}

// The ruler, and then the forebears whose branches are searched, nearest first.
pub spec fn searched(tree: Tree, occasion: Occasion) -> [Id] {
  match occasion.land.law {
    :sword => line_of_parents(tree, occasion.ruler, :male)
    :distaff => line_of_parents(tree, occasion.ruler, :female)
    :sons_first | :seniority | :partition | :eldest_child | :youngest_child =>
      [occasion.ruler] + occasion.descent
  }
}

// The heir in the first of these forebears' branches that has one.
pub spec fn heir_by_descent(tree: Tree, occasion: Occasion, forebears: [Id]) -> Id? {
  last = forebears.last() else return none
  heir_by_descent(tree, occasion, forebears[..forebears.size - 1])
    else heir_in_branch(tree, occasion, last, occasion.share)
}

// Whether this person is eligible, and was born into the ruler's house.
pub spec fn is_royal(tree: Tree, occasion: Occasion, id: Id) -> Bool {
  is_eligible(tree, occasion, id)
    and Int(occasion.ruler) < tree.people.size
    and tree.people[id].house == tree.people[occasion.ruler].house
}

// Of two who were born in one year, the elder is the one who was added to the tree first.
pub spec fn is_no_younger(tree: Tree, id: Id, other: Id) -> Bool {
  Int(id) < tree.people.size
    and Int(other) < tree.people.size
    and (tree.people[id].born < tree.people[other].born
      or (tree.people[id].born == tree.people[other].born and id <= other))
}

// If anyone is royal, the line starts with the oldest who is.
pub spec fn is_led_by_oldest(tree: Tree, occasion: Occasion, line: [Claimant]) -> Bool {
  every id: Id {
    if is_royal(tree, occasion, id) {
      line.size > 0
        and is_royal(tree, occasion, line[0].person)
        and is_no_younger(tree, line[0].person, id)
    }
  }
}
