// Why the descent that the statutes give an heir is a real line of parents, and where a land of
// Tress finds its heir.
part of statutes

pub proof fn heirs_descent_is_true(tree: Tree, occasion: Occasion, heir: Id) {
  require is_true_descent(tree, occasion.ruler, occasion.descent),
    is_heir(tree, occasion, heir),
    Int(heir) < tree.people.size
  claim is_true_descent(tree, heir, descent_of_heir(tree, occasion))

  forebears = searched(tree, occasion)
  parents_lead_up(tree, occasion.ruler, :male)
  parents_lead_up(tree, occasion.ruler, :female)

  // Under every law, each forebear who is searched is a parent of the one before.
  prove every at in 1..forebears.size { is_parent(tree, forebears[at], forebears[at - 1]) }
  if occasion.land.law is not :seniority
      and forebears.find_where(id => has_heir(tree, occasion, id)) is some(up) {
    path_leads_down(tree, occasion, forebears[up], share_at(tree, occasion, forebears[up]))
    heir_is_in_first_branch(tree, occasion, forebears, up)
  }
}

proof fn parents_lead_up(tree: Tree, id: Id, sex: Sex) {
  claim line_of_parents(tree, id, sex).first() == id
  claim every at in 1..line_of_parents(tree, id, sex).size {
    is_parent(tree, line_of_parents(tree, id, sex)[at], line_of_parents(tree, id, sex)[at - 1])
  }

  decreases Int(id)

  if tree.people.get(Int(id)) is some(person)
      and (if sex is :male { person.father } else { person.mother }) is some(parent) {
    parents_lead_up(tree, parent, sex)
  }
}

proof fn path_leads_down(tree: Tree, occasion: Occasion, id: Id, share: Int) {
  require has_heir(tree, occasion, id), share >= 0
  claim path_in_branch(tree, occasion, id, share).first() == id
  claim path_in_branch(tree, occasion, id, share).last()
    == heir_in_branch(tree, occasion, id, share)
  claim every at in 1..path_in_branch(tree, occasion, id, share).size {
    is_parent(
      tree,
      path_in_branch(tree, occasion, id, share)[at - 1],
      path_in_branch(tree, occasion, id, share)[at],
    )
  }

  decreases tree.people.size - Int(id)

  if not is_eligible(tree, occasion, id) {
    branches = tree.people[id].children.filter(child => has_heir(tree, occasion, child))
    if preferred(tree, occasion.land.law, branches, share) is some(next) {
      path_leads_down(tree, occasion, next, share / branches.size)
      prove is_parent(tree, id, next)
    }
  }
}

proof fn heir_is_in_first_branch(tree: Tree, occasion: Occasion, forebears: [Id], up: Int) {
  require 0 <= up < forebears.size,
    heir_in_branch(tree, occasion, forebears[up], share_at(tree, occasion, forebears[up]))
      is not none
  require every at in 0..up { not has_heir(tree, occasion, forebears[at]) }
  claim heir_by_descent(tree, occasion, forebears)
    == heir_in_branch(tree, occasion, forebears[up], share_at(tree, occasion, forebears[up]))
}

pub proof fn heir_is_at_the_stop(tree: Tree, occasion: Occasion, stop: Id) {
  require occasion.land.law is :partition, stops_at(tree, occasion, occasion.descent, stop)
  claim heir_by_descent(tree, occasion, searched(tree, occasion)) is some(heir)
    and heir_in_branch(tree, occasion, stop, share_at(tree, occasion, stop)) == heir

  forebears = searched(tree, occasion)
  path_leads_down(tree, occasion, stop, share_at(tree, occasion, stop))
  if forebears.find_where(id => has_heir(tree, occasion, id)) is some(up) {
    heir_is_in_first_branch(tree, occasion, forebears, up)
  }
}

// The occasions differ in nothing that decides who is eligible.
pub spec fn are_alike(a: Occasion, b: Occasion) -> Bool {
  a.land.law == b.land.law and a.ruler == b.ruler and a.tick == b.tick
}

pub proof fn stops_alike(tree: Tree, a: Occasion, b: Occasion, stop: Id) {
  require are_alike(a, b)
  claim stops_at(tree, a, b.descent, stop) == stops_at(tree, b, b.descent, stop)

  prove every id: Id { has_heir(tree, a, id) == has_heir(tree, b, id) }
}
