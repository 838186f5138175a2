// Why the descent that the statutes give an heir is a real line of parents.
part of statutes

pub proof fn heirs_descent_is_true(tree: Tree, occasion: Occasion, heir: Id) {
  require is_true_descent(tree, occasion.ruler, occasion.descent),
    is_heir(tree, occasion, heir),
    Int(heir) < tree.people.size
  claim is_true_descent(tree, heir, descent_of_heir(tree, occasion))

  forebears = searched(tree, occasion)
  parents_lead_up(tree, occasion.ruler, :male)
  parents_lead_up(tree, occasion.ruler, :female)
  prove every at in 1..forebears.size { is_parent(tree, forebears[at], forebears[at - 1]) }
  if occasion.land.law is not :seniority
      and forebears.find_where(id => has_heir(tree, occasion, id)) is some(up) {
    path_leads_down(tree, occasion, forebears[up], occasion.share)
    heir_is_in_first_branch(tree, occasion, forebears, up)
    path = path_in_branch(tree, occasion, forebears[up], occasion.share)
    prove path[path.size - 1] == heir
    joins_up(tree, path, forebears, up)
  }
}

proof fn joins_up(tree: Tree, path: [Id], forebears: [Id], up: Int) {
  require 0 <= up < forebears.size,
    path.size > 0,
    path[0] == forebears[up],
    Int(path[path.size - 1]) < tree.people.size
  require every at in 1..path.size { is_parent(tree, path[at - 1], path[at]) }
  require every at in 1..forebears.size { is_parent(tree, forebears[at], forebears[at - 1]) }
  claim is_true_descent(tree, path[path.size - 1], path.reversed()[1..] + forebears[up + 1..])

  descent = path.reversed()[1..] + forebears[up + 1..]
  prove every at in 0..path.size - 1 { descent[at] == path[path.size - 2 - at] }
  prove every at in path.size - 1..descent.size {
    descent[at] == forebears[up + 2 + at - path.size]
  }
}

proof fn parents_lead_up(tree: Tree, id: Id, sex: Sex) {
  claim line_of_parents(tree, id, sex).first() == id
  claim every at in 1..line_of_parents(tree, id, sex).size {
    is_parent(tree, line_of_parents(tree, id, sex)[at], line_of_parents(tree, id, sex)[at - 1])
  }

  decreases Int(id)

  if tree.people.get(Int(id)) is some(person)
      and (if sex is :male { person.father } else { person.mother }) is some(parent) {
    parents_lead_up(tree, parent, sex)
  }
}

proof fn path_leads_down(tree: Tree, occasion: Occasion, id: Id, share: Int) {
  require has_heir(tree, occasion, id), share >= 0
  claim path_in_branch(tree, occasion, id, share).first() == id
  claim path_in_branch(tree, occasion, id, share).last()
    == heir_in_branch(tree, occasion, id, share)
  claim every at in 1..path_in_branch(tree, occasion, id, share).size {
    is_parent(
      tree,
      path_in_branch(tree, occasion, id, share)[at - 1],
      path_in_branch(tree, occasion, id, share)[at],
    )
  }

  decreases tree.people.size - Int(id)

  if not is_eligible(tree, occasion, id) {
    branches = tree.people[id].children.filter(child => has_heir(tree, occasion, child))
    if preferred(tree, occasion.land.law, branches, share) is some(next) {
      path_leads_down(tree, occasion, next, share / branches.size)
      prove is_parent(tree, id, next)
    }
  }
}

proof fn heir_is_in_first_branch(tree: Tree, occasion: Occasion, forebears: [Id], up: Int) {
  require 0 <= up < forebears.size,
    heir_in_branch(tree, occasion, forebears[up], occasion.share) is not none
  require every at in 0..up { not has_heir(tree, occasion, forebears[at]) }
  claim heir_by_descent(tree, occasion, forebears)
    == heir_in_branch(tree, occasion, forebears[up], occasion.share)

  prove every count in 0..=up { heir_by_descent(tree, occasion, forebears[..count]) is none }
  prove every count in up + 1..=forebears.size {
    heir_by_descent(tree, occasion, forebears[..count])
      == heir_in_branch(tree, occasion, forebears[up], occasion.share)
  }
}
