// Why `descends_from` misses no ancestor, and why no household is left free to marry.
part of family

// Each of this person's parents has been seen, is waiting, or was added too early to matter.
spec fn is_followed(tree: Tree, id: Id, ancestor: Id, seen: Set<Id>, pending: [Id]) -> Bool {
  person = tree.people.get(Int(id)) else return true
  (person.father is not some(father)
      or father < ancestor
      or seen.has(father)
      or pending.has(father))
    and (person.mother is not some(mother)
      or mother < ancestor
      or seen.has(mother)
      or pending.has(mother))
}

proof fn finds_every_ancestor(tree: Tree, id: Id, ancestor: Id, seen: Set<Id>) {
  require not seen.has(ancestor), is_followed(tree, id, ancestor, seen, [])
  require every other in seen { is_followed(tree, other, ancestor, seen, []) }
  claim not is_descendant(tree, id, ancestor)
  decreases Int(id)

  if tree.people.get(Int(id)) is some(person) {
    if person.father is some(father) and seen.has(father) {
      finds_every_ancestor(tree, father, ancestor, seen)
    }

    if person.mother is some(mother) and seen.has(mother) {
      finds_every_ancestor(tree, mother, ancestor, seen)
    }
  }
}

proof fn household_is_too_close(tree: Tree, id: Id, other: Id) {
  claim if is_in_household(tree, id, other) { may_not_marry(tree, id, other) }
}

proof fn descent_never_changes(before: Tree, after: Tree, id: Id) {
  require keeps_the_past(before, after), Int(id) < before.people.size
  claim every ancestor: Id {
    is_descendant(after, id, ancestor) == is_descendant(before, id, ancestor)
  }

  decreases Int(id)

  if before.people[id].father is some(father) { descent_never_changes(before, after, father) }
  if before.people[id].mother is some(mother) { descent_never_changes(before, after, mother) }
}
