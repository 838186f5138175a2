// What the law of Tress comes to when a ruler's lands are handed on. The lemmas for these theorems
// are in proofs/tress.stet.
part of world

// Those of this ruler's lands in Tress that stop at this person, each along its own line.
spec fn pile_at(world: World, ruler: Id, stop: Id) -> [Land] {
  [Land.ambry, :sorrel, :quill].filter(land => is_in_pile(world, ruler, stop, land))
}

spec fn is_in_pile(world: World, ruler: Id, stop: Id, land: Land) -> Bool {
  occasion = occasion_of(world, land)
  occasion.ruler == ruler and statutes.stops_at(world.tree, occasion, occasion.descent, stop)
}

// The lands that stop at one person take the first turns there, so no branch is skipped for a land
// that went elsewhere.
pub proof fn deals_each_pile_from_the_eldest(before: World, after: World, person: Id, stop: Id) {
  require has_handed_on(before, after, person)
  claim every turn, land in pile_at(before, person, stop) {
    after.ruler(land) == statutes.heir_in_branch(before.tree, occasion_of(before, land), stop, turn)
  }

  takes_its_turn(before, after, person, stop, :ambry)
  takes_its_turn(before, after, person, stop, :sorrel)
  takes_its_turn(before, after, person, stop, :quill)
}

// A ruler's lands in Tress go to the children in turn, so none gets two while another has none.
// This is worded without the statutes, for a family in which no grandchild stands in for a parent.
pub proof fn deals_tress_in_turn(before: World, after: World, person: Id, heirs: [Id]) {
  require has_handed_on(before, after, person), Int(person) < before.tree.people.size
  require heirs == before.tree.people[person].children.filter(id => can_inherit(before.tree, id)),
    heirs.size > 0
  require every child in before.tree.people[person].children {
    can_inherit(before.tree, child) or before.tree.people[child].children.is_empty()
  }

  claim every turn, land in [Land.ambry, :sorrel, :quill].filter(
    each => before.ruler(each) == person
  ) {
    after.ruler(land) == heirs[turn % heirs.size]
  }

  goes_by_share(before, after, person, heirs, :ambry)
  goes_by_share(before, after, person, heirs, :sorrel)
  goes_by_share(before, after, person, heirs, :quill)
}

spec fn can_inherit(tree: Tree, id: Id) -> Bool {
  is_free(tree, id) and tree.people[id].house != family.gentry
}
