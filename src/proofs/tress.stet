// Why each land of Tress goes to the child whose turn it is.
part of world

proof fn goes_by_share(before: World, after: World, person: Id, heirs: [Id], land: Land) {
  require has_handed_on(before, after, person),
    Int(person) < before.tree.people.size,
    land.law is :partition
  require heirs == before.tree.people[person].children.filter(id => can_inherit(before.tree, id)),
    heirs.size > 0
  require every child in before.tree.people[person].children {
    can_inherit(before.tree, child) or before.tree.people[child].children.is_empty()
  }

  claim if before.ruler(land) == person {
    after.ruler(land) == heirs[earlier_lands(before, land).size % heirs.size]
  }

  if before.ruler(land) == person {
    (tree, occasion) = (before.tree, occasion_of(before, land))
    children = tree.people[person].children
    share = earlier_lands(before, land).size
    heir = heirs[share % heirs.size]
    prove every child in children {
      statutes.has_heir(tree, occasion, child) == can_inherit(tree, child)
    }

    // So the branches that share the lands are just the living children.
    prove children.filter(child => statutes.has_heir(tree, occasion, child)) == heirs
    prove children.has(heir) and statutes.is_eligible(tree, occasion, heir)
    prove statutes.heir_in_branch(tree, occasion, person, share) == heir

    // The ruler's own branch has an heir, so every land stops there.
    prove every descent in occasion.earlier_descents {
      statutes.stops_at(tree, occasion, descent, person)
    }

    prove statutes.share_at(tree, occasion, person) == share
    forebears = statutes.searched(tree, occasion)
    prove every count in 1..=forebears.size {
      statutes.heir_by_descent(tree, occasion, forebears[..count]) == heir
    }

    // The law finds this heir and no other, so the new reign is theirs.
    prove statutes.is_heir(tree, occasion, heir)
      and is_lawful(tree, occasion, after.reigns[Int(land)])
  }
}

proof fn takes_its_turn(before: World, after: World, person: Id, stop: Id, land: Land) {
  require has_handed_on(before, after, person), land.law is :partition
  claim if is_in_pile(before, person, stop, land) {
    after.ruler(land) == statutes.heir_in_branch(
      before.tree,
      occasion_of(before, land),
      stop,
      turn_in_pile(before, person, stop, land),
    )
  }

  if is_in_pile(before, person, stop, land) {
    share_is_turn(before, person, stop, land)
    statutes.heir_is_at_the_stop(before.tree, occasion_of(before, land), stop)
  }
}

spec fn turn_in_pile(world: World, ruler: Id, stop: Id, land: Land) -> Int {
  (if land != :ambry and is_in_pile(world, ruler, stop, :ambry) { 1 } else { 0 })
    + (if land == :quill and is_in_pile(world, ruler, stop, :sorrel) { 1 } else { 0 })
}

proof fn share_is_turn(world: World, ruler: Id, stop: Id, land: Land) {
  require land.law is :partition, world.ruler(land) == ruler
  claim statutes.share_at(world.tree, occasion_of(world, land), stop)
    == turn_in_pile(world, ruler, stop, land)

  occasion = occasion_of(world, land)
  (ambry, sorrel) = (occasion_of(world, :ambry), occasion_of(world, :sorrel))
  if ambry.ruler == ruler { statutes.stops_alike(world.tree, occasion, ambry, stop) }
  if sorrel.ruler == ruler { statutes.stops_alike(world.tree, occasion, sorrel, stop) }
}
