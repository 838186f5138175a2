// Why each land of Tress goes to the child whose turn it is.
part of world

proof fn goes_by_share(before: World, after: World, person: Id, heirs: [Id], land: Land) {
  require has_handed_on(before, after, person),
    Int(person) < before.tree.people.size,
    land.law is :partition
  require heirs == before.tree.people[person].children.filter(id => can_inherit(before.tree, id)),
    heirs.size > 0
  require every child in before.tree.people[person].children {
    can_inherit(before.tree, child) or before.tree.people[child].children.is_empty()
  }

  claim if before.ruler(land) == person {
    after.ruler(land) == heirs[share_of(before, land) % heirs.size]
  }

  if before.ruler(land) == person {
    (tree, occasion) = (before.tree, occasion_of(before, land))
    children = tree.people[person].children
    heir = heirs[occasion.share % heirs.size]
    prove every child in children {
      statutes.has_heir(tree, occasion, child) == can_inherit(tree, child)
    }

    // So the branches that share the lands are just the living children.
    prove children.filter(child => statutes.has_heir(tree, occasion, child)) == heirs
    prove children.has(heir) and statutes.is_eligible(tree, occasion, heir)
    prove statutes.heir_in_branch(tree, occasion, person, occasion.share) == heir
    forebears = statutes.searched(tree, occasion)
    prove every count in 1..=forebears.size {
      statutes.heir_by_descent(tree, occasion, forebears[..count]) == heir
    }

    // The law finds this heir and no other, so the new reign is theirs.
    prove statutes.is_heir(tree, occasion, heir)
      and is_lawful(tree, occasion, after.reigns[Int(land)])
  }
}
