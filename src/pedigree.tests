import ./sketch { named, sketch }

test "a child of cousins is drawn once" {
  tree = sketch("Rex + Una: Al Bea\nAl + Dora: Ed\nBea + Gil: Hana\nEd + Hana: Jo")
  drawn = rows(tree, named(tree, "Rex")).map(row => "{row.branches}{tree.people[row.person].name}")
  expect drawn == ["Rex", "├─Al", "│ └─Ed", "│   └─Jo", "└─Bea", "  └─Hana"]
  expect root_for(tree, named(tree, "Jo")) == named(tree, "Al")
}
