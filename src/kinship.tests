import ./sketch { named, sketch }

fn described(tree: Tree, name: Str) -> Text {
  relatives(tree, named(tree, name)).map(kin => kin.word(kin.person.sex)).join(", ")
}

test "relatives are listed from the nearest" {
  tree = sketch("Rex + Una: Al Bea\nAl + Dora: Ed Fia\nBea + Gil: Hana\nEd + Ina: Jo")
  expect described(tree, "Fia")
    == "self, father, mother, brother, nephew, grandfather, grandmother, aunt, cousin"
  expect described(tree, "Rex")
    == "self, son, daughter, grandson, granddaughter, granddaughter, great-grandson"
  expect described(tree, "Bea").ends_with("nephew, niece, great-nephew")
  expect are_first_cousins(tree, named(tree, "Ed"), named(tree, "Hana"))
  expect not are_first_cousins(tree, named(tree, "Ed"), named(tree, "Ina"))
}

test "a child of cousins is listed once" {
  tree = sketch("Rex + Una: Al Bea\nAl + Dora: Ed\nBea + Gil: Hana\nEd + Hana: Jo")
  expect relatives(tree, named(tree, "Rex")).count(kin => kin.person == named(tree, "Jo")) == 1
}
