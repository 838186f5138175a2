import ./sketch { named, sketch }

// Rex holds every land.
fn empire(text: Str) -> World {
  tree = sketch(text)
  World.new(40, tree, Land.all.map(_ => named(tree, "Rex")))
}

fn World.kill(edit self, name: Str) { @bury(named(@tree, name), :illness) }

fn World.rulers(self) -> Text { Land.all.map(land => @ruler(land).name).join(" ") }

test "one death sends each land its own way" {
  var world = empire("Rex + Una: Ana Bo Cora Dan")
  expect world.sovereign() == named(world.tree, "Rex")
  world.kill("Rex")
  expect world.rulers() == "Bo Bo Ana Ana Bo Cora Ana Ana Dan Bo"
  expect world.sovereign() is none
}

test "an only son inherits everything" {
  var world = empire("Rex + Una: Bo")
  world.kill("Rex")
  expect world.sovereign() == named(world.tree, "Bo")
}

test "a land remembers the way that it came down" {
  var world = empire("Rex + Una: Ana Bo\nAna + Ed: Finn\nEd + Ana: Gil")
  for name in ["Ana", "Gil", "Rex"] { world.kill(name) }
  expect world.ruler(:wrenmoor) == named(world.tree, "Finn")

  // His father is nearer in blood, but the land came from his mother.
  world.kill("Finn")
  expect world.ruler(:wrenmoor) == named(world.tree, "Bo")
}

test "a childless ruler's share of Tress is dealt again" {
  var world = empire("Rex + Una: Ana Bo")
  world.kill("Rex")
  expect world.lands_of(named(world.tree, "Ana")).filter(land => land.law is :partition)
    == [:ambry, :quill]
  world.kill("Ana")
  expect [Land.ambry, :sorrel, :quill].all(land => world.ruler(land) == named(world.tree, "Bo"))
}

// Those who are named hold these lands, and Una holds the others.
fn realm(text: Str, holders: [(Land, Str)]) -> World {
  tree = sketch(text)
  rulers =
    Land.all.map(land => named(tree, holders.first_where(each => each.0 == land)?.1 else "Una"))
  World.new(40, tree, rulers)
}

fn World.in_line(self, land: Land) -> Text {
  @line(land).map(each => @person(each.person).name).join(" ")
}

test "a child of cousins takes the share of each forebear, and stands once in each line" {
  how = each("dead", "vows")
  var world = realm(
    "Rex + Una: Al Bo Col\nAl + Dora: Ed\nBo + Fia: Gia\nEd + Gia: Bram\n{how}: Al Bo Ed Gia",
    [(:ambry, "Rex"), (:sorrel, "Rex")],
  )
  expect world.in_line(:ambry) == "Bram Col" and world.in_line(:sorrel) == "Bram Col"
  world.kill("Rex")
  expect world.lands_of(named(world.tree, "Bram")) == [:ambry, :sorrel]
}

test "a ruler who takes vows is succeeded as if dead" {
  var cloistered = empire("Rex + Una: Ana Bo Cora Dan"), buried = copy cloistered
  cloistered.cloister(named(cloistered.tree, "Rex"))
  buried.kill("Rex")
  expect cloistered.rulers() == buried.rulers()
}

test "a ruler with no kin is followed by new houses" {
  var world = empire("Rex + Una:")
  world.kill("Rex")
  expect Land.all.all(land => Int(world.tree.people[world.ruler(land)].house) >= 4)
  expect world.tree.people[world.ruler(:varn)].sex == :male
  expect world.chronicle.last()?.event == :house_ended(named(world.tree, "Rex"))
}

test "several people can be supposed dead in turn" {
  world = empire("Rex + Una: Bo Cy")
  supposed = world.supposing_dead([named(world.tree, "Bo"), named(world.tree, "Rex")])
  expect supposed.sovereign() == named(world.tree, "Cy")
}
