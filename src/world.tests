import random
import ./model
import ./sketch { late_year, named, sketch, some_descent, tangled_tree, world_in }
import ./why

// Rex holds every land.
fn empire(text: Str) -> World { world_in(40, sketch(text), "Rex") }

fn World.kill(edit self, name: Str) { @bury(named(@tree, name), :illness) }

fn World.rulers(self) -> Text { Land.all.map(land => @ruler(land).name).join(" ") }

test "one death sends each land its own way" {
  var world = empire("Rex + Una: Ana Bo Cora Dan")
  expect world.sovereign() == named(world.tree, "Rex")
  world.kill("Rex")
  expect world.rulers() == "Bo Bo Ana Ana Bo Cora Ana Ana Dan Bo"
  expect world.sovereign() is none
}

test "an only son inherits everything" {
  var world = empire("Rex + Una: Bo")
  world.kill("Rex")
  expect world.sovereign() == named(world.tree, "Bo")
}

test "a land remembers the way that it came down" {
  var world = empire("Rex + Una: Ana Bo\nAna + Ed: Finn\nEd + Ana: Gil")
  for name in ["Ana", "Gil", "Rex"] { world.kill(name) }
  expect world.ruler(:wrenmoor) == named(world.tree, "Finn")

  // His father is nearer in blood, but the land came from his mother.
  world.kill("Finn")
  expect world.ruler(:wrenmoor) == named(world.tree, "Bo")
}

test "a childless ruler's share of Tress is dealt again" {
  var world = empire("Rex + Una: Ana Bo")
  world.kill("Rex")
  expect world.lands_of(named(world.tree, "Ana")).filter(land => land.law is :partition)
    == [:ambry, :quill]
  world.kill("Ana")
  expect [Land.ambry, :sorrel, :quill].all(land => world.ruler(land) == named(world.tree, "Bo"))
}

// Those who are named hold these lands, and Una holds the others.
fn realm(text: Str, holders: [(Land, Str)]) -> World { world_in(40, sketch(text), "Una", holders) }

fn World.in_line(self, land: Land) -> Text {
  @line(land).map(each => @person(each.person).name).join(" ")
}

test "a child of cousins takes the share of each forebear, and stands once in each line" {
  how = each("dead", "vows")
  var world = realm(
    "Rex + Una: Al Bo Col\nAl + Dora: Ed\nBo + Fia: Gia\nEd + Gia: Bram\n{how}: Al Bo Ed Gia",
    [(:ambry, "Rex"), (:sorrel, "Rex")],
  )
  expect world.in_line(:ambry) == "Bram Col" and world.in_line(:sorrel) == "Bram Col"
  world.kill("Rex")
  expect world.lands_of(named(world.tree, "Bram")) == [:ambry, :sorrel]
}

const from_father: List<Text> = ["Fulk", "Abel"]
const from_mother: List<Text> = ["Mauda", "Sim"]

// Rex holds these lands, which came down by these forebears. Una holds the others.
fn heir_of_two_lines(held: [(Land, List<Text>)], children: Str = "") -> World {
  var world = realm(
    """
      Abel + Una: Fulk Ann Art
      Sim + Eva: Mauda Bo Cy Di
      Fulk + Mauda: Rex
      Rex + Gia: {children}
      dead: Abel Sim Fulk Mauda
      """,
    [],
  )
  for (land, forebears) in held {
    descent = forebears.map(name => named(world.tree, name))
    world.reigns[Int(land)] = Reign { ruler: named(world.tree, "Rex"), descent }
  }

  world
}

// Who would get each of Rex's lands. A death, vows and a preview have to agree.
fn World.heirs_of_rex(self) -> Text {
  rex = named(@tree, "Rex")
  var buried = copy self, cloistered = copy self
  buried.kill("Rex")
  cloistered.cloister(rex)
  expect cloistered.reigns == buried.reigns and @supposing_dead([rex]).reigns == buried.reigns
  @lands_of(rex).map(land => buried.person(buried.ruler(land)).name).join(" ")
}

test "lands of Tress that stop at different people take no turn from each other" {
  world = heir_of_two_lines([(:ambry, from_father), (:sorrel, from_mother)])
  expect world.heirs_of_rex() == "Ann Bo"
  expect world.in_line(:sorrel).starts_with("Bo Cy Di")
  expect why.explain(
    world.tree,
    world.occasion(:sorrel),
    world.line(:sorrel),
    named(world.tree, "Cy"),
  ).starts_with("Cy is 2nd in line, behind Bo: of Sim's children, Bo comes before Cy")
}

test "lands of Tress that stop at the same forebear are dealt together" {
  (quill, heirs) = each((from_mother, "Ann Bo Cy"), (from_father, "Ann Bo Art"))
  world = heir_of_two_lines([(:ambry, from_father), (:sorrel, from_mother), (:quill, quill)])
  expect world.heirs_of_rex() == heirs
}

test "a ruler's own children share the lands of Tress, however those came" {
  world = heir_of_two_lines([(:ambry, from_father), (:sorrel, from_mother)], "Kit Lil")
  expect world.heirs_of_rex() == "Kit Lil"
  expect world.in_line(:sorrel).starts_with("Lil Kit Bo Cy Di")
}

// Many lines lead from the last born to Rex, and not all in the same number of steps.
const cousins = """
  Rex + Una: Al Bo Cy Dora Ed
  Al + Eva: Finn Gia
  Bo + Ida: Jo Kira Lev
  Cy + Tova: Ulla
  Dora + Ned: Mia
  Finn + Kira: Odo
  Jo + Mia: Rolf Sara
  Odo + Sara: Val
  Val + Ulla: Xan Yara
  """

// One of the last born in an inbred tree holds two or three lands of Tress, each by a line of its
// own. As in play, the forebears on those lines are dead, or have taken vows and come home. Many
// others are gone too.
fn tangled_realm(seed: Int) -> (World, Id) {
  var tree = if seed % 2 == 0 { tangled_tree(seed, 150) } else { sketch(cousins) }
  var rng = random.new(seed)
  free = tree.living().filter(id => tree.people[id].is_free())
  ruler = rng.choice(free.last_items(4)) else panic("someone is always left")
  descents = List.filled_by(3, _ => some_descent(tree, ruler, edit rng))
  for id in free {
    if id != ruler and (descents.any(descent => descent.has(id)) or rng.below(2) == 0) {
      if rng.below(8) == 0 and tree.people[id].vowed is none {
        tree.depart(id, :vows, late_year)
        tree.bring_home(id, late_year)
      } else {
        tree.depart(id, :death, late_year)
      }
    }
  }

  _ = tree.add_stranger("Hal", :male, family.player, 0)
  var world = world_in(late_year, tree, "Hal")
  left_out = rng.below(6)
  for at, land in [Land.ambry, :sorrel, :quill] {
    if at != left_out {
      world.reigns[Int(land)] = Reign { ruler, descent: descents[at] }
    }
  }

  (world, ruler)
}

fn World.descents(self, ruler: Id) -> List<List<Id>> {
  @lands_of(ruler).map(land => copy @reigns[Int(land)].descent)
}

test "whichever lines they came by, each place for a land of Tress is as the piles are dealt" (
  seed: u32,
) {
  (world, ruler) = tangled_realm(seed)
  after = world.supposing_dead([ruler])
  for at, land in world.lands_of(ruler) {
    var left = copy world.tree, dealt = List<Id>()
    while model.deal_tress(left, ruler, world.descents(ruler)).get(at) is some(heir) {
      dealt.push(heir)
      left.depart(heir, :death, late_year)
    }

    expect world.line(land).filter(each => each.ground is :descent(_)).map(each => each.person)
      == dealt
    if dealt.first() is some(heir) { expect after.ruler(land) == heir }
  }
}

test "down their lines of succession, the generated lands stop apart, and also meet again" {
  var apart = 0, met = 0
  for seed in 0..200 {
    (world, ruler) = tangled_realm(seed)
    [first, second, ..] = world.descents(ruler)[..] else panic("the ruler has two lands")
    var left = copy world.tree
    for claimant in world.line(world.lands_of(ruler)[1]) {
      here = model.stop(left, ruler, first) else break
      there = model.stop(left, ruler, second) else break
      if here != there { apart += 1 }
      if here == there and here != ruler and first[0] != second[0] { met += 1 }
      left.depart(claimant.person, :death, late_year)
    }
  }

  expect apart >= 20 and met >= 5
}

test "a ruler who takes vows is succeeded as if dead" {
  var cloistered = empire("Rex + Una: Ana Bo Cora Dan"), buried = copy cloistered
  cloistered.cloister(named(cloistered.tree, "Rex"))
  buried.kill("Rex")
  expect cloistered.rulers() == buried.rulers()
}

test "a ruler who comes home gets no land back, but may inherit it again" {
  var world = empire("Rex + Una: Bo Cy")
  rex = named(world.tree, "Rex")
  world.cloister(rex)
  before = world.rulers()
  world.bring_home(rex)
  expect world.rulers() == before and world.lands_of(rex).is_empty()
  expect world.is_free_to_marry(rex) and world.is_free_to_marry(named(world.tree, "Una"))

  // Skerry went to Bo by blood, so it goes on through his mother.
  world.kill("Bo")
  expect world.rulers() == "Rex Rex Rex Rex Cy Rex Una Rex Cy Rex"
}

test "someone who has come home was still in vows at the successions that passed them over" {
  var world = empire("Rex + Una: Al Bo Cy")
  al = named(world.tree, "Al")
  world.cloister(al)
  passed_over = world.occasion(:varn)
  world.kill("Rex")
  world.bring_home(al)
  expect why.explain(world.tree, passed_over, succession.line(world.tree, passed_over), al)
    == "Al has taken vows, and given up every claim."
  expect world.ruler(:varn) == named(world.tree, "Bo") and world.in_line(:varn) == "Al Cy"
}

test "a ruler with no kin is followed by new houses" {
  var world = empire("Rex + Una:")
  world.kill("Rex")
  expect Land.all.all(land => Int(world.tree.people[world.ruler(land)].house) >= 4)
  expect world.tree.people[world.ruler(:varn)].sex == :male
  expect world.chronicle.last()?.event == :house_ended(named(world.tree, "Rex"))
}

test "several people can be supposed dead in turn" {
  world = empire("Rex + Una: Bo Cy")
  supposed = world.supposing_dead([named(world.tree, "Bo"), named(world.tree, "Rex")])
  expect supposed.sovereign() == named(world.tree, "Cy")
}
