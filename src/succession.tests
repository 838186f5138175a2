import random
import ./model { everyone, paths }
import ./years
import ./sketch { dealt_after, late_year, named, sketch, some_occasion, tangled_tree }

// Names those in line. Brackets mark the ones who have only their blood to go on.
fn line_of(text: Str, land: Land, ruler: Str, descent: [Str] = [], share: Size = 0) -> Text {
  tree = sketch(text)
  forebears = descent.map(name => named(tree, name))
  occasion = Occasion {
    land,
    ruler: named(tree, ruler),
    descent: forebears,
    earlier_descents: List.filled(share, forebears),
    tick: tree.now,
  }

  line(tree, occasion)
    .map(each => if each.ground is :blood(_) {
      "({tree.people[each.person].name})"
    } else {
      tree.people[each.person].name
    })
    .join(" ")
}

const one_family = """
  Rex + Una: Ana Bo Cora Dan
  Ana + Ed: Finn Gia
  Bo + Hana: Ida Jo
  """

test "each law puts the same family in its own order" {
  expect line_of(one_family, :varn, "Rex") == "Bo Jo Dan (Finn)"
  expect line_of(one_family, :elsmere, "Rex") == "Bo Jo Ida Dan Ana Finn Gia Cora"
  expect line_of(one_family, :khard, "Rex") == "Ana Bo Cora Dan Finn Gia Ida Jo"
  expect line_of(one_family, :wrenmoor, "Rex") == "Ana Finn Gia Bo Ida Jo Cora Dan"
  expect line_of(one_family, :lowfen, "Rex") == "Dan Cora Bo Jo Ida Ana Gia Finn"
  expect line_of(one_family, :skerry, "Una") == "Ana Finn Gia Bo Cora Dan (Ida) (Jo)"
}

test "under distaff law a king is followed by his sisters' lines, and not by his children" {
  expect line_of(one_family + "\ndead: Rex Una Ana", :skerry, "Bo")
    == "Finn Gia Cora Dan (Ida) (Jo)"
}

test "the children of a dead or cloistered heir stand in his place" {
  how = each("dead", "vows")
  expect line_of("{one_family}\n{how}: Bo", :elsmere, "Rex").starts_with("Jo Ida Dan")
}

test "someone who has come home stands where they stood before their vows" {
  (land, name) = (each(Land.all), each("Ana", "Bo", "Jo"))
  expect line_of("{one_family}\nvows: {name}\nhome: {name}", land, "Rex")
    == line_of(one_family, land, "Rex")
}

test "a father who has come home follows the ruler's own line, and goes before its brothers" {
  text = one_family + "\nvows: Rex\nhome: Rex"
  expect line_of(text, :varn, "Bo", ["Rex"]) == "Jo Rex Dan (Finn)"
  expect line_of(text, :elsmere, "Bo", ["Rex"]).starts_with("Jo Ida Rex Dan Ana")
  expect line_of(text, :sorrel, "Dan", ["Rex"], share: 1).starts_with("Rex Bo")
  expect line_of(text, :khard, "Ana").starts_with("Rex Bo")
}

test "when a branch dies out, the search goes back the way that the land came" {
  text = "Rex + Una: Ana Bo Cy\nCy + Dora: Ed\nAna + Gil: Finn\ndead: Rex Una Ana Bo"
  expect line_of(text, :wrenmoor, "Finn", ["Ana", "Rex"]) == "Cy Ed (Gil)"
}

test "a child of cousins stands once, in the better place" {
  text = "Rex + Una: Al Bo Cy\nAl + Dora: Eva\nCy + Fia: Gil\nGil + Eva: Hal\ndead: Al Eva"
  expect line_of(text, :elsmere, "Rex") == "Hal Bo Cy Gil"
  expect line_of(text, :varn, "Rex") == "Bo Cy Gil Hal"
}

test "a childless queen's heir is her mother's sister, though her father is royal too" {
  text = "Rex + Una: Al Bo\nAl + Cora: Dora Eva\nBo + Fia: Gil\nGil + Dora: Hana\ndead: Rex Al Dora"
  expect line_of(text, :elsmere, "Hana", ["Dora", "Al", "Rex"]).starts_with("Eva Bo Gil")
}

fn shares(text: Str) -> Text {
  [0, 1, 2].map(share => copy line_of(text, :ambry, "Rex", share: share).cut(' ').0).join(" ")
}

test "lands are dealt among the branches that still have heirs" {
  expect shares(one_family) == "Ana Bo Cora"
  expect shares(one_family + "\ndead: Cora Dan") == "Ana Bo Ana"
  expect shares(one_family + "\ndead: Ana Cora Dan") == "Finn Bo Gia"
  expect shares(one_family + "\ndead: Bo Ida Jo") == "Ana Cora Dan"
}

test "the second in line in Tress is the one who would inherit if the heir died" {
  // Without Bo, Ana's children would have all of Tress, and the second share would be Gia's.
  expect line_of(one_family + "\ndead: Ana Cora Dan Ida Jo", :sorrel, "Rex", share: 1)
    == "Bo Gia Finn"

  // Without Ed, Al's own branch would take no turn, and the second share would be Cy's.
  brothers = "Rex + Una: Al Bo Cy\nAl + Dora: Ed\ndead: Rex Una"
  expect line_of(brothers, :sorrel, "Al", ["Rex"], share: 1) == "Ed Cy Bo"
}

test "a ruler with no kin has no heir" { expect line_of("Rex + Una:", each(Land.all), "Rex") == "" }

test "every line agrees with the model" (seed: u32, choice: u16) {
  tree = tangled_tree(seed, 150)
  for land in Land.all {
    // Each share comes up once in the three lands of Tress.
    occasion = dealt_after(tree, some_occasion(tree, land, choice), Int(land) % 3, seed)
    expect line(tree, occasion).map(each => each.person) == model.line(tree, occasion)
  }
}

// The heir is proved, so this settles every other place, with no model.
test "when the heir dies, everyone else in line moves up one place" (seed: u32, choice: u16) {
  whole = tangled_tree(seed, 150)
  for land in Land.all {
    var tree = copy whole
    var occasion = dealt_after(tree, some_occasion(tree, land, choice), Int(land) % 3, seed)
    order = line(tree, occasion).map(each => each.person)
    for at, heir in order {
      tree.depart(heir, :death, late_year)
      occasion.tick = tree.now
      expect line(tree, occasion).map(each => each.person) == order[at + 1..]
    }
  }
}

test "every partition agrees with the model" (seed: u32, choice: u16) {
  tree = tangled_tree(seed, 150)
  occasion = some_occasion(tree, :ambry, choice)
  var heirs = Map<Int, Id>()
  for top in [occasion.ruler] + occasion.descent {
    if heirs.is_empty() { model.deal(tree, occasion.ruler, top, [0, 1, 2], edit heirs) }
  }

  for share in 0..3 {
    expected = heirs.get(share) else model.line(tree, occasion).first()
    earlier_descents = List.filled(share, occasion.descent)
    expect line(tree, Occasion { ..occasion, earlier_descents }).first()?.person == expected
    expect line(tree, Occasion { ..occasion, fixed_share: share }).first()?.person == expected
  }
}

test "nothing that happens later changes a past line" (seed: u32, choice: u16) {
  (then, later) = (tangled_tree(seed, 100), tangled_tree(seed, 200))
  for land in Land.all {
    occasion = dealt_after(then, some_occasion(then, land, choice), choice % 3, seed)
    expect line(later, occasion) == line(then, occasion)
  }
}

test "the generated trees have cousin marriages and deep lines" {
  var doubled = 0, deepest = 0
  for seed in 0..20 {
    tree = tangled_tree(seed, 150)
    for top in everyone(tree) {
      for id in everyone(tree) {
        found = paths(tree, top, id)
        if found.size > 1 { doubled += 1 }
        for path in found { deepest = max(deepest, path.size) }
      }
    }
  }

  expect doubled >= 20 and deepest >= 5
}

test "the generated trees have people who stay in vows, and who come home before or after a line" {
  var stayed = 0, before = 0, after = 0
  for seed in 0..20 {
    (then, later) = (tangled_tree(seed, 100), tangled_tree(seed, 200))
    for at, person in then.people {
      if person.came_home is not none { before += 1 }
      if not person.is_in_vows() { continue }
      if later.people[at].came_home is none { stayed += 1 } else { after += 1 }
    }
  }

  expect min(stayed, min(before, after)) >= 10
}

// The code searches back from the ruler by a descent that each succession updates. The model has no
// use for that, and ranks everyone from the founder of the line.
test "over centuries, a land goes to the best-placed descendant of its line's founder" {
  set_time_limit(120s)
  var dice = random.new(each(1..3)), world = years.opening_world(edit dice), compared = 0
  for _ in 0..200 { years.pass_year(edit world, edit dice, :prehistory) }

  tree = world.tree
  var founders = Map<Land, Id>()
  for entry in world.chronicle {
    :succession(occasion, heir) = entry.event else continue
    if occasion.land.law is not :sons_first | :eldest_child | :youngest_child { continue }

    founder = founders.get(occasion.land) else occasion.ruler
    from_founder = Occasion { land: occasion.land, ruler: founder, tick: occasion.tick }
    ranked = everyone(tree)
      .filter(id => bar(tree, occasion, id) is none)
      .filter_map(id => model.rank(tree, from_founder, id).map(rank => (rank.key, id)))
      .sorted()
    if ranked.first() is some((_, best)) {
      expect heir == best
      compared += 1
    }

    founders[occasion.land] = if ranked.is_empty() { heir } else { founder }
  }

  expect compared > 20
}
