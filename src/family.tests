import ./sketch { late_year, named, sketch }

const three_generations = """
  Rex + Una: Al Bea Cy
  Al + Dora: Ed Fia
  Bea + Gil: Hana
  """

fn impediment_between(a: Str, b: Str) -> Impediment? {
  tree = sketch(three_generations + "\ndead: Una Dora Gil")
  tree.impediment(named(tree, a), named(tree, b), late_year)
}

test "cousins may marry, but nearer kin may not" {
  expect impediment_between("Ed", "Hana") is none
  (a, b) = each(("Ed", "Fia"), ("Cy", "Hana"), ("Al", "Fia"), ("Rex", "Hana"), ("Ed", "Bea"))
  expect impediment_between(a, b) == :close_kin and impediment_between(b, a) == :close_kin
}

test "a marriage needs a living man and woman, who are single and of age" {
  expect impediment_between("Cy", "Dora") == :not_free
  expect impediment_between("Hana", "Fia") == :same_sex

  tree = sketch(three_generations)
  (ed, hana) = (named(tree, "Ed"), named(tree, "Hana"))
  expect tree.impediment(named(tree, "Cy"), named(tree, "Dora"), late_year) == :married
  expect tree.impediment(ed, hana, tree.people[hana].born + 15) == :under_age
  expect tree.impediment(ed, hana, tree.people[hana].born + 16) is none
}

test "children are born into the house that the marriage names" {
  tree = sketch(three_generations)
  expect tree.full_name(named(tree, "Hana")) == "Hana Royal"
  expect tree.full_name(named(tree, "Gil")) == "Gil Other"
}

test "death and vows both leave the spouse free" {
  var tree = sketch(three_generations)
  tree.depart(named(tree, "Al"), each(Departure.all), late_year)
  expect tree.people[named(tree, "Dora")].is_single_adult(late_year)
  expect not tree.people[named(tree, "Al")].is_free()
}

test "descent is quick to rule out after sixty generations of cousin marriages" {
  var text = "Rex + Una: A0 A0a\nHal + Gia: B0 B0a\nOtto + Ida:"
  for n in 0..60 {
    text.add("\nA{n} + B{n}a: A{n + 1} A{n + 1}a\nB{n} + A{n}a: B{n + 1} B{n + 1}a")
  }

  tree = sketch(text)
  expect tree.descends_from(named(tree, "A60"), named(tree, "Gia"))
  expect not tree.descends_from(named(tree, "A60"), named(tree, "Otto"))
}
