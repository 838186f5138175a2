import ./lands { Land }
import ./sketch { named, sketch, some_occasion, tangled_tree }

const kin = """
  Rex + Una: Ana Bo Cy
  Ana + Ed: Finn
  Bo + Hana: Ida Jo
  """

fn asked(name: Str, land: Land, more: Str = "dead:", ruler: Str = "Rex") -> Text {
  tree = sketch("{kin}\n{more}")
  occasion = Occasion { land, ruler: named(tree, ruler), tick: tree.now }
  explain(tree, occasion, succession.line(tree, occasion), named(tree, name))
}

test "someone who is behind the heir is told where their lines part" {
  expect asked("Ana", :elsmere)
    == "Ana is 5th in line, behind Bo: of Rex's children, Bo comes before Ana as a son before a daughter."
  expect asked("Cy", :varn, "dead: Bo")
    == "Cy is 2nd in line, behind Jo: of Rex's children, Bo comes before Cy as the elder. Jo stands in Bo's place."
  expect asked("Finn", :elsmere).ends_with("before a daughter. Finn claims through Ana.")
  expect asked("Bo", :lowfen).ends_with("Cy comes before Bo as the younger.")
  expect asked("Bo", :ambry)
    .ends_with("Ana comes before Bo because this land is dealt to that share.")
  expect asked("Jo", :varn).ends_with("a forebear comes before their own descendants.")
  expect asked("Cy", :varn, "dead: Rex", ruler: "Bo")
    .ends_with("Bo's line has to die out before the search goes back to Rex's.")
  expect asked("Bo", :khard).ends_with("Ana was born in 2, and Bo in 3.")
}

test "someone with no claim is told what they lack" {
  expect asked("Ana", :varn) == "Ana is a woman, and only men may reign in Varn."
  expect asked("Finn", :varn)
    == "Finn descends by way of Ana, and no claim to Varn passes through a woman. Blood alone gives the 4th place."
  expect asked("Jo", :skerry, ruler: "Una")
    == "Jo descends by way of Bo, and no claim to Skerry passes through a man. Blood alone gives the 6th place."
  expect asked("Ed", :khard) == "Ed wasn't born into House Royal, the royal house of Khard."
  expect asked("Ed", :elsmere).starts_with("Ed has no lawful claim to Elsmere")
  expect asked("Ed", :skerry).ends_with("Nor is there any tie of blood.")
  expect asked("Bo", :varn, "vows: Bo").contains("has taken vows")
  expect asked("Bo", :varn, "dead: Bo").contains("is dead")
}

test "the heir is told why too" {
  expect asked("Jo", :varn, "dead: Bo") == "Jo is the heir to Varn, by the line Rex → Bo → Jo."
  expect asked("Finn", :varn, "dead: Bo Cy Jo")
    .ends_with("Rex's nearest eligible blood is this grandson.")
  expect asked("Jo", :skerry).ends_with("Rex's daughter comes before this grandson in blood.")
}

fn is_or_descends(tree: Tree, person: Id, ancestor: Id) -> Bool {
  person == ancestor or tree.descends_from(person, ancestor)
}

// Checks the facts that an answer asserts against the tree itself.
fn is_true(tree: Tree, occasion: Occasion, heir: Id?, person: Id, given: Answer) -> Bool {
  (law, ruler) = (occasion.land.law, occasion.ruler)
  match given {
    :barred(:ruler) => person == ruler
    :barred(:unborn) => false
    :barred(:dead) => person.died is not none
    :barred(:vowed) => person.vowed is not none
    :barred(:lowborn) => person.house == family.gentry
    :barred(:woman) => law == :sword and person.sex == :female
    :inherits(_) => heir == person
    :behind(_, ahead, reason) =>
      heir == ahead and ahead != person and precedes(tree, law, ahead, person, reason)
    :outside(:other_house) => law == :seniority and person.house != ruler.house
    :outside(:broken_at(parent)) => tree.descends_from(person, parent)
      and (law, parent.sex) is (:sword, :female) | (:distaff, :male)
    :outside(:not_of_the_line) =>
      not succession.lineage(tree, occasion).any(top => is_or_descends(tree, person, top))
  }
}

fn precedes(tree: Tree, law: Law, heir: Id, person: Id, reason: Precedence) -> Bool {
  match reason {
    :forebear => tree.descends_from(person, heir)
    :nearer_line(heirs, theirs) => tree.descends_from(heirs, theirs)
      and is_or_descends(tree, heir, heirs)
      and is_or_descends(tree, person, theirs)
    :fork(parent, heirs, theirs) => parent.children.has(heirs)
      and parent.children.has(theirs)
      and is_or_descends(tree, heir, heirs)
      and is_or_descends(tree, person, theirs)
      and match fork_rule(tree, law, heirs, theirs) {
        "as the elder" => heirs < theirs
        "as the younger" => heirs > theirs
        "as a son before a daughter" => heirs.sex == :male and theirs.sex == :female
        else => law == :partition
      }
    :older => heir.born <= person.born
    :nearer_blood(heirs, theirs) =>
      (heirs.up, heirs.down, heir.born) <= (theirs.up, theirs.down, person.born)
  }
}

test "there's a true answer for everyone" (seed: u32, choice: u16) {
  tree = tangled_tree(seed, 200)
  for land in Land.all {
    occasion = Occasion { ..some_occasion(tree, land, choice), share: choice % 3 }
    line = succession.line(tree, occasion)
    for id: Id, _ in tree.people {
      expect is_true(tree, occasion, line.first()?.person, id, answer(tree, occasion, line, id))
    }
  }
}
