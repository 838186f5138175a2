import random
import ./lands { Land }
import ./model
import ./sketch { dealt_after, named, sketch, some_occasion, tangled_tree }
import ./years

const kin = """
  Rex + Una: Ana Bo Cy
  Ana + Ed: Finn
  Bo + Hana: Ida Jo
  """

fn asked(name: Str, land: Land, more: Str = "dead:", ruler: Str = "Rex", share: Size = 0) -> Text {
  tree = sketch("{kin}\n{more}")
  earlier_descents = List.filled(share, List<Id>())
  occasion = Occasion { land, ruler: named(tree, ruler), earlier_descents, tick: tree.now }
  explain(tree, occasion, succession.line(tree, occasion), named(tree, name))
}

test "someone who is behind the heir is told where their lines part" {
  expect asked("Ana", :elsmere)
    == "Ana is 5th in line, behind Bo: of Rex's children, Bo comes before Ana as a son before a daughter."
  expect asked("Cy", :varn, "dead: Bo")
    == "Cy is 2nd in line, behind Jo: of Rex's children, Bo comes before Cy as the elder. Jo stands in Bo's place."
  expect asked("Finn", :elsmere).ends_with("before a daughter. Finn claims through Ana.")
  expect asked("Bo", :lowfen).ends_with("Cy comes before Bo as the younger.")
  expect asked("Bo", :ambry)
    .ends_with("Ana comes before Bo because this land is dealt to that share.")
  expect asked("Jo", :varn).ends_with("a forebear comes before their own descendants.")
  expect asked("Cy", :varn, "dead: Rex", ruler: "Bo")
    .ends_with("Bo's line has to die out before the search goes back to Rex's.")
  expect asked("Bo", :khard).ends_with("Ana was born in 2, and Bo in 3.")
}

test "someone with no claim is told what they lack" {
  expect asked("Ana", :varn) == "Ana is a woman, and only men may reign in Varn."
  expect asked("Finn", :varn)
    == "Finn descends by way of Ana, and no claim to Varn passes through a woman. Blood alone gives the 4th place."
  expect asked("Jo", :skerry, ruler: "Una")
    == "Jo descends by way of Bo, and no claim to Skerry passes through a man. Blood alone gives the 6th place."
  expect asked("Ed", :khard) == "Ed wasn't born into House Royal, the royal house of Khard."
  expect asked("Ed", :elsmere).starts_with("Ed has no lawful claim to Elsmere")
  expect asked("Ed", :skerry).ends_with("Nor is there any tie of blood.")
  expect asked("Bo", :varn, "vows: Bo").contains("has taken vows")
  expect asked("Bo", :varn, "dead: Bo").contains("is dead")
}

test "the heir is told why they inherit" {
  expect asked("Jo", :varn, "dead: Bo") == "Jo is the heir to Varn, by the line Rex → Bo → Jo."
  expect asked("Finn", :varn, "dead: Bo Cy Jo")
    .ends_with("Rex's nearest eligible blood is this grandson.")
  expect asked("Jo", :skerry).ends_with("Rex's daughter comes before this grandson in blood.")
}

test "under Gavel law, the branch that comes first is the one whose turn it is" {
  expect asked("Ana", :sorrel, share: 1)
    == "Ana is 5th in line, behind Bo: of Rex's children, Bo comes before Ana because this land is dealt to that share."
  expect asked("Ida", :quill, "dead: Ana Finn Cy Bo", share: 1)
    .starts_with("Ida is 2nd in line, behind Jo: of Bo's children, Jo comes before Ida because")
}

fn is_or_descends(tree: Tree, person: Id, ancestor: Id) -> Bool {
  not model.paths(tree, ancestor, person).is_empty()
}

// Checks the facts that an answer asserts against the tree as it stood, and the model's line.
fn is_true(tree: Tree, occasion: Occasion, order: [Id], person: Id, given: Answer) -> Bool {
  if Int(person) >= tree.people.size { return given is :barred(:unborn) }

  (law, ruler) = (occasion.land.law, occasion.ruler)
  match given {
    :barred(:ruler) => person == ruler
    :barred(:unborn) => false
    :barred(:dead) => person.died is not none
    :barred(:vowed) => person.vowed is not none and person.came_home is none
    :barred(:lowborn) => person.house == family.gentry
    :barred(:woman) => law == :sword and person.sex == :female
    :inherits(ground) => order.first() == person and is_true_ground(tree, occasion, person, ground)
    :behind(place, heir, reason) => place >= 2
      and order.get(place - 1) == person
      and order[0] == heir
      and precedes(tree, occasion, heir, person, reason)
    :outside(reason) => model.may_reign(tree, law, ruler, person)
      and model.rank(tree, occasion, person) is none
      and order.first() != person
      and is_true_exclusion(tree, occasion, person, reason)
  }
}

fn is_true_ground(tree: Tree, occasion: Occasion, heir: Id, ground: Ground) -> Bool {
  rank = model.rank(tree, occasion, heir)
  match ground {
    :descent(route) => rank?.path == route.path
    :age => occasion.land.law == :seniority and rank is not none
    :blood(tie) => rank is none and is_true_tie(tree, occasion, heir, tie)
  }
}

fn is_true_tie(tree: Tree, occasion: Occasion, person: Id, tie: Kin) -> Bool {
  model.blood_rank(tree, occasion.ruler, person) is some(key)
    and (key[0], key[1]) == (tie.up, tie.down)
}

fn is_true_exclusion(tree: Tree, occasion: Occasion, person: Id, reason: Exclusion) -> Bool {
  (law, forebears) = (occasion.land.law, model.forebears(tree, occasion))
  match reason {
    :other_house => law == :seniority and person.house != occasion.ruler.house
    :broken_at(parent) => parent != person
      and is_or_descends(tree, person, parent)
      and forebears.any(top => is_or_descends(tree, parent, top))
      and (law, parent.sex) is (:sword, :female) | (:distaff, :male)
    :not_of_the_line =>
      law != :seniority and not forebears.any(top => is_or_descends(tree, person, top))
  }
}

fn precedes(tree: Tree, occasion: Occasion, heir: Id, person: Id, reason: Precedence) -> Bool {
  if reason is :nearer_blood(heirs, theirs) {
    return model.rank(tree, occasion, heir) is none
      and is_true_tie(tree, occasion, heir, heirs)
      and is_true_tie(tree, occasion, person, theirs)
      and (heirs.up, heirs.down, heir.born, heir) < (theirs.up, theirs.down, person.born, person)
  }

  law = occasion.land.law
  ahead = model.rank(tree, occasion, heir) else return false
  behind = model.rank(tree, occasion, person) else return false
  match reason {
    :forebear => is_or_descends(tree, person, heir) and behind.path.has(heir)
    :nearer_line(heirs, theirs) => heirs != theirs
      and is_or_descends(tree, heirs, theirs)
      and (ahead.path[0], behind.path[0]) == (heirs, theirs)
    :fork(parent, heirs, theirs) => {
      at = ahead.path.find(parent) else return false
      heirs != theirs
        and ahead.path.get(at + 1) == heirs
        and behind.path.first_items(at + 2) == ahead.path[..at + 1] + [theirs]
        and match fork_rule(tree, law, heirs, theirs) {
          "as the elder" => (heirs.born, heirs) < (theirs.born, theirs)
          "as the younger" => (heirs.born, heirs) > (theirs.born, theirs)
          "as a son before a daughter" => heirs.sex == :male and theirs.sex == :female
          // The model's first path is the one by which the land is dealt.
          else => law == :partition and ahead.key == [0]
        }
    }
    :older => law == :seniority and (heir.born, heir) < (person.born, person)
    :nearer_blood(_, _) => false
  }
}

// Whether the sentence gives this person's true place, or says that they have none.
fn tells_place(text: Str, order: [Id], person: Id) -> Bool {
  match order.find(person) {
    none => ["the heir", " in line", " place"].all(words => not text.contains(words))
    some(0) => text.contains(" is the heir to ")
    some(at) => text.contains(" is {ordinal(at + 1)} in line, ")
      or text.ends_with(" gives the {ordinal(at + 1)} place.")
  }
}

test "why has a true answer for everyone, at the time and long after" (seed: u32, choice: u16) {
  set_time_limit(120s)
  (then, later) = (tangled_tree(seed, 200), tangled_tree(seed, 260))
  for land in Land.all {
    occasion = dealt_after(then, some_occasion(then, land, choice), (Int(land) + choice) % 3, seed)
    order = model.line(then, occasion)
    for tree in [copy then, copy later] {
      line = succession.line(tree, occasion)
      for id: Id, _ in tree.people {
        expect is_true(then, occasion, order, id, answer(tree, occasion, line, id))
        expect tells_place(explain(tree, occasion, line, id), order, id)
      }
    }
  }
}

// Returns the answer for each of the first `count` people.
fn answers(tree: Tree, occasion: Occasion, count: Size) -> List<Text> {
  line = succession.line(tree, occasion)
  List.filled_by(count, at => explain(tree, occasion, line, Id(at)))
}

test "each succession in a real chronicle is explained just as it was on the eve of the death" {
  set_time_limit(120s)
  var dice = random.new(each(1..3)), world = years.opening_world(edit dice)
  var on_the_eve = List<List<Text>>()
  start = world.chronicle.size
  for _ in 0..120 {
    // The year's deaths are replayed one at a time, to see the world just before each.
    var eve = copy world
    first = world.chronicle.size
    years.pass_year(edit world, edit dice, :prehistory)
    for entry in world.chronicle[first..] {
      :death(person, cause) = entry.event else continue
      for land in eve.lands_of(person) {
        on_the_eve.push(answers(eve.tree, eve.occasion(land), eve.tree.people.size))
      }

      eve.bury(person, cause)
    }
  }

  past = world.chronicle[start..].filter_map(entry => if entry.event is :succession(occasion, _) {
    occasion
  } else {
    none
  })

  expect past.size == on_the_eve.size and past.size > 25
  for at, occasion in past {
    count = on_the_eve[at].size
    today = answers(world.tree, occasion, world.tree.people.size)
    expect today[..count] == on_the_eve[at]
    expect today[count..].all(text => text.ends_with("had not yet come on the scene."))
  }
}
