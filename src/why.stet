// Why someone inherits a land, or is passed over.
import ./family { Id, Tree }
import ./kinship { Kin }
import ./lands { Law }
import ./statutes { is_eligible }
import ./succession { Bar, Claimant, Ground, Occasion, Route }

pub type Answer =
  | barred(Bar)
  | inherits(Ground)
  | behind(place: Size, heir: Id, Precedence)
  | outside(Exclusion)

// Why the heir comes before someone else who has a claim.
pub type Precedence =
  | forebear
  | nearer_line(heirs: Id, theirs: Id)
  | fork(parent: Id, heirs: Id, theirs: Id)  // The two lines part at these two children.
  | older
  | nearer_blood(heirs: Kin, theirs: Kin)

// Why the law gives someone no claim.
pub type Exclusion = other_house | broken_at(Id) | not_of_the_line

// `line` is the line of succession on this occasion.
pub fn answer(tree: Tree, occasion: Occasion, line: [Claimant], person: Id) -> Answer {
  claim (result is :barred(_)) == not is_eligible(tree, occasion, person)
  claim if result is :barred(bar) { succession.is_true_bar(tree, occasion, person, bar) }
  claim (result is :inherits(_))
    == (is_eligible(tree, occasion, person) and line.first()?.person == person)
  claim if result is :behind(place, heir, _) {
    2 <= place <= line.size
      and line[0].person == heir
      and line[place - 1].person == person
      and every ahead in line[..place - 1] { ahead.person != person }
  }

  if succession.bar(tree, occasion, person) is some(bar) { return :barred(bar) }

  at = line.find_where(claimant => claimant.person == person)
    else return :outside(exclusion(tree, occasion, person))
  heir = line[0]
  if at == 0 { return :inherits(heir.ground) }

  reason: Precedence = match (heir.ground, line[at].ground) {
    (:descent(heirs), :descent(theirs)) => compare_routes(heirs, theirs)
    (:age, :age) => :older
    (:blood(heirs), :blood(theirs)) => :nearer_blood(heirs, theirs)
    else => return :outside(exclusion(tree, occasion, person))
  }

  :behind(at + 1, heir.person, reason)
}

fn compare_routes(heirs: Route, theirs: Route) -> Precedence {
  if heirs.up != theirs.up { return :nearer_line(heirs.path[0], theirs.path[0]) }
  for at in 1..heirs.path.size {
    if heirs.path[at] != theirs.path[at] {
      return :fork(heirs.path[at - 1], heirs.path[at], theirs.path[at])
    }
  }

  :forebear
}

fn exclusion(tree: Tree, occasion: Occasion, person: Id) -> Exclusion {
  law = occasion.land.law
  if law is :seniority { return :other_house }

  top = succession.lineage(tree, occasion).first_where(id => tree.descends_from(person, id))
    else return :not_of_the_line

  // Every path up to `top` is broken somewhere, or they'd have a claim. This follows one of them.
  var last = person
  loop {
    last = last.parents().first_where(id => id == top or tree.descends_from(id, top))
      else panic("an unbroken descent gives a claim")
    if not succession.passes_claim(law, last.sex) { return :broken_at(last) }
  }
}

// Puts the answer into a sentence or two.
pub fn explain(tree: Tree, occasion: Occasion, line: [Claimant], person: Id) -> Text {
  name = person.name
  match answer(tree, occasion, line, person) {
    :barred(bar) => "{name} {bar_text(bar, occasion.land.title)}."
    :inherits(ground) =>
      "{name} is the heir to {occasion.land.title}{ground_text(tree, occasion, person, ground)}."
    :behind(place, heir, reason) => {
      because = precedence_text(tree, occasion, heir, person, reason)
      "{name} is {ordinal(place)} in line, behind {heir.name}: {because}."
    }
    :outside(reason) =>
      "{name} {exclusion_text(tree, occasion, reason)}.{last_resort_text(line, person)}"
  }
}

// The answer for the founder of a house that was raised because nobody stood in line.
pub fn explain_founder(tree: Tree, occasion: Occasion, founder: Id) -> Text {
  (land, ruler) = (occasion.land, occasion.ruler.name)
  "{founder.name} is the heir to {land.title}. {land.law.title} finds nobody, and {ruler} has no eligible blood, so a new house is raised."
}

fn bar_text(bar: Bar, land: Str) -> Text {
  match bar {
    :ruler => "is the ruler of {land}"
    :unborn => "had not yet come on the scene"
    :dead => "is dead, and the dead don't inherit"
    :vowed => "has taken vows, and given up every claim"
    :lowborn => "is of the gentry, who never inherit"
    :woman => "is a woman, and only men may reign in {land}"
  }
}

fn ground_text(tree: Tree, occasion: Occasion, heir: Id, ground: Ground) -> Text {
  (law, ruler) = (occasion.land.law.title, occasion.ruler.name)
  match ground {
    :descent(route) => ", by the line {route.path.map(id => id.name).join(" → ")}"
    :age => ", as the oldest of {ruler}'s house"
    :blood(kin) =>
      ". {law} finds nobody, and {ruler}'s nearest eligible blood is this {kin.word(heir.sex)}"
  }
}

fn exclusion_text(tree: Tree, occasion: Occasion, reason: Exclusion) -> Text {
  (land, ruler) = (occasion.land, occasion.ruler)
  match reason {
    :other_house =>
      "wasn't born into House {tree.houses[ruler.house].name}, the royal house of {land.title}"
    :broken_at(parent) => {
      noun = if parent.sex is :male { "man" } else { "woman" }
      "descends by way of {parent.name}, and no claim to {land.title} passes through a {noun}"
    }
    :not_of_the_line => "has no lawful claim to {land.title}, and descends neither from {ruler.name} nor from {forebears_text(land.law)}"
  }
}

// Says what blood alone does for someone with no lawful claim, where that matters.
fn last_resort_text(line: [Claimant], person: Id) -> Text {
  if line.find_where(claimant => claimant.person == person) is some(at) {
    return " Blood alone gives the {ordinal(at + 1)} place."
  }

  is_down_to_blood = line.all(claimant => claimant.ground is :blood(_))
  if is_down_to_blood { " Nor is there any tie of blood." } else { "" }
}

fn precedence_text(
  tree: Tree,
  occasion: Occasion,
  heir: Id,
  person: Id,
  reason: Precedence,
) -> Text {
  ruler = occasion.ruler.name
  match reason {
    :forebear => "a forebear comes before their own descendants"
    :nearer_line(heirs, theirs) =>
      "{heirs.name}'s line has to die out before the search goes back to {theirs.name}'s"
    :fork(parent, heirs, theirs) => {
      rule = fork_rule(tree, occasion.land.law, heirs, theirs)
      stand_in = if heirs == heir { "" } else { ". {heir.name} stands in {heirs.name}'s place" }
      through = if theirs == person { "" } else { ". {person.name} claims through {theirs.name}" }
      "of {parent.name}'s children, {heirs.name} comes before {theirs.name} {rule}{stand_in}{through}"
    }
    :older => if heir.born == person.born {
      "both were born in {heir.born}, but {heir.name} earlier"
    } else {
      "{heir.name} was born in {heir.born}, and {person.name} in {person.born}"
    }
    :nearer_blood(heirs, theirs) => if (heirs.up, heirs.down) == (theirs.up, theirs.down) {
      "the law finds nobody, and of two who are as near to {ruler} in blood, the elder inherits"
    } else {
      "the law finds nobody, and {ruler}'s {heirs.word(heir.sex)} comes before this {theirs.word(person.sex)} in blood"
    }
  }
}

fn fork_rule(tree: Tree, law: Law, first: Id, second: Id) -> Str {
  match law {
    :sons_first if first.sex != second.sex => "as a son before a daughter"
    :youngest_child => "as the younger"
    :partition => "because this land is dealt to that share"
    :sword | :sons_first | :distaff | :eldest_child | :seniority => "as the elder"
  }
}

table forebears_text(law: Law) -> Str {
  :sword   => "anyone in the line of his fathers"
  :distaff => "anyone in the line of the ruler's mothers"
  else     => "any forebear through whom the land came down"
}

pub fn ordinal(number: Size) -> Text {
  suffix = match number % 10 {
    _ if 11 <= number % 100 <= 13 => "th"
    1 => "st"
    2 => "nd"
    3 => "rd"
    else => "th"
  }

  "{number}{suffix}"
}

expect [1, 2, 3, 4, 11, 12, 21, 113].map(n => ordinal(n)).join(" ")
  == "1st 2nd 3rd 4th 11th 12th 21st 113th"
