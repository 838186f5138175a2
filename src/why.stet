// Why someone inherits a land, or is passed over.
import ./family { Id, Tree }
import ./kinship { Kin }
import ./lands { Law }
import ./succession { Bar, Claimant, Ground, Occasion, Route }

pub type Answer =
  | barred(Bar)
  | inherits(Ground)
  | behind(place: Size, heir: Id, Precedence)
  | outside(Exclusion)

// Why the heir comes before someone else who has a claim.
pub type Precedence =
  | forebear
  | nearer_line(heirs: Id, theirs: Id)
  | fork(parent: Id, heirs: Id, theirs: Id)  // The two lines part at these two children.
  | older
  | nearer_blood(heirs: Kin, theirs: Kin)

// Why the law gives someone no claim.
pub type Exclusion = other_house | broken_at(Id) | not_of_the_line

// `line` is the line of succession on this occasion.
pub fn answer(tree: Tree, occasion: Occasion, line: [Claimant], person: Id) -> Answer {
  if succession.bar(tree, occasion, person) is some(bar) { return :barred(bar) }

  at = line.find_where(claimant => claimant.person == person)
    else return :outside(exclusion(tree, occasion, person))
  heir = line[0]
  if at == 0 { return :inherits(heir.ground) }

  reason: Precedence = match (heir.ground, line[at].ground) {
    (:descent(heirs), :descent(theirs)) => compare_routes(heirs, theirs)
    (:age, :age) => :older
    (:blood(heirs), :blood(theirs)) => :nearer_blood(heirs, theirs)
    else => return :outside(exclusion(tree, occasion, person))
  }

  :behind(at + 1, heir.person, reason)
}

fn compare_routes(heirs: Route, theirs: Route) -> Precedence {
  if heirs.up != theirs.up { return :nearer_line(heirs.path[0], theirs.path[0]) }
  for at in 1..heirs.path.size {
    if heirs.path[at] != theirs.path[at] {
      return :fork(heirs.path[at - 1], heirs.path[at], theirs.path[at])
    }
  }

  :forebear
}

fn exclusion(tree: Tree, occasion: Occasion, person: Id) -> Exclusion {
  law = occasion.land.law
  if law is :seniority { return :other_house }

  top = succession.lineage(tree, occasion).first_where(id => tree.descends_from(person, id))
    else return :not_of_the_line

  // Every path up to `top` is broken somewhere, or they'd have a claim. This follows one of them.
  var last = person
  loop {
    last = last.parents().first_where(id => id == top or tree.descends_from(id, top))
      else panic("an unbroken descent gives a claim")
    if not succession.passes_claim(law, last.sex) { return :broken_at(last) }
  }
}

// Puts the answer into a sentence or two.
pub fn explain(tree: Tree, occasion: Occasion, line: [Claimant], person: Id) -> Text {
  (name, land, ruler) = (person.name, occasion.land.title, occasion.ruler.name)
  law = occasion.land.law
  match answer(tree, occasion, line, person) {
    :barred(:ruler) => "{name} is the ruler of {land}."
    :barred(:unborn) => "{name} had not yet come on the scene."
    :barred(:dead) => "{name} is dead, and the dead don't inherit."
    :barred(:vowed) => "{name} has taken vows, and given up every claim."
    :barred(:lowborn) => "{name} is of the gentry, who never inherit."
    :barred(:woman) => "{name} is a woman, and only men may reign in {land}."
    :inherits(:descent(route)) =>
      "{name} is the heir to {land}, by the line {path_text(tree, route)}."
    :inherits(:age) => "{name} is the heir to {land}, as the oldest of {ruler}'s house."
    :inherits(:blood(kin)) => "{name} is the heir to {land}. {law.title} finds nobody, and {ruler}'s nearest eligible blood is this {kin.word(person.sex)}."
    :behind(place, heir, reason) => "{name} is {ordinal(place)} in line, behind {heir.name}: {precedence_text(tree, occasion, heir, person, reason)}."
    :outside(:other_house) => "{name} wasn't born into House {tree.houses[occasion.ruler.house].name}, the royal house of {land}."
    :outside(:broken_at(parent)) => "{name} descends by way of {parent.name}, and no claim to {land} passes through a {if parent.sex is :male { "man" } else { "woman" }}."
    :outside(:not_of_the_line) => "{name} has no lawful claim to {land}, and descends neither from {ruler} nor from {forebears_text(law)}."
  }
}

fn precedence_text(
  tree: Tree,
  occasion: Occasion,
  heir: Id,
  person: Id,
  reason: Precedence,
) -> Text {
  ruler = occasion.ruler.name
  match reason {
    :forebear => "a forebear comes before their own descendants"
    :nearer_line(heirs, theirs) =>
      "{heirs.name}'s line has to die out before the search goes back to {theirs.name}'s"
    :fork(parent, heirs, theirs) => {
      rule = fork_rule(tree, occasion.land.law, heirs, theirs)
      stand_in = if heirs == heir { "" } else { ". {heir.name} stands in {heirs.name}'s place" }
      "of {parent.name}'s children, {heirs.name} comes before {theirs.name} {rule}{stand_in}"
    }
    :older => if heir.born == person.born {
      "both were born in {heir.born}, but {heir.name} earlier"
    } else {
      "{heir.name} was born in {heir.born}, and {person.name} in {person.born}"
    }
    :nearer_blood(heirs, theirs) => if (heirs.up, heirs.down) == (theirs.up, theirs.down) {
      "the law finds nobody, and of two who are as near to {ruler} in blood, the elder inherits"
    } else {
      "the law finds nobody, and {ruler}'s {heirs.word(heir.sex)} comes before this {theirs.word(person.sex)} in blood"
    }
  }
}

fn fork_rule(tree: Tree, law: Law, first: Id, second: Id) -> Str {
  match law {
    :sons_first if first.sex != second.sex => "as a son before a daughter"
    :youngest_child => "as the younger"
    :partition => "because this land is dealt to that share"
    :sword | :sons_first | :distaff | :eldest_child | :seniority => "as the elder"
  }
}

table forebears_text(law: Law) -> Str {
  :sword   => "anyone in the line of his fathers"
  :distaff => "anyone in the line of the ruler's mothers"
  else     => "any forebear through whom the land came down"
}

fn path_text(tree: Tree, route: Route) -> Text { route.path.map(id => id.name).join(" → ") }

pub fn ordinal(number: Size) -> Text {
  suffix = match number % 10 {
    _ if 11 <= number % 100 <= 13 => "th"
    1 => "st"
    2 => "nd"
    3 => "rd"
    else => "th"
  }

  "{number}{suffix}"
}

expect [1, 2, 3, 4, 11, 12, 21, 113].map(n => ordinal(n)).join(" ")
  == "1st 2nd 3rd 4th 11th 12th 21st 113th"
