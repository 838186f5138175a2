// How near two people are by blood, and the word for it.
import ./family { Id, Sex, Tree }
import ./statutes { is_forebear, is_kin, is_no_further }

part proofs/kinship

// A relative who is `down` generations below an ancestor who is `up` generations above.
pub data Kin { person: Id, up: Size, down: Size }

// Returns the person and all their blood relatives, living or dead, by way of ancestors who are at
// most `max_up` generations back. The order is by `up`, then `down`, and then age. Someone who is
// related in several ways is listed once, by the first of them.
pub fn relatives(tree: Tree, person: Id, max_up: Size = Size.largest()) -> List<Kin> {
  require Int(person) < tree.people.size
  claim every kin in result { is_kin(tree, person, kin.person, kin.up, kin.down) }
  claim is_nearest_first(tree, result)
  claim every other: Kin {
    if other.up <= max_up and is_kin(tree, person, other.person, other.up, other.down) {
      any kin in result {
        kin.person == other.person and is_no_further(tree, kin, other)
      }
    }
  }

  var survey = Survey { is_listed: SideTable<Id, Bool>.filled(tree.people, false) }
  var ancestors: List<Id> = [person], up: Size = 0
  while not ancestors.is_empty() and up <= max_up {
    invariant survey.has_reached(tree, person, up, 0) and survey.lacks_only(tree, [])
    invariant every id: Id { ancestors.has(id) == is_forebear(tree, person, id, up) }

    var generation = copy ancestors, down: Size = 0
    while not generation.is_empty() {
      invariant survey.has_reached(tree, person, up, down) and survey.lacks_only(tree, generation)

      // Anyone at this distance who isn't listed yet is in the generation.
      invariant survey.is_next(tree, person, generation, up, down)

      generation = survey.add(tree, person, generation, up, down)
      down += 1
    }

    proof no_line_is_left(survey, tree, person, up, down)
    ancestors = parents_of(tree, ancestors)
    up += 1
  }

  proof if ancestors.is_empty() { no_kin_beyond(tree, person, up) }
  survey.found
}

// Lists each parent once.
fn parents_of(tree: Tree, people: [Id]) -> List<Id> {
  claim every parent: Id {
    result.has(parent)
      == (Int(parent) < tree.people.size
        and any child in tree.people[parent].children { people.has(child) })
  }

  var found = Set<Id>()
  for at, id in people {
    invariant every parent: Id {
      found.has(parent)
        == (Int(parent) < tree.people.size
          and any child in tree.people[parent].children { people[..at].has(child) })
    }

    if id.father is some(father) { found.add(father) }
    if id.mother is some(mother) { found.add(mother) }
  }

  found.keys()
}

type Survey { found: List<Kin> = [], is_listed: SideTable<Id, Bool> }

// Lists those of a generation who aren't listed yet, and returns their children.
fn Survey.add(
  edit self,
  tree: Tree,
  person: Id,
  generation: [Id],
  up: Size,
  down: Size,
) -> List<Id> {
  proved require @has_reached(tree, person, up, down) and @lacks_only(tree, generation)
  proved require @is_next(tree, person, generation, up, down)
  claim @has_reached(tree, person, up, down + 1) and @lacks_only(tree, result)
  claim @is_next(tree, person, result, up, down + 1)

  var children = List<Id>()
  by_age = generation.sorted_by(each => (each.born, each))
  for at, id in by_age {
    invariant @is_sound(tree, person)
    invariant every other: Id {
      if (old self).has(other) { @has(other) }
    }

    invariant every i in 0..at { @has(by_age[i]) }
    invariant every kin in @found {
      kin.up < up
        or (kin.up == up
          and (kin.down < down
            or (kin.down == down and every i in at..by_age.size {
              statutes.is_no_younger(tree, kin.person, by_age[i])
            })))
    }

    invariant every child in children { is_kin(tree, person, child, up, down + 1) }
    invariant every parent: Id {
      if @has(parent) {
        every child in tree.people[parent].children {
          @has(child) or generation.has(child) or children.has(child)
        }
      }
    }

    if @is_listed[id] { continue }
    @is_listed[id] = true
    @found.push(Kin { person: id, up, down })
    children.extend(id.children)
  }

  children
}

pub spec fn is_nearest_first(tree: Tree, found: [Kin]) -> Bool {
  every later in 0..found.size {
    every at in 0..later { is_no_further(tree, found[at], found[later]) }
  }
}

pub fn are_first_cousins(tree: Tree, a: Id, b: Id) -> Bool {
  others = grandparents(tree, b)
  grandparents(tree, a).any(id => others.has(id))
}

fn grandparents(tree: Tree, person: Id) -> List<Id> {
  person.parents().flat_map(parent => parent.parents())
}

// Returns a word such as "niece" or "second cousin".
pub fn Kin.word(self, sex: Sex) -> Text {
  (masculine, feminine) = match (@up, @down) {
    (0, 0) => return "self"
    (0, _) => ("son", "daughter")
    (_, 0) => ("father", "mother")
    (1, 1) => ("brother", "sister")
    (1, _) => ("nephew", "niece")
    (_, 1) => ("uncle", "aunt")
    (2, 2) => return "cousin"
    (3, 3) => return "second cousin"
    else => return "distant cousin"
  }

  noun = if sex is :male { masculine } else { feminine }
  extra = (@up - @down).abs() - 1
  if extra <= 0 { return noun }
  if min(@up, @down) == 0 {
    "{"great-".repeat(extra - 1)}grand{noun}"
  } else {
    "{"great-".repeat(extra)}{noun}"
  }
}
