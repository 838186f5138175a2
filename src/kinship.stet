// How near two people are by blood, and the word for it.
import ./family { Id, Sex, Tree }

// A relative who is `down` generations below an ancestor who is `up` generations above.
pub data Kin { person: Id, up: Size, down: Size }

// Returns the person and all their blood relatives, living or dead, by way of ancestors who are at
// most `max_up` generations back. The order is by `up`, then `down`, and then age. Someone who is
// related in several ways is listed once, by the first of them.
pub fn relatives(tree: Tree, person: Id, max_up: Size = Size.largest()) -> List<Kin> {
  var found = List<Kin>(), is_listed = SideTable<Id, Bool>.filled(tree.people, false)
  var ancestors: List<Id> = [person], up: Size = 0
  while not ancestors.is_empty() and up <= max_up {
    var generation = copy ancestors, down: Size = 0
    while not generation.is_empty() {
      var children = List<Id>()
      for id in generation.sorted_by(each => (each.born, each)) {
        if is_listed[id] { continue }
        is_listed[id] = true
        found.push(Kin { person: id, up, down })
        children.extend(id.children)
      }

      generation = children
      down += 1
    }

    ancestors = Set.of(ancestors.flat_map(id => id.parents())).keys()
    up += 1
  }

  found
}

pub fn are_first_cousins(tree: Tree, a: Id, b: Id) -> Bool {
  others = grandparents(tree, b)
  grandparents(tree, a).any(id => others.has(id))
}

fn grandparents(tree: Tree, person: Id) -> List<Id> {
  person.parents().flat_map(parent => parent.parents())
}

// Returns a word such as "niece" or "second cousin".
pub fn Kin.word(self, sex: Sex) -> Text {
  (masculine, feminine) = match (@up, @down) {
    (0, 0) => return "self"
    (0, _) => ("son", "daughter")
    (_, 0) => ("father", "mother")
    (1, 1) => ("brother", "sister")
    (1, _) => ("nephew", "niece")
    (_, 1) => ("uncle", "aunt")
    (2, 2) => return "cousin"
    (3, 3) => return "second cousin"
    else => return "distant cousin"
  }

  noun = if sex is :male { masculine } else { feminine }
  extra = (@up - @down).abs() - 1
  if extra <= 0 { return noun }
  if min(@up, @down) == 0 {
    "{"great-".repeat(extra - 1)}grand{noun}"
  } else {
    "{"great-".repeat(extra)}{noun}"
  }
}
