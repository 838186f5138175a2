// Why `relatives` misses nobody, and lists each person by their nearest tie.
part of kinship

spec fn Survey.has(self, id: Id) -> Bool { Int(id) < @is_listed.items.size and @is_listed[id] }

// What's been found is true and in order, and nobody in it has a nearer tie.
spec fn Survey.is_sound(self, tree: Tree, person: Id) -> Bool {
  @is_listed.items.size == tree.people.size
    and (every kin in @found { is_kin(tree, person, kin.person, kin.up, kin.down) })
    and is_nearest_first(tree, @found)
    and (every id: Id {
      if @has(id) {
        any kin in @found { kin.person == id }
      }
    })
    and every kin in @found {
      every up: Size, down: Size {
        if is_kin(tree, person, kin.person, up, down) {
          not comes_before(up, down, kin.up, kin.down)
        }
      }
    }
}

spec fn comes_before(up: Int, down: Int, other_up: Int, other_down: Int) -> Bool {
  up < other_up or (up == other_up and down < other_down)
}

// It lists just those who are nearer than this.
spec fn Survey.has_reached(self, tree: Tree, person: Id, up: Int, down: Int) -> Bool {
  @is_sound(tree, person)
    and (every kin in @found { comes_before(kin.up, kin.down, up, down) })
    and every id: Id, its_up: Size, its_down: Size {
      if is_kin(tree, person, id, its_up, its_down) and comes_before(its_up, its_down, up, down) {
        @has(id)
      }
    }
}

// The children of those who are listed are listed too, or else are waiting.
spec fn Survey.lacks_only(self, tree: Tree, waiting: [Id]) -> Bool {
  every parent: Id {
    if Int(parent) < tree.people.size and @has(parent) {
      every child in tree.people[parent].children { @has(child) or waiting.has(child) }
    }
  }
}

// The generation is at this distance, and has everyone there who isn't listed yet.
spec fn Survey.is_next(self, tree: Tree, person: Id, generation: [Id], up: Int, down: Int) -> Bool {
  (every id in generation { is_kin(tree, person, id, up, down) }) and every id: Id {
    if is_kin(tree, person, id, up, down) { @has(id) or generation.has(id) }
  }
}

// Once a generation is empty, all those below it have been listed already.
proof fn no_line_is_left(survey: Survey, tree: Tree, person: Id, up: Int, down: Int) {
  require down >= 0, survey.lacks_only(tree, []), survey.is_next(tree, person, [], up, down)
  claim every id: Id, lower: Size {
    if lower >= down and is_kin(tree, person, id, up, lower) { survey.has(id) }
  } by {
    is_listed_below(survey, tree, person, id, up, down, lower)
  }
}

proof fn is_listed_below(
  survey: Survey,
  tree: Tree,
  person: Id,
  id: Id,
  up: Int,
  down: Int,
  lower: Int,
) {
  require 0 <= down <= lower,
    survey.lacks_only(tree, []),
    survey.is_next(tree, person, [], up, down)
  claim if is_kin(tree, person, id, up, lower) { survey.has(id) }
  decreases lower

  if lower > down and Int(id) < tree.people.size {
    if tree.people[id].father is some(father) {
      is_listed_below(survey, tree, person, father, up, down, lower - 1)
    }

    if tree.people[id].mother is some(mother) {
      is_listed_below(survey, tree, person, mother, up, down, lower - 1)
    }
  }
}

// If nobody is this many generations back, nobody is related by way of anyone further back.
proof fn no_kin_beyond(tree: Tree, person: Id, up: Int) {
  require up >= 0, every id: Id { not is_forebear(tree, person, id, up) }
  claim every id: Id, higher: Size, down: Size {
    if higher >= up { not is_kin(tree, person, id, higher, down) }
  } by {
    is_no_kin(tree, person, id, up, higher, down)
  }
}

proof fn is_no_kin(tree: Tree, person: Id, id: Id, up: Int, higher: Int, down: Int) {
  require 0 <= up <= higher, every other: Id { not is_forebear(tree, person, other, up) }
  claim not is_kin(tree, person, id, higher, down)
  decreases (higher, down)

  if Int(id) < tree.people.size {
    if down > 0 {
      if tree.people[id].father is some(father) {
        is_no_kin(tree, person, father, up, higher, down - 1)
      }

      if tree.people[id].mother is some(mother) {
        is_no_kin(tree, person, mother, up, higher, down - 1)
      }
    } else if higher > up {
      prove every child in tree.people[id].children {
        not is_kin(tree, person, child, higher - 1, 0)
      } by {
        is_no_kin(tree, person, child, up, higher - 1, 0)
      }
    }
  }
}
