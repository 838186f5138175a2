// A slow model of the laws, which is written from their statutes. It tries every path from parent
// to child, and uses neither the lists of children nor any of the code that it checks. It ignores
// ticks, so it has to be given the tree as it stood on the occasion.
import ./family { Id, Tree }
import ./lands { Law }
import ./succession { Occasion }

// Lower keys come first. `path` leads down to the claimant from a forebear, and includes both.
pub data Rank { key: List<Int>, path: List<Id> = [] }

pub fn may_reign(tree: Tree, law: Law, ruler: Id, id: Id) -> Bool {
  id != ruler
    and id.died is none
    and (id.vowed is none or id.came_home is not none)
    and id.house != family.gentry
    and (law != :sword or id.sex == :male)
}

pub fn everyone(tree: Tree) -> List<Id> { List.filled_by(tree.people.size, at => Id(at)) }

// Returns each path that leads down from `top` to `id`, leaving out `top` itself.
pub fn paths(
  tree: Tree,
  top: Id,
  id: Id,
  by_fathers: Bool = true,
  by_mothers: Bool = true,
) -> List<List<Id>> {
  if id == top { return [[]] }

  var found = List<List<Id>>()
  for (parent, counts) in [(id.father, by_fathers), (id.mother, by_mothers)] {
    if counts and parent is some(above) {
      for path in paths(tree, top, above, by_fathers, by_mothers) { found.push(path + [id]) }
    }
  }

  found
}

// The ruler, and the forebears whose descendants have a claim, nearest first.
pub fn forebears(tree: Tree, occasion: Occasion) -> List<Id> {
  (law, ruler) = (occasion.land.law, occasion.ruler)
  if law is not :sword | :distaff { return [ruler] + occasion.descent }

  everyone(tree)
    .filter(top => paths(tree, top, ruler, law == :sword, law == :distaff).size > 0)
    .reversed()
}

// The children who could take a land in Tress, or have a descendant who could.
fn takers(tree: Tree, ruler: Id, id: Id) -> List<Id> {
  everyone(tree).filter(
    child => (child.father == id or child.mother == id)
      and everyone(tree)
        .any(heir => may_reign(tree, :partition, ruler, heir) and paths(tree, child, heir).size > 0)
  )
}

// Where a land in Tress stops: at the nearest person on its own line whose branch has an heir.
pub fn stop(tree: Tree, ruler: Id, descent: [Id]) -> Id? {
  for top in [ruler] + descent {
    if may_reign(tree, :partition, ruler, top) or not takers(tree, ruler, top).is_empty() {
      return top
    }
  }

  none
}

// The path by which a land in Tress would be dealt to its heir.
fn dealt_path(tree: Tree, occasion: Occasion) -> List<Id>? {
  for top in forebears(tree, occasion) {
    var path: List<Id> = [top]
    var share: Int = occasion.fixed_share
      + occasion.earlier_descents.count(descent => stop(tree, occasion.ruler, descent) == top)
    loop {
      last = path[path.size - 1]
      if may_reign(tree, :partition, occasion.ruler, last) { return path }

      ring = takers(tree, occasion.ruler, last)
      if ring.is_empty() { break }
      path.push(ring[share % ring.size])
      share /= ring.size
    }
  }

  none
}

// Buries one heir after another until the land would be dealt to this person. The key is how many
// that took.
fn rank_in_tress(tree: Tree, occasion: Occasion, id: Id) -> Rank? {
  var left = copy tree, buried = 0
  loop {
    path = try dealt_path(left, occasion)
    heir = path[path.size - 1]
    if heir == id { return Rank { key: [buried], path } }
    left.depart(heir, :death, 0)
    buried += 1
  }
}

// Says how a child ranks among their brothers and sisters.
fn precedence(tree: Tree, law: Law, child: Id) -> Int {
  match law {
    :youngest_child => -Int(child)
    :sons_first if child.sex == :female => Int(child) + tree.people.size
    else => Int(child)
  }
}

// Returns how the law ranks someone who may reign, or none if it gives them no place.
pub fn rank(tree: Tree, occasion: Occasion, id: Id) -> Rank? {
  law = occasion.land.law
  if law == :seniority {
    return if id.house == occasion.ruler.house { Rank { key: [id.born, Int(id)] } } else { none }
  }

  if law == :partition { return rank_in_tress(tree, occasion, id) }

  var ranks = List<Rank>()
  for up, top in forebears(tree, occasion) {
    for below in paths(tree, top, id, law != :distaff, law != :sword) {
      key = [up] + below.map(child => precedence(tree, law, child))
      ranks.push(Rank { key, path: [top] + below })
    }
  }

  ranks.sorted_by(each => copy each.key).first()
}

// The key begins with the generations up and down, and is none if they're no kin.
pub fn blood_rank(tree: Tree, ruler: Id, id: Id) -> List<Int>? {
  var keys = List<List<Int>>()
  for top in everyone(tree) {
    for up in paths(tree, top, ruler) {
      for down in paths(tree, top, id) { keys.push([up.size, down.size, id.born, Int(id)]) }
    }
  }

  keys.sorted().first()
}

pub fn line(tree: Tree, occasion: Occasion) -> List<Id> {
  var ranked = List<(Int, List<Int>, Id)>()
  for id in everyone(tree).filter(id => may_reign(tree, occasion.land.law, occasion.ruler, id)) {
    if rank(tree, occasion, id) is some(lawful) {
      ranked.push((0, lawful.key, id))
    } else if blood_rank(tree, occasion.ruler, id) is some(key) {
      ranked.push((1, key, id))
    }
  }

  ranked.sorted().map(entry => entry.2)
}

// Hands a pile of lands to this person, or else deals it among their children like cards.
pub fn deal(tree: Tree, ruler: Id, id: Id, pile: [Int], edit heirs: Map<Int, Id>) {
  if may_reign(tree, :partition, ruler, id) {
    for land in pile { heirs[land] = id }
    return
  }

  ring = takers(tree, ruler, id)
  for turn, child in ring {
    var hand = List<Int>()
    for at, land in pile {
      if at % ring.size == turn { hand.push(land) }
    }

    deal(tree, ruler, child, hand, edit heirs)
  }
}

// Carries each of a ruler's lands in Tress back to where it stops, and deals each pile that this
// makes. The lands are numbered as their descents are, and one that stops nowhere is left out.
pub fn deal_tress(tree: Tree, ruler: Id, descents: [List<Id>]) -> Map<Int, Id> {
  var piles = Map<Id, List<Int>>(), heirs = Map<Int, Id>()
  for land, descent in descents {
    if stop(tree, ruler, descent) is some(top) { piles.get_or_insert(top, []).push(land) }
  }

  for top, pile in piles { deal(tree, ruler, top, pile, edit heirs) }
  heirs
}
