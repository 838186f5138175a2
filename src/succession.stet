// Who inherits a land, and in what order. Real successions, previews and explanations all come from
// `line`.
import ./family { Id, Sex, Tick, Tree }
import ./kinship { Kin }
import ./lands { Land, Law }
import ./statutes {
  has_heir, heir_by_descent, heir_in_branch, is_eligible, is_led_by_oldest, path_in_branch,
  searched,
}

// All that a succession depends on besides the tree. It's kept in the chronicle, so that a past
// succession can be worked out again.
pub data Occasion {
  land: Land,
  ruler: Id,
  // The ruler's forebears through whom the land came down, nearest first.
  descent: List<Id> = [],
  // Under partition, how many of the ruler's lands are dealt out before this one.
  share: Size = 0,
  tick: Tick,
}

// What keeps a person from inheriting, however near they stand.
pub type Bar = ruler | unborn | dead | vowed | lowborn | woman

// `path` leads down to the claimant from the ruler's forebear who is `up` generations back.
pub data Route { up: Size, path: List<Id> }

// `blood` is the last resort, which only counts if the law itself finds nobody.
pub type Ground = descent(Route) | age | blood(Kin)

pub data Claimant { person: Id, ground: Ground }

pub spec fn is_true_bar(tree: Tree, occasion: Occasion, id: Id, reason: Bar) -> Bool {
  person = tree.people.get(Int(id)) else return false
  match reason {
    :ruler => id == occasion.ruler
    :unborn => person.added > occasion.tick
    :dead => person.died is some(death) and death.tick <= occasion.tick
    :vowed => person.vowed is some(vows) and vows.tick <= occasion.tick
    :lowborn => person.house == family.gentry
    :woman => person.sex is :female and occasion.land.law is :sword
  }
}

pub fn bar(tree: Tree, occasion: Occasion, id: Id) -> Bar? {
  claim (result is none) == is_eligible(tree, occasion, id)
  claim if result is some(reason) { is_true_bar(tree, occasion, id, reason) }

  person = tree.people[id]
  if id == occasion.ruler { return :ruler }
  if person.added > occasion.tick { return :unborn }
  if person.died is some(death) and death.tick <= occasion.tick { return :dead }
  if person.vowed is some(vows) and vows.tick <= occasion.tick { return :vowed }
  if person.house == family.gentry { return :lowborn }
  if occasion.land.law is :sword and person.sex is :female { return :woman }
  none
}

// Whether a claim can pass from a parent of this sex to their children.
pub table passes_claim(law: Law, parent: Sex) -> Bool {
  :sword   | :female => false
  :distaff | :male   => false
  _        | _       => true
}

// Returns everyone who could inherit, the heir first.
pub fn line(tree: Tree, occasion: Occasion) -> List<Claimant> {
  claim every claimant in result { is_eligible(tree, occasion, claimant.person) }
  claim statutes.is_heir(tree, occasion, result.first()?.person)
  claim if result.first() is some(heir) { records_descent(tree, occasion, heir.ground) }

  lawful = if occasion.land.law is :seniority {
    by_age(tree, occasion)
  } else {
    by_descent(tree, occasion)
  }

  listed = Set.of(lawful.map(claimant => claimant.person))
  lawful + by_blood(tree, occasion).filter(claimant => not listed.has(claimant.person))
}

// Whether the heir's ground leads to the descent that the statutes give them.
pub spec fn records_descent(tree: Tree, occasion: Occasion, ground: Ground) -> Bool {
  forebears = searched(tree, occasion)
  statutes.descent_of_heir(tree, occasion) == match ground {
    :descent(Route { up, path }) if up < forebears.size and path.size > 0 =>
      path.reversed()[1..] + forebears[up + 1..]
    :descent(_) => return false
    :age | :blood(_) => []
  }
}

// Returns the ruler, and then the forebears whose lines are searched in turn.
pub fn lineage(tree: Tree, occasion: Occasion) -> List<Id> {
  claim result == searched(tree, occasion)

  law = occasion.land.law
  if law is not :sword | :distaff { return [occasion.ruler] + occasion.descent }

  var found: List<Id> = [occasion.ruler], last = occasion.ruler
  loop {
    invariant found.size > 0 and found[found.size - 1] == last
    invariant searched(tree, occasion)
      == found[..found.size - 1]
        + statutes.line_of_parents(tree, last, if law is :sword { :male } else { :female })

    last = (if law is :sword { last.father } else { last.mother }) else return found
    found.push(last)
  }
}

// Returns the forebears through whom the land comes to this claimant, nearest first.
pub fn descent_of(tree: Tree, occasion: Occasion, claimant: Claimant) -> List<Id> {
  claim if records_descent(tree, occasion, claimant.ground) {
    result == statutes.descent_of_heir(tree, occasion)
  }

  :descent(Route { up, path }) = claimant.ground else return []
  path.reversed()[1..] + lineage(tree, occasion)[up + 1..]
}

fn by_age(tree: Tree, occasion: Occasion) -> List<Claimant> {
  claim every claimant in result { is_eligible(tree, occasion, claimant.person) }
  claim is_led_by_oldest(tree, occasion, result)
  claim every claimant in result {
    statutes.is_royal(tree, occasion, claimant.person) and claimant.ground is :age
  }

  var members = List<Id>()
  for id: Id, person in tree.people {
    invariant every member in members { statutes.is_royal(tree, occasion, member) }
    invariant every other: Id {
      if Int(other) < Int(id) and statutes.is_royal(tree, occasion, other) { members.has(other) }
    }

    if person.house == occasion.ruler.house and bar(tree, occasion, id) is none { members.push(id) }
  }

  members.sort_by(id => (id.born, id))
  members.map(person => Claimant { person, ground: :age })
}

fn by_blood(tree: Tree, occasion: Occasion) -> List<Claimant> {
  claim every claimant in result { is_eligible(tree, occasion, claimant.person) }
  claim match result.first() {
    some(heir) => heir.ground is :blood(kin)
      and kin.person == heir.person
      and statutes.is_nearest_blood(tree, occasion, kin)
    none => every kin: Kin { not statutes.is_eligible_kin(tree, occasion, kin) }
  }

  kinship.relatives(tree, occasion.ruler)
    .filter(kin => bar(tree, occasion, kin.person) is none)
    .map(kin => Claimant { person: kin.person, ground: :blood(kin) })
}

type Search {
  has_heirs: SideTable<Id, Bool>,
  // A child of cousins is reached twice, and only the first time counts.
  is_done: SideTable<Id, Bool>,
  found: List<Claimant> = [],
}

spec fn Search.is_sound(self, tree: Tree, occasion: Occasion) -> Bool {
  @has_heirs.items.size == tree.people.size
    and (every id: Id {
      if Int(id) < tree.people.size { @has_heirs[id] == has_heir(tree, occasion, id) }
    })
    and (every claimant in @found { is_eligible(tree, occasion, claimant.person) })
    and (not @found.is_empty() or every is_done in @is_done.items { not is_done })
}

// The first claimant is reached from the first of these forebears who has an heir.
spec fn is_first_route(tree: Tree, occasion: Occasion, forebears: [Id], found: [Claimant]) -> Bool {
  first = found.first() else return every id in forebears { not has_heir(tree, occasion, id) }
  first.ground is :descent(Route { up, path })
    and up < forebears.size
    and has_heir(tree, occasion, forebears[up])
    and (every at in 0..up { not has_heir(tree, occasion, forebears[at]) })
    and path.size > 0
    and path == path_in_branch(tree, occasion, forebears[up], occasion.share)
}

// Whether the first claimant is reached by this route.
spec fn starts_by(found: [Claimant], up: Int, path: [Id]) -> Bool {
  found.size > 0 and found[0].ground is :descent(route) and route.up == up and route.path == path
}

fn by_descent(tree: Tree, occasion: Occasion) -> List<Claimant> {
  claim every claimant in result { is_eligible(tree, occasion, claimant.person) }
  claim result.first()?.person == heir_by_descent(tree, occasion, searched(tree, occasion))
  claim is_first_route(tree, occasion, searched(tree, occasion), result)

  var search = Search {
    has_heirs: branches_with_heirs(tree, occasion),
    is_done: SideTable<Id, Bool>.filled(tree.people, false),
  }

  forebears = lineage(tree, occasion)
  for up, forebear in forebears {
    // The first one found is the statutes' heir in the branches that have been searched so far.
    invariant search.found.first()?.person == heir_by_descent(tree, occasion, forebears[..up])

    // That one was reached by the statutes' route, too.
    invariant is_first_route(tree, occasion, forebears[..up], search.found)

    search.visit(tree, occasion, forebear, Route { up, path: [] }, occasion.share)
  }

  search.found
}

// Says of each person whether they could inherit, or pass a claim to a descendant who could.
fn branches_with_heirs(tree: Tree, occasion: Occasion) -> SideTable<Id, Bool> {
  claim result.items.size == tree.people.size
  claim every id: Id {
    if Int(id) < tree.people.size { result[id] == has_heir(tree, occasion, id) }
  }

  var has_heirs = SideTable<Id, Bool>.filled(tree.people, false)
  for id: Id, person in reverse tree.people {
    invariant every later: Id {
      if Int(id) <= Int(later) < tree.people.size {
        has_heirs[later] == has_heir(tree, occasion, later)
      }
    }

    has_heirs[id] = bar(tree, occasion, id) is none
      or (passes_claim(occasion.land.law, person.sex)
        and person.children.any(child => has_heirs[child]))
  }

  has_heirs
}

// Lists this person and then their descendants, a whole branch at a time.
fn Search.visit(edit self, tree: Tree, occasion: Occasion, id: Id, above: Route, share: Size) {
  proved require @is_sound(tree, occasion)
  claim @is_sound(tree, occasion)
  claim @found.first()?.person
    == ((old @found).first()?.person else heir_in_branch(tree, occasion, id, share))
  claim if has_heir(tree, occasion, id) { not @found.is_empty() }
  claim if not (old @found).is_empty() {
    @found.first() == (old @found).first()
  } else if has_heir(tree, occasion, id) {
    path_in_branch(tree, occasion, id, share).size > 0
      and starts_by(@found, above.up, above.path + path_in_branch(tree, occasion, id, share))
  }

  if @is_done[id] or not @has_heirs[id] { return }

  route = Route { up: above.up, path: above.path + [id] }
  if bar(tree, occasion, id) is none {
    @found.push(Claimant { person: id, ground: :descent(route) })
  }

  if passes_claim(occasion.land.law, id.sex) {
    branches = id.children.filter(child => @has_heirs[child])
    spec before = @found
    ordered = in_order(tree, occasion.land.law, branches, share)
    for at, child in ordered {
      invariant if at == 0 {
        @found == before
      } else {
        not @found.is_empty()
          and @found.first()?.person
            == (before.first()?.person
              else heir_in_branch(tree, occasion, ordered[0], share / branches.size))
      }

      invariant if not before.is_empty() {
        @found.first() == before.first()
      } else if at > 0 {
        starts_by(
          @found,
          route.up,
          route.path + path_in_branch(tree, occasion, ordered[0], share / branches.size),
        )
      }

      @visit(tree, occasion, child, route, share / branches.size)
    }
  }

  @is_done[id] = true
}

// Takes children who are listed eldest first, and puts them in the law's order.
fn in_order(tree: Tree, law: Law, children: [Id], share: Size) -> List<Id> {
  claim result.first() == statutes.preferred(tree, law, children, share)

  match law {
    :sword | :distaff | :eldest_child | :seniority => copy children
    :youngest_child => children.reversed()
    :sons_first => children.filter(id => id.sex is :male) + children.filter(id => id.sex is :female)
    :partition => {
      if children.is_empty() { return [] }
      turn = share % children.size
      children[turn..] + children[..turn]
    }
  }
}
