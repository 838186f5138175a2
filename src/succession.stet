// Who inherits a land, and in what order. Real successions, previews and explanations all come from
// `line`.
import bytes { Bytes }
import ./family { Id, Sex, Tick, Tree }
import ./kinship { Kin }
import ./lands { Land, Law }
import ./statutes {
  has_heir, heir_by_descent, heir_in_branch, is_eligible, is_led_by_oldest, path_in_branch,
  searched, share_at,
}

// All that a succession depends on besides the tree. It's kept in the chronicle, so that a past
// succession can be worked out again.
pub data Occasion {
  land: Land,
  ruler: Id,
  // The ruler's forebears through whom the land came down, nearest first.
  descent: List<Id> = [],
  // Under partition, the descent of each of the ruler's lands that is dealt before this one.
  earlier_descents: List<List<Id>> = [],
  // An older save's successions have just the number of those lands instead. Each of them took a
  // turn before this one, wherever it stopped.
  fixed_share: Size = 0,
  tick: Tick,
}

pub Occasion is Bytes { fixed_share as "share" }

// What keeps a person from inheriting, however near they stand.
pub type Bar = ruler | unborn | dead | vowed | lowborn | woman

// `path` leads down to the claimant from the ruler's forebear who is `up` generations back.
pub data Route { up: Size, path: List<Id> }

// `blood` is the last resort, which only counts if the law itself finds nobody.
pub type Ground = descent(Route) | age | blood(Kin)

pub data Claimant { person: Id, ground: Ground }

pub spec fn is_true_bar(tree: Tree, occasion: Occasion, id: Id, reason: Bar) -> Bool {
  person = tree.people.get(Int(id)) else return false
  match reason {
    :ruler => id == occasion.ruler
    :unborn => person.added > occasion.tick
    :dead => person.died is some(death) and death.tick <= occasion.tick
    :vowed => person.vowed is some(vows)
      and vows.tick <= occasion.tick
      and (person.came_home is not some(home) or occasion.tick < home.tick)
    :lowborn => person.house == family.gentry
    :woman => person.sex is :female and occasion.land.law is :sword
  }
}

pub fn bar(tree: Tree, occasion: Occasion, id: Id) -> Bar? {
  claim (result is none) == is_eligible(tree, occasion, id)
  claim if result is some(reason) { is_true_bar(tree, occasion, id, reason) }

  person = tree.people[id]
  if id == occasion.ruler { return :ruler }
  if person.added > occasion.tick { return :unborn }
  if person.died is some(death) and death.tick <= occasion.tick { return :dead }
  if person.vowed is some(vows) and vows.tick <= occasion.tick {
    is_home = person.came_home is some(home) and home.tick <= occasion.tick
    if not is_home { return :vowed }
  }

  if person.house == family.gentry { return :lowborn }
  if occasion.land.law is :sword and person.sex is :female { return :woman }
  none
}

// Whether a claim can pass from a parent of this sex to their children.
pub table passes_claim(law: Law, parent: Sex) -> Bool {
  :sword   | :female => false
  :distaff | :male   => false
  _        | _       => true
}

// Returns everyone who could inherit, the heir first.
pub fn line(tree: Tree, occasion: Occasion) -> List<Claimant> {
  claim every claimant in result { is_eligible(tree, occasion, claimant.person) }
  claim statutes.is_heir(tree, occasion, result.first()?.person)
  claim if result.first() is some(heir) { records_descent(tree, occasion, heir.ground) }

  lawful = if occasion.land.law is :seniority {
    by_age(tree, occasion)
  } else {
    by_descent(tree, occasion)
  }

  listed = Set.of(lawful.map(claimant => claimant.person))
  lawful + by_blood(tree, occasion).filter(claimant => not listed.has(claimant.person))
}

// Whether the heir's ground leads to the descent that the statutes give them.
pub spec fn records_descent(tree: Tree, occasion: Occasion, ground: Ground) -> Bool {
  forebears = searched(tree, occasion)
  statutes.descent_of_heir(tree, occasion) == match ground {
    :descent(Route { up, path }) if up < forebears.size and path.size > 0 =>
      path.reversed()[1..] + forebears[up + 1..]
    :descent(_) => return false
    :age | :blood(_) => []
  }
}

// Returns the ruler, and then the forebears whose lines are searched in turn.
pub fn lineage(tree: Tree, occasion: Occasion) -> List<Id> {
  claim result == searched(tree, occasion)

  law = occasion.land.law
  if law is not :sword | :distaff { return [occasion.ruler] + occasion.descent }

  var found: List<Id> = [occasion.ruler], last = occasion.ruler
  loop {
    invariant found.size > 0 and found[found.size - 1] == last
    invariant searched(tree, occasion)
      == found[..found.size - 1]
        + statutes.line_of_parents(tree, last, if law is :sword { :male } else { :female })

    last = (if law is :sword { last.father } else { last.mother }) else return found
    found.push(last)
  }
}

// Returns the forebears through whom the land comes to this claimant, nearest first.
pub fn descent_of(tree: Tree, occasion: Occasion, claimant: Claimant) -> List<Id> {
  claim if records_descent(tree, occasion, claimant.ground) {
    result == statutes.descent_of_heir(tree, occasion)
  }

  :descent(Route { up, path }) = claimant.ground else return []
  path.reversed()[1..] + lineage(tree, occasion)[up + 1..]
}

fn by_age(tree: Tree, occasion: Occasion) -> List<Claimant> {
  claim every claimant in result { is_eligible(tree, occasion, claimant.person) }
  claim is_led_by_oldest(tree, occasion, result)
  claim every claimant in result {
    statutes.is_royal(tree, occasion, claimant.person) and claimant.ground is :age
  }

  var members = List<Id>()
  for id: Id, person in tree.people {
    invariant every member in members { statutes.is_royal(tree, occasion, member) }
    invariant every other: Id {
      if Int(other) < Int(id) and statutes.is_royal(tree, occasion, other) { members.has(other) }
    }

    if person.house == occasion.ruler.house and bar(tree, occasion, id) is none { members.push(id) }
  }

  members.sort_by(id => (id.born, id))
  members.map(person => Claimant { person, ground: :age })
}

fn by_blood(tree: Tree, occasion: Occasion) -> List<Claimant> {
  claim every claimant in result { is_eligible(tree, occasion, claimant.person) }
  claim match result.first() {
    some(heir) => heir.ground is :blood(kin)
      and kin.person == heir.person
      and statutes.is_nearest_blood(tree, occasion, kin)
    none => every kin: Kin { not statutes.is_eligible_kin(tree, occasion, kin) }
  }

  kinship.relatives(tree, occasion.ruler)
    .filter(kin => bar(tree, occasion, kin.person) is none)
    .map(kin => Claimant { person: kin.person, ground: :blood(kin) })
}

// Who has still to be given a place in the line, and whose branches hold any such person.
type Search { is_waiting: SideTable<Id, Bool>, has_heirs: SideTable<Id, Bool> }

spec fn Search.is_sound(self, tree: Tree, occasion: Occasion) -> Bool {
  @is_waiting.items.size == tree.people.size
    and @has_heirs.items.size == tree.people.size
    and every id: Id {
      if Int(id) < tree.people.size and @is_waiting[id] { is_eligible(tree, occasion, id) }
    }
}

// Whether nobody has been struck out yet.
spec fn Search.is_fresh(self, tree: Tree, occasion: Occasion) -> Bool {
  @is_sound(tree, occasion) and every id: Id {
    if Int(id) < tree.people.size {
      @is_waiting[id] == is_eligible(tree, occasion, id)
        and @has_heirs[id] == has_heir(tree, occasion, id)
    }
  }
}

// The first claimant is reached from the first of these forebears who has an heir.
spec fn is_first_route(tree: Tree, occasion: Occasion, forebears: [Id], found: [Claimant]) -> Bool {
  first = found.first() else return every id in forebears { not has_heir(tree, occasion, id) }
  first.ground is :descent(Route { up, path })
    and up < forebears.size
    and has_heir(tree, occasion, forebears[up])
    and (every at in 0..up { not has_heir(tree, occasion, forebears[at]) })
    and path.size > 0
    and path
      == path_in_branch(tree, occasion, forebears[up], share_at(tree, occasion, forebears[up]))
}

// Each place goes to whoever would inherit if all those ahead were dead. So each is found by a new
// search, since under partition the turns shift whenever a branch dies out.
fn by_descent(tree: Tree, occasion: Occasion) -> List<Claimant> {
  claim every claimant in result { is_eligible(tree, occasion, claimant.person) }
  claim result.first()?.person == heir_by_descent(tree, occasion, searched(tree, occasion))
  claim is_first_route(tree, occasion, searched(tree, occasion), result)

  var search = Search.new(tree, occasion), found = List<Claimant>()
  forebears = lineage(tree, occasion)
  for up, forebear in forebears {
    invariant search.is_sound(tree, occasion)
      and (not found.is_empty() or search.is_fresh(tree, occasion))

    // The first one found is the statutes' heir in the branches that have been searched so far.
    invariant found.first()?.person == heir_by_descent(tree, occasion, forebears[..up])

    // That one was reached by the statutes' route, too.
    invariant is_first_route(tree, occasion, forebears[..up], found)

    found.append(search.list_branch(tree, occasion, forebear, up))
  }

  found
}

fn Search.new(tree: Tree, occasion: Occasion) -> Search {
  claim result.is_fresh(tree, occasion)

  var search = Search {
    is_waiting: SideTable<Id, Bool>.filled(tree.people, false),
    has_heirs: SideTable<Id, Bool>.filled(tree.people, false),
  }

  for id: Id, _ in reverse tree.people {
    invariant every later: Id {
      if Int(id) <= Int(later) < tree.people.size {
        search.is_waiting[later] == is_eligible(tree, occasion, later)
          and search.has_heirs[later] == has_heir(tree, occasion, later)
      }
    }

    search.is_waiting[id] = bar(tree, occasion, id) is none
    search.has_heirs[id] = search.leads_to_heir(tree, occasion.land.law, id)
  }

  search
}

// Whether this person is waiting, or passes a claim to a descendant who is.
fn Search.leads_to_heir(self, tree: Tree, law: Law, id: Id) -> Bool {
  @is_waiting[id] or (passes_claim(law, id.sex) and id.children.any(child => @has_heirs[child]))
}

// Lists and strikes out everyone who is waiting in the branch of the forebear `up` generations
// back.
fn Search.list_branch(
  edit self,
  tree: Tree,
  occasion: Occasion,
  forebear: Id,
  up: Size,
) -> List<Claimant> {
  proved require @is_sound(tree, occasion)
  claim @is_sound(tree, occasion)
  claim every claimant in result { is_eligible(tree, occasion, claimant.person) }
  claim if result.is_empty() { identical(self, old self) }
  claim if (old self).is_fresh(tree, occasion) {
    if result.is_empty() {
      not has_heir(tree, occasion, forebear)
    } else {
      is_heir_in_branch(tree, occasion, forebear, up, result[0])
    }
  }

  var found = List<Claimant>()
  while @has_heirs[forebear] {
    path = @path_to_next(tree, occasion, forebear, @share(tree, occasion, forebear))
    person = path[path.size - 1]
    found.push(Claimant { person, ground: :descent(Route { up, path }) })
    @strike_out(tree, occasion, person)
  }

  found
}

// Whether this is the statutes' heir in the forebear's branch, by the statutes' route.
spec fn is_heir_in_branch(
  tree: Tree,
  occasion: Occasion,
  forebear: Id,
  up: Int,
  claimant: Claimant,
) -> Bool {
  has_heir(tree, occasion, forebear)
    and heir_in_branch(tree, occasion, forebear, share_at(tree, occasion, forebear))
      == claimant.person
    and claimant.ground is :descent(route)
    and route.up == up
    and route.path.size > 0
    and route.path == path_in_branch(tree, occasion, forebear, share_at(tree, occasion, forebear))
}

// This land's turn among those that stop at this forebear. It can grow as heirs are struck out,
// since that sends the other lands further back.
fn Search.share(self, tree: Tree, occasion: Occasion, forebear: Id) -> Size {
  claim if @is_fresh(tree, occasion) { result == share_at(tree, occasion, forebear) }

  var share = occasion.fixed_share
  for at, descent in occasion.earlier_descents {
    invariant if @is_fresh(tree, occasion) {
      share
        == occasion.fixed_share + occasion.earlier_descents[..at].count(
          each => statutes.stops_at(tree, occasion, each, forebear)
        )
    }

    if @stops_at(tree, occasion, descent, forebear) { share += 1 }
  }

  share
}

fn Search.stops_at(self, tree: Tree, occasion: Occasion, descent: [Id], forebear: Id) -> Bool {
  claim if @is_fresh(tree, occasion) {
    result == statutes.stops_at(tree, occasion, descent, forebear)
  }

  for id in [occasion.ruler] + descent {
    if @has_heirs[id] { return id == forebear }
  }

  false
}

// Leads from this person down to the first in their branch who is waiting. There has to be one.
fn Search.path_to_next(self, tree: Tree, occasion: Occasion, id: Id, share: Size) -> List<Id> {
  proved require @is_sound(tree, occasion)
  claim result.size > 0 and is_eligible(tree, occasion, result[result.size - 1])
  claim if @is_fresh(tree, occasion) and has_heir(tree, occasion, id) {
    result == path_in_branch(tree, occasion, id, share)
      and heir_in_branch(tree, occasion, id, share) == result[result.size - 1]
  }

  if @is_waiting[id] { return [id] }

  branches = id.children.filter(child => @has_heirs[child])
  next = favorite(tree, occasion.land.law, branches, share)
  [id] + @path_to_next(tree, occasion, next, share / branches.size)
}

// Counts this person as dead from here on, along with each branch that had nobody else.
fn Search.strike_out(edit self, tree: Tree, occasion: Occasion, person: Id) {
  proved require @is_sound(tree, occasion)
  claim @is_sound(tree, occasion)

  @is_waiting[person] = false
  var pending: List<Id> = [person]
  while pending.pop() is some(id) {
    if @has_heirs[id] and not @leads_to_heir(tree, occasion.land.law, id) {
      @has_heirs[id] = false
      pending.append(id.parents())
    }
  }
}

// Which of these children, who are listed eldest first, the law prefers.
fn favorite(tree: Tree, law: Law, children: [Id], share: Size) -> Id {
  require not children.is_empty()
  claim statutes.preferred(tree, law, children, share) == result

  match law {
    :sword | :distaff | :eldest_child | :seniority => children[0]
    :youngest_child => children[children.size - 1]
    :sons_first => children.filter(id => id.sex is :male).first() else children[0]
    :partition => children[share % children.size]
  }
}
