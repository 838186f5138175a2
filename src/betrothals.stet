// A match that's promised years ahead: its terms, how it can end, and the gold that then moves.
import ./family { HouseId, Id, Person, Tree }

// The most years that may lie between the couple's births.
pub const widest_gap = 10

// `price` is what the player has paid, and `dowry` is what the player gets at the wedding.
pub data Betrothal { suitor: Id, sought: Id, children: HouseId, price: Size = 0, dowry: Size = 0 }

// A case names the one of the couple who died, gained a crown or took vows.
pub type End = wedding | death(Id) | crown(Id) | vows(Id) | broken

pub fn Betrothal.binds(self, id: Id) -> Bool { @suitor == id or @sought == id }

pub fn Betrothal.partner_of(self, id: Id) -> Id {
  if id == @suitor { @sought } else { @suitor }
}

// If only one of the couple is of the player's house, that's the suitor.
pub fn Betrothal.is_ours(self, tree: Tree) -> Bool { tree.people[@suitor].is_ours() }

// The rival house that the player would offend by breaking it.
pub fn Betrothal.jilted_house(self, tree: Tree) -> HouseId? {
  sought = tree.people[@sought]
  if sought.is_ours() { none } else { sought.house }
}

pub fn Betrothal.year(self, tree: Tree) -> Int { wedding_year(tree, @suitor, @sought) }

// The year in which the younger comes of age.
pub fn wedding_year(tree: Tree, a: Id, b: Id) -> Int {
  claim min(result - tree.people[a].born, result - tree.people[b].born) == 16

  max(a.born, b.born) + family.age_of_consent
}

// What the player gets when it ends in this way.
pub fn Betrothal.gold_at(self, end: End) -> Size {
  claim if end is :wedding { result == @dowry } else { result <= @price }
  claim if end is :death(_) { 0 <= @price - 2 * result <= 1 }
  claim if end is :crown(_) { result == @price }
  claim if end is :vows(_) | :broken { result == 0 }

  match end {
    :wedding => @dowry
    :death(_) => @price / 2
    :crown(_) => @price
    :vows(_) | :broken => 0
  }
}

// Whether it joins a man and a woman who are noble, free and unwed, on terms that could be agreed.
pub spec fn is_sound(tree: Tree, betrothal: Betrothal) -> Bool {
  suitor = tree.people.get(Int(betrothal.suitor)) else return false
  sought = tree.people.get(Int(betrothal.sought)) else return false
  is_unwed_noble(suitor)
    and is_unwed_noble(sought)
    and suitor.sex != sought.sex
    and -10 <= suitor.born - sought.born <= 10
    and (betrothal.children == suitor.house or betrothal.children == sought.house)
    and (suitor.house == family.player
      or (sought.house != family.player and betrothal.price == 0 and betrothal.dowry == 0))
}

pub spec fn is_unwed_noble(person: Person) -> Bool {
  person.is_free() and person.marriage is none and person.house != family.gentry
}

// Whether nobody is in two of these.
pub spec fn are_apart(standing: [Betrothal]) -> Bool {
  every later, betrothal in standing {
    every at in 0..later {
      not standing[at].binds(betrothal.suitor) and not standing[at].binds(betrothal.sought)
    }
  }
}
