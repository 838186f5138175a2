// Which events matter to the player.
import ./family { Id }
import ./outlook { Outlook }
import ./rivals
import ./world { Entry, Event, World }

// The weightiest come first.
pub type Weight = great | family | common

// What the court has to tell: the chronicle from `first_entry` on, and the comings of age, which it
// doesn't record. Those are the latest first, and include the years that were skipped.
pub data News { first_entry: Size, comings_of_age: List<Id> = [] }

pub type Turn = year | order

// Whom an event is about.
pub fn subject(event: Event) -> Id? {
  match event {
    :birth(id)
      | :death(id, _)
      | :vows(id)
      | :homecoming(id)
      | :wedding(id, _, _)
      | :succession(_, id)
      | :house_raised(id)
      | :house_ended(id) => id
    :betrothal(betrothal) | :betrothal_ended(betrothal, _) => betrothal.suitor
    :plague => none
  }
}

pub fn weight(world: World, event: Event) -> Weight {
  match event {
    :succession(_, _) | :house_raised(_) | :house_ended(_) | :plague => :great
    :birth(id) | :death(id, _) | :vows(id) | :homecoming(id) => if world.is_ours(id) {
      :family
    } else {
      :common
    }
    :wedding(a, b, _) => if world.is_ours(a) or world.is_ours(b) { :family } else { :common }
    :betrothal(betrothal) | :betrothal_ended(betrothal, _) => if betrothal.is_ours(world.tree) {
      :family
    } else {
      :common
    }
  }
}

pub fn is_our_betrothal(world: World, event: Event) -> Bool {
  event is :betrothal(betrothal) | :betrothal_ended(betrothal, _) and betrothal.is_ours(world.tree)
}

// Adds the comings of age that are news once a year has passed, or an order has been carried out.
pub fn News.after(take self, turn: Turn, world: World, outlook: Outlook) -> News {
  latest = world.tree.living().filter(id => is_announced(turn, world, outlook, id))
  News { ..self, comings_of_age: latest + @comings_of_age }
}

// A year tells of all of the player's, even one whom a betrothal wed as it began. After an order,
// the news is only a reminder of who is still single.
fn is_announced(turn: Turn, world: World, outlook: Outlook, id: Id) -> Bool {
  if turn is :year and world.is_ours(id) {
    has_just_come_of_age(world, id)
  } else {
    is_debutant(world, outlook, id)
  }
}

fn has_just_come_of_age(world: World, id: Id) -> Bool { world.age(id) == family.age_of_consent }

// Whether they've just come of age, are single, and are of the player's house or are a crown's
// ruler or heir.
fn is_debutant(world: World, outlook: Outlook, id: Id) -> Bool {
  has_just_come_of_age(world, id)
    and world.person(id).is_single_adult(world.year)
    and (world.is_ours(id) or outlook.is_crowned_or_heir(id))
}

// The rival rulers and heirs whose houses will first seek a betrothal for them as this year ends.
pub fn young_heirs(world: World, outlook: Outlook) -> List<Id> {
  world.tree.living().filter(
    id => world.age(id) == rivals.age_of_betrothal
      and not world.is_ours(id)
      and not world.is_betrothed(id)
      and outlook.is_crowned_or_heir(id)
  )
}

// Whether these events, or someone's reaching 12 or 16, are reason to stop skipping years. Nothing
// is left to arrange for someone who is promised.
pub fn calls_for_attention(world: World, outlook: Outlook, entries: [Entry]) -> Bool {
  if world.tree.living().any(id => is_debutant(world, outlook, id) and not world.is_betrothed(id))
      or not young_heirs(world, outlook).is_empty() {
    return true
  }

  entries.any(entry => match entry.event {
    :succession(occasion, _) => occasion.land.is_crown or world.is_ours(occasion.ruler)
    :death(id, _) => widows_one_to_remarry(world, id)
    :betrothal_ended(betrothal, _) => betrothal.is_ours(world.tree)
    else => false
  })
}

// Whether this death has widowed one of the player's house who could marry again and have children.
fn widows_one_to_remarry(world: World, dead: Id) -> Bool {
  spouse = world.person(dead).former_spouse else return false
  survivor = world.person(spouse)
  survivor.is_ours()
    and survivor.is_single_adult(world.year)
    and not survivor.is_past_childbearing(world.year)
    and not were_parted_by_vows(world, dead, spouse)
}

// Whether one of these two has taken vows since the dead one's last wedding. That ended the
// marriage, so then the death has widowed nobody.
fn were_parted_by_vows(world: World, dead: Id, spouse: Id) -> Bool {
  for entry in reverse world.chronicle {
    match entry.event {
      :vows(id) if id == dead or id == spouse => return true
      :wedding(a, b, _) if a == dead or b == dead => return false
      :betrothal_ended(betrothal, :wedding) if betrothal.binds(dead) => return false
      else => {}
    }
  }

  false
}
