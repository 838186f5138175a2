// Which events matter to the player.
import ./family { Id }
import ./outlook { Outlook }
import ./rivals
import ./world { Entry, Event, World }

// The weightiest come first.
pub type Weight = great | family | common

// Whom an event is about.
pub fn subject(event: Event) -> Id? {
  match event {
    :birth(id)
      | :death(id, _)
      | :vows(id)
      | :homecoming(id)
      | :wedding(id, _, _)
      | :succession(_, id)
      | :house_raised(id)
      | :house_ended(id) => id
    :betrothal(betrothal) | :betrothal_ended(betrothal, _) => betrothal.suitor
    :plague => none
  }
}

pub fn weight(world: World, event: Event) -> Weight {
  match event {
    :succession(_, _) | :house_raised(_) | :house_ended(_) | :plague => :great
    :birth(id) | :death(id, _) | :vows(id) | :homecoming(id) => if world.is_ours(id) {
      :family
    } else {
      :common
    }
    :wedding(a, b, _) => if world.is_ours(a) or world.is_ours(b) { :family } else { :common }
    :betrothal(betrothal) | :betrothal_ended(betrothal, _) => if betrothal.is_ours(world.tree) {
      :family
    } else {
      :common
    }
  }
}

pub fn is_our_betrothal(world: World, event: Event) -> Bool {
  event is :betrothal(betrothal) | :betrothal_ended(betrothal, _) and betrothal.is_ours(world.tree)
}

// Those who came of age this year, if they're of the player's house or are unwed rulers or heirs of
// a crown. The player's count even if a betrothal wed them as the year began.
pub fn debutants(world: World, outlook: Outlook) -> List<Id> {
  world.tree.living().filter(
    id => world.age(id) == family.age_of_consent
      and (world.is_ours(id)
        or (world.person(id).is_single_adult(world.year) and outlook.is_crowned_or_heir(id)))
  )
}

// The rival rulers and heirs whose houses will first seek a betrothal for them as this year ends.
pub fn young_heirs(world: World, outlook: Outlook) -> List<Id> {
  world.tree.living().filter(
    id => world.age(id) == rivals.age_of_betrothal
      and not world.is_ours(id)
      and not world.is_betrothed(id)
      and outlook.is_crowned_or_heir(id)
  )
}

// Whether these events, or someone's reaching 12 or 16, are reason to stop skipping years. Nothing
// is left to arrange for someone who is promised.
pub fn calls_for_attention(world: World, outlook: Outlook, entries: [Entry]) -> Bool {
  if debutants(world, outlook).any(id => world.is_free_to_marry(id))
      or not young_heirs(world, outlook).is_empty() {
    return true
  }

  entries.any(entry => match entry.event {
    :succession(occasion, _) => occasion.land.is_crown or world.is_ours(occasion.ruler)
    :death(id, _) => world.person(id).former_spouse is some(spouse)
      and world.is_ours(spouse)
      and world.person(spouse).is_single_adult(world.year)
      and (world.person(spouse).sex is :male or world.age(spouse) < 45)
      and not were_parted_by_vows(world, id, spouse)
    :betrothal_ended(betrothal, _) => betrothal.is_ours(world.tree)
    else => false
  })
}

// Whether one of these two has taken vows since the dead one's last wedding. That ended the
// marriage, so then the death has widowed nobody.
fn were_parted_by_vows(world: World, dead: Id, spouse: Id) -> Bool {
  for entry in reverse world.chronicle {
    match entry.event {
      :vows(id) if id == dead or id == spouse => return true
      :wedding(a, b, _) if a == dead or b == dead => return false
      :betrothal_ended(betrothal, :wedding) if betrothal.binds(dead) => return false
      else => {}
    }
  }

  false
}
