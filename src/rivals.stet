// The matches that houses arrange among themselves. No dice are thrown here.
import ./betrothals { Betrothal }
import ./diplomacy { Match }
import ./family { HouseId, Id }
import ./outlook { Outlook }
import ./world { World, has_same_reigns }

// This is later than the age of consent, so that the player has a few years to get in first.
pub const age_of_matchmaking = 20
const age_of_settling = 24
pub const age_of_betrothal = 12

// A house that has this many children and young couples stops marrying off its lesser members.
const full_nursery = 5

// Holds this year's weddings in these houses.
pub fn hold_weddings(edit world: World, outlook: Outlook, is_included: fn(HouseId) -> Bool) {
  claim has_same_reigns(old world, world)

  singles = world.tree.living()
    .filter(id => is_included(world.person(id).house) and is_on_the_market(world, id))
  for seeker in singles.sorted_by(id => -outlook.birthright(world, id)) {
    if not is_on_the_market(world, seeker) or not needs_a_spouse(world, outlook, seeker) {
      continue
    }

    candidates = singles.filter(id => world.impediment(seeker, id) is none)
    if best_match(world, outlook, seeker, candidates) is some(found) {
      world.wed(found.suitor, found.sought, found.children)
    } else if world.age(seeker) >= age_of_settling {
      world.wed_gentry(seeker)
    }
  }
}

// Seeks a betrothal for each rival child who holds a crown or is heir to one.
pub fn arrange_betrothals(edit world: World, outlook: Outlook) {
  claim has_same_reigns(old world, world)
    and world.tree == old world.tree
    and world.year == old world.year

  // Those that stand are left alone, and no new one involves the player's house.
  claim (old world).betrothals.is_prefix_of(world.betrothals)
  claim every made in world.betrothals[(old world).betrothals.size..] {
    is_among_rivals(old world, made)
  }

  unwed = world.tree.living().filter(id => may_be_betrothed(world, id))
  seekers =
    unwed.filter(id => world.age(id) < family.age_of_consent and outlook.is_crowned_or_heir(id))
  for seeker in seekers.sorted_by(id => -outlook.birthright(world, id)) {
    candidates = unwed.filter(id => world.impediment_to_betrothal(seeker, id) is none)
    if best_match(world, outlook, seeker, candidates) is some(Match { suitor, sought, children }) {
      world.betroth(Betrothal { suitor, sought, children })
    }
  }
}

spec fn is_among_rivals(world: World, made: Betrothal) -> Bool {
  suitor = world.tree.people.get(Int(made.suitor)) else return false
  sought = world.tree.people.get(Int(made.sought)) else return false
  suitor.house != family.player
    and sought.house != family.player
    and 12 <= world.year - max(suitor.born, sought.born) <= 15
}

fn may_be_betrothed(world: World, id: Id) -> Bool {
  person = world.person(id)
  not person.is_ours() and person.marriage is none and world.age(id) >= age_of_betrothal
}

fn is_on_the_market(world: World, id: Id) -> Bool {
  person = world.person(id)
  last_age = if person.sex is :female { 40 } else { 58 }
  person.house != family.gentry
    and world.is_free_to_marry(id)
    and age_of_matchmaking <= world.age(id) <= last_age
}

fn needs_a_spouse(world: World, outlook: Outlook, id: Id) -> Bool {
  person = world.person(id)
  if person.children.count(child => world.person(child).is_free()) >= 2 { return false }
  if outlook.birthright(world, id) >= 15 { return true }

  nursery = outlook.members_of(person.house).count(
    member => world.age(member) < age_of_matchmaking
      or (world.age(member) < 35 and world.person(member).marriage?.house == person.house)
  )
  nursery < full_nursery
}

// Returns the match that the seeker's house likes best, of those that both houses accept with no
// gold.
fn best_match(world: World, outlook: Outlook, seeker: Id, candidates: [Id]) -> Match? {
  claim if result is some(found) {
    found.suitor == seeker
      and candidates.has(found.sought)
      and (found.children == world.person(seeker).house
        or found.children == world.person(found.sought).house)
      and diplomacy.appraise(world, outlook, seeker, found.sought, found.children).reply()
        is :gives_dowry(_)
      and diplomacy.appraise(world, outlook, found.sought, seeker, found.children).reply()
        is :gives_dowry(_)
  }

  var best: Match? = none, best_score = -1
  for sought in candidates {
    for children in [world.person(seeker).house, world.person(sought).house] {
      ours = diplomacy.appraise(world, outlook, seeker, sought, children)
      if ours.reply() is :gives_dowry(_)
          and ours.score() > best_score
          and diplomacy.appraise(world, outlook, sought, seeker, children).reply()
            is :gives_dowry(_) {
        best = Match { suitor: seeker, sought, children }
        best_score = ours.score()
      }
    }
  }

  best
}
