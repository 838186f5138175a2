// One game: the world, the dice that only fate sees, and what the player may do.
import bytes { Bytes }
import random { Rng }
import ./betrothals { Betrothal }
import ./diplomacy { Match, Reply }
import ./family { Id, Impediment, Marriage }
import ./lands { Land }
import ./outlook { Outlook }
import ./world { World, has_come_home, has_departed, has_only_ended, has_same_reigns }
import ./years

const starting_gold = 150
const income_from_estates = 6
const income_per_land = 3
pub const cost_of_gentry = 10
const least_endowment = 30
pub const cost_of_homecoming = 80

pub type Campaign { pub readonly world: World, pub readonly gold: Size, dice: Rng }
  // A betrothed couple wed as their year begins, unless the campaign is over.
  claim is_over(@world)
    or every betrothal in @world.betrothals { @world.is_too_soon_for(betrothal) }

pub Campaign is Bytes { is_saved = true }

pub type Outcome = won(sovereign: Id) | beaten(sovereign: Id) | extinct

// Why an order wasn't carried out. An order that fails changes nothing.
pub type Objection =
  | game_over
  | not_yours
  | forbidden(Impediment)
  | wrong_house  // The children have to take the name of one of their parents.
  | refused(diplomacy.Refusal)
  | too_poor(price: Size)
  | last_of_the_house
  | not_betrothed
  | not_in_vows
  | vowed_before

pub fn Campaign.new(seed: u64) -> Campaign {
  var dice = random.new(seed)
  world = years.opening_world(edit dice)
  Campaign { world, gold: starting_gold, dice }
}

// Starts a campaign in a world that was set up by hand.
pub fn Campaign.in_world(take world: World, seed: u64) -> Campaign {
  require world.betrothals.all(betrothal => world.is_too_soon_for(betrothal))

  Campaign { world, gold: starting_gold, dice: random.new(seed) }
}

spec fn is_over(world: World) -> Bool {
  world.sovereign() is not none
    or every person in world.tree.people { person.house != family.player or not person.is_free() }
}

pub fn outcome(world: World) -> Outcome? {
  claim (result is not none) == is_over(world)
  claim (result is some(:won(_)))
    == (world.person(world.ruler(:varn)).house == family.player and every land: Land {
      if land.is_crown { world.ruler(land) == world.ruler(:varn) }
    })

  // It's lost just when a rival holds every crown, or else none of the player's house is left.
  claim (result is some(:won(_) | :beaten(_))) == every land: Land {
    if land.is_crown { world.ruler(land) == world.ruler(:varn) }
  }

  claim if result is none | some(:extinct) {
    (result is none) == any id: Id {
      Int(id) < world.tree.people.size
        and world.person(id).house == family.player
        and world.person(id).is_free()
    }
  }

  if world.sovereign() is some(sovereign) {
    return if world.is_ours(sovereign) { :won(sovereign) } else { :beaten(sovereign) }
  }

  if world.members(family.player).is_empty() { :extinct } else { none }
}

pub fn income(world: World) -> Size {
  income_from_estates + income_per_land * world.lands_of_house(family.player).size
}

pub fn Campaign.advance(edit self) {
  claim if succeeds { @world.year == old @world.year + 1 }
  claim if fails {
    identical(self, old self)
  } else {
    @gold == old @gold + income(@world) + @world.gold_since(old @world.chronicle.size)
  }

  @check_not_over()

  first = @world.chronicle.size
  years.pass_year(edit @world, edit @dice, :campaign)
  if outcome(@world) is none { @world.keep_betrothals() }
  @gold += income(@world) + @world.gold_since(first)
}

// What the house of the one who is sought would answer. The player's own house needs no persuading.
pub fn reply_to(world: World, outlook: Outlook, offer: Match) -> Reply {
  if world.is_ours(offer.sought) { return :gives_dowry(0) }
  diplomacy.appraise(world, outlook, offer.sought, offer.suitor, offer.children).reply()
}

// Whether the treasury has changed by just what the other house asked or gave.
pub spec fn is_settled(reply: Reply, gold_before: Int, gold_after: Int) -> Bool {
  match reply {
    :asks(price) => gold_after == gold_before - price
    :gives_dowry(dowry) => gold_after == gold_before + dowry
    :refuses(_) => false
  }
}

spec fn is_affordable(reply: Reply, gold: Int) -> Bool {
  match reply {
    :gives_dowry(_) => true
    :asks(price) => price <= gold
    :refuses(_) => false
  }
}

// Whether the player may make this offer at all, whatever the answer would be.
spec fn is_in_order(world: World, offer: Match) -> Bool {
  Int(offer.suitor) < world.tree.people.size
    and Int(offer.sought) < world.tree.people.size
    and world.tree.people[offer.suitor].house == family.player
    and offer.children != family.gentry
    and (offer.children == family.player or offer.children == world.tree.people[offer.sought].house)
}

// Offers the hand of one of the player's house, with whatever gold the other house asks.
pub fn Campaign.propose(edit self, offer: Match) {
  claim if fails { identical(self, old self) }
  claim identical(@dice, old @dice)
  claim has_same_reigns(old @world, @world)
  claim if succeeds {
    is_settled(reply_to(old @world, Outlook.new(old @world), offer), old @gold, @gold)
      and @world.person(offer.suitor).marriage
        == Marriage { spouse: offer.sought, house: offer.children }
  }

  // A lawful offer goes through just when the other house agrees, or asks what the player can pay.
  claim succeeds
    == (outcome(old @world) is none
      and is_in_order(old @world, offer)
      and (old @world).tree.impediment(offer.suitor, offer.sought, old @world.year) is none
      and not (old @world).is_betrothed(offer.suitor)
      and not (old @world).is_betrothed(offer.sought)
      and is_affordable(reply_to(old @world, Outlook.new(old @world), offer), old @gold))

  Match { suitor, sought, children } = offer
  @check_not_over()
  @check_ours_free_and_grown(suitor)
  if @world.impediment(suitor, sought) is some(impediment) { fail Objection.forbidden(impediment) }

  (price, dowry) = negotiate(@world, offer)
  @pay(price)
  @gold += dowry
  @world.wed(suitor, sought, children)
}

// Returns the price that the other house asks, and the dowry that it gives.
fn negotiate(world: World, offer: Match) -> (Size, Size) {
  Match { sought, children, .. } = offer
  if children == family.gentry
      or (children != family.player and children != world.person(sought).house) {
    fail Objection.wrong_house
  }

  match reply_to(world, Outlook.new(world), offer) {
    :refuses(refusal) => fail Objection.refused(refusal)
    :asks(price) => (price, 0)
    :gives_dowry(dowry) => (0, dowry)
  }
}

// Whether this offer has become a betrothal on the terms of the reply, and just its price is paid.
pub spec fn has_made_betrothal(
  offer: Match,
  reply: Reply,
  before: Campaign,
  after: Campaign,
) -> Bool {
  Match { suitor, sought, children } = offer
  made = match reply {
    :asks(price) => Betrothal { suitor, sought, children, price }
    :gives_dowry(dowry) => Betrothal { suitor, sought, children, dowry }
    :refuses(_) => return false
  }

  after.world.betrothals == before.world.betrothals + [made]
    and after.gold == before.gold - made.price
}

// Promises the hand of one of the player's house. A price is paid now, and a dowry waits.
pub fn Campaign.betroth(edit self, offer: Match) {
  claim if fails { identical(self, old self) }
  claim identical(@dice, old @dice)
  claim has_same_reigns(old @world, @world) and @world.tree == old @world.tree
  claim if succeeds {
    has_made_betrothal(offer, reply_to(old @world, Outlook.new(old @world), offer), old self, self)
  }

  claim succeeds
    == (outcome(old @world) is none
      and is_in_order(old @world, offer)
      and (old @world).may_betroth(offer.suitor, offer.sought)
      and is_affordable(reply_to(old @world, Outlook.new(old @world), offer), old @gold))

  Match { suitor, sought, children } = offer
  @check_not_over()
  @check_ours_and_free(suitor)
  if @world.impediment_to_betrothal(suitor, sought) is some(impediment) {
    fail Objection.forbidden(impediment)
  }

  (price, dowry) = negotiate(@world, offer)
  @pay(price)
  @world.betroth(Betrothal { suitor, sought, children, price, dowry })
}

pub fn Campaign.break_betrothal(edit self, person: Id) {
  claim if fails { identical(self, old self) }
  claim @gold == old @gold
    and has_same_reigns(old @world, @world)
    and @world.tree == old @world.tree
  claim if succeeds { has_only_ended(old @world, @world, person) }
  claim succeeds
    == (outcome(old @world) is none
      and (old @world).person(person).house == family.player
      and (old @world).is_betrothed(person))

  @check_breach(person)
  @world.break_betrothal(person)
}

pub fn Campaign.check_breach(self, person: Id) {
  @check_not_over()
  @check_ours_and_free(person)
  if not @world.is_betrothed(person) { fail Objection.not_betrothed }
}

// Whether this is a grown and free member of the player's house.
spec fn takes_orders(world: World, id: Id) -> Bool {
  world.tree.people.get(Int(id)) is some(person)
    and person.house == family.player
    and person.is_free()
    and world.year - person.born >= 16
}

pub fn Campaign.wed_gentry(edit self, person: Id) {
  claim if fails { identical(self, old self) }
  claim has_same_reigns(old @world, @world)
  claim if succeeds { @gold == old @gold - cost_of_gentry }
  claim succeeds
    == (outcome(old @world) is none
      and takes_orders(old @world, person)
      and (old @world).person(person).marriage is none
      and not (old @world).is_betrothed(person)
      and old @gold >= cost_of_gentry)

  @check_not_over()
  @check_ours_free_and_grown(person)
  if person.marriage is not none { fail Objection.forbidden(:married) }
  if @world.is_betrothed(person) { fail Objection.forbidden(:betrothed) }

  @pay(cost_of_gentry)
  @world.wed_gentry(person)
}

// What an abbey asks for taking someone in. It's more for those who give up more.
pub fn endowment(outlook: Outlook, person: Id) -> Size {
  least_endowment + outlook.standings_of(person).sum(standing => standing.worth())
}

pub fn Campaign.cloister(edit self, person: Id) {
  claim if fails { identical(self, old self) }
  claim if succeeds { has_departed(old @world, @world, person, :vows) }
  claim if succeeds {
    @gold
      == old @gold
        - endowment(Outlook.new(old @world), person)
        + @world.gold_since(old @world.chronicle.size)
  }

  claim if succeeds {
    outcome(old @world) is none and takes_orders(old @world, person)
  }

  // Nobody takes vows twice.
  claim if succeeds { (old @world).person(person).vowed is none }

  @check_vows(person)
  if @world.members(family.player).size == 1 { fail Objection.last_of_the_house }

  @pay(endowment(Outlook.new(@world), person))

  // The vows may crown someone whose house then returns the price of a betrothal.
  first = @world.chronicle.size
  @world.cloister(person)
  @gold += @world.gold_since(first)
}

pub fn Campaign.check_vows(self, person: Id) {
  @check_not_over()
  @check_ours_free_and_grown(person)
  if person.vowed is not none { fail Objection.vowed_before }
}

pub fn Campaign.bring_home(edit self, person: Id) {
  claim if fails { identical(self, old self) }
  claim identical(@dice, old @dice)
  claim if succeeds {
    @gold == old @gold - 80 and has_come_home(old @world, @world, person)
  }

  claim succeeds
    == (outcome(old @world) is none and is_ours_in_vows(old @world, person) and old @gold >= 80)

  @check_homecoming(person)
  @pay(cost_of_homecoming)
  @world.bring_home(person)
}

// Whether this is a living member of the player's house, who has taken vows and not come home.
spec fn is_ours_in_vows(world: World, id: Id) -> Bool {
  world.tree.people.get(Int(id)) is some(person)
    and person.house == family.player
    and person.died is none
    and person.vowed is not none
    and person.came_home is none
}

pub fn Campaign.check_homecoming(self, person: Id) {
  @check_not_over()
  @check_ours(person)
  if not person.is_in_vows() { fail Objection.not_in_vows }
}

fn Campaign.check_not_over(self) {
  if outcome(@world) is not none { fail Objection.game_over }
}

fn Campaign.check_ours(self, person: Id) {
  if not person.is_ours() { fail Objection.not_yours }
}

fn Campaign.check_ours_and_free(self, person: Id) {
  @check_ours(person)
  if not person.is_free() { fail Objection.forbidden(:not_free) }
}

fn Campaign.check_ours_free_and_grown(self, person: Id) {
  @check_ours_and_free(person)
  if @world.age(person) < family.age_of_consent { fail Objection.forbidden(:under_age) }
}

fn Campaign.pay(edit self, price: Size) {
  if price > @gold { fail Objection.too_poor(price) }
  @gold -= price
}
