// A simple-minded player, which shows that campaigns can be won. It gives only the orders that a
// person could, and sees only what they would.
import ./campaign { Campaign }
import ./diplomacy { Match }
import ./family { Id }
import ./lands { Land }
import ./outlook { Outlook }
import ./succession
import ./world { World }

pub fn play_year(edit game: Campaign) {
  clear_the_way(edit game)
  prune(edit game)
  if campaign.outcome(game.world) is not none { return }

  outlook = Outlook.new(game.world)
  while best_offer(game, outlook) is some(offer) { game.propose(offer) }
  keep_the_house_alive(edit game, outlook)
  game.advance()
}

fn is_marriageable(world: World, id: Id) -> Bool {
  person = world.person(id)
  world.is_free_to_marry(id)
    and person.house != family.gentry
    and world.age(id) <= if person.sex is :female { 34 } else { 55 }
}

// What's gained if this outsider's children are born into our house.
fn prize(world: World, outlook: Outlook, id: Id) -> Int {
  person = world.person(id)
  claims = outlook.standings_of(id)
    .filter(
      each => each.land.is_crown
        and each.land.law is not :seniority
        and succession.passes_claim(each.land.law, person.sex)
    )
    .sum(each => each.worth())
  claims + if person.house == world.person(world.ruler(:khard)).house { 25 } else { 0 }
}

fn best_offer(game: Campaign, outlook: Outlook) -> Match? {
  world = game.world
  singles = world.tree.living().filter(id => is_marriageable(world, id))
  var best: Match? = none, best_value = 0
  for suitor in singles.filter(id => world.is_ours(id)) {
    own = outlook.birthright(world, suitor)
    for sought in singles {
      if world.tree.impediment(suitor, sought, world.year) is not none { continue }
      offer = Match { suitor, sought, children: family.player }
      price = match campaign.reply_to(world, outlook, offer) {
        :refuses(_) => continue
        :asks(gold) => gold
        :gives_dowry(_) => 0
      }

      value = if world.is_ours(sought) {
        3 * min(own, outlook.birthright(world, sought)) - 40
      } else {
        gain = prize(world, outlook, sought)
        gain
          + min(gain, own)
          - 20
          - price / 20
          - if world.age(suitor) < 24 and gain < own { own } else { 0 }
      }

      if price <= game.gold and value > best_value { (best, best_value) = (offer, value) }
    }
  }

  best
}

fn keep_the_house_alive(edit game: Campaign, outlook: Outlook) {
  members = outlook.members_of(family.player)
  young = members.count(id => game.world.age(id) < 25)
  for id in members {
    is_needed = young < 4 or outlook.birthright(game.world, id) >= 30
    if is_needed
        and is_marriageable(game.world, id)
        and game.world.age(id) >= 28
        and game.gold >= campaign.cost_of_gentry {
      game.wed_gentry(id)
    }
  }
}

// Once every crown is in the house, sends away the unwed who have only lesser claims, so that the
// lines of succession run together.
fn prune(edit game: Campaign) {
  if not holds_every_crown(game.world) or campaign.outcome(game.world) is not none { return }

  outlook = Outlook.new(game.world)
  members = outlook.members_of(family.player)
  if members.size <= 12 { return }

  spare = members.first_where(
    id => game.world.person(id).is_single_adult(game.world.year)
      and outlook.birthright(game.world, id) < 50
      and campaign.endowment(outlook, id) <= game.gold
  )
  if spare is some(person) { game.cloister(person) }
}

fn holds_every_crown(world: World) -> Bool { world.crown_count(family.player) == lands.crowns.size }

// Sends everyone who stands ahead of some member to the cloister, if that wins at once.
fn clear_the_way(edit game: Campaign) {
  if not holds_every_crown(game.world) { return }

  for champion in Set.of(lands.crowns.map(land => game.world.ruler(land))) {
    var trial = copy game
    crown_in_turn(edit trial, champion) catch _ { continue }
    game = trial
    return
  }
}

fn crown_in_turn(edit game: Campaign, champion: Id) {
  if game.world.person(champion).sex is :female { fail campaign.Objection.not_yours }
  while lands.crowns.first_where(land => game.world.ruler(land) != champion) is some(land) {
    game.cloister(game.world.ruler(land))
  }
}

test "a campaign can be won" {
  set_time_limit(240s)

  // This player wins about three fifths of its campaigns within 500 years.
  // If the rules change, another seed may be needed.
  var game = Campaign.new(6)
  while campaign.outcome(game.world) is none and game.world.year < 1300 { play_year(edit game) }
  expect campaign.outcome(game.world) is some(:won(_))
}
