// The campaign of seed 7, in which most of the owner's cases are set: its people by name, some
// betrothals to start from, and dice that bring chosen deaths.
import random
import ./campaign { Campaign }
import ./diplomacy { Match }
import ./family { Id }
import ./fate

const opening = Campaign.new(7)

pub fn new_game() -> Campaign { opening }

// Someone who is alive as the campaign opens.
pub fn who(name: Str) -> Id {
  tree = opening.world.tree
  [id] = tree.living().filter(each => tree.people[each].name == name)[..]
    else panic("there isn't just one {name}")
  id
}

pub fn offer(suitor: Str, sought: Str, named_after: Str) -> Match {
  Match {
    suitor: who(suitor),
    sought: who(sought),
    children: opening.world.person(who(named_after)).house,
  }
}

// Rohese Wren is promised to Madoc Corvane, and their children would be named after one of them.
pub fn with_rohese_betrothed(named_after: Str = "Rohese") -> Campaign {
  var game = new_game()
  game.betroth(offer("Rohese", "Madoc", named_after))
  game
}

// Six of the player's house are promised, with children named after their partners.
pub fn with_all_betrothed() -> Campaign {
  var game = with_rohese_betrothed("Madoc")
  for (suitor, sought) in [
    ("Merrick", "Nesta"),
    ("Thyra", "Ivo"),
    ("Estrid", "Vidar"),
    ("Jarl", "Fenna"),
    ("Tobren", "Una"),
  ] {
    game.betroth(offer(suitor, sought, sought))
  }

  game
}

// Changes the dice so that, of the people who are watched, just these die this year, in this order.
// The campaign's gold is back at 150.
pub fn fated(
  game: Campaign,
  dead: [Str] = [],
  watched: [Str] = ["Rohese", "Madoc", "Vesna"],
) -> Campaign {
  ids = watched.map(name => who(name))
  for seed in 0..1_000_000 {
    var world = copy game.world, dice = random.new(seed)
    fate.reap(edit world, edit dice)
    lost = ids
      .filter(id => world.person(id).died != game.world.person(id).died)
      .sorted_by(id => world.person(id).died?.tick else 0)
    if lost == dead.map(name => who(name)) { return Campaign.in_world(game.world, u64(seed)) }
  }

  panic("no dice bring those deaths")
}
