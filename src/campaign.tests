import ./seven { fated, who, with_rohese_betrothed }
import ./sketch { named, royal, sketch, small_world, world_in }

// The player has two strangers, Will and Wilma, who were born in 5.
fn staged(gold: Size, seed: Int = 1, year: Int = 28) -> Campaign {
  world = small_world(year, (edit tree) => {
    _ = tree.add_stranger("Will", :male, family.player, 5)
    _ = tree.add_stranger("Wilma", :female, family.player, 5)
  })

  Campaign { world, gold, dice: random.new(seed) }
}

pub fn with_gold(game: Campaign, gold: Size) -> Campaign { Campaign { ..game, gold } }

fn Campaign.id(self, name: Str) -> Id { named(@world.tree, name) }

fn Campaign.offer(self, suitor: Str, sought: Str) -> Match {
  Match { suitor: @id(suitor), sought: @id(sought), children: family.player }
}

test "a match costs just what was asked, and isn't made for less" {
  rich = staged(1000)
  offer = rich.offer("Will", "Cora")
  :asks(price) = reply_to(rich.world, Outlook.new(rich.world), offer) else panic("Cora has a price")

  var short = staged(price - 1), enough = staged(price)
  expect short.propose(offer) fails :too_poor(_)
  expect short.gold == price - 1 and short.world == rich.world
  enough.propose(offer)
  expect enough.gold == 0 and enough.world.person(offer.suitor).marriage?.spouse == offer.sought
}

test "a refusal stands whatever the player can pay" {
  var game = staged(1_000_000)
  expect game.propose(game.offer("Wilma", "Al")) fails :refused(:beyond_price)
}

test "the player can't dispose of other houses, or break the marriage laws" {
  var game = staged(1000)
  expect game.propose(game.offer("Dan", "Ina")) fails :not_yours
  expect game.cloister(game.id("Al")) fails :not_yours
  expect game.propose(game.offer("Wilma", "Rex")) fails :forbidden(:married)
  expect game.propose(Match { ..game.offer("Will", "Ina"), children: royal }) fails :wrong_house
  game.wed_gentry(game.id("Will"))
  expect game.wed_gentry(game.id("Will")) fails :forbidden(:married)
  expect game.gold == 990
}

test "two of the player's house marry for nothing" {
  var game = staged(0)
  game.propose(game.offer("Will", "Wilma"))
  expect game.gold == 0
}

test "vows cost an endowment, and the last of the house can't take them" {
  var game = staged(100)
  game.cloister(game.id("Wilma"))
  expect game.gold == 70
  expect game.cloister(game.id("Will")) fails :last_of_the_house
}

test "a homecoming costs 80 gold, and isn't had for less" {
  var short = staged(30 + 79), enough = staged(30 + 80)
  wilma = short.id("Wilma")
  short.cloister(wilma)
  enough.cloister(wilma)
  expect short.bring_home(wilma) fails :too_poor(80)
  expect short.gold == 79 and short.world == enough.world
  enough.bring_home(wilma)
  expect enough.gold == 0 and enough.world.is_free_to_marry(wilma)
}

test "only the player's own are brought home, while they live in vows, and none goes back" {
  var game = staged(1000)
  (wilma, dan) = (game.id("Wilma"), game.id("Dan"))
  game.world.cloister(dan)
  expect game.bring_home(dan) fails :not_yours
  expect game.bring_home(wilma) fails :not_in_vows
  game.cloister(wilma)

  var bereaved = copy game
  bereaved.world.bury(wilma, :illness)
  expect bereaved.bring_home(wilma) fails :not_in_vows

  game.bring_home(wilma)
  expect game.bring_home(wilma) fails :not_in_vows
  expect game.cloister(wilma) fails :vowed_before
  expect game.gold == 1000 - 30 - 80
}

test "the campaign is lost with nobody outside the cloister, and no gold undoes that" {
  var game = staged(1000)
  game.cloister(game.id("Wilma"))
  game.world.bury(game.id("Will"), :illness)
  expect outcome(game.world) == :extinct
  expect game.bring_home(game.id("Wilma")) fails :game_over
}

test "someone who has come home keeps the house alive, and can marry and have children" {
  var game = staged(1000)
  wilma = game.id("Wilma")
  game.cloister(wilma)
  game.bring_home(wilma)
  game.world.bury(game.id("Will"), :illness)
  game.wed_gentry(wilma)
  for _ in 0..10 { game.advance() }
  expect not game.world.person(wilma).children.is_empty()
}

test "the answer to a proposal doesn't depend on what the dice hold" (seed: u32) {
  var one = staged(150), another = staged(150, seed)
  offer = one.offer("Will", each("Cora", "Ina"))
  one.propose(offer) catch _ {}
  another.propose(offer) catch _ {}
  expect one.world == another.world and one.gold == another.gold
}

test "a house that never marries dies out, and the game stops" {
  var game = Campaign.new(1)
  while outcome(game.world) is none { game.advance() }
  expect outcome(game.world) == :extinct
  expect game.advance() fails :game_over
}

test "the game is won by one of the player's house, and lost to anyone else" {
  tree = staged(0).world.tree
  (will, rex) = (named(tree, "Will"), named(tree, "Rex"))
  expect outcome(world_in(28, tree, "Will", counties: "Rex")) == :won(will)
  expect outcome(world_in(28, tree, "Rex")) == :beaten(rex)

  // Two of the house aren't one heir.
  expect outcome(world_in(28, tree, "Will", [(:quill, "Wilma")])) is none
}

test "a betrothal is weighed with the couple's ages at the wedding, and its price is paid now" {
  world = seven.new_game().world
  reasons = diplomacy.appraise(
    world,
    Outlook.new(world),
    who("Madoc"),
    who("Rohese"),
    family.player,
  ).reasons
  expect reasons.map(reason => "{reason.points} {reason.motive.name}").join(", ")
    == "-30 claims_lost, -15 name_lost, -10 lower_rank, 8 friendship, -5 patience"
  expect with_rohese_betrothed().gold == 46
}

// Passes a year in which just these of Rohese, Madoc and Vesna die. Returns the gold that came
// beside the income.
fn Campaign.windfall(edit self, dead: [Str] = []) -> Int {
  self = fated(self, dead)
  before = @gold
  @advance()
  @gold - before - income(@world)
}

test "the betrothed wed as their year begins, and only then does a dowry come" {
  (named_after, dowry, is_crowned) =
    each(("Rohese", 0, false), ("Madoc", 5, false), ("Madoc", 5, true))
  var game = with_rohese_betrothed(named_after)
  expect game.gold == if dowry == 0 { 46 } else { 150 }
  if is_crowned {
    expect game.windfall(["Vesna"]) == 0 and game.world.ruler(:ambry) == who("Madoc")
  }

  while game.world.year < 1006 { expect game.windfall() == 0 }
  expect game.world.person(who("Rohese")).marriage is none

  expect game.windfall() == dowry
  expect game.world.person(who("Rohese")).marriage
    == Marriage { spouse: who("Madoc"), house: game.world.person(who(named_after)).house }
  wedding = game.world.chronicle.first_where(
    entry => entry.event is :betrothal_ended(kept, :wedding) and kept.binds(who("Rohese"))
  )
  expect wedding?.year == 1007
  expect game.windfall() == 0
}

test "a death returns half of a betrothal's price, and a crown all of it, once" {
  (dead, refund) = each(
    ("Madoc", 52),
    ("Rohese", 52),
    ("Rohese Madoc", 52),
    ("Vesna", 104),
    ("Vesna Madoc", 104),
    ("Madoc Vesna", 52),
  )
  var game = with_rohese_betrothed()
  expect game.windfall(dead.words().list()) == refund
  expect not game.world.is_betrothed(who("Rohese")) and not game.world.is_betrothed(who("Madoc"))
  expect game.windfall() == 0
}

test "the promised can't be wed or promised again, even to the gentry" {
  var game = seven.new_game()
  game.betroth(seven.offer("Jarl", "Fenna", "Jarl"))
  game.betroth(seven.offer("Tobren", "Una", "Tobren"))
  expect game.wed_gentry(who("Jarl")) fails :forbidden(:betrothed)
  expect game.propose(seven.offer("Jarl", "Emma", "Jarl")) fails :forbidden(:betrothed)
  expect game.betroth(seven.offer("Tobren", "Petra", "Tobren")) fails :forbidden(:betrothed)
  expect game.betroth(seven.offer("Madoc", "Rohese", "Madoc")) fails :not_yours
  expect game.betroth(seven.offer("Rohese", "Madoc", "Rohese")) fails :too_poor(104)
  expect game.gold == 150 - 69 - 14
}

// The points for a breach that the house of `own` counts against a match with `other`.
fn breach_points(world: World, own: Str, other: Str = "Jarl") -> Int {
  diplomacy.appraise(
    world,
    Outlook.new(world),
    who(own),
    who(other),
    world.person(who(other)).house,
  ).reasons
    .filter(reason => reason.motive is :breach)
    .sum(reason => reason.points)
}

fn in_year(world: World, year: Int) -> World {
  var later = world
  while later.year < year { later.end_year() }
  later
}

test "a breach returns nothing, and counts against the player's offers until 25 more years are out" {
  var game = with_rohese_betrothed()
  offer = seven.offer("Jarl", "Emma", "Jarl")
  expect reply_to(game.world, Outlook.new(game.world), offer) == :asks(14)
  expect game.break_betrothal(who("Madoc")) fails :not_yours
  game.break_betrothal(who("Rohese"))
  expect game.break_betrothal(who("Rohese")) fails :not_betrothed
  expect game.gold == 46 and reply_to(game.world, Outlook.new(game.world), offer) == :asks(54)
  expect breach_points(in_year(game.world, 1025), "Emma") == -20
  expect breach_points(in_year(game.world, 1026), "Emma") == 0
  expect breach_points(game.world, "Fenna") == 0
    and breach_points(game.world, "Madoc", "Fenna") == 0
  expect game.windfall() == 0
}

test "a second breach restarts the 25 years, and adds no points" {
  var game = with_rohese_betrothed()
  game.break_betrothal(who("Rohese"))
  _ = game.windfall()
  game.betroth(seven.offer("Rohese", "Madoc", "Madoc"))
  game.break_betrothal(who("Rohese"))
  for year in [1001, 1026] {
    expect breach_points(in_year(game.world, year), "Madoc", "Rohese") == -20
  }

  expect breach_points(in_year(game.world, 1027), "Madoc", "Rohese") == 0
}

test "a betrothal that a death or a crown ends is no breach" {
  var game = with_rohese_betrothed()
  _ = game.windfall([each("Vesna", "Rohese")])
  expect breach_points(game.world, "Emma") == 0
}

test "vows are a breach of a betrothal, and return none of its price" {
  var game = seven.new_game()
  game.betroth(seven.offer("Jarl", "Fenna", "Jarl"))
  cost = endowment(Outlook.new(game.world), who("Jarl"))
  game.cloister(who("Jarl"))
  expect game.gold == 150 - 69 - cost and game.world.betrothals.is_empty()
  expect breach_points(game.world, "Fenna", "Tobren") == -20
}

test "someone who has come home can be betrothed again, even to the one they jilted" {
  var game = Campaign { ..seven.new_game(), gold: 1000 }
  offer = seven.offer("Jarl", "Fenna", "Jarl")
  game.betroth(offer)
  game.cloister(who("Jarl"))
  game.bring_home(who("Jarl"))
  game.betroth(offer)
  expect game.world.betrothals.map(each => each.price) == [69 + 20 * 3]
}

test "a betrothal within the house is free, and breaking it offends nobody" {
  var game = staged(0, year: 12)
  game.betroth(game.offer("Will", "Wilma"))
  game.break_betrothal(game.id(each("Will", "Wilma")))
  outlook = Outlook.new(game.world)
  expect game.gold == 0 and not outlook.houses().any(house => outlook.is_jilted(house))
}

test "no betrothed couple weds once the campaign is over" {
  // Nobody survives a year at Rex's age or at Will's.
  var tree = sketch("Rex + Una:")
  bo = tree.add_child(named(tree, "Una"), "Bo", :male, 185)
  tree.depart(named(tree, "Una"), :death, 190)
  is_beaten = each(false, true)
  suitor = tree.add_stranger("Ida", :female, if is_beaten { family.player } else { royal }, 185)
  _ = tree.add_stranger("Will", :male, family.player, 0)
  var world =
    world_in(200, tree, "Bo", [(:varn, "Rex"), (:skerry, if is_beaten { "Bo" } else { "Ida" })])

  world.betroth(Betrothal {
    suitor,
    sought: bo,
    children: royal,
    dowry: if is_beaten { 40 } else { 0 },
  })

  var game = Campaign.in_world(world, 1)
  game.advance()
  expect outcome(game.world) == if is_beaten { Outcome.beaten(bo) } else { Outcome.extinct }
  expect game.world.year == 201 and game.world.person(bo).marriage is none
  expect game.gold == 150 + income(game.world)
  expect bytes.try_decode<Campaign>(bytes.encode(game))?.world == game.world
}
