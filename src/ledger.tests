// Plays at random, and replays each year's chronicle against a plain model of the betrothals, the
// cloister and their gold, which is written from the rules as the player reads them.
import random { Rng }
import ./betrothals { Betrothal }
import ./campaign { Campaign }
import ./diplomacy { Match }
import ./family { HouseId, Id }
import ./lands
import ./outlook { Outlook }
import ./rivals
import ./world { World }
import ./years

// `seen` has the ways in which betrothals were made and ended, and people left the cloister.
type Ledger {
  standing: List<Betrothal> = [],
  gold: Int = 150,
  vowed: Set<Id> = Set(),
  in_vows: List<Id> = [],
  seen: Set<Text> = Set(),
}

fn is_ours(world: World, id: Id) -> Bool { world.person(id).house == family.player }

fn Ledger.close(edit self, person: Id, how: Str, gold: fn(Betrothal) -> Int) {
  at = @standing.find_where(each => [each.suitor, each.sought].has(person)) else return
  @gold += gold(@standing.remove(at))
  @seen.add(how)
}

// Applies the deaths, vows and crownings since `before`, and ignores what's said of betrothals.
fn Ledger.follow(edit self, before: World, after: World) {
  for entry in after.chronicle[before.chronicle.size..] {
    match entry.event {
      :death(person, _) => {
        @close(person, "death", each => each.price / 2)
        @in_vows.retain(id => id != person)
      }
      :vows(person) => {
        @close(person, "vows", _ => 0)
        expect not @vowed.has(person)
        @vowed.add(person)
        @in_vows.push(person)
      }
      :succession(occasion, heir) if occasion.land.is_crown and not is_ours(after, heir) => {
        house = after.person(heir).house
        if @standing.any(each => [each.suitor, each.sought].has(heir) and each.children != house) {
          @close(heir, "crown", each => each.price)
        }
      }
      else => {}
    }
  }
}

fn score_if_free(world: World, outlook: Outlook, own: Id, other: Id, children: HouseId) -> Int? {
  appraisal = diplomacy.appraise(world, outlook, own, other, children)
  if appraisal.reply() is :gives_dowry(_) { appraisal.score() } else { none }
}

// Each betrothal that both houses would accept for this rival, with how well the rival's likes it.
fn options(world: World, outlook: Outlook, suitor: Id) -> List<(Betrothal, Int)> {
  var found = List<(Betrothal, Int)>()
  for sought in world.tree.living() {
    if is_ours(world, sought) or world.age(sought) < 12 { continue }
    if world.impediment_to_betrothal(suitor, sought) is not none { continue }
    for children in [world.person(suitor).house, world.person(sought).house] {
      score = score_if_free(world, outlook, suitor, sought, children) else continue
      if score_if_free(world, outlook, sought, suitor, children) is not none {
        found.push((Betrothal { suitor, sought, children }, score))
      }
    }
  }

  found
}

fn with_rival_betrothals(before: World) -> World {
  var world = before
  outlook = Outlook.new(world)
  near = lands.crowns.flat_map(
    land => [world.ruler(land)] + world.line(land).first_items(1).map(each => each.person)
  )
  seekers = world.tree.living()
    .filter(id => near.has(id) and not is_ours(world, id) and 12 <= world.age(id) <= 15)
  for suitor in seekers.sorted_by(id => -outlook.birthright(before, id)) {
    if options(world, outlook, suitor).min_by(each => -each.1) is some((best, _)) {
      world.betroth(best)
    }
  }

  world
}

test "rivals take the betrothals that they like best, the best claims first" {
  var dice = random.new(each(1..3)), world = years.opening_world(edit dice), made = 0
  for _ in 0..100 {
    var arranged = copy world
    rivals.arrange_betrothals(edit arranged, Outlook.new(world))
    expect arranged.betrothals == with_rival_betrothals(world).betrothals
    made += arranged.betrothals.size
    years.pass_year(edit world, edit dice, :prehistory)
  }

  expect made >= 20
}

fn Ledger.give_some_order(edit self, edit game: Campaign, edit rng: Rng) {
  world = copy game.world
  suitor = rng.choice(world.members(family.player).filter(id => world.person(id).marriage is none))
    else return
  if world.is_betrothed(suitor) {
    if rng.below(30) == 0 {
      game.break_betrothal(suitor)
      @close(suitor, "breach", _ => 0)
    } else if rng.below(8) == 0 {
      game.cloister(suitor) catch _ { return }
      @gold -= campaign.endowment(Outlook.new(world), suitor)
      @follow(world, game.world)
    }

    return
  }

  // Heirs are the likeliest to be crowned, so they're asked first.
  outlook = Outlook.new(world)
  candidates = world.tree.living()
    .filter(id => world.impediment_to_betrothal(suitor, id) is none)
    .sorted_by(id => -outlook.birthright(world, id))
  sought = rng.choice(candidates.first_items(5)) else return
  children = world.person(if rng.below(4) == 0 { sought } else { suitor }).house
  offer = Match { suitor, sought, children }
  game.betroth(offer) catch _ { return }
  (price, dowry): (Size, Size) = match campaign.reply_to(world, outlook, offer) {
    :asks(gold) => (gold, 0)
    :gives_dowry(gold) => (0, gold)
    :refuses(_) => panic("a refusal was ignored")
  }

  @gold -= price
  @standing.push(Betrothal { suitor, sought, children, price, dowry })
}

// Asks for anyone who ever took vows, whether they're still in them, dead or home.
fn Ledger.ask_an_abbey(edit self, edit game: Campaign, edit rng: Rng) {
  person = rng.choice(@vowed.keys()) else return
  before = copy game.world
  is_due = @in_vows.has(person) and @gold >= 80
  game.bring_home(person) catch _ {
    expect not is_due and game.world == before
    return
  }

  expect is_due and lands.Land.all.all(land => game.world.ruler(land) == before.ruler(land))
  expect game.cloister(person) fails :vowed_before
  @gold -= 80
  @in_vows.retain(id => id != person)
  @seen.add("homecoming")
}

fn Ledger.pass_year(edit self, edit game: Campaign) {
  before = copy game.world
  game.advance()
  world = game.world
  @gold += campaign.income(world)
  @follow(before, world)
  for entry in world.chronicle[before.chronicle.size..] {
    :betrothal(made) = entry.event else continue
    expect not is_ours(world, made.suitor) and not is_ours(world, made.sought)
    @standing.push(made)
    @seen.add("rival")
  }

  if campaign.outcome(world) is not none { return }

  for due in @standing.filter(each => min(world.age(each.suitor), world.age(each.sought)) == 16) {
    expect world.person(due.suitor).marriage
      == family.Marriage { spouse: due.sought, house: due.children }
    @close(due.suitor, "wedding", each => each.dowry)
  }
}

test "in random play, betrothals and homecomings go, and move gold, just as the model says" {
  set_time_limit(120s)
  var seen = Set<Text>()
  for seed in 1..=12 {
    var game = Campaign.new(u64(seed)), ledger = Ledger {}, rng = random.new(seed)
    for turn in 0..240 {
      if campaign.outcome(game.world) is not none { break }
      if turn % 3 == 2 {
        ledger.pass_year(edit game)
      } else {
        if turn % 12 == 0 { ledger.ask_an_abbey(edit game, edit rng) }
        ledger.give_some_order(edit game, edit rng)
      }

      expect game.world.betrothals == ledger.standing and game.gold == ledger.gold
    }

    seen.add_all(ledger.seen)
  }

  expect seen.keys().sorted().join(" ") == "breach crown death homecoming rival vows wedding"
}
