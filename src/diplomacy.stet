// How a house weighs a match. It has only the world as it stands to go on.
import ./betrothals
import ./family { HouseId, Id, Temper }
import ./kinship
import ./outlook { Outlook }
import ./world { World }
import ./lands

// No amount of gold makes up for a match that's worse than this.
const worst_score_for_sale = -110

// A house with no more young members than this fears for its name.
const thin_house = 3
const age_of_youth = 35

// What a jilted house counts against the player's offers, whatever its temper.
pub const points_for_a_breach = -20

// `children` is the house that the couple's children will be born into.
pub data Match { suitor: Id, sought: Id, children: HouseId }

pub table Motive | text: Str {
  patience       | "They can wait for a better offer"
  haste          | "The years are passing"
  claims_gained  | "The children would have claims"
  claims_lost    | "Their claims would leave the house"
  name_kept      | "The children would bear their name"
  name_lost      | "The children wouldn't bear their name"
  higher_rank    | "The other house has more crowns"
  lower_rank     | "The other house has fewer crowns"
  few_children   | "The bride is old for childbearing"
  age_gap        | "The two are far apart in age"
  cousins        | "The two are first cousins"
  friendship     | "The houses are already joined"
  fear           | "The other house grows too mighty"
  grudge         | "They lost a land to that house"
  breach         | "You broke a betrothal with them"
}

pub data Reason { motive: Motive, points: Int }

pub data Appraisal {
  reasons: List<Reason>,
  temper: Temper,
  // A crowned head never lets the children take another name.
  is_beneath_a_crown: Bool,
}

pub type Reply = gives_dowry(gold: Size) | asks(gold: Size) | refuses(Refusal)

pub table Refusal | text: Str {
  crowned_head    | "a crowned head's children must bear the royal name"
  beyond_price    | "no gold could make up for it"
}

// How much each temper makes of a motive, as a percentage.
table emphasis(temper: Temper, motive: Motive) -> Int {
  :proud     | :name_lost or :lower_rank or :grudge => 150
  :ambitious | :claims_gained or :higher_rank       => 150
  :wary      | :fear                                => 200
  :wary      | :claims_lost                         => 120
  _          | _                                    => 100
}

// How much gold it takes to make up for one point.
pub fn gold_per_point(temper: Temper) -> Int {
  if temper is :grasping { 2 } else { 3 }
}

// Weighs a match for the house of `own`, who would marry `other`.
pub fn appraise(
  world: World,
  outlook: Outlook,
  own: Id,
  other: Id,
  children: HouseId,
) -> Appraisal {
  claim result.is_beneath_a_crown
    == (children != world.person(own).house
      and any land: lands.Land { land.is_crown and world.ruler(land) == own })

  temper = world.tree.houses[world.person(own).house].temper
  keeps_name = children == world.person(own).house
  reasons = (
    of_the_couple(world, outlook, own, other, keeps_name)
      + of_the_houses(world, outlook, world.person(own).house, world.person(other).house)
  )
    .map(((motive, points)) => Reason { motive, points: points * emphasis(temper, motive) / 100 })
    .filter(reason => reason.points != 0)
    .sorted_by(reason => -reason.points.abs())
  Appraisal {
    reasons,
    temper,
    is_beneath_a_crown: not keeps_name and world.lands_of(own).any(land => land.is_crown),
  }
}

fn of_the_couple(
  world: World,
  outlook: Outlook,
  own: Id,
  other: Id,
  keeps_name: Bool,
) -> List<(Motive, Int)> {
  // A couple who are too young to marry are weighed at their ages on the wedding day.
  wait = max(betrothals.wedding_year(world.tree, own, other) - world.year, 0)
  (age, other_age) = (world.age(own) + wait, world.age(other) + wait)
  hope = hope_of_children(if world.person(own).sex is :female { age } else { other_age })
  (own_claims, other_claims) = (outlook.birthright(world, own), outlook.birthright(world, other))
  name = worth_of_name(world, outlook, own)
  [
    (if age < 22 { :patience } else { :haste }, min(age - 22, 12)),
    (:claims_gained, other_claims * hope / (if keeps_name { 100 } else { 400 })),
    (:claims_lost, if keeps_name { 0 } else { -own_claims }),
    if keeps_name { (:name_kept, (5 + name / 2) * hope / 100) } else { (:name_lost, -name) },
    (:few_children, -(10 + own_claims + name) * (100 - hope) / 100),
    (:age_gap, -max((age - other_age).abs() - 12, 0)),
    (:cousins, if kinship.are_first_cousins(world.tree, own, other) { -8 } else { 0 }),
  ]
}

// What anyone would expect of a bride of this age, as a percentage.
pub table hope_of_children(age: Int) -> Int {
  ..=32   => 100
  33..=38 => 60
  39..=44 => 20
  else    => 0
}

claim every age: Int {
  (hope_of_children(age) == 0) == (age >= family.age_past_childbearing)
}

// What it's worth to a house that this member's children should bear its name.
fn worth_of_name(world: World, outlook: Outlook, member: Id) -> Int {
  by_custom = if world.person(member).sex is :male { 15 } else { 0 }
  is_thin = outlook.members_of(world.person(member).house).count(id => world.age(id) < age_of_youth)
    <= thin_house
  worth = by_custom + (if is_thin { 15 } else { 0 })

  // Under Elder law the crown lasts just as long as the name does.
  if world.lands_of_house(world.person(member).house).any(land => land.law is :seniority) {
    worth * 2
  } else {
    worth
  }
}

fn of_the_houses(
  world: World,
  outlook: Outlook,
  own: HouseId,
  other: HouseId,
) -> List<(Motive, Int)> {
  if own == other { return [] }

  (crowns, other_crowns) = (world.crown_count(own), world.crown_count(other))
  is_joined = outlook.members_of(own).any(
    id => world.person(id).marriage is some(marriage)
      and world.person(marriage.spouse).house == other
  )
  [
    (
      if other_crowns > crowns { :higher_rank } else { :lower_rank },
      5 * (other_crowns - crowns).clamp(-2, 2),
    ),
    (:friendship, if is_joined { 8 } else { 0 }),
    (:fear, -7 * max(other_crowns - 3, 0)),
    (:grudge, if outlook.resents(own, other) { -16 } else { 0 }),
    (
      :breach,
      if other == family.player and outlook.is_jilted(own) { points_for_a_breach } else { 0 },
    ),
  ]
}

pub fn Appraisal.score(self) -> Int { @reasons.sum(reason => reason.points) }

// A house that gains by a match shares the gain, and one that loses wants the loss made good.
pub fn Appraisal.reply(self) -> Reply {
  claim (result is :gives_dowry(_)) == (@score() >= 0 and not @is_beneath_a_crown)
  claim (result is :refuses(_)) == (@score() < -110 or @is_beneath_a_crown)
  claim if result is :gives_dowry(gold) { gold == @score() }
  claim if result is :asks(gold) { gold > 0 and @score() * gold_per_point(@temper) + gold == 0 }

  score = @score()
  if @is_beneath_a_crown { return :refuses(:crowned_head) }
  if score < worst_score_for_sale { return :refuses(:beyond_price) }
  if score < 0 { :asks(-score * gold_per_point(@temper)) } else { :gives_dowry(score) }
}
