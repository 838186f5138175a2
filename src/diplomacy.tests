import ./sketch { named, other, royal, sketch, world_in }

// Rex, of the royal house, holds Varn. Hal, of the other house, holds everything else but Elsmere,
// which is his daughter Ina's.
fn court(year: Int = 30) -> World {
  tree = sketch("Rex + Una: Al Bo Cora Dan Ed\nHal + Gia: Ina Jo Kira\ndead: Una")
  world_in(year, tree, "Hal", [(:varn, "Rex"), (:elsmere, "Ina")])
}

fn view_of(world: World, own: Str, partner: Str, children: HouseId) -> Appraisal {
  appraise(world, Outlook.new(world), named(world.tree, own), named(world.tree, partner), children)
}

fn Appraisal.points(self, motive: Motive) -> Int {
  @reasons.filter(reason => reason.motive == motive).sum(reason => reason.points)
}

test "a house pays for an heiress whose children will bear its name" {
  appraisal = view_of(court(), "Bo", "Ina", royal)
  expect appraisal.reply() is :gives_dowry(_) and appraisal.reasons[0].motive == :claims_gained
}

test "giving up the heir's name costs more than giving up a younger son's" {
  :asks(for_heir) = view_of(court(), "Al", "Kira", other).reply() else panic("the heir has a price")
  :asks(for_third) = view_of(court(), "Dan", "Kira", other).reply() else panic("so has Dan")
  expect for_heir > for_third + 100
}

test "a daughter carries no claim away under sword law" {
  expect view_of(court(), "Cora", "Jo", other).points(:claims_lost) == 0
}

test "a crowned head keeps the name at any price" {
  expect view_of(court(), "Rex", "Ina", other).reply() == :refuses(:crowned_head)
}

test "an heir to many lands is beyond price" {
  expect view_of(court(), "Jo", "Cora", royal).reply() == :refuses(:beyond_price)
}

test "a bride who is past childbearing brings no claims" {
  appraisal = view_of(court(60), "Al", "Ina", royal)
  expect appraisal.points(:claims_gained) == 0 and appraisal.points(:few_children) < -60
}

test "a mighty house is feared, and a marriage between two houses eases the next" {
  var world = court()
  expect view_of(world, "Cora", "Jo", other).points(:fear) < 0
  expect view_of(world, "Cora", "Jo", other).points(:friendship) == 0
  world.wed(named(world.tree, "Ed"), named(world.tree, "Kira"), royal)
  expect view_of(world, "Cora", "Jo", other).points(:friendship) > 0
}

test "a lost land is resented for twenty-five years" {
  var world = court()
  world.wed(named(world.tree, "Ed"), named(world.tree, "Ina"), royal)
  world.bear_child(named(world.tree, "Ina"), :male)
  world.bury(named(world.tree, "Ina"), :childbirth)
  for _ in 0..25 { world.end_year() }
  expect view_of(world, "Kira", "Bo", royal).points(:grudge) < 0
  expect view_of(world, "Bo", "Kira", royal).points(:grudge) == 0
  world.end_year()
  expect view_of(world, "Kira", "Bo", royal).points(:grudge) == 0
}

test "no temper makes more or less of a breach" {
  expect emphasis(each(Temper.all), :breach) == 100
}
