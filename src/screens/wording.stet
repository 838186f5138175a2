// How each event is told, in the chronicle and in the news.
import /src/betrothals { Betrothal, End }
import /src/family { HouseId, Id }
import /src/world { Cause, Entry, World }
import ./paint { Line, faint, name, plain, strong }

pub fn told(world: World, entry: Entry) -> Line {
  match entry.event {
    :birth(child) => [name(world, child), faint(" is born to {parents_of(world, child)}")]
    :death(person, cause) => [
      name(world, person),
      plain(" {manner(cause)}, aged {entry.year - world.person(person).born}"),
    ]
    :vows(person) => [name(world, person), plain(" takes vows")]
    :homecoming(person) => [name(world, person), plain(" comes home from the cloister")]
    :wedding(a, b, children) => wedding(world, a, b, children)
    :succession(occasion, heir) => [
      strong("{occasion.land.title} passes to "),
      name(world, heir),
      plain(" from "),
      name(world, occasion.ruler),
    ]
    :house_raised(founder) => [name(world, founder), strong(" founds a new house")]
    :house_ended(last) => [strong("A house dies out with "), name(world, last)]
    :plague => [paint.tinted("Plague sweeps the continent", :red)]
    :betrothal(betrothal) => [
      name(world, betrothal.suitor),
      plain(" is promised to "),
      name(world, betrothal.sought),
      plain(" for {betrothal.year(world.tree)}"),
    ]
    :betrothal_ended(betrothal, end) => ended(world, betrothal, end)
  }
}

fn wedding(world: World, a: Id, b: Id, children: HouseId) -> Line {
  [
    name(world, a),
    plain(" weds "),
    name(world, b),
    faint(", children named {world.tree.houses[children].name}"),
  ]
}

fn ended(world: World, betrothal: Betrothal, end: End) -> Line {
  (who, deed): (Id, Str) = match end {
    :wedding => return wedding(world, betrothal.suitor, betrothal.sought, betrothal.children)
    :death(id) => (id, " dies betrothed to ")
    :crown(id) => (id, ", now crowned, breaks with ")
    :vows(id) => (id, ", taking vows, jilts ")
    :broken => (betrothal.suitor, ", on your order, jilts ")
  }

  [name(world, who), plain(deed), name(world, betrothal.partner_of(who))]
}

fn parents_of(world: World, child: Id) -> Text {
  world.person(child).parents().map(parent => world.person(parent).name).join(" and ")
}

table manner(cause: Cause) -> Str {
  :illness    => "dies of a fever"
  :childbirth => "dies after childbirth"
  :mishap     => "dies in a fall"
  :old_age    => "dies of old age"
  :plague     => "dies of the plague"
  :supposed   => "is supposed to die"
}
