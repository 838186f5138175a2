// The terms in which the claims on World are stated. They check the code, which calls none of them.
part of world

spec fn is_within(tree: Tree, event: Event) -> Bool {
  count = tree.people.size
  match event {
    :birth(id)
      | :death(id, _)
      | :vows(id)
      | :homecoming(id)
      | :house_raised(id)
      | :house_ended(id) => Int(id) < count
    :wedding(a, b, children) =>
      Int(a) < count and Int(b) < count and Int(children) < tree.houses.size
    :succession(occasion, heir) => Int(heir) < count
      and occasion.tick <= tree.now
      and occasion.fixed_share + occasion.earlier_descents.size < 3
      and statutes.is_true_descent(tree, occasion.ruler, occasion.descent)
      and every descent in occasion.earlier_descents {
        statutes.is_true_descent(tree, occasion.ruler, descent)
      }
    :plague => true
    :betrothal(betrothal) | :betrothal_ended(betrothal, :wedding | :broken) =>
      is_known(tree, betrothal)
    :betrothal_ended(betrothal, :death(id) | :crown(id) | :vows(id)) =>
      is_known(tree, betrothal) and betrothal.binds(id)
  }
}

spec fn is_known(tree: Tree, betrothal: Betrothal) -> Bool {
  Int(betrothal.suitor) < tree.people.size
    and Int(betrothal.sought) < tree.people.size
    and Int(betrothal.children) < tree.houses.size
}

// The lands of Tress are dealt out in the order Ambry, Sorrel, Quill. These are the ones that its
// ruler holds before this one.
spec fn earlier_lands(world: World, land: Land) -> [Land] {
  before: [Land] = match land {
    :sorrel => [:ambry]
    :quill => [:ambry, :sorrel]
    else => []
  }

  before.filter(other => world.ruler(other) == world.ruler(land))
}

// The succession that's due if this land's ruler dies.
spec fn occasion_of(world: World, land: Land) -> Occasion {
  Reign { ruler, descent } = world.reigns[Int(land)]
  earlier_descents = earlier_lands(world, land).map(other => world.reigns[Int(other)].descent)
  Occasion { land, ruler, descent, earlier_descents, tick: world.tree.now }
}

// Whether this is the reign that the statutes give. Anyone who isn't in the tree yet is a newcomer.
spec fn is_lawful(tree: Tree, occasion: Occasion, reign: Reign) -> Bool {
  if Int(reign.ruler) >= tree.people.size {
    statutes.is_heir(tree, occasion, none) and reign.descent.is_empty()
  } else {
    statutes.is_heir(tree, occasion, reign.ruler)
      and reign.descent == statutes.descent_of_heir(tree, occasion)
  }
}

// Each of this person's lands has passed as the statutes say, and every other reign is as it was.
spec fn has_handed_on(before: World, after: World, person: Id) -> Bool {
  every land: Land {
    if before.ruler(land) == person {
      is_lawful(before.tree, occasion_of(before, land), after.reigns[Int(land)])
    } else {
      after.reigns[Int(land)] == before.reigns[Int(land)]
    }
  }
}

spec fn is_lawful_bequest(world: World, land: Land, bequest: Bequest) -> Bool {
  bequest.occasion == occasion_of(world, land) and match bequest.successor {
    some(reign) => is_free(world.tree, reign.ruler)
      and reign.ruler != world.ruler(land)
      and statutes.is_true_descent(world.tree, reign.ruler, reign.descent)
      and is_lawful(world.tree, occasion_of(world, land), reign)
    none => statutes.is_heir(world.tree, occasion_of(world, land), none)
  }
}

// Of the first `count` lands, this person's have passed as the statutes say, and are in the
// chronicle. Nothing else has changed, except that new houses may have been raised for them.
spec fn is_handing_on(before: World, now: World, person: Id, count: Int) -> Bool {
  family.has_only_strangers_from(now.tree, before.tree.people.size)
    and (every at in 0..before.tree.people.size { now.tree.people[at] == before.tree.people[at] })
    and now.year == before.year
    and now.tree.now >= before.tree.now
    and now.deaths() == before.deaths()
    and before.chronicle.is_prefix_of(now.chronicle)
    and has_same_tally(before, now)
    and every land: Land {
      if Int(land) < count and before.ruler(land) == person {
        is_lawful(before.tree, occasion_of(before, land), now.reigns[Int(land)])
          and now.ruler(land) != person
          and is_chronicled(now, occasion_of(before, land))
      } else {
        now.reigns[Int(land)] == before.reigns[Int(land)]
      }
    }
}

// All that one death or one taking of vows does to the rulers and the families, and what's recorded
// of it.
pub spec fn has_departed(before: World, after: World, person: Id, how: Departure) -> Bool {
  has_handed_on(before, after, person)
    and family.has_only_lost(before.tree, after.tree, person, how)
    and after.year == before.year
    and every land: Land {
      if before.ruler(land) == person { is_chronicled(after, occasion_of(before, land)) }
    }
}

// All that a homecoming does: it frees this person and is recorded, and no land or betrothal moves.
pub spec fn has_come_home(before: World, after: World, person: Id) -> Bool {
  family.has_only_regained(before.tree, after.tree, person)
    and has_same_reigns(before, after)
    and after.betrothals == before.betrothals
    and after.year == before.year
    and after.chronicle
      == before.chronicle + [Entry { year: before.year, event: :homecoming(person) }]
}

// These people have died one at a time, and each one's lands have passed on before the next.
pub spec fn have_died(before: World, after: World, dead: [Id]) -> Bool {
  decreases dead.size

  last = dead.last()
    else return after.tree == before.tree
      and after.year == before.year
      and has_same_reigns(before, after)
      and after.betrothals == before.betrothals
  any between: World {
    have_died(before, between, dead[..dead.size - 1])
      and has_departed(between, after, last, :death)
      and has_released(between, after, last)
  }
}

// The chronicle has this succession, so the player can ask about it later.
spec fn is_chronicled(world: World, occasion: Occasion) -> Bool {
  any entry in world.chronicle {
    entry.event is :succession(recorded, heir)
      and recorded == occasion
      and heir == world.ruler(occasion.land)
  }
}

// Those whose deaths the chronicle tells of, in order.
pub spec fn World.deaths(self) -> [Id] {
  @chronicle.flat_map(entry => if entry.event is :death(person, _) { [person] } else { [] })
}

pub spec fn has_same_reigns(before: World, after: World) -> Bool { after.reigns == before.reigns }

// When someone dies or takes vows, a land of theirs goes to whoever was first in line, or to a
// newcomer if nobody was. Any other land stays where it is.
spec fn has_passed_lawfully(before: World, after: World, person: Id, land: Land) -> Bool {
  if before.ruler(land) != person { return after.ruler(land) == before.ruler(land) }
  match before.line(land).first() {
    some(heir) => after.ruler(land) == heir.person
    none => Int(after.ruler(land)) >= before.tree.people.size
  }
}

// `has_departed` and `have_died` speak of the statutes, and not of the lines that the player sees.
// This shows that they cover `has_passed_lawfully`, so no method has to claim that too.
pub proof fn passes_to_the_first_in_line(
  before: World,
  after: World,
  person: Id,
  how: Departure,
  land: Land,
) {
  require has_departed(before, after, person, how) or have_died(before, after, [person])
  claim if before.line(land) returns _ { has_passed_lawfully(before, after, person, land) }

  if before.ruler(land) == person and before.line(land) returns line {
    ruler = after.ruler(land)
    heir: Id? = if Int(ruler) < before.tree.people.size { ruler } else { none }
    statutes.names_one_heir(before.tree, occasion_of(before, land), heir, line.first()?.person)
  }
}
