// How the world's betrothals are made, kept and ended.
part of world

pub fn World.betrothal_of(self, id: Id) -> Betrothal? {
  @betrothals.first_where(betrothal => betrothal.binds(id))
}

pub fn World.is_promised(self, id: Id) -> Bool { @betrothals.any(betrothal => betrothal.binds(id)) }

pub fn World.is_free_to_marry(self, id: Id) -> Bool {
  @person(id).is_single_adult(@year) and not @is_promised(id)
}

// Returns what forbids these two to marry today.
pub fn World.impediment(self, a: Id, b: Id) -> Impediment? {
  if @is_promised(a) or @is_promised(b) { :promised } else { @tree.impediment(a, b, @year) }
}

pub fn World.impediment_to_betrothal(self, a: Id, b: Id) -> Impediment? {
  // Only age keeps them from marrying.
  claim (result is none)
    == (@tree.impediment(a, b, @year) == :under_age
      and @person(a).sex != @person(b).sex
      and not family.are_too_close(@tree, a, b)
      and @person(a).house != family.gentry
      and @person(b).house != family.gentry
      and -10 <= @person(a).born - @person(b).born <= 10
      and every other in @betrothals { not other.binds(a) and not other.binds(b) })

  if a.house == family.gentry or b.house == family.gentry { return :not_noble }
  if @is_promised(a) or @is_promised(b) { return :promised }
  if (a.born - b.born).abs() > betrothals.widest_gap { return :far_apart }

  year = betrothals.wedding_year(@tree, a, b)
  if year <= @year { :both_of_age } else { @tree.impediment(a, b, year) }
}

pub fn World.betroth(edit self, betrothal: Betrothal) {
  require @impediment_to_betrothal(betrothal.suitor, betrothal.sought) is none
  proved require betrothals.is_sound(@tree, betrothal)
  claim @betrothals == old @betrothals + [betrothal]

  @record(:betrothal(betrothal))
  @betrothals.push(betrothal)
}

// Weds each couple whose year has come.
pub fn World.keep_betrothals(edit self) {
  while @betrothals.find_where(betrothal => betrothal.year(@tree) <= @year) is some(at) {
    Betrothal { suitor, sought, children, .. } = @betrothals[at]
    @end_betrothal(at, :wedding)
    @tree.wed(suitor, sought, children, @year)
  }
}

// Breaks this person's betrothal, on the player's order.
pub fn World.break_betrothal(edit self, person: Id) { @release(person, :broken) }

// What the player gets for the betrothals that have ended since this entry of the chronicle.
pub fn World.gold_since(self, first: Size) -> Int {
  @chronicle[first..].sum(entry => gold_from(entry.event))
}

fn gold_from(event: Event) -> Size {
  if event is :betrothal_ended(betrothal, end) { betrothal.gold_at(end) } else { 0 }
}

// Ends this person's betrothal, if they have one.
fn World.release(edit self, person: Id, end: End) {
  proved require end is not (:death(id) | :crown(id) | :vows(id)) or id == person

  if @betrothals.find_where(betrothal => betrothal.binds(person)) is some(at) {
    @end_betrothal(at, end)
  }
}

// A rival house breaks off a match that would give a crowned head's children another name.
fn World.release_the_crowned(edit self) {
  for land in lands.crowns {
    ruler = @ruler(land)
    if ruler.house != family.player
        and @betrothal_of(ruler) is some(betrothal)
        and betrothal.children != ruler.house {
      @release(ruler, :crown(ruler))
    }
  }
}

fn World.end_betrothal(edit self, at: Size, end: End) {
  require at < @betrothals.size
  proved require is_within(@tree, :betrothal_ended(@betrothals[at], end))

  betrothal = @betrothals.remove(at)
  @record(:betrothal_ended(betrothal, end))
}
