// The state of the interface: the campaign, and where the player is looking.
import ./betrothals { Betrothal }
import ./campaign { Campaign, Objection, Outcome }
import ./diplomacy { Match }
import ./family { Id }
import ./lands { Land }
import ./news { News }
import ./outlook { Outlook }
import ./pedigree
import ./screens/guide { Topic }
import ./screens/inquiry { Inquiry }
import ./screens/matchmaking { Terms }
import ./screens/roster { Page }
import ./world { World, have_died }

const longest_skip = 10

pub type Screen =
  | court
  | chronicle(least: news.Weight)
  | inquiry(Inquiry)
  | matchmaking(Terms)
  | roster(Page)
  | betrothals
  | breach(Betrothal)
  | vows
  | homecoming
  | guide(Topic)
  | ending(Outcome)

pub type Order =
  | propose(Match)
  | betroth(Match)
  | break_betrothal(Id)
  | wed_gentry(Id)
  | cloister(Id)
  | bring_home(Id)

// Which list the up and down arrows move in.
pub type Focus = tree | line

// What has become of the play since the program started.
pub type Progress = unplayed | unsaved | saved

// The world as it would be if the people in `dead` died now, in that order.
pub data Preview { dead: List<Id>, world: World }

pub type App {
  pub readonly game: Campaign,
  pub readonly preview: Preview? = none,
  pub readonly outlook: Outlook,  // of the world that the screen shows
  pub readonly person: Id,
  // The top of the family tree, which always includes `person`.
  pub readonly root: Id,
  pub readonly screen: Screen = :court,
  pub cursor: Size = 0,  // the selected row, on any screen but the court
  pub land: Land = :varn,
  pub focus: Focus = :tree,
  trail: List<Id> = [],
  pub readonly news: News,
  pub readonly progress: Progress = :unplayed,
  pub notice: Text = "",
}
  // A preview shows what its deaths would do to the campaign as it stands now.
  claim if @preview is some(preview) { have_died(@game.world, preview.world, preview.dead) }
  // A real year stops at the death that gathers every crown, so no death is tried after that one.
  claim every method except [suppose_dead] {
    if (old @game).world.sovereign() is none
        and old @preview is some(before)
        and before.world.sovereign() is not none {
      (@preview?.dead else []).is_prefix_of(before.dead)
    }
  }
  // The lines and prices on the screen are never out of date.
  claim identical(@outlook, Outlook.new(shown(@game, @preview)))
  // Only orders and the passing of years change the campaign, and never during a preview.
  claim every method except [advance, skip_to_news, pass_years, give] {
    identical(@game, old @game)
  }
  claim every method {
    if old @preview is not none { identical(@game, old @game) }
  }
  // Any change to the campaign counts as unsaved play, until a save is noted.
  claim every method except [note_saved] {
    if old @progress is :unsaved or not identical(@game, old @game) { @progress is :unsaved }
  }

pub fn App.new(take game: Campaign) -> App {
  world = game.world
  person = world.head_of(family.player) else world.ruler(:wrenmoor)
  outlook = Outlook.new(world)
  first_entry = world.chronicle.partition_point(entry => entry.year < world.year - 1)
  App {
    news: News { first_entry }.after(:year, world, outlook),
    outlook,
    person,
    root: pedigree.root_for(world.tree, person),
    game,
  }
}

// The world that the screen shows.
pub fn App.world(self) -> read World { shown(@game, @preview) }

fn shown(game: Campaign, preview: Preview?) -> read World {
  if preview is some(supposed) { supposed.world } else { game.world }
}

pub fn App.open(edit self, screen: Screen) { (@screen, @cursor) = (screen, 0) }

// Returns to the court, with this person selected.
pub fn App.visit(edit self, person: Id) {
  @open(:court)
  @go_to(person)
}

// Jumps to someone, and remembers the way back.
pub fn App.go_to(edit self, person: Id) {
  if person != @person { @trail.push(@person) }
  @look_at(person)
}

pub fn App.go_back(edit self) {
  if @trail.pop() is some(person) { @look_at(person) }
}

fn App.look_at(edit self, person: Id) {
  @person = person
  @root = pedigree.root_for(@world().tree, person)
}

pub fn App.move_in_tree(edit self, by: Int) {
  rows = pedigree.rows(@world().tree, @root)
  @person = rows[moved(row_of(rows, @person), by, rows.size)].person
}

// From the top of the tree, this takes in another generation.
pub fn App.climb(edit self) {
  rows = pedigree.rows(@world().tree, @root)
  if rows[row_of(rows, @person)].parent is some(parent) {
    @person = parent
  } else if pedigree.namesake(@world().tree, @root) is some(parent) {
    (@person, @root) = (parent, parent)
  }
}

pub fn App.descend(edit self) {
  if @world().person(@person).children.first() is some(child) { @person = child }
}

// The next of the player's house who is free to marry, going round from the youngest to the oldest.
pub fn App.next_unwed(self) -> Id? {
  world = @world()
  unwed = world.members(family.player).filter(id => world.is_free_to_marry(id)).reversed()
  if unwed.find(@person) is some(at) { unwed[(at + 1) % unwed.size] } else { unwed.first() }
}

// The ruler of the selected land, and then those in line for it.
pub fn App.ruler_and_line(self) -> List<Id> {
  [@world().ruler(@land)] + @outlook.line(@land).map(claimant => claimant.person)
}

pub fn App.move_in_line(edit self, by: Int) {
  people = @ruler_and_line()
  at = if people.find(@person) is some(cursor) { moved(cursor, by, people.size) } else { 0 }
  @look_at(people[at])
}

pub fn App.choose_land(edit self, land: Land) {
  @land = land
  if @focus is :line { @go_to(@world().ruler(land)) }
}

// Tries out the selected person as dead. If they already are, this takes that back, along with any
// deaths that were tried after theirs.
pub fn App.try_death(edit self) {
  var dead = copy @preview?.dead else []
  if dead.find(@person) is some(at) {
    dead.truncate(at)
  } else if @world().person(@person).died is not none {
    @notice = "They're dead already."
    return
  } else if @game.world.sovereign() is none and @world().sovereign() is not none {
    @notice = "The campaign would be over before anyone else died."
    return
  } else {
    dead.push(@person)
  }

  @suppose_dead(dead)
}

pub fn App.end_preview(edit self) { @suppose_dead([]) }

fn App.suppose_dead(edit self, dead: [Id]) {
  claim (@preview?.dead else []) == dead

  @preview = if dead.is_empty() {
    none
  } else {
    Preview { dead, world: @game.world.supposing_dead(dead) }
  }

  @outlook = Outlook.new(shown(@game, @preview))

  // The founder of a house that only a preview raised has now gone.
  count = @world().tree.people.size
  @trail.retain(id => Int(id) < count)
  if Int(@person) >= count { @look_at(@world().ruler(@land)) }
}

// Orders are for the real world, so none is taken during a preview.
pub fn App.is_ready_for_orders(edit self) -> Bool {
  if @preview is not none {
    @notice = "This is only a preview. Press Esc to go back to the real world."
  }

  @preview is none
}

pub fn row_of(rows: [pedigree.Row], person: Id) -> Size {
  rows.find_where(row => row.person == person) else panic("the tree includes the selected person")
}

// Moves a cursor in a list of `count` rows, and stops at the ends.
pub fn moved(cursor: Size, by: Int, count: Size) -> Size { max(min(cursor + by, count - 1), 0) }

pub fn App.advance(edit self) { @pass_years(1) }

pub fn App.skip_to_news(edit self) { @pass_years(longest_skip) }

// Stops early if something calls for the player's attention.
fn App.pass_years(edit self, most: Size) {
  if not @is_ready_for_orders() { return }

  first_entry = @game.world.chronicle.size
  var latest = News { first_entry }
  for _ in 0..most {
    @game.advance() catch objection { return @report(objection) }
    (@outlook, @progress) = (Outlook.new(@game.world), :unsaved)
    latest = latest.after(:year, @game.world, @outlook)
    @news = latest
    @return_to_play()
    if @screen is :ending(_)
        or news.calls_for_attention(@game.world, @outlook, @game.world.chronicle[first_entry..]) {
      return
    }
  }
}

// Carries out an order and returns to the court, or else says why not.
pub fn App.give(edit self, order: Order) {
  // The screens work out each price from `outlook`, and just that much gold moves.
  claim identical(@game, old @game) or match order {
    :propose(offer) => campaign.is_settled(
      campaign.reply_to(old @game.world, old @outlook, offer),
      old @game.gold,
      @game.gold,
    )
    :betroth(offer) => campaign.has_made_betrothal(
      offer,
      campaign.reply_to(old @game.world, old @outlook, offer),
      old @game,
      @game,
    )
    :break_betrothal(_) => @game.gold == old @game.gold
    :wed_gentry(_) => @game.gold == old @game.gold - campaign.cost_of_gentry
    :cloister(person) => @game.gold
      == old @game.gold
        - campaign.endowment(old @outlook, person)
        + @game.world.gold_since(old @game.world.chronicle.size)
    :bring_home(_) => @game.gold == old @game.gold - campaign.cost_of_homecoming
  }

  if not @is_ready_for_orders() { return }

  first_entry = @game.world.chronicle.size
  {
    match order {
      :propose(offer) => @game.propose(offer)
      :betroth(offer) => @game.betroth(offer)
      :break_betrothal(person) => @game.break_betrothal(person)
      :wed_gentry(person) => @game.wed_gentry(person)
      :cloister(person) => @game.cloister(person)
      :bring_home(person) => @game.bring_home(person)
    }
  } catch objection {
    return @report(objection)
  }

  (@outlook, @progress) = (Outlook.new(@game.world), :unsaved)
  @news = News { first_entry }.after(:order, @game.world, @outlook)
  @return_to_play()
}

pub fn App.return_to_play(edit self) {
  @open(if campaign.outcome(@game.world) is some(outcome) { :ending(outcome) } else { :court })
}

pub fn App.note_saved(edit self) {
  if @progress is :unsaved { @progress = :saved }
  @notice = "Saved."
}

pub fn App.report(edit self, objection: Objection) { @notice = objection_text(objection) }

fn objection_text(objection: Objection) -> Text {
  match objection {
    :game_over => "The campaign is over."
    :not_yours => "You can only give orders to your own house."
    :forbidden(:not_free) => "The dead and the cloistered are past such things."
    :forbidden(:married) => "They're already married."
    :forbidden(:betrothed) => "They're already promised."
    :forbidden(:under_age) => "They have to be {family.age_of_consent} first."
    :forbidden(:same_sex) => "The church only marries a man to a woman."
    :forbidden(:close_kin) => "They're too near in blood."
    :forbidden(:not_noble) => "Only nobles are betrothed."
    :forbidden(:far_apart) => "They were born more than {betrothals.widest_gap} years apart."
    :forbidden(:both_of_age) => "They're old enough to marry now."
    :wrong_house => "The children have to take the name of a noble parent."
    :refused(refusal) => "They refuse: {refusal.text}."
    :too_poor(price) => "That would take {price} gold, which is more than you have."
    :not_betrothed => "They aren't promised to anyone."
    :not_in_vows => "They aren't in the cloister."
    :vowed_before => "They've come home from the cloister, and can't take vows again."
    :last_of_the_house => "The last of your house can't take vows."
  }
}
