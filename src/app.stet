// The state of the interface: the campaign, and where the player is looking.
import ./campaign { Campaign, Objection }
import ./family { Id }
import ./outlook { Outlook }
import ./pedigree
import ./world { World }

pub type App {
  pub readonly game: Campaign,
  pub readonly outlook: Outlook,
  pub readonly person: Id,
  // The top of the family tree, which always includes `person`.
  pub readonly root: Id,
  trail: List<Id> = [],
  // The chronicle's entries from here on are news.
  pub readonly news_from: Size,
  pub notice: Text = "",
}

pub fn App.new(take game: Campaign) -> App {
  world = game.world
  person = world.head_of(family.player) else world.ruler(:wrenmoor)
  App {
    outlook: Outlook.new(world),
    person,
    root: pedigree.root_for(world.tree, person),
    news_from: world.chronicle.partition_point(entry => entry.year < world.year - 1),
    game,
  }
}

// The world that the screen shows.
pub fn App.world(self) -> read World { @game.world }

// Jumps to someone, and remembers the way back.
pub fn App.go_to(edit self, person: Id) {
  if person != @person { @trail.push(@person) }
  @look_at(person)
}

pub fn App.go_back(edit self) {
  if @trail.pop() is some(person) { @look_at(person) }
}

fn App.look_at(edit self, person: Id) {
  @person = person
  @root = pedigree.root_for(@world().tree, person)
}

pub fn App.move_in_tree(edit self, by: Int) {
  rows = pedigree.rows(@world().tree, @root)
  @person = rows[moved(row_of(rows, @person), by, rows.size)].person
}

// From the top of the tree, this takes in another generation.
pub fn App.climb(edit self) {
  rows = pedigree.rows(@world().tree, @root)
  if rows[row_of(rows, @person)].parent is some(parent) {
    @person = parent
  } else if pedigree.namesake(@world().tree, @root) is some(parent) {
    (@person, @root) = (parent, parent)
  }
}

pub fn App.descend(edit self) {
  if @world().person(@person).children.first() is some(child) { @person = child }
}

pub fn row_of(rows: [pedigree.Row], person: Id) -> Size {
  rows.find_where(row => row.person == person) else panic("the tree includes the selected person")
}

// Moves a cursor in a list of `count` rows, and stops at the ends.
pub fn moved(cursor: Size, by: Int, count: Size) -> Size { max(min(cursor + by, count - 1), 0) }

pub fn App.advance(edit self) {
  first_news = @game.world.chronicle.size
  @game.advance() catch objection { return @report(objection) }
  @news_from = first_news
  @refresh()
}

fn App.report(edit self, objection: Objection) { @notice = objection_text(objection) }

fn App.refresh(edit self) { @outlook = Outlook.new(@world()) }

fn objection_text(objection: Objection) -> Text {
  match objection {
    :game_over => "The campaign is over."
    :not_yours => "You can only give orders to your own house."
    :forbidden(:not_free) => "The dead and the cloistered are past such things."
    :forbidden(:married) => "They're already married."
    :forbidden(:under_age) => "They have to be {family.age_of_consent} first."
    :forbidden(:same_sex) => "The church only marries a man to a woman."
    :forbidden(:close_kin) => "They're too near in blood."
    :wrong_house => "The children have to take the name of a noble parent."
    :refused(refusal) => "They refuse: {refusal.text}."
    :too_poor(price) => "That would take {price} gold, which is more than you have."
    :last_of_the_house => "The last of your house can't take vows."
  }
}
