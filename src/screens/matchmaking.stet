// The possible spouses for the selected person, and what each one's house would say.
import extra/term_ui as ui
import extra/tui
import /src/app { App, moved }
import /src/betrothals
import /src/campaign
import /src/diplomacy { Match, Reply }
import /src/family { Id }
import /src/world { World }
import ./paint { Line, faint, is_typed, plain, strong, tinted }

// Whose name the children would bear.
pub type Terms = our_name | their_name

type Choice = wedding(Id) | gentry | betrothal(Id)

// Opens the screen, or says why it can't.
pub fn open(edit app: App) {
  if not app.is_ready_for_orders() { return }

  world = app.game.world
  person = world.person(app.person)
  if not person.is_free() { return app.report(:forbidden(:not_free)) }
  if person.marriage is not none { return app.report(:forbidden(:married)) }

  if world.betrothal_of(app.person) is some(betrothal) {
    partner = world.tree.full_name(betrothal.partner_of(app.person))
    app.notice =
      "They're promised to {partner}, and the wedding is set for {betrothal.year(world.tree)}."
  } else if person.house == family.gentry {
    app.notice = "The widowed gentry don't marry again."
  } else if choices(app).is_empty() {
    app.notice = "Nobody in your house is free to marry them."
  } else {
    app.open(:matchmaking(:our_name))
  }
}

// Every match that the player could make for the selected person: today's weddings, the gentry, and
// then betrothals. In each, the best claims come first.
fn choices(app: App) -> List<Choice> {
  world = app.game.world
  is_ours = world.is_ours(app.person)
  people = world.tree.living()
    .filter(id => if is_ours { world.person(id).house != family.gentry } else { world.is_ours(id) })
    .sorted_by(
      id => (
        world.person(id).is_past_childbearing(world.year),
        -app.outlook.birthright(world, id),
        world.age(id),
      )
    )
  var found =
    people.filter(id => world.impediment(app.person, id) is none).map(id => Choice.wedding(id))
  if is_ours and world.is_free_to_marry(app.person) { found.push(:gentry) }
  found + people
    .filter(id => world.impediment_to_betrothal(app.person, id) is none)
    .map(id => Choice.betrothal(id))
}

fn offer_with(app: App, candidate: Id, terms: Terms) -> Match {
  world = app.game.world
  (suitor, sought) = if world.is_ours(app.person) {
    (app.person, candidate)
  } else {
    (candidate, app.person)
  }

  Match {
    suitor,
    sought,
    children: if terms is :our_name { family.player } else { world.person(sought).house },
  }
}

pub fn show(edit app: App, terms: Terms) {
  world = app.game.world
  rows = choices(app)
  lines = rows.map(choice => choice_line(app, choice, terms))
  chosen = rows[app.cursor]
  ui.styled_text(
    [plain("A match for ")]
      + paint.person_label(world, app.person)
      + paint.standings(app.outlook, app.person),
    wraps: false,
  )
  paint.pane(
    if terms is :our_name {
      "Children to bear your name"
    } else {
      "Children to bear the other house's name"
    },
    lines,
    app.cursor,
  )
  envoys_report(app, chosen, terms)
  paint.footer(app.notice, [
    ("↑↓", "choose"),
    ("t", "change the children's name"),
    ("enter", "propose"),
    ("esc", "back"),
  ])

  if paint.vertical_step() is some(step) { app.cursor = moved(app.cursor, step, lines.size) }
  if is_typed('t') {
    cursor = app.cursor
    app.open(:matchmaking(if terms is :our_name { :their_name } else { :our_name }))
    app.cursor = cursor
  }

  if ui.is_pressed(:enter) {
    app.give(match chosen {
      :wedding(id) => :propose(offer_with(app, id, terms))
      :gentry => :wed_gentry(app.person)
      :betrothal(id) => :betroth(offer_with(app, id, terms))
    })
  }
}

fn choice_line(app: App, choice: Choice, terms: Terms) -> Line {
  match choice {
    :gentry =>
      paint.padded([plain("  Someone of the gentry")], 28) + [price(app, campaign.cost_of_gentry)]
    :wedding(id) =>
      candidate_line(app, id, offer_with(app, id, terms)) + paint.standings(app.outlook, id)
    :betrothal(id) => candidate_line(app, id, offer_with(app, id, terms))
      + [tinted(" weds in {betrothals.wedding_year(app.game.world.tree, app.person, id)}", :cyan)]
      + paint.standings(app.outlook, id)
  }
}

fn candidate_line(app: App, id: Id, offer: Match) -> Line {
  world = app.game.world
  answer = match campaign.reply_to(world, app.outlook, offer) {
    :gives_dowry(0) => tinted("agreed", :green)
    :gives_dowry(dowry) => tinted("gives {dowry} gold", :green)
    :asks(gold) => price(app, gold)
    :refuses(_) => tinted("refused", :red)
  }

  paint.padded(paint.padded(paint.person_label(world, id), 28) + [answer], 43)
}

fn price(app: App, gold: Size) -> tui.Run {
  tinted("asks {gold} gold", if gold <= app.game.gold { :usual } else { :red })
}

fn envoys_report(app: App, choice: Choice, terms: Terms) {
  chosen: Match? = if choice is :wedding(id) | :betrothal(id) {
    offer_with(app, id, terms)
  } else {
    none
  }

  world = app.game.world
  var title = "Your envoy", lines = List<Line>()
  match chosen {
    none =>
      lines.push([plain("The gentry bring no claims, and the children always bear your name.")])
    some(offer) if world.is_ours(offer.sought) => {
      lines.push([
        plain(
          "Both are of your house, so there's nobody to ask. Their children would join their claims."
        ),
      ])
    }
    some(offer) => {
      house = world.tree.houses[world.person(offer.sought).house]
      appraisal = diplomacy.appraise(world, app.outlook, offer.sought, offer.suitor, offer.children)
      title = "How {house.temper.name} House {house.name} sees it"
      lines.push([
        strong(
          "{signed(appraisal.score())} in all, so {verdict(appraisal.reply(), choice is :betrothal(_))}"
        ),
      ])
      for reason in appraisal.reasons {
        lines.push([
          tinted(signed(reason.points), if reason.points > 0 { :green } else { :red }),
          plain(" {reason.motive.text}"),
        ])
      }
    }
  }

  paint.prose(title, lines, height: :fixed(max(lines.size + 2, 9)))
}

fn signed(points: Int) -> Text { "{if points > 0 { "+" } else { "" }}{points}".pad_start(4) }

fn verdict(reply: Reply, is_betrothal: Bool) -> Text {
  (now, later) = if is_betrothal { (" now", " at the wedding") } else { ("", "") }
  match reply {
    :gives_dowry(0) => "they'd agree."
    :gives_dowry(dowry) => "they'd agree, and give a dowry of {dowry} gold{later}."
    :asks(gold) => "they'd refuse, unless you pay {gold} gold{now}."
    :refuses(refusal) => "they'd refuse: {refusal.text}."
  }
}
