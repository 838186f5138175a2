// What supposed deaths or vows would do: the court's pane for a preview, and the lines that the
// screen of vows shares with it.
import extra/term_ui as ui
import /src/app { Preview }
import /src/campaign { Outcome }
import /src/lands { Land }
import /src/world { World }
import ./paint { Line, name, plain }

pub fn show(real: World, preview: Preview, room: Int) {
  supposed = preview.world
  var lines = gains(real, supposed)
  if lines.is_empty() { lines.push([plain("No land would change hands.")]) }
  if campaign.outcome(real) is none and campaign.outcome(supposed) is some(outcome) {
    lines.push([paint.strong(foretold(outcome))])
  }

  dead = preview.dead.map(id => supposed.person(id).name).join(", then ")
  summary = "betrothals end: {supposed.gold_since(real.chronicle.size)} gold back in all"
  ui.with_size(height: :fit, (columns, _) => {
    var rows = paint.wrapped(lines, columns)
    rows.append(
      paint.fitted(ended_betrothals(real, supposed), columns, room - 1 - rows.size, summary)
    )
    paint.pane("If {dead} died", rows, height: :fixed(max(rows.size, 4) + 1))
  })
}

table foretold(outcome: Outcome) -> Str {
  :won(_)    => "You would win, with every crown."
  :beaten(_) => "You would lose to a rival with every crown."
  :extinct   => "You would lose, with nobody left."
}

// Lists the lands that would change hands, grouped by who would get them.
pub fn gains(real: World, supposed: World) -> List<Line> {
  passing = Land.all.filter(land => supposed.ruler(land) != real.ruler(land))
  var lines = List<Line>()
  for heir, gained in passing.group_by(land => supposed.ruler(land)) {
    lines.push([name(supposed, heir), plain(" gets {gained.map(land => land.title).join(", ")}")])
  }

  lines
}

// Lists the betrothals that a supposed death or crowning would end, the player's first.
pub fn ended_betrothals(real: World, supposed: World) -> List<Line> {
  var ours = List<Line>(), others = List<Line>()
  for entry in supposed.chronicle[real.chronicle.size..] {
    :betrothal_ended(betrothal, end) = entry.event else continue
    cause = match end {
      :death(_) => "death would end the betrothal"
      :crown(id) => "{if real.person(id).sex is :male { "his" } else { "her" }} house would break off the betrothal"
      :wedding | :vows(_) | :broken => continue
    }

    couple = "{real.person(betrothal.suitor).name} and {real.person(betrothal.sought).name}"
    if betrothal.is_ours(real.tree) {
      ours.push([
        paint.strong("{couple}: {betrothal.gold_at(end)} gold back"),
        plain(", as {cause}"),
      ])
    } else {
      others.push([plain("{couple}: {cause}")])
    }
  }

  ours + others
}
