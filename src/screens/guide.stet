// The pages that explain the game: the aim, the keys and the laws.
import extra/term_ui as ui
import /src/app { App, moved }
import /src/lands { Land, Law }
import ./paint { Line, faint, plain, strong, tinted }

pub table Topic | title: Str {
  aim           | "Crowns by Marriage"
  keys          | "Keys"
  laws          | "The laws of Orrowen"
}

const aim: List<Text> = [
  "You head House Wren, which holds the little county of Wrenmoor. Orrowen has seven crowns, under five laws that pull them apart. You win when one Wren wears them all. You lose if a rival does, or if your house dies out.",
  "Your weapon is the wedding. Each match settles whose name the children bear, and a crown comes to your house when it passes to a child who bears yours. Other houses know that, and will name their price. If you let the children bear their name instead, they may pay you a dowry.",
  "Nobody in your house marries unless you arrange it. Once you have crowns, marry their heirs to each other, and send spare heirs to the cloister.",
  "To begin, press e to see the unwed heirs, Enter to go to one, and p to propose. Space turns the year.",
]

const keys: List<(Text, Text)> = [
  ("↑ ↓ ← →", "move in the family tree: ← to the parent, → to the eldest child"),
  ("f m s", "go to the father, mother or spouse"),
  ("enter, b", "show this person's own house's tree, or go back"),
  ("o, u", "go to the head of your house, or its next unwed member"),
  ("1 to 0, r", "choose a land on the map, or go to its ruler"),
  ("tab", "move between the tree and the line of succession"),
  ("w", "ask why this person is passed over, now or in the past"),
  ("x, esc", "try this person out as dead, and others too, or stop"),
  ("p", "propose a match for this person: a wedding or a betrothal"),
  ("B", "list the betrothals, or break one of yours"),
  ("v", "send one of your house to the cloister"),
  ("e, h, c", "list the unwed heirs, the houses, or the chronicle"),
  ("space, n", "pass a year, or pass years until there's news"),
  ("l, ?", "read the laws, or these pages"),
  ("S, q, Q", "save, save and quit, or quit without saving"),
]

table counsel(law: Law) -> Str {
  :sword                           => "Buy a prince for one of your daughters, so that his sons bear your name."
  :sons_first                      => "Watch for a ruler who has only daughters. A son will cost more."
  :seniority                       => "Marry its children into your name until the house withers. To keep it, your heir must be the oldest Wren."
  :partition                       => "Its heirs come cheaply, but only a lone child keeps the shares together."
  :distaff                         => "Win a daughter. If a king holds it, wed his son to his sister's daughter."
  :eldest_child or :youngest_child => "A county brings gold, but isn't needed to win."
}

pub fn show(edit app: App, topic: Topic) {
  var last_top: Size = 0
  ui.with_size((columns, rows) => {
    lines = paint.wrapped(paragraphs(topic), columns)
    last_top = max(lines.size - max(rows - 1, 1), 0)
    paint.pane(topic.title, lines[min(app.cursor, last_top)..])
  })

  paint.footer(app.notice, [("←→", "aim, keys, laws"), ("↑↓", "scroll"), ("esc", "play")])

  if paint.vertical_step() is some(step) { app.cursor = moved(app.cursor, step, last_top + 1) }
  if paint.horizontal_step() is some(step) {
    app.open(:guide(Topic.all[(Int(topic) + step).floor_mod(Topic.all.size)]))
  }
}

fn paragraphs(topic: Topic) -> List<Line> {
  match topic {
    :aim => aim.flat_map(text => spaced([plain(text)]))
    :keys => keys.map(((key, action)) => paint.padded([tinted(key, :cyan)], 11) + [plain(action)])
    :laws =>
      Law.all.flat_map(law => about(law)) + lands.common_law.flat_map(text => spaced([plain(text)]))
  }
}

fn about(law: Law) -> List<Line> {
  places = Land.all.filter(land => land.law == law).map(land => land.title).join(", ")
  spaced([strong("{law.title} ({places}). "), plain("{lands.statute(law)} "), faint(counsel(law))])
}

fn spaced(paragraph: Line) -> List<Line> { [paragraph, [plain(" ")]] }
