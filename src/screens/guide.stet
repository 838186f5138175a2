// The pages that explain the game: the aim, betrothals, the keys and the laws.
import extra/term_ui as ui
import /src/app { App, moved }
import /src/family
import /src/lands { Land, Law }
import ./paint { Line, faint, plain, strong, tinted }

pub table Topic | title: Str {
  aim           | "Crowns by Marriage"
  betrothals    | "Betrothals"
  keys          | "Keys"
  laws          | "The laws of Orrowen"
}

const aim: List<Text> = [
  "You head House Wren, which holds the little county of Wrenmoor. Orrowen has seven crowns, under five laws that pull them apart. You win when one Wren wears them all. You lose if a rival does, or if nobody of yours is left outside the cloister.",
  "Your weapon is the wedding. Each match settles whose name the children bear, and a crown comes to your house when it passes to a child who bears yours. Other houses know that, and will name their price. If you let the children bear their name instead, they may pay you a dowry.",
  "Nobody in your house marries unless you arrange it. Once you have crowns, marry their heirs to each other, and send spare heirs to the cloister.",
  "For 80 gold, v brings one of them home, and h lists them last. They come back single, and stand in every line again, but no land moves. A betrothal that their vows broke stays broken, and nobody takes vows twice.",
  "To begin, press e to see the unwed heirs, Enter to go to one, and p to propose. Space turns the year.",
]

const betrothals: List<(Text, Text)> = [
  (
    "Making one.",
    "Two nobles may be betrothed if only age keeps them from marrying, neither is promised, and they were born at most ten years apart. p lists betrothals last. A house weighs one as it would that wedding today, but with the couple's ages at the wedding. The children's name is agreed now, and you pay any price now. A dowry is fixed now, and comes at the wedding. Within your house it's free.",
  ),
  (
    "While it stands.",
    "Neither may marry anyone else. It changes no line of succession, and doesn't join the houses. They wed by themselves, on the agreed terms, as the year begins in which the younger is 16, unless the campaign is over. B lists them, and the tree marks them with ◇.",
  ),
  (
    "Ending early.",
    "There's no dowry then. If one of them dies, you get half of the price back, rounded down. If one who isn't of your house gains a crown, and the children would bear another name, their house breaks it off and returns the whole price. If their partner's death brought the crown, it counts as a death.",
  ),
  (
    "A breach.",
    "If you break it, from B, or send your own to the cloister, you get nothing back. That year and for 25 more, the jilted house counts -20 points against your offers. Another breach restarts the time, and adds no points.",
  ),
  (
    "Rivals.",
    "After each year's weddings, rivals seek a betrothal for each member of 12 to 15 who holds a crown or is heir to one, the best claims first. They take the one that they like best, with a partner of 12 or more, that both houses accept for nothing. They never involve your house. n stops when such a rival turns 12 unpromised, so that you can ask first, and when a betrothal of yours ends or becomes a wedding.",
  ),
]

const keys: List<(Text, Text)> = [
  ("↑ ↓ ← →", "move in the family tree: ← to the parent, → to the eldest child"),
  ("f m s", "go to the father, mother or spouse"),
  ("enter, b", "show this person's own house's tree, or go back"),
  ("o, u", "go to the head of your house, or its next unwed member"),
  ("1 to 0, r", "choose a land on the map, or go to its ruler"),
  ("tab", "move between the tree and the line of succession"),
  ("w", "ask why this person is passed over, now or in the past"),
  ("x, esc", "try this person out as dead, and others too, or stop"),
  ("p", "propose a match for this person: a wedding or a betrothal"),
  ("B", "list the betrothals, or break one of yours"),
  ("v", "send one of your house to the cloister, or bring them home"),
  ("e, h, c", "list the unwed heirs, the houses, or the chronicle"),
  ("space, n", "pass a year, or pass years until there's news"),
  (
    "",
    "n stops for a widowed man of yours at any age, and a widow under {family.age_past_childbearing}",
  ),
  ("", "n doesn't stop just because someone who is promised turns 16"),
  ("l, ?", "read the laws, or these pages"),
  ("S, q, Q", "save, save and quit, or quit without saving. Q asks before losing play"),
]

table counsel(law: Law) -> Str {
  :sword                           => "Buy a prince for one of your daughters, so that his sons bear your name."
  :sons_first                      => "Watch for a ruler who has only daughters. A son will cost more."
  :seniority                       => "Marry its children into your name until the house withers. To keep it, your heir must be the oldest Wren."
  :partition                       => "Its heirs come cheaply, but only a lone child keeps the shares together."
  :distaff                         => "Win a daughter. If a king holds it, wed his son to his sister's daughter."
  :eldest_child or :youngest_child => "A county brings gold, but isn't needed to win."
}

pub fn show(edit app: App, topic: Topic) {
  var last_top: Size = 0
  ui.with_size((columns, rows) => {
    lines = paint.wrapped(paragraphs(topic), columns)
    last_top = max(lines.size - max(rows - 1, 1), 0)
    paint.pane(topic.title, lines[min(app.cursor, last_top)..])
  })

  paint.footer(app.notice, [
    ("←→", "aim, betrothals, keys, laws"),
    ("↑↓", "scroll"),
    ("esc", "play"),
  ])

  if paint.vertical_step() is some(step) { app.cursor = moved(app.cursor, step, last_top + 1) }
  if paint.horizontal_step() is some(step) {
    app.open(:guide(Topic.all[(Int(topic) + step).floor_mod(Topic.all.size)]))
  }
}

fn paragraphs(topic: Topic) -> List<Line> {
  match topic {
    :aim => aim.flat_map(text => spaced([plain(text)]))
    :betrothals => betrothals.flat_map(((lead, text)) => spaced([strong("{lead} "), plain(text)]))
    :keys => keys.map(((key, action)) => paint.padded([tinted(key, :cyan)], 11) + [plain(action)])
    :laws =>
      Law.all.flat_map(law => about(law)) + lands.common_law.flat_map(text => spaced([plain(text)]))
  }
}

fn about(law: Law) -> List<Line> {
  places = Land.all.filter(land => land.law == law).map(land => land.title).join(", ")
  spaced([strong("{law.title} ({places}). "), plain("{lands.statute(law)} "), faint(counsel(law))])
}

fn spaced(paragraph: Line) -> List<Line> { [paragraph, [plain(" ")]] }
