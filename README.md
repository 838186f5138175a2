# Crowns by Marriage

This is a game of dynasties for the terminal. You head House Wren, which holds one small county on the continent of Orrowen. There are no armies. You arrange marriages, generation after generation, so that the continent's seven crowns pass to your family.

You win when one Wren wears all seven. You lose if a rival does, or if nobody of your house is left alive outside the cloister. The difficulty is that the crowns pass by five different laws, which keep pulling them apart.

| Crown | Passes to |
|-|-|
| Varn | the eldest son, and never to or through a woman |
| Elsmere | sons first, and then daughters |
| Khard | the oldest of the royal house |
| Ambry, Sorrel and Quill, which make up Tress | the children, dealt out in turn |
| Skerry | the eldest child, through mothers only |

## Your first moves
You need a terminal of 80 by 24 or more, with 256 colors. Build the game, and start a campaign in a new file. The seed makes it the same campaign every time.

    stet build
    tmp/main first.save --seed 7

1. The game opens with a page about your aim. Press Esc to reach the court, which shows your family tree, the map and the line of succession for Varn. The top row says `Year 1000   House Wren   150 gold +9   Crowns: 0 of 7`.
2. Press `r` to go to Varn's ruler, and `x` to try him out as dead. A pane headed `If Osric died` says `Godwin Ostrand gets Varn`. That's only a preview, so press Esc to end it.
3. Press `u` four times, to go through your unwed relatives as far as `Merrick Wren, 22`. He is `Free to marry`.
4. Press `p` to list his possible brides. The first is Yrsa Corvane, who is heir to the county of Lowfen. Below the list are her house's reasons, and its answer: `-26 in all, so they'd refuse, unless you pay 52 gold.`
5. Press Enter to pay. The news says `Merrick Wren weds Yrsa Corvane`, and you have `98 gold`. Their children will be Wrens, with her claim to Lowfen.
6. Press Space to pass a year. The top row now begins `Year 1001   House Wren   107 gold`.
7. Press `q` to save and quit. Run `tmp/main first.save` to carry on.

## How to play
Each year you look for heirs whose claims you want, marry your own people to them, and then let time pass. Once you hold some crowns, you marry their heirs to each other, and send spare heirs to the cloister.

| Key | What it does |
|-|-|
| arrows, `f` `m` `s` | Browse the family tree, or go to the father, mother or spouse. |
| `1` to `0`, `r`, Tab | Choose a land, go to its ruler, or move down its line of succession. |
| `x` | Try this person out as dead, and others after them. Esc ends the preview. |
| `w` | Ask why this person is passed over. ← goes back through earlier successions. |
| `e`, `u` | List the unwed heirs of other houses, or go to your own unwed. |
| `p` | Propose a wedding or a betrothal. `t` changes whose name the children would bear. |
| `B` | List the betrothals. Enter and `s` go to the couple, and `b` breaks one of yours. |
| `v` | Send one of your house to the cloister, or bring them home. |
| Space, `n` | Pass a year, or pass up to ten until something needs your attention. |
| `h`, `c`, `l`, `?` | Read about the houses, the chronicle, the laws in full, or all the keys. |
| `S`, `q`, `Q` | Save, save and quit, or quit without saving. |

### Weddings
A man and a woman may marry at 16. Cousins may marry, but nobody may marry a descendant of their own or of either parent. Anyone of yours can also marry one of the gentry, who are untitled and bring no claims.

Each match settles whose name the children will bear, and a crown comes to your house when it passes to a child who bears yours. The other house adds up its reasons in points. If it gains, it gives you a dowry, and if it loses, it asks for gold. It refuses outright below -110 points, or if a crowned head's children would take another name.

### Betrothals
You can promise a child years ahead. Two nobles may be betrothed if only age keeps them from marrying, neither is promised, and they were born at most ten years apart. `p` lists betrothals last, each with its wedding year. A house weighs one as it would that wedding today, but with the couple's ages at the wedding. You agree on the children's name and pay any price now. A dowry is fixed now, and comes at the wedding.

While a betrothal stands, neither may marry anyone else. It changes no line of succession, and the houses don't count as joined. The tree marks the couple with ◇, the panel, `e` and `h` name the partner, and `u` skips them. They wed by themselves, on the agreed terms, as the year begins in which the younger is 16.

| It ends early, with no dowry, if | You get back |
|-|-|
| one of them dies, even if that crowns the other | half of the price, rounded down |
| one who isn't of your house gains a crown, and the children would bear another name | the whole price |
| you break it, or send your own to the cloister | nothing |

The last of those is a breach, and the game asks before you commit one. That year and for 25 more, the jilted house counts -20 points against your offers, whatever its temper. Another breach restarts the time, and adds no points. A preview says which betrothals its deaths would end, and what you'd get back.

A campaign opens with no betrothals, but rivals soon make their own. Each year they seek one for each unpromised member of 12 to 15 who holds a crown or is heir to one, the best claims first. They take the one that they like best, with a partner of 12 or more, that both houses accept for nothing. They never involve your house. `n` stops when such a rival turns 12, so that you can ask first.

### The cloister
`v` sends a member of your house who is 16 or more to the cloister, for a price. Their lands pass on as if they had died, and they leave every line of succession.

`h` lists those in vows after the rest of your house. `v` on one of them offers to bring them home for 80 gold, and shows each land for which they'd be among the first five in line. They come back single, stand in every line again, and can marry and have children. No land moves, though a former ruler may inherit the same land again. A marriage or betrothal that their vows ended stays ended, and a breach runs its time. Nobody takes vows twice.

### Saving and leaving
If you name no file, the campaign is kept in `crowns.save`. The game won't start one in a folder that's missing. If you've played since the last save, `Q` asks before it quits. `y` or `Y` then quits, Ctrl-C saves and quits, and any other key takes you back.

Ctrl-C, SIGTERM, SIGHUP, SIGINT, SIGQUIT or a closed terminal also saves a campaign that you've played. If something else has changed its file, such as a second copy of the game, that file is left alone. Your campaign goes beside it, in `crowns.save.rescued`, or `.rescued2` and so on if that's taken, and standard error says where. You can open that like any save.

Play since the last save can still be lost to a disk that fails, or to a folder that goes away or can't be written to. A signal can also lose it if the terminal stays open and takes no output for five seconds after that signal.

## What is proved
The compiler proves these for every possible campaign, when you run `stet prove`. They're about the rules, and not the screens. None of them says that the game can't crash.

**Succession.** The first in line for a land is the one person whom its law names, as written out in src/statutes.stet, whatever the cousin marriages and dead branches. If the law finds nobody, it's the nearest relative who may inherit. Nobody in a line is dead, in vows or of the gentry, and no woman is in Varn's.

At a death or at vows, each of that person's lands goes to the first in line, or to a newcomer if there's nobody. Nothing else moves a land, and every land always has one ruler, who is alive and not in vows. The lands of Tress go to the ruler's children in turn, and a dead or cloistered child's share is dealt among that child's children. If the ruler's line has died out, each goes back the way that it came, and those that reach the same forebear are dealt in turn from the eldest branch.

**History and previews.** A child is born to the mother's husband, in the house that their marriage names. Every succession is in the chronicle, and no entry, birth, death, vow or homecoming is ever rewritten. A preview passes lands on and ends betrothals by the same rule that a real year's deaths obey, and the campaign can't change during one. The lines of succession that the court is given are never out of date.

**Asking why.** Given a line of succession, "why" calls someone the heir just when they're first in it, and gives the true place of anyone that it says is behind. If it says that someone was barred, as by death, vows or sex, that was so at the time.

**Weddings.** A marriage joins one man and one woman, who are alive, out of vows and have no other spouse. Two such people who aren't promised may marry just when both are 16 and they aren't close kin. A house's answer, price and dowry follow exactly from its points, and a rival only picks a match that both houses accept for nothing. While the campaign lasts, your lawful offer goes through just when the other house agrees or asks no more than you have, and luck plays no part.

**Orders and gold.** An order that fails changes nothing. Only grown members of your own house can be sent to the cloister or wed to the gentry. A wedding moves exactly its price or dowry, and making a betrothal moves just its price. A gentry wedding or vows cost exactly their price, though vows that crown someone may also bring a betrothal's price back.

**Betrothals.** A standing betrothal joins two living, unwed nobles who are out of vows and promised only to each other, and nothing can make them close kin. While the campaign lasts, each that comes due becomes a marriage on the agreed terms. A death or vows end that person's betrothal, any that a rival's crown now forbids, and no other. Each end is recorded just once, and what you're owed for that kind of end is as the table above says. Rivals make no betrothal with your house or with anyone under 12, and break none to make another.

**Coming home.** Someone is brought home just when they're yours, alive and in vows, you have 80 gold, and the campaign isn't over. It costs exactly 80, is recorded in the chronicle, moves no land and changes nobody else. Their vows then bar them from no land, but still bar them from the successions that fell while they were away. Nobody takes vows twice.

**The end.** The campaign counts as won or lost just as the top of this page says.

**Saving.** Any change to the campaign counts as unsaved play until a save is noted. A rescue never replaces any file, and if it succeeds, the campaign is in a new one.

## What is checked as the game runs
Age and close kinship are checked again at every wedding, and every new betrothal is checked to be lawful.

A save is refused as damaged if its checksum is wrong, if it names someone who doesn't exist, if it contradicts itself about a family, a ruler or a betrothal, or if it has a number too large to play on from. Its past successions and marriages aren't judged again, so an edited save that's consistent is played, even with a woman on the throne of Varn.

## What is only tested
`stet test --scripts` tries these on chosen and random campaigns, so a rare mistake could still be hiding in them.

**The screens.** All that's drawn, and which key does what, is only tested. That includes the news, when `n` stops, and the first moves above.

**Succession and previews.** The order of each line behind its first is compared with a slow model, on inbred family trees. Tests also check that a year stops at the death that gathers every crown, and that a preview names the same new houses and gold as a real year does.

**Asking why.** Its other reasons are compared with that model, both at the time and long after. Tests also check its wording, that it's asked about the right line, and that it names the person who really inherited, in older saves too.

**Weddings and vows.** The proofs take a house's reasons and the prices of vows and of the gentry as given. Working those out is only tested, as is putting your offer to the right house. So is it that the price on the screen is the one you pay, that rivals wed only by agreement, that a gentry wedding really takes place, and that vows are accepted when they should be. The code that weighs matches is given no dice, and births and deaths are only decided in the year that they happen.

**Betrothals.** Random play is compared with a plain model, to check that the right kind of end is recorded, that you're paid what you're owed, and which betrothals rivals pick. Other tests cover the ages by which one is weighed, what a breach costs, and that no couple weds once the campaign is over.

**Saving and leaving.** Tests check that a saved campaign goes on exactly as it would have, that it survives a crash, and that older saves still load. They check that a file which can't be read or which something else wrote is left alone, and when and where a campaign is rescued. They try every way of leaving, even with thousands of keys waiting or twice in a row, and check that `Q` asks. They also change single numbers in a save, which must then be refused or play without a crash.

**That you can win.** A simple scripted player wins within 500 years in about three fifths of its campaigns (61 of the first 100 seeds), and the tests replay one of them.
