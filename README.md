# Crowns by Marriage

A full-screen terminal game. You head House Wren, which holds one small county on the continent of Orrowen. Its seven crowns pass by five laws that pull them apart. Arrange marriages, generation after generation, until one Wren wears them all.

| Crown | Passes to |
|-|-|
| Varn | the eldest son, and never to or through a woman |
| Elsmere | sons first, and then daughters |
| Khard | the oldest of the royal house |
| Ambry, Sorrel and Quill | the children, dealt out in turn |
| Skerry | the eldest child, through mothers only |

## Running it
    stet build
    tmp/main                        # resumes crowns.save, or starts a campaign
    tmp/main second.save --seed 7   # starts a repeatable campaign in a new file

It's laid out for a terminal of 80 by 24 or more, with 256 colors.

| Key | |
|-|-|
| arrows, `f` `m` `s` | browse the family tree, or go to the father, mother or spouse |
| `1` to `0`, Tab | choose a land, and move down its line of succession |
| `x` | try this person out as dead, and others after them. Esc ends the preview |
| `w` | ask why this person is passed over. ← goes back through earlier successions |
| `e`, `u`, `p` | list the unwed heirs, go to your own unwed, and propose a wedding or a betrothal |
| `B` | list the betrothals. Enter and `s` go to the couple, and `b` breaks one of yours |
| `v` | send one of your house to the cloister, or bring them home |
| Space, `n` | pass a year, or pass years until there's news |
| `h`, `c`, `l`, `?` | the houses, the chronicle, the laws, and all the keys |
| `S`, `q`, `Q` | save, save and quit, or quit without saving |

If you've played since the last save, `Q` asks first. `y` or `Y` then quits, Ctrl-C saves as usual, and any other key only takes you back.

Ctrl-C, SIGTERM, SIGHUP, SIGINT, SIGQUIT or a lost terminal also saves a campaign that has been played. If something else has changed its file, such as a second copy of the game, that file is left alone. The campaign goes beside it, in `crowns.save.rescued`, or `.rescued2` and so on if that's taken, and standard error says where. Open it like any save, as in `tmp/main crowns.save.rescued`.

A campaign won't start in a folder that's missing. But play since the last save can still be lost to a disk that fails, or to a folder that goes away later or can't be written to. A signal can also lose it if the terminal stays open and takes no output for five seconds after that signal.

## Betrothals
Two nobles may be betrothed if only age keeps them from marrying, neither is promised, and they were born at most ten years apart. `p` works for children too, and lists betrothals last, each with its wedding year. A house weighs one as it would that wedding today, but with the couple's ages at the wedding, and refuses on the same grounds. The children's house is agreed now, and you pay any price now. A dowry is fixed now, and comes at the wedding. Within your house it's free.

While it stands, neither may marry anyone else. It changes no line of succession, and the houses don't count as joined. The tree marks the couple with ◇, the panel, `e` and `h` name the partner, and `u` skips them. As the year begins in which the younger is 16, they wed by themselves on the agreed terms, unless the campaign is over.

| It ends early, with no dowry, if | You get back |
|-|-|
| one of them dies, even if that crowns the other | half of the price, rounded down |
| one who isn't of your house gains a crown, and the children would bear another name | the whole price |
| you break it, or send your own to the cloister | nothing |

The last is a breach. That year and for 25 more, the jilted rival house counts -20 points against your offers, whatever its temper. Another breach restarts the time, and adds no points. Both orders show this and ask first. A preview says which betrothals its deaths would end, and what you'd get back.

After their weddings each year, rivals seek a betrothal for each unpromised member of 12 to 15 who holds a crown or is heir to one, the best claims first. They take the one that they like best, with a partner of 12 or more, that both houses accept for nothing. They never involve your house. New campaigns and older saves open with no betrothals.

`n` stops when such a rival turns 12 unpromised, so that you can ask first. It also stops when one of your betrothals ends or becomes a wedding, and for a widowed man of yours at any age. It doesn't stop just because someone who is promised turns 16, though the news still says so.

## Coming home from the cloister
`v` on a living member of your house who is in vows offers to bring them home, for 80 gold. It shows each land for which they'd be among the first five in line, with the place. `y` does it, and Esc leaves things alone. It's refused if you can't pay, during a preview, or once the campaign is over. `h` lists those in vows after the rest of your house.

They then stand in every line of succession where its law puts them, and can marry, be betrothed and have children like anyone else. No land moves as they come home, though a former ruler may inherit the same land again. They come back single: a marriage or betrothal that their vows ended stays ended, and a breach runs its time. Nobody takes vows twice. The chronicle and the news record the return, and it works in older saves too.

The campaign is still lost when nobody of yours is left outside the cloister.

## What's proved
None of the proofs says that the game can't crash. They also stop short of the screens: what's drawn, and which key does what, is only tested.

**Succession**
- Nobody stands in a line of succession who is dead, cloistered or of the gentry (the untitled spouses), and no woman stands in Varn's.
- The first in line is the one person that the land's law names (as written out in src/statutes.stet), whatever the cousin marriages and dead branches. If the law finds nobody, it's the nearest relative who may inherit, and the line is empty only if there's none. The order behind the first is only tested.
- At a death or at vows, each of that person's lands goes to the first in line, or to a newcomer if there's nobody, and no other land moves. The forebears through whom it came are recorded truly.
- A ruler's lands in Tress (Ambry, Sorrel and Quill) go to the children in turn, however the ruler came by them. A dead or cloistered child's share is dealt among that child's children.
- If the ruler has no descendant who may inherit, each land of Tress goes back the way that it came, to the nearest forebear whose branch has an heir. Lands that reach the same forebear are dealt in turn from the eldest branch, which loses no turn to a land that went elsewhere.
- Nothing else moves a land: not a wedding, a birth, a homecoming or a new house. Every land always has one ruler, who is alive and not in vows.
- A child is born to the mother's husband, in the house that their marriage names. Parents and children always agree, and children are listed eldest first.

**Previews and "why"**
- A preview of any number of deaths passes the lands on one death at a time, by the same rule that a real year's deaths obey. No death can be tried after one that gathers every crown. The name of a new house in a preview is only tested.
- A preview is always of the campaign as it stands, and the campaign can't change during one. The lines of succession that the court shows are never out of date.
- Every succession is in the chronicle, with all that's needed to work it out again. No entry, birth, parent, death, vow or homecoming is ever rewritten.
- "Why" calls someone the heir just when they're first in line, and if it says that they're behind the heir, it gives their place in that line. If it says that they're barred, as by death, vows or sex, that was so at the time. That it's asked about the right line is only tested, as are its other reasons and its wording.

**Marriage and gold**

Here and for betrothals, the proofs take a house's reasons, and the prices of vows and of the gentry, as given. Working those out, and putting your offer to the right house, are only tested.
- A marriage joins one man and one woman who are alive and not in vows, and neither has another spouse. Both name the same house for their children.
- Two such people who are single and unpromised may marry just when both are 16, and neither descends from the other or from a parent of the other.
- A house refuses outright just when its crowned head's children would take another name, or its reasons add up to less than -110 points. Otherwise it agrees for nothing just when they add up to zero or more. A price that it asks makes up exactly the shortfall, and a dowry is exactly its gain. The match that a rival picks is one that both houses agree to for nothing.
- While the campaign lasts, a lawful proposal goes through just when the other house agrees, or asks no more than you have. Luck plays no part in that.
- Only grown members of your own house can be sent to the cloister or wed to the gentry. An order to wed the gentry is accepted if they're single and unpromised, and you can pay. That they then really marry, and that vows are accepted when they should be, are only tested.
- A match moves exactly its price or dowry. A gentry wedding or vows cost exactly their price, though vows that crown someone may also bring a betrothal's price back. An order that fails changes nothing.

**Betrothals**
- A standing betrothal joins a man and a woman who are noble, alive, unwed and not in vows, were born at most ten years apart, and are promised only to each other. Close kinship is checked whenever one is made, and nothing can make them close kin later.
- A betrothal that you offer goes through just when it's lawful, and the other house agrees or asks no more than you have. Just the price moves then.
- While the campaign lasts, none stands once both are 16. Each that has come due becomes a marriage on the agreed terms.
- A death or vows end that person's betrothal, any that a rival's crown now forbids, and no other. A preview ends the same ones. Your breach ends just the one, and moves no gold.
- When a betrothal ends, the chronicle records that just once. You're then owed the dowry for a wedding, half of the price for a death, all of it for a crown, and nothing for a breach. So an early end never owes you more than you paid. That the right kind of end is recorded, and that you're paid just what you're owed, are only tested.
- Rivals make no betrothal with your house or with anyone under 12, and break none to make another.

**Coming home**
- Someone is brought home just when they're of your house, alive and in vows, you have 80 gold, and the campaign isn't over. It costs exactly 80. If it's refused, nothing changes.
- They're then out of vows and single, and the chronicle says so. No land moves, no betrothal is made or ended, and nobody else changes.
- Their vows no longer bar them from any land, but still bar them from each past succession that fell while they were in the cloister.
- Nobody takes vows twice.

**The end**
- The campaign counts as won just when one member of your house holds every crown. It's lost just when someone else does, or nobody of your house is left alive and out of the cloister.

**Saving**
- Any change to the campaign counts as unsaved play until a save is noted. That one is only noted once it has succeeded, and that `Q` then asks, are only tested.
- Saving beside a changed file never replaces any file, and if it succeeds, the campaign is in a new one. When that happens, which name is picked and the message are only tested.

## What's checked as it runs
- Age and close kinship are checked again at every wedding, including the rivals' and those of the betrothed. Every new betrothal is checked to be lawful.
- A save is refused unless its checksum is right, every person and house that it names exists, its parents, children and spouses agree, its rulers are alive, nobody comes home before taking vows, its descents are real, its betrothals can be kept, and its years, gold and ticks leave room to play on. Play is proved to keep all of those but the checksum and the room. A save's past successions and marriages aren't judged again, so a forgery that's consistent is loaded.

## What's only tested
- The whole order of each line, for every share of Tress and whichever lines its lands came by, against a slow model on generated inbred trees, and that everyone moves up one place when the heir dies.
- That the reasons and places in the answers to "why" are true, against that model, both at the time and long after. Real successions are also explained in the same words up to 120 years later, and the heir that's named is the one who inherited, in older saves too.
- That a preview names the same new houses as a real year does.
- The reasons that houses give, that the price on the screen is the one that's paid, and that no rival wedding is held unless both houses agree. The code that weighs and arranges matches is given no dice, and births and deaths are only decided in the year that they happen.
- Which betrothals stand, how they end and what gold moves, in random play against a plain model. So is which betrothals rivals pick.
- The ages by which a betrothal is weighed, what a breach costs and for how long, the gold that a preview names, and that no betrothed couple weds once the campaign is over.
- The places that the offer of a homecoming shows, who is listed on `h`, and when `n` stops.
- That a year stops at the death that gathers every crown.
- That a saved campaign goes on exactly as it would have, survives a crash, and is never written over a file that can't be read. Older saves still load, and their past successions are explained as they were dealt.
- That a file which something else wrote is left alone, and that Ctrl-C, a signal or a lost terminal then saves the campaign beside it.
- That every way of leaving keeps what the screen last showed, unless you said yes to losing it. The built game is also stopped with thousands of keys waiting, and stopped twice in a row. That a missing folder is refused.
- That the news names or counts each of your house who comes of age, and that `n` takes a death for a widowing just if it ended a marriage.
- That a save with one number changed, and its checksum redone, is refused or else plays with no panic. That's tried with seven wrong values for each number of a small save, and for a sample of a real one's.
- The screens, with chosen and random keys.
- That the game can be won. A simple scripted player, who makes no betrothals, does so within 500 years in about three fifths of its campaigns (61 of the first 100 seeds), and the tests replay one of them.
