# Crowns by Marriage

A full-screen terminal game. You head House Wren, which holds one small county on the continent of Orrowen. Its seven crowns pass by five laws that pull them apart. Arrange marriages, generation after generation, until one Wren wears them all.

| Crown | Passes to |
|-|-|
| Varn | the eldest son, and never to or through a woman |
| Elsmere | sons first, and then daughters |
| Khard | the oldest of the royal house |
| Ambry, Sorrel and Quill | the children, dealt out in turn |
| Skerry | the eldest child, through mothers only |

## Running it
    stet build
    tmp/main                        # resumes crowns.save, or starts a campaign
    tmp/main second.save --seed 7   # starts a repeatable campaign in a new file

It's laid out for a terminal of 80 by 24 or more, with 256 colors.

| Key | |
|-|-|
| arrows, `f` `m` `s` | browse the family tree, or go to the father, mother or spouse |
| `1` to `0`, Tab | choose a land, and move down its line of succession |
| `x` | try this person out as dead, and others after them. Esc ends the preview |
| `w` | ask why this person is passed over. ← goes back through earlier successions |
| `e`, `u`, `p` | list the unwed heirs, go to your own unwed, and propose a match |
| `v` | send one of your house to the cloister |
| Space, `n` | pass a year, or pass years until there's news |
| `h`, `c`, `l`, `?` | the houses, the chronicle, the laws, and all the keys |
| `S`, `q`, `Q` | save, save and quit, or quit without saving |

## What's proved
- Nobody stands in a line of succession who is dead, cloistered or of the gentry, and no woman stands in Varn's.
- Under every law but Khard's, if the branches that are searched hold an heir, the first in line is the one that the statute names (src/statutes.stet), whatever the cousin marriages and dead branches. Which forebears' branches are searched, which share of a partition a land is, and that children are listed eldest first, are only tested.
- If Khard's royal house has an eligible member, the first in line is one, and none was born in an earlier year.
- At a death or at vows, each of that person's lands goes to whoever was first in line, or to a newcomer if nobody was, and no other land moves. The preview of one death obeys the same rule.
- Every land always has one ruler, who is alive and hasn't taken vows.
- A marriage joins one such man and one such woman, and neither has another spouse.
- A house agrees for nothing just when its reasons add up to zero or more, unless a crowned head would lose the name. A price that it asks makes up exactly the shortfall. A proposal neither throws nor changes the dice.
- A proposal, a gentry wedding or vows that fail change nothing.
- The campaign counts as won just when one member of your house holds every crown.

Age and close kinship are checked at every wedding. The code that weighs and arranges matches is given no dice, and births and deaths are only decided in the year that they happen.

## What's only tested
- The whole order of each line, and inheritance by nearest blood, against a slow model on generated inbred trees.
- That the answers to "why" are true, and that a past succession still works out the same centuries later.
- That a preview of several deaths matches a real year's.
- The reasons that houses give, the payment of gold, and that rivals only wed when both houses agree.
- That a saved campaign goes on exactly as it would have, survives a crash, and is refused if it's damaged.
- The screens, with chosen and random keys.
- That the game can be won. A simple scripted player does so in about half of its campaigns within 500 years, and the tests replay one of them.
