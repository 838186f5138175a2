# Notes

## Rules that must always hold
1. Every land passes as its stated law says, through cousin marriages, dead heirs and extinct branches, and always has one living ruler. In Tress that holds whichever lines the ruler's lands came by.
2. I can ask why anyone was passed over, today or in any past succession, and the answer is true. In any save, old or new, it names as heir of a past succession the person who really inherited, even the founder of a new house.
3. Trying someone out as dead shows just what their death would do, and changes nothing. No order is taken during a preview, and a preview is never saved.
4. A rival house accepts or refuses a match for reasons of its own, which I can read, and it knows nothing of births and deaths to come.
5. Nobody has two spouses, or marries under age or within their close family.
6. The campaign can be won, and it's won just when one of my house holds every crown.
7. Every standing betrothal can be kept: it joins two living, unwed, uncloistered people, promised only to each other, whose wedding will be lawful and comes in its year, unless the campaign is over by then.
8. A betrothal's gold moves once, as stated. One that ends early never returns more than I paid.
9. Bringing someone home from the cloister costs exactly 80 gold, and moves no land. If it's refused, nothing changes.
10. Nobody takes vows twice.
11. When someone of my house comes of age, the news on an 80 by 24 screen names them or counts them. That holds even if `n` passed the year by, or a betrothal wed them as it began.
12. If I leave by `q`, `Q`, Ctrl-C, SIGTERM, SIGHUP, SIGINT, SIGQUIT or a closed terminal, and my folder can be written to, my play is saved or rescued, unless I said yes to losing it. The one limit is that a signal can lose play if the terminal stays open and takes no output for five seconds after it.
    - Play is a year passed or an order carried out. `Q` asks only about play that no save has followed, whatever has happened to the file since.
    - A signal or a closed terminal drops the keys that are still waiting. The save may be ahead of what the screen last showed, but never behind it, and it goes on exactly as the campaign would have.
    - A file that can't be read, that something else wrote or that has become a folder is never overwritten. `S` and `q` then refuse, and the game stays open. Ctrl-C, a signal or a closed terminal rescues my play beside it, with the exit status of a failed save.
13. `n` passes at most ten years. It stops sooner when the campaign ends, when a crown or a land of mine passes on, or when a betrothal of mine ends or becomes a wedding. It also stops for these people:
    - An unpromised rival who holds a crown or is heir to one, on turning 12.
    - Such a rival, or one of my house, on turning 16, if they're free to marry and unpromised.
    - A man of mine who is widowed at any age, or a woman under 45. A death is a widowing only if the two were married until that death, so it isn't one if vows had ended the marriage.

## Other rules

### Succession
- Three counties have laws too, and bring gold, but aren't needed to win.
- A law that finds nobody falls to the last ruler's nearest blood, and then to a new house.
- Elder law, which is Khard's, counts women, and means those born into the ruler's house.
- Each land of Tress goes back along its own line, to the nearest person whose branch has an heir. Lands that stop at the same person are dealt together, in the order Ambry, Sorrel, Quill, from the eldest branch. Lands that stop at different people take no turn from each other.
- In Tress, a child of cousins takes the share of each dead or cloistered forebear for whom they stand, and appears once in each land's line.
- An older save's past successions, in which all of a ruler's lands in Tress were one pile, are explained by that rule. Its later ones follow today's.
- Each place in a line of succession is for whoever would inherit that land if everyone ahead were dead, and the ruler held the same lands as now.
- Of two who were born in one year, the elder is the one who came into the game first.
- Children can reign. Nobody is born after their father's death.

### The year
- A year brings deaths, then births, then rival weddings, then rival betrothals. People die one at a time, and their lands pass on at once.
- A year, or a preview, stops at a death that gathers every crown. The year in which my house dies out runs to its end. A preview says if it would win or lose the campaign.
- When fewer than eight houses are left, a landless one is raised.
- I start with 150 gold, and get 6 a year and 3 more for each land of my house. Rivals keep no treasury.

### Matches
- Each marriage names the house of its children. Nobody ever changes house.
- Nobody in my house marries unless I arrange it. A match within the house is free, and a spouse from the gentry costs 10 gold. The gentry never marry a second time.
- Rivals start arranging weddings at 20, never propose to me, and turn to the gentry at 24. They leave lesser members unwed when the house has young people enough.
- Rivals may betroth two of one house. No gold goes with their betrothals, and a crown ends one just as it ends mine.
- For betrothals, on `p` and among rivals, the best claims are those that the children would have, as for weddings. So a claim to Khard doesn't move anyone up.
- A betrothal can be broken at any age, and breaking one within my house offends nobody.
- Once the campaign is over, betrothals stay on `B`, unkept, and no gold moves.

### The cloister
- Vows cost 30 gold, and more for lands and near claims. They end a marriage, and pass lands on as a death does. The last of my house can't take them.
- Vows are a breach even if they bring the partner a crown. If they crown someone who is promised to another of my house, that price comes back after the abbey is paid.
- Someone who is brought home is placed in each line from today's ruler. So a parent who gave up a land comes after the ruler's own line, and before the ruler's brothers and sisters.
- `v` shows its offer, of vows or of a homecoming, even if I can't pay, and `y` then refuses. The five places that a homecoming shows include those by blood alone.

### The screens
- My betrothals have a pane of their own, above the news. The news opens with the comings of age in my house, the latest first, and if those alone don't fit, its last row counts the rest of them. Then come great events, rival heirs who turn 12 or 16, and everything else. A rival heir who turns 16 is told of even if promised, or if `n` passed that year by. After an order, the news keeps only that year's comings of age who are single and out of vows.
- `e` lists the unwed of other houses who hold a crown or are among the first five in line for one, the best claims first. Men of 45 or more come after everyone else. Women of 45 or more are left out, but can be proposed to.
- On any screen but the court, `q` goes back, as Esc does.
- `--seed` is refused if the file exists.
