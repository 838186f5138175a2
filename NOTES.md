# Notes

## Open questions
- Rule 12 has one known gap. If the terminal has stopped taking output, as a frozen one may, a signal ends the game after five seconds with nothing saved, since the terminal library can't give up a frame that it has half written. Closing that terminal does save. Is that acceptable? README.md gives it as a limit.

## Rules that must always hold
1. Every land passes as its stated law says, through cousin marriages, dead heirs and extinct branches, and always has one living ruler. In Tress that holds whichever lines the ruler's lands came by.
2. I can ask why anyone was passed over, today or in any past succession, and the answer is true. In any save, old or new, it names as heir of a past succession the person who really inherited, even the founder of a new house.
3. Trying someone out as dead shows just what their death would do, and changes nothing.
4. A rival house accepts or refuses a match for reasons of its own, which I can read, and it knows nothing of births and deaths to come.
5. Nobody has two spouses, or marries under age or within their close family.
6. A saved campaign goes on exactly as it would have, and a file that can't be read is never overwritten. Nor is a file that something else wrote, and such a file never costs me my play at Ctrl-C.
7. The campaign can be won, and it's won just when one of my house holds every crown.
8. Every standing betrothal can be kept: it joins two living, unwed, uncloistered people, promised only to each other, whose wedding will be lawful and comes in its year, unless the campaign is over by then.
9. A betrothal's gold moves once, as stated. One that ends early never returns more than I paid.
10. Bringing someone home from the cloister costs exactly 80 gold, and moves no land. If it's refused, nothing changes.
11. Nobody takes vows twice.
12. If I leave by `q`, `Q`, Ctrl-C, SIGTERM, SIGHUP, SIGINT, SIGQUIT or a closed terminal, and my folder can be written to, my play is saved or rescued, unless I said yes to losing it.
13. When someone of my house comes of age, the news on an 80 by 24 screen names them or counts them.
14. `n` takes a death for a widowing only if the two were married until that death.

## Other rules
- The laws are stated in full in src/lands.stet, and shown by `l`. Three counties have laws too, and bring gold, but aren't needed to win.
- The player loses if a rival gathers every crown, or nobody of the player's house is left outside the cloister. The year in which the house dies out runs to its end, with the rivals' own matches.
- Once the campaign is over, betrothals stay on `B`, unkept, and no gold moves.
- A law that finds nobody falls to the last ruler's nearest blood, and then to a new house.
- Elder law counts women, and means those born into the ruler's house.
- A year brings deaths, then births, then rival weddings, then rival betrothals. The betrothed wed as the next year begins. People die one at a time, and their lands pass on at once. If a death gathers every crown, the year stops there.
- Each land of Tress goes back along its own line, to the nearest person whose branch has an heir. Lands that stop at the same person are dealt together, in the order Ambry, Sorrel, Quill, from the eldest branch. Lands that stop at different people take no turn from each other.
- In Tress, a child of cousins takes the share of each dead or cloistered forebear for whom they stand, and appears once in each land's line.
- An older save's past successions, in which all of a ruler's lands in Tress were one pile, stand and are explained by that rule. Its later ones follow today's.
- Each place in a line of succession is for whoever would inherit that land if everyone ahead were dead, and the ruler held the same lands as now.
- Of two who were born in one year, the elder is the one who came into the game first.
- Children can reign. Nobody is born after their father's death.
- People may marry at 16. Cousins may marry, but nobody may marry a descendant of their own or of either parent.
- Each marriage names the house of its children. Nobody ever changes house.
- Rivals start arranging weddings at 20, never propose to the player, and turn to the gentry at 24. They leave lesser members unwed when the house has young people enough.
- Nobody in the player's house marries unless the player arranges it. A match within the house is free, and a spouse from the gentry costs 10 gold. The gentry never marry a second time.
- A house that gains by a match gives a dowry, and one that loses asks gold. It refuses outright below -110 points, or if a crowned head's children would take another name.
- The player starts with 150 gold, and gets 6 a year and 3 more for each land of the house. Rivals keep no treasury.
- Vows are for the player's house, from 16. They cost 30 gold, and more for lands and near claims. They end a marriage, and pass lands on as a death does. The last of the house can't take them.
- Someone who is brought home stands in each line where its law puts them, counted from today's ruler. So a parent who gave up a land comes after the ruler's own line, and before the ruler's brothers and sisters. A succession that passed them over while they were in vows is still explained by those vows.
- `v` shows the offer to bring someone home even if the player can't pay, as it does for vows, and `y` then refuses. The five places that it shows include those by blood alone.
- For betrothals, on `p` and among rivals, the best claims are those that the children would have, as for weddings. So a claim to Khard doesn't move anyone up.
- Rivals may betroth two of one house. No gold goes with their betrothals, and a crown ends one just as it ends the player's. None is made in the years before a campaign opens.
- Vows are a breach even if they bring the partner a crown. If they crown someone who is promised to another of the player's house, that price comes back after the abbey is paid.
- Breaking a betrothal within the player's house offends nobody. A betrothal can be broken at any age.
- The player's betrothals have a pane of their own, above the news. The news opens with the comings of age in the player's house, the latest first, and if those alone don't fit, its last row counts the rest of them. Then come great events, rival heirs who turn 12 or 16, and everything else.
- One of the player's who weds by a betrothal as they turn 16 is still said to come of age. After an order, the news keeps only that year's comings of age who are still single and out of vows.
- When fewer than eight houses are left, a landless one is raised.
- A preview says if it would win or lose the campaign. Like a real year, it takes no more deaths once one has gathered every crown.
- No order is taken during a preview, and a preview is never saved.
- `n` passes at most ten years. It stops for a widowed man of the player's house at any age, and for a widow under 45. Once vows have ended a marriage, neither is widowed by the other's death, in the cloister or after coming home.
- `n` doesn't stop when someone who is promised turns 16, whether they're the player's or a rival. The news says that they came of age, even if `n` passed that year by.
- `e` lists the unwed of other houses who hold a crown or are among the first five in line for one, the best claims first. Men of 45 or more come after everyone else. Women of 45 or more are left out, as the screen says, but can still be proposed to.
- On any screen but the court, `q` goes back, as Esc does.
- Play is a year passed or an order carried out. `Q` asks only about play that no save has followed, so it doesn't look at whether something else has changed the file since.
- Ctrl-C, SIGTERM, SIGHUP, SIGINT, SIGQUIT or a lost terminal saves the campaign if it has been played. If something else has changed the file, it's saved beside it, under the first free name of FILE.rescued, FILE.rescued2 and so on, and the exit status is still that of a failed save. A file that has become a folder, or can't be opened any more, counts as changed.
- A signal or a lost terminal drops the keys that are still waiting. The save may be ahead of what the screen last showed, but never behind it.
- `S` and `q` refuse to save over a changed file, and stay open. `--seed` is refused if the file exists.
- A save whose checksum is right is still refused as damaged if it names someone who doesn't exist, contradicts itself about a family, or has a number too large to play on from.
- An edited save that's consistent is played, even if it puts a woman on the throne of Varn.
