# Reviews

## 2027-01-07, at 9d0e80e
One bug, which is rare. No wrong heir, wrong preview or panic was found.

### Bugs
**1. A lost terminal or SIGTERM loses all play since the last save, if the game is more than about five seconds behind on keys.**
- Input: on a terminal of 160 by 50, run `tmp/main new.save --seed 7`. Type `q` and three spaces, and wait for 1003. Send 4,000 `x` keys in one write, and 0.3 s later close the terminal or send SIGTERM.
- Right answer: new.save holds the campaign in 1003. README.md and NOTES.md both say that a signal or a lost terminal saves a campaign that has been played.
- What it did: it ran on for 5 s, printed `stopped: the grace period after a signal ran out`, and left no file at all. With no keys waiting it saves, and so does Ctrl-C behind the same keys, after 11 s. At 80 by 24 it only just saved, after 4 to 5 s.
- Holding a key down is enough in a very long campaign. At 80 by 24, in a scripted player's save of the year 3000, I held Space for 5.5 s at 30 keys a second, and closed the terminal with 3029 on the screen. The file was still at 3000. That happened in three of eight runs with Space held for 3 to 6 s, and in both runs with `x` held for 10 or 15 s. Held keys lost nothing in saves of 500 and 1,000 years.

### For the owner to decide
- **A campaign starts in a folder that doesn't exist.** `tmp/main nodir/x.save` plays with no warning until the first save. `S` then says why it failed, but Ctrl-C prints the error and loses the play, with no rescued copy. Should it refuse to start?
- **`Q` throws away unsaved play without asking.** With Caps Lock on, that's the key for "save and quit", and for "back" on other screens. Should it ask first?
- **The vows screen doesn't say when the vows would lose the campaign.** In a world set up so that Wat Wren holds Varn and his heir Bo has the other crowns, `x` on Wat says "You would lose to a rival with every crown". `v` says only "Bo Royal gets Varn". Should it warn too?
- **Coming of age can be crowded out of the news.** At 80 by 24 the pane has four rows and can't be scrolled. With `--seed 22`, `q` and then `n` eight times reaches 1013, when Hale Wren is 16, but neither the news nor the chronicle shows it. That hid 5 of 126 such lines in 29 campaigns. It matters more now that `n` passes by someone promised, and leaves it to the news. Should your own house come first?

### What I tried
- **The laws.** A random player, who marries, betroths, takes vows and brings people home, played 40 campaigns of 500 years, and three more of up to 2,000 years or 639 living people. A separate model, written for this review, agreed with all 10,710 successions, and with the first eight places of every line at each 25th year.
- **Previews and "why".** In those campaigns, a preview of each year's deaths named the same rulers and new houses as the year did. "Why" answered for everyone alive at each 25th year, and every past line still began with the real heir. I read a former ruler's answers by hand, after she came home.
- **Saves.** Two copies at once, a link, a dangling link, an empty or cut file, a folder, odd and long names, and 150 saves with a byte changed and the checksum redone. Each was refused or played, and no file of another's was overwritten. Saves written by four earlier builds loaded, and Imogen came home in each.
- **The terminal.** Ctrl-C, SIGTERM, SIGHUP, SIGINT, SIGQUIT and a closed terminal all saved when no keys were waiting. Function keys and pasted text didn't quit or save. About 14,000 random keys, at sizes from 5 by 2 to 160 by 50, broke nothing. In the 2,000-year save, each key that I timed took under 0.2 s.
- **What's called proved.** In a scratch copy, the claims on the orders and on passing a year still held after three slips: a gentry wedding that takes the gold and weds nobody, an offer weighed for the wrong house, and a betrothal whose every end pays its price on top. The real code has none of them, and README.md now lists those jobs as only tested.
