# Reviews

## 2027-01-07, at 9d0e80e
One bug, which is rare. No wrong heir, wrong preview or panic was found.

### Bugs
**1. A lost terminal or SIGTERM loses all play since the last save, if the game is more than about five seconds behind on keys.**
- Input: on a terminal of 160 by 50, run `tmp/main new.save --seed 7`. Type `q` and three spaces, and wait for 1003. Send 4,000 `x` keys in one write, and 0.3 s later close the terminal or send SIGTERM.
- Right answer: new.save holds the campaign in 1003. README.md and NOTES.md both say that a signal or a lost terminal saves a campaign that has been played.
- What it did: it ran on for 5 s, printed `stopped: the grace period after a signal ran out`, and left no file at all. With no keys waiting it saves, and so does Ctrl-C behind the same keys, after 11 s. At 80 by 24 it only just saved, after 4 to 5 s.
- Holding a key down is enough in a very long campaign. At 80 by 24, in a scripted player's save of the year 3000, I held Space for 5.5 s at 30 keys a second, and closed the terminal with 3029 on the screen. The file was still at 3000. That happened in three of eight runs with Space held for 3 to 6 s, and in both runs with `x` held for 10 or 15 s. Held keys lost nothing in saves of 500 and 1,000 years.

### For the owner to decide
- **A campaign starts in a folder that doesn't exist.** `tmp/main nodir/x.save` plays with no warning until the first save. `S` then says why it failed, but Ctrl-C prints the error and loses the play, with no rescued copy. Should it refuse to start?
- **`Q` throws away unsaved play without asking.** With Caps Lock on, that's the key for "save and quit", and for "back" on other screens. Should it ask first?
- **The vows screen doesn't say when the vows would lose the campaign.** In a world set up so that Wat Wren holds Varn and his heir Bo has the other crowns, `x` on Wat says "You would lose to a rival with every crown". `v` says only "Bo Royal gets Varn". Should it warn too?
- **Coming of age can be crowded out of the news.** At 80 by 24 the pane has four rows and can't be scrolled. With `--seed 22`, `q` and then `n` eight times reaches 1013, when Hale Wren is 16, but neither the news nor the chronicle shows it. That hid 5 of 126 such lines in 29 campaigns. It matters more now that `n` passes by someone promised, and leaves it to the news. Should your own house come first?

### What I tried
- **The laws.** A random player, who marries, betroths, takes vows and brings people home, played 40 campaigns of 500 years, and three more of up to 2,000 years or 639 living people. A separate model, written for this review, agreed with all 10,710 successions, and with the first eight places of every line at each 25th year.
- **Previews and "why".** In those campaigns, a preview of each year's deaths named the same rulers and new houses as the year did. "Why" answered for everyone alive at each 25th year, and every past line still began with the real heir. I read a former ruler's answers by hand, after she came home.
- **Saves.** Two copies at once, a link, a dangling link, an empty or cut file, a folder, odd and long names, and 150 saves with a byte changed and the checksum redone. Each was refused or played, and no file of another's was overwritten. Saves written by four earlier builds loaded, and Imogen came home in each.
- **The terminal.** Ctrl-C, SIGTERM, SIGHUP, SIGINT, SIGQUIT and a closed terminal all saved when no keys were waiting. Function keys and pasted text didn't quit or save. About 14,000 random keys, at sizes from 5 by 2 to 160 by 50, broke nothing. In the 2,000-year save, each key that I timed took under 0.2 s.
- **What's called proved.** In a scratch copy, the claims on the orders and on passing a year still held after three slips: a gentry wedding that takes the gold and weds nobody, an offer weighed for the wrong house, and a betrothal whose every end pays its price on top. The real code has none of them, and README.md now lists those jobs as only tested.

## 2027-01-07, at 970bec8
One more bug, which is rare. No wrong heir, wrong preview or panic was found. The code is the same as at 9d0e80e, so the bug and the questions above are still open.

### Bugs
**1. A second Ctrl-C can lose all play since the last save, with no message.**
- Input: on a terminal of 80 by 24, run `tmp/main new.save --seed 7`. Type `q` and three spaces, and wait for 1003. Send Ctrl-C, and send it again as soon as the game leaves its screen (when it writes `ESC [?1049l`).
- Right answer: new.save holds the campaign in 1003, as it does after one Ctrl-C. README.md and NOTES.md both say that Ctrl-C saves a campaign that has been played.
- What it did: in 20 runs of 20, it printed only `^C`, died of SIGINT, and left no new.save and no rescued copy. Closing the terminal in place of the second Ctrl-C lost it too, in 20 of 20. A second SIGTERM after a first lost nothing. No earlier save was damaged, but a hidden `.saving~` file is sometimes left.
- The second key has to land within a few milliseconds on this machine, so a double tap 10 to 200 ms apart always saved. But a player who keeps pressing Ctrl-C at a game that's behind can hit it. In a scripted player's save of the year 1600, with 473 people alive, I held Space for 1.5 s, and then tapped Ctrl-C six times a second until the game closed. The file was still at 1600 in 4 runs of 75. I didn't try a slower disk.

### For the owner to decide
- **A rescued campaign is easy to miss, and `q` doesn't offer one.** Open one save of 1000 in two copies. Play the first to 1001 and quit, and play the second to 1010. Its `q` says to move the file away, or that "Q quits without saving", but not that Ctrl-C would keep both. If its terminal is closed, 1010 is rescued, but nobody sees the message, and the next start opens 1001 without a word. Should `q` offer to save beside the file, and should the game mention a rescued copy as it starts?
- **One parent of a cousin marriage looks childless in the tree.** With `--seed 7`, wed Merrick Wren to Thyra Wren and pass six years. Their daughter Ilse is drawn under Merrick alone, and neither Thyra's row nor her panel shows that she has a child, though → finds her. The help tells the player to marry heirs to each other, and neither it, README.md nor NOTES.md gives this rule. Should the other parent have a mark?
- **Not every signal saves.** README.md says that "a signal" does, but SIGUSR1, SIGALRM and SIGXCPU each ended the game and lost the play. Are the four usual ones enough?

### What I tried
- **Leaving from a real shell.** Under bash, closing the terminal, hanging up the shell, and SIGTERM with SIGHUP or a close right behind it all saved, in 16 runs each. So did Ctrl-Z followed by `kill %1` or a close, and a signal while the terminal wasn't reading.
- **Saving at any moment.** A random player, who also betroths, breaks betrothals, takes vows and brings people home, saved and loaded about 45,000 times in 80 campaigns of up to 300 years, between orders as well as between years. Seven of them reached their end. No save was refused, and each came back the same.
- **Deep previews and the screens.** About 124,000 keys in 105 sittings, on new, old and finished campaigns, caused no panic. They tried out up to 90 rulers in a row as dead, often until a land had no heir left, and then browsed, asked why and gave orders. In the 80 campaigns above, the longest answer to "why" for anyone in a past line was 199 characters, which fits `w` at 80 columns.
- **Odd input.** Mouse clicks in three encodings, and function keys whose codes end in `Q` or `S`, didn't quit or save. Seeds out of range, `-`, an empty name and /dev/null were refused with a reason.
- **A large house.** With 473 alive and 6,572 in the tree, loading and each key that I timed took at most about 0.05 s, even at the top of the family tree. The slowest of 80 new campaigns took 0.7 s to start.
