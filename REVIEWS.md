# Reviews

## 2027-01-08, at 38b1edd
Two bugs, both of which lose a season if the save is changed while the game is running. None was
found in the greetings, the notebook, the ideas, the tasks or the points.

### Bugs
**1. A save that's put in place while the game is running is overwritten, unread and with no warning.**
- *Input:* Finish a season, quit at its report, and move `cows/season` elsewhere as a backup. Start
  with no options, and press Enter three times to make a landing. With the game still open, copy the
  backup to `cows/season`, as a restore or a sync tool would. Press Right and `q`, and start again.
- *Right answer:* The restored file stays as it is, the game says "Season not saved", and `q` asks.
  NOTES.md and TICKET.md both say that the game never replaces a save that it hasn't read, and that
  the season that's being played stays unsaved.
- *What it did:* It said nothing, and exited with 0. The next start was case 1 with 2 experiments
  left. The restored season and its best total, 60 in my run, were gone. The file is overwritten too
  if it's renamed into place, or with `i` in place of Right. If the whole `cows` folder is swapped,
  those keys get the right answer.

**2. `q` quits without saving or asking if the save has gone since the game last wrote it.**
- *Input:* With no options and no save, press Enter three times to make a landing. Remove
  `cows/season`, or the `cows` folder. Press only `q`, and start again.
- *Right answer:* The season is back with 2 experiments left, or else `q` asked first. NOTES.md says
  that `q` saves, and asks if that fails and an unfinished season has a landing.
- *What it did:* It exited with 0, with no question and no "Season not saved", and left no save. The
  next start was a new game. With Right pressed before `q`, the season was kept. If the save is
  replaced and not removed, `q` alone drops the season that's being played just as silently.

### For the owner to decide
- **`I` doesn't bring back an idea that has been landed on.** With `--tests 2 --seed 7`, press `i`,
  land, and press `X` and `I`. The yard stays empty, and the game says that the idea can't tell you
  more. The ticket makes no such exception, but SPEC.md supports it. It's NOTES.md's open question.
  The notebook can set that yard out again. But in random play, 10 of 69 such refusals were of an
  idea that hadn't been landed on, and no key brings those back.
- **`q` doesn't ask before it drops a finished season that couldn't be saved.** With a file in the
  way of the folder, I finished a season on 225. `q` quit at once, and that best total was lost. The
  corner did say "Season not saved", and NOTES.md allows this.
- **`cows/season` can't be a link to a file outside its folder.** The game exits with 1, leaves the
  save alone, and prints advice about package.stet that a player can't use. Linking the `cows`
  folder itself works. README.md mentions neither.

### What was tried
All of it was in the built program, on a pseudo-terminal.
- 24 seasons of random play, with 254 experiments on yards of up to 24 creatures. The greetings,
  counts, ideas, `I`, odds, solutions after a loss, points and best totals were read from the screen,
  and agreed with a separately written model. Some 270 stops along the way, by `q`, Ctrl-C, SIGTERM,
  SIGHUP and SIGKILL, took nothing back.
- `I` after tinkering, landings and restarts, with no idea, too late, in a flight, in the notebook,
  under a question, and on both older saves. It gave the ticket's yards and figures.
- Saves that were empty, cut short, doubled, a folder or a looping link, and a second copy. Each was
  refused with its reason.
- Odd state paths, extreme options, the game piped into itself, pastes and unknown keys, Ctrl-Z,
  Ctrl-C and a kill in flight, and windows from 1 by 1 to 1,000 by 500. With all 1,862 rankings, 200
  presses each of `i` and `I` took about 2 seconds.
- README.md's gap about luck. Over 300 seeds, random yards won 12% of the time, and 42% in the
  easiest task.

## 2027-01-08, at 90d39d4
No new bug was found. The code hasn't changed since the review above, so its two bugs still stand.

### For the owner to decide
- **A second `n` throws the season's report away.** At the fifth reveal, press `n` twice, as a
  double tap would. The first opens the report, and the second starts a new season without asking.
  No key brings the report back, and the best total isn't shown again for five more cases. README.md
  gives these keys.
- **"Season not saved" never says why.** A full disk, a read-only one and one that refuses locks all
  look the same, and nothing is printed at the exit. If locks are refused, the game opens the save
  but never writes it, though the folder is writable. I injected these errors with strace.
- **"Quit?" goes on saying "This season won't be saved" after it has been saved.** Make saving fail,
  land, and press `q`. Mend the disk, and wait two seconds. The corner's warning goes, but the
  question stays as it was. After `y` the season is there, so nothing is lost.
- **Opening an older save is enough to shut the older game out.** Start today's game on a save from
  3accc27, and press only `q`. The older game then calls the save "damaged", though today's opens it.
  The ticket doesn't ask for a way back, but that word could lead a player to remove a good save.

### What was tried
All of it was in the built program, on a pseudo-terminal.
- **Against a build from before `I`** (3accc27). With 24 seeds, six cases each, and `I` pressed only
  in today's game, all 1,116 pairs of screens matched. So did 136 saves that the older game wrote,
  from every stage, including a lifted square, the report and a second season. Wherever an experiment
  was left, `I` said that there was no idea to bring back.
- **Faults inside a save.** Failing writes, syncs, renames and locks each gave "Season not saved",
  and left a save that opened. Kills at both syncs and at the rename, and SIGTERM during a sync of up
  to 4 seconds, took back nothing that had been shown. The next save removed the temporary file.
- **Where the save is.** A linked folder that's away at the start and comes back, and a second copy
  that's started after the folder is removed: neither save was overwritten. Hard and dangling links,
  a deleted working folder, odd values of `HOME` and a file of 200 MB did no harm. A relative
  `XDG_STATE_HOME` is taken from the working folder. A named pipe as the save waits until Ctrl-C.
- **The terminal.** Closing it in play, in a flight and under a question, leaving its output unread,
  holding Enter, the keypad's Enter, and shrinking it under a question and in the final flight.
- **Long play.** Some 84,000 random keys, with resizes, through whole seasons gave no panic, and no
  line was cut short with an ellipsis at 80 by 24. After 200 cases in one sitting it used under 6 MB.
- **A final yard that had also been an experiment** was accepted, and its reveal survived a kill.
