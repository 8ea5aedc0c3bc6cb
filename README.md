# They Greeted the Cows First

This is a terminal game about finding a hidden rule by experiment. Aliens keep landing on the farm
and saluting the wrong creature. They follow a secret ranking of up to three tests, such as "most
legs, then nearest a fence". You arrange the yard, invite a landing and see who gets greeted. After a
few experiments, you have to set out a given collection so that the farmer alone is greeted, and then
the ranking is revealed.

## A first win
You need a UTF-8 terminal of at least 80 by 24. Build the game, and start a practice season:

    stet build
    tmp/main --tests 1 --seed 14

1. Press Enter to leave the help.
2. Press Enter to invite a landing, and wait for the saucer. The aliens greet the cows, and the
   notebook says "3 of 14 rankings fit". Those are most legs, heaviest and most neighbors.
3. Press `t` and then `y` to go on to the final task.
4. Press `g`, Right, `f`, `1`, `5`, `6`, Right, `p`, Right, Right and `w`. The farmer now stands
   between the girl and the pig, with the stool, the hat and the sack, and leads in all three tests.
5. Press Enter. It's a sure win, and "1 test and 2 unused experiments score 20 + 10 = 30 points."

Press `n` for the next case, or `q` and then `y` to quit.

## How to play
Run `tmp/main` with no options to play a season, or to carry on with the saved one. With `--tests N`
a season starts at rankings of up to N tests, and with `--seed N` it starts with the same case each
time. Either option makes it practice, which has no best total and never reads or writes the save.

| Key | What it does |
|-|-|
| arrows | Choose a square |
| `f` `g` `c` `p` `s` `h` `b` `w` | Add or remove a farmer, girl, cow, pig, sheep, hen, bee or worm |
| `1` to `6` | Add or remove a stool, bale, fence, trough, hat or sack |
| Space | Pick a square up, and put it down. Esc puts it back |
| `x`, `X` | Clear the square, or the whole yard |
| Enter | Invite a landing |
| `i` | Replace the yard with the notebook's idea for an experiment, which costs points |
| `I` | Bring back the last idea that `i` gave in this case, for free |
| Tab | Open the notebook: the rankings that still fit, and each landing's measurements |
| `t` | Go on to the final task |
| `n`, `a` | After the reveal: go on to the next case or the report, or see a solution if you lost |
| `?`, `q` | Show the help, or quit |

### The aliens' tests
A test prefers the most or the least of one measure: legs, weight, height, steps to a fence, steps
to a trough, neighbors, or hats. A later test only breaks ties, and creatures that are still tied
are greeted together. There are 14 rankings of one test, 182 of up to two and 1,862 of up to three.

| | farmer | girl | cow | pig | sheep | hen | bee | worm |
|-|-|-|-|-|-|-|-|-|
| Legs | 2 | 2 | 4 | 4 | 4 | 2 | 6 | 0 |
| Weight | 3 | 2 | 4 | 3 | 2 | 1 | 1 | 1 |

Height is 0 on the grass, 1 on a stool and 2 on a bale. The aliens count a stool's three legs as its
occupant's, and a sack adds 1 to its carrier's weight.

### Experiments and ideas
A case allows 3, 5 or 7 experiments, if its ranking may have up to one, two or three tests. Each
needs a yard that's new to the case, with at least two creatures in it.

You pay when `i` sets an idea out, and further ideas cost nothing more until the next landing.
`I` sets the latest idea out again for free, even after landings, with figures for the rankings that
fit now. If those all agree about it, as they do once you've landed on it, `I` says so instead.

### Seasons and points
A win is *sure* if every ranking that fitted just before the final landing would greet the farmer
alone in your yard. It scores 20 for each test that the case allows, plus 5 for each unused
experiment, less 5 for each idea paid for. Any other win is *lucky*, and scores 5. A loss scores 0.

A season is five cases. It starts at one test. Each win allows one more, up to three, and after a
loss the next case allows the same number. After the fifth reveal, `n` shows the report, and `n`
again asks whether to start a new season, since the report won't be shown again. `y` goes on, and
`n` or Esc goes back.

## The save
The game saves each landing, idea, collection and new case before it shows it, and saves the yard
when you quit. The file is `cows/season`, under `$XDG_STATE_HOME` if that's set, or else
`%LOCALAPPDATA%` or `~/.local/state`. The `cows` folder may be a link. The save may be a link too,
within that folder but not out of it. To start over, remove the save while the game isn't running.
If it goes during play, `q`, Ctrl-C and SIGTERM all save it again, even if the game hasn't changed.

If the file is unreadable or damaged, or another copy is using it, the game says so and exits with 1.
If saving fails, play goes on, and the top right corner says "Season not saved" until a save works.
`q` then asks before it drops a landing or a best total.

The game replaces the file only if it's byte for byte what the game last read or wrote, even in a
save that then failed. Anything else that turns up there, such as a backup that you restore, is left
alone, and the season that you're playing isn't saved until you move it away.

Saving has two limits:
- The game looks for the last time just before it puts its new file in place. A change in that very
  instant isn't noticed, and is overwritten.
- If the game has to make a folder above `cows`, and the disk fails to sync it, that folder isn't
  synced again. A power cut soon afterward could then lose a season that showed as saved.

## What's proved
The compiler proves these rules about the game's state while it's running.
- **The greeting.** Every creature in the yard is measured once, as described above, given its own
  legs and weight. The aliens greet exactly those whom nobody outranks, and that's somebody whenever
  the yard has a creature.
- **One ranking.** A case keeps one ranking and one final task, and every landing in its notebook
  went by that ranking.
- **The notebook.** It crosses out exactly the rankings that don't fit some landing, so it never
  crosses out the true one. It counts the rest rightly by their first test.
- **Ideas.** Landing on an idea rules out at least one ranking, and leaves no more than its "at most"
  says. While an experiment is left, there's an idea if any of 400 built-in yards could tell you
  more.
- **Bringing an idea back.** This doesn't change your points, your experiments, the notebook or the
  next idea. A case starts with no idea. Each new one is remembered in place of the last, and exactly
  the remembered yard comes back. It does so just when an experiment is left and the rankings that
  still fit disagree about it.
- **Experiments.** A case allows 3, 5 or 7, for one, two or three tests. While any are left, the
  aliens accept a yard just when it's new to this case and they count at least two creatures in it.
- **The final task.** Its yard is accepted just when the count of each piece is the collection's,
  and it wins just when the aliens greet the farmer alone. The case's own solution is accepted, and
  wins. Only the final landing wins or loses a case, and the verdict never changes.
- **The secret.** A case gives out its ranking, solution and score for the reveal only once it's won
  or lost. Until then, the yard's screen is given only greetings from the notebook, and what a sure
  win is worth doesn't depend on the ranking.
- **Points.** You pay for an idea just when you're given one and haven't paid since the last
  landing, and there are no refunds. Wins are judged sure or lucky, and scored, as described above,
  so a win is worth from 5 to 95. The reveal's odds are right: "2 of 3 rankings" means that three
  fitted just before the final landing, and that your yard would have won under two.
- **The season.** A case's final landing adds its score once, and no other landing changes the
  season. No score is changed or dropped until the season is over, and the total is their sum. At
  the fifth score, the total becomes the best total if it's the highest so far. The best total
  never falls.
- **Asking first.** A season is started again only straight after a `y`. While the season is marked
  as not saved, `q` quits without asking only if there's no landing, score or best total.
- **Saving.** One function replaces the save. It goes ahead only if its last look found no file, or
  the bytes that the game remembers as its own. Writing a save changes those only to what it's
  writing. A case is saved as its history, and only one case can have that history.

## What's checked at run time
- **The final task** is made from one of its own solutions, which is checked against the ranking as
  each case begins. The proof that the task can be won rests on that check.
- **A saved case** is played again by the usual rules as it's loaded, and is refused unless that
  gives the history that was saved.

## What's only tested
- **The keys and the screens.** Tests check that a key does its own job and nothing else, that the
  aliens land on the yard that you see, and that the reveal comes straight after the final flight,
  whichever key hurries it. They read the yard, the beam, the notebook, the collection and the reveal
  back from the screen, and compare them with a plain model of the rules.
- **The greeting.** Tests check the table of legs and weights, which measurement each of the aliens'
  tests reads, and that its title says whom it picks.
- **One ranking.** Tests check that you stay in the same case until it's won or lost.
- **The notebook.** A test checks in full that it starts with every possible ranking, once each.
- **Ideas.** A test checks in full that the 400 yards tell every two rankings apart. Others check
  that an idea has the two creatures that a landing needs, and that both of its figures are exact.
- **Bringing an idea back.** Tests check that only a new idea or case changes the remembered yard.
- **Experiments.** Tests check the counting of a yard's creatures.
- **The final task.** Tests check the counting of a yard's pieces, and that each of the 1,862
  rankings has a task to fall back on, so that making a case doesn't fail. They also check that a
  task can be lost, and that luck seldom wins one. The game judges a task from 80 random yards, so on
  rare occasions it gives one that luck wins more often than not.
- **The secret.** Tests check that it's drawn evenly, and that no screen gives it away, apart from
  what the final collection hints at. Two cases with different secrets and the same collection are
  played with the same keys, and have to look the same until the final landing is over. The save
  does hold the secret.
- **The season.** Tests check that each win allows one more test, and compare the report with worked
  examples.
- **Asking first.** Tests check that the "not saved" mark is right, that the questions are shown,
  and that no other key loses the report.
- **Saving.** Tests check all the rest of it: that the file is read and remembered rightly, that a
  game comes back as it was after a restart, that older saves still open, that a save with any one
  byte changed is refused, and that practice leaves it alone. The real `main` runs on a simulated
  machine with kills, signals, power cuts, a failing disk and second copies, and with the save
  replaced or removed at random. The built program is killed too, and given links and pipes.

## Where things are
`stet prove` checks the proofs, and `stet test --scripts` runs the tests. NOTES.md has the rules that
must always hold, and the finer rules of play.

| In src/ | What it has |
|-|-|
| yard, survey, ranking | The pieces, what the aliens measure, and whom they greet |
| notebook, ideas | The rankings that fit, and ideas for experiments |
| task, scatter | The final task, and the random yards that tasks and ideas are chosen from |
| casefile | One case and its secret |
| scoring, season | A case's points, and a season's scores |
| snapshot, save_file | What's saved, and the file and lock that keep it |
| app, view, main | The interface's state, its keys, and running it on a terminal |
| yard_view, notebook_view, report_view, help_view | The screens |
| art, words | The pictures, and the words for tests, creatures, points and notices |

Each module's tests are beside it. These others span several modules, or are shared:

| Tests | What they have |
|-|-|
| idea_keys.tests | The keys `i` and `I` |
| save_stops.tests | Stopping the game, and carrying on |
| save_failures.tests | Saves that fail |
| save_changes.tests | A save that's replaced or removed during play |
| model.tests | The plain model of the rules |
| player.tests, screen.tests | Helpers that press keys, and that read a screen back |
| machine.tests | Helpers that run the real `main` on a simulated machine |
| test/ | Scripts that run the built program. Those in Python share terminal.py |

saved/ records the layout of the save. Run `stet accept` after changing a type that's in it.
src/old_saves/ has saves that an earlier version wrote, for tests to open.
