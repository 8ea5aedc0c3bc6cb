# They Greeted the Cows First

A full-screen terminal game. Aliens keep landing on the farm and saluting the wrong creature. They
follow a secret ranking of up to three tests, such as "most legs, then nearest a fence". Arrange the
yard, invite a landing and see who gets greeted. After a few experiments, set out a given collection
so that the farmer alone is greeted, and the rule is revealed.

    stet build
    tmp/main                        # plays a season, or carries on with the saved one
    tmp/main --tests 3 --seed 7     # practice: the hardest aliens, and the same first case each time

It needs a UTF-8 terminal of at least 80 by 24.

| Key | What it does |
|-|-|
| arrows | Choose a square |
| `f` `g` `c` `p` `s` `h` `b` `w` | Add or remove a farmer, girl, cow, pig, sheep, hen, bee or worm |
| `1` to `6` | Add or remove a stool, bale, fence, trough, hat or sack |
| Space | Pick a square up, and put it down. Esc puts it back |
| `x`, `X` | Clear the square, or the whole yard |
| Enter | Invite a landing |
| `i` | Replace the yard with the notebook's idea for an experiment, which costs points |
| `I` | Bring back the last idea that `i` gave in this case, for free |
| Tab | Open the notebook: the rankings that still fit, and each landing's measurements |
| `t` | Go on to the final task |
| `n`, `a` | After the reveal: go on to the next case or the report, or see a solution if you lost |
| `?`, `q` | Show the help, or quit |

A test prefers the most or the least of one measure: legs, weight, height, steps to a fence, steps
to a trough, neighbors, or hats. That makes 14 rankings of one test, 182 of up to two and 1,862 of
up to three.

| | farmer | girl | cow | pig | sheep | hen | bee | worm |
|-|-|-|-|-|-|-|-|-|
| Legs | 2 | 2 | 4 | 4 | 4 | 2 | 6 | 0 |
| Weight | 3 | 2 | 4 | 3 | 2 | 1 | 1 | 1 |

Height is 0 on the grass, 1 on a stool and 2 on a bale. The aliens count a stool's three legs as its
occupant's, and a sack adds 1 to its carrier's weight.

## Seasons and points
A season is five cases. It starts at one test, and each win allows one more, up to three. After the
fifth reveal, `n` shows the report, and `n` again asks whether to start a new season, since the
report won't be shown again. `y` goes on, and `n` or Esc goes back.

A win is *sure* if every ranking that fitted just before the final landing would greet the farmer
alone in your yard. It scores 20 for each test that the case allows, plus 5 for each unused
experiment, less 5 for each idea paid for. Any other win is *lucky*, and scores 5. A loss scores 0.
You pay when `i` sets an idea out, and further ideas cost nothing more until the next landing.
`I` sets the latest idea out again for free, even after landings, with figures for the rankings that
fit now. If those all agree about it, as they do once you've landed on it, `I` says so instead.

## The save
The game saves each landing, idea, collection and new case before it shows it, and saves the yard
when you quit. The file is `cows/season`, under `$XDG_STATE_HOME` if that's set, or else
`%LOCALAPPDATA%` or `~/.local/state`. To start over, remove it while the game isn't running. If it
goes during play, `q`, Ctrl-C and SIGTERM all save it again, even if the game hasn't changed.

If the file is unreadable or damaged, or another copy is using it, the game says so and exits with 1.
If saving fails, play goes on, and the top right corner says "Season not saved" until a save works.
`q` then asks before it drops a landing or a best total.

The game replaces the file only if it's byte for byte what the game last read or wrote, even in a
save that then failed. Anything else that turns up there, such as a backup that you restore, is left
alone, and the season that you're playing isn't saved until you move it away. There's one limit. The
game looks for the last time just before it puts its new file in place, so a change in that very
instant isn't noticed, and is overwritten.

With `--tests` or `--seed` the season is practice. It has no best total, and doesn't use the save.

## What's proved
The proofs are about the game's state while it's running. Apart from the last two points below, the
keys, the screens and saving are only tested. So it isn't proved that a key does its own job and
nothing else, that the aliens land on the yard that you see, or that anything below survives a
restart. Counting a yard's pieces and creatures is only tested too.
- **The greeting.** Every creature in the yard is measured once, as described above. The aliens
  greet exactly those whom nobody outranks, and that's somebody whenever the yard has a creature.
  The table of legs and weights is only tested, and so is which measurement each test reads.
- **One ranking.** A case keeps one ranking and one final task, and every landing in its notebook
  went by that ranking. That you stay in the same case until it's won or lost is only tested.
- **The notebook** crosses out exactly the rankings that don't fit some landing, so it never crosses
  out the true one. It counts the rest rightly by their first test. That it starts with every
  possible ranking, once each, is tested in full.
- **Ideas.** Landing on an idea rules out at least one ranking, and leaves no more than its "at most"
  says. While an experiment is left, there's an idea if any of 400 built-in yards could tell you
  more. That those yards tell every two rankings apart is tested in full. It's only tested that an
  idea has the two creatures that a landing needs, and that both of its figures are exact.
- **Bringing an idea back** doesn't change your points, your experiments, the notebook or the next
  idea. A case starts with no idea. Each new one is remembered in place of the last, and exactly that
  yard comes back. It does so just when an experiment is left and the rankings that still fit
  disagree about it. That nothing else changes the remembered yard is only tested.
- **Experiments.** A case allows 3, 5 or 7, for one, two or three tests. While any are left, the
  aliens accept a yard just when it's new to this case and has at least two creatures.
- **The verdict.** The final yard is accepted just when it has exactly the collection's pieces, and
  it wins just when the aliens greet the farmer alone. Nothing else wins or loses a case, and the
  verdict never changes.
- **The secret.** A case's ranking, solution and score are revealed only once it's won or lost.
  Until then, the yard's screen is given only greetings from the notebook, and what a sure win is
  worth doesn't depend on the ranking. That the ranking doesn't get out some other way is only
  tested, and the save does hold it.
- **Points.** You pay for an idea just when you're given one and haven't paid since the last
  landing, and there are no refunds. Wins are judged sure or lucky, and scored, as described above,
  so a win is worth from 5 to 95. The reveal's odds are right: "2 of 3 rankings" means that three
  fitted just before the final landing, and that your yard would have won under two.
- **The season.** A case's final landing adds its score once, and no other landing changes the
  season. No score is changed or dropped until the season is over, and the total is their sum. At
  the fifth score, the total becomes the best total if it's the highest so far. The best total
  never falls. That each win allows one more test is only tested.
- **Asking first.** A season is started again only straight after a `y`. While the season is marked
  as not saved, `q` quits without asking only if there's no landing, score or best total. It's only
  tested that this mark is right, that the questions are shown, and that no other key loses the
  report.
- **Other files in the save's place.** One function replaces the save. It goes ahead only if its last
  look found no file, or the bytes that the game remembers as its own. Writing a save changes those
  only to what it's writing. Reading the file, and what's remembered at the start, are only tested.

## What's checked at run time
A task is made from one of its own solutions, which is checked against the ranking as each case
begins. It's proved that this solution is then accepted and wins. A test shows that each of the
1,862 rankings has a task to fall back on, so making a case doesn't fail.

A saved case is played again by the usual rules as it's loaded, and is refused unless that gives the
history that was saved. It's proved that only one case can have that history.

## What's only tested
- The keys and the screens. Tests read the yard, the beam, the notebook, the collection and the
  reveal back from the screen, and compare them with a plain model of the rules. The report is
  compared with worked examples.
- That no screen gives the secret away, apart from what the final collection hints at. Two cases
  with different secrets and the same collection are played with the same keys, and have to look
  the same until the final landing is over.
- That the reveal comes straight after the final flight, whichever key hurries it.
- All of saving: that a game comes back as it was, that older saves still open, that a save with any
  one byte changed is refused, and that practice leaves it alone. The real `main` runs on a
  simulated machine with kills, signals, power cuts, a failing disk and second copies, and with the
  save replaced or removed at random. The built program is killed too, and given links and pipes.
- That each test's title says whom it picks, and that the secret is drawn evenly.
- That a task can be lost, and that luck seldom wins one. The game judges a task from 80 random
  yards, so on rare occasions it gives one that luck wins more often than not.

## Where things are
| In src/ | What it has |
|-|-|
| yard, survey, ranking | The pieces, what the aliens measure, and whom they greet |
| notebook, ideas | The rankings that fit, and ideas for experiments |
| task, scatter | The final task, and the random yards that tasks and ideas are chosen from |
| casefile | One case and its secret |
| scoring, season | A case's points, and a season's scores |
| snapshot, save_file | What's saved, and the file and lock that keep it |
| app, view, main | The interface's state, its keys, and running it on a terminal |
| yard_view, notebook_view, report_view, help_view, art, words | The screens, their pictures and their prose |

saved/ records the layout of the save. Run `stet accept` after changing a type that's in it.
src/old_saves/ has saves that an earlier version wrote, for tests to open.

Tests share model.tests, which is the plain model, player.tests, which presses keys, and
screen.tests, which reads a screen back.
