# Notes

## Open questions
- **Is a link to nothing unreadable?** It isn't a link to an ordinary file, but it's one of the links
  that have to go on working. So here it counts as no save, and the game saves where it leads.

## Rules that must always hold
1. The aliens greet whoever their ranking puts first, and somebody is always greeted.
2. The aliens never change their ranking during a case.
3. The final task can always be solved, with exactly the collection that I'm given.
4. The notebook counts every ranking that fits all of my landings, once each, and no other. So it
   never crosses out the true one.
5. A suggested experiment is never a waste: rankings that still fit disagree about it.
6. I win only by setting out the whole collection and having the farmer greeted alone.
7. The rule is revealed when the final landing is over, and not before.
8. While saving works, stopping the game never takes anything back. Every greeting, idea, collection
   and verdict that I've been shown still counts when I return.
9. Every finished case is scored exactly once, by the rules for points, and the total is their sum.
10. No score or total tells me anything about the ranking before its reveal.
11. A yard that's brought back is exactly the one that `i` last gave me in this case.
12. Pressing `I` never changes my points, my experiments or the notebook.
13. The game never replaces a save that it hasn't itself read or written, whenever that turned up.
14. Outside practice, if `q` quits without asking, the next start has all of my season's landings and
    scores, and my best total.
15. A season's report is given up for a new season only when I answer `y`.

## Other rules that a player would notice
- Creatures that the tests leave tied are greeted together, and the farmer has to win alone.
- A case allows 3, 5 or 7 experiments, if its ranking may have up to one, two or three tests.
- The final collection may hint at the ranking, and luck may occasionally be favored in a task.
- The player is told how many tests a case's ranking may have. The secret is drawn evenly from all
  rankings of up to that many, and no ranking tests a measure twice.
- The notebook's count goes by the landings alone, and takes no hint from the final collection.
- Steps go along rows and columns, and nothing blocks them. A neighbor is a creature one step away.
  If the yard has no fence, or no trough, everyone ties on that test.
- A fence or a trough has its square to itself. A stool or a bale may stand empty, but a hat or a
  sack has to be on a creature. A new piece pushes out whatever it can't share a square with.
- An experiment may use any number of each piece. One with fewer than two creatures, or with the
  same yard as an earlier one, is refused and isn't used up.
- An idea is paid for when `i` sets it out. Further ideas before the next landing cost nothing more,
  and nor does an `i` that gives none. Landing on an idea uses an experiment.
- `I` works only where `i` does, and doesn't change what the next `i` gives or costs. With no
  experiments left it says what `i` says. Otherwise, if the case has had no idea, it says that.
- A save from before the game had `I` has no idea to bring back until the next `i`.
- Going on to the final task gives up any experiments that are left, so the game asks first. The
  collection is shown only then, and there's one landing for it.
- The final task can be lost as well as won. Its collection has one farmer and at least two rivals.
- After a lost case, the next one allows the same number of tests.
- A key that's pressed while the saucer is flying lands it at once, and then acts as usual, except
  that Enter only lands it. In the final flight every key only lands it, even `q`, so that the
  verdict and the rule are seen. Ctrl-C and Ctrl-Z work at any time. A landing that `I` hurries
  counts like any other, since it was Enter that invited it.
- A season is five cases. A case joins the total at its reveal, and a season counts toward the best
  total at its fifth reveal.
- A win is sure if every ranking that fitted just before the final landing would greet the farmer
  alone in that yard. It scores 20 for each test allowed, plus 5 for each unused experiment, less 5
  for each idea paid for. Any other win is lucky and scores 5, and a loss scores 0.
- With `--tests` or `--seed` the season is practice, which has no best total and never reads or
  writes the save.
- A landing counts when the saucer touches down. A kill during the flight leaves it untried.
- The game doesn't start if its save is unreadable or damaged, or another copy is using it.
  Anything but an ordinary file, or a link to one, is unreadable, and never holds the game up.
- After a save fails, play goes on, and the game tries again every two seconds and at each change.
- `q` saves the yard too, and doesn't ask if that works. If it fails, `q` asks first if the season
  has any landing, finished or not, or there's a best total. In practice it asks if an unfinished
  season has any landing. Ctrl-C and signals never ask.
