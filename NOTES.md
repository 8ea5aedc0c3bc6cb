# Notes

## Rules that must always hold
1. The aliens keep one ranking throughout a case. They greet whoever it puts first, and somebody is
   always greeted.
2. The final task can always be solved, with exactly the collection that I'm given.
3. The notebook counts every ranking that fits all of my landings, once each, and no other. So it
   never crosses out the true one.
4. An idea for an experiment is never a waste: rankings that still fit disagree about it.
5. `I` brings back exactly the yard that `i` last gave me in this case, and never changes my points,
   my experiments or the notebook.
6. I win only by setting out the whole collection and having the farmer greeted alone.
7. The ranking is revealed when the final landing is over, and not before. Until then, no score or
   total tells me anything about it.
8. Every finished case is scored exactly once, by the rules for points, and the total is their sum.
9. A season's report is given up for a new season only when I answer `y`.
10. While saving works, stopping the game never takes anything back: every greeting, idea,
    collection and verdict that I've been shown still counts when I return. Even when saving fails,
    if `q` quits without asking outside practice, the next start has all of my season's landings and
    scores, and my best total.
11. The game never replaces a save that it hasn't itself read or written, whenever that turned up.

## Other rules that a player would notice
### The yard and the aliens
- The player is told how many tests a case's ranking may have. The secret may be any ranking of up
  to that many, and no ranking tests a measure twice.
- Steps go along rows and columns, and nothing blocks them. A neighbor is a creature one step away.
  If the yard has no fence, or no trough, everyone ties on that test.
- A fence or a trough has its square to itself. A stool or a bale may stand empty, but a hat or a
  sack has to be on a creature. A new piece pushes out whatever it can't share a square with.
- A key that's pressed while the saucer is flying lands it at once, and then acts as usual, except
  that Enter only lands it. A hurried landing counts like any other, even if the key is `I`. In the
  final flight every key only lands it, even `q`, so that the verdict and the rule are seen. Ctrl-C
  and Ctrl-Z work at any time.

### Experiments and the final task
- An experiment may use any number of each piece. One that's refused isn't used up, and landing on
  an idea uses one like any other yard.
- `I` works only where `i` does. With no experiments left it says what `i` says. Otherwise it says
  so if there's no idea to bring back, as in a new case, or a save from before the game had `I`.
- Going on to the final task gives up any experiments that are left, so the game asks first. The
  collection is shown only then, and there's one landing for it.
- The final collection has one farmer and at least two rivals. The notebook's count takes no hint
  from it.

### Saving and quitting
- A landing counts when the saucer touches down. A kill during the flight leaves it untried.
- A link to nothing within the save's folder counts as no save, and the game saves where it leads.
  Anything else but an ordinary file, or a link to one there, is unreadable, and never holds the
  game up.
- After a save fails, the game tries again every two seconds and at each change.
- `q` doesn't ask if its save works. In practice it asks if an unfinished season has any landing.
  Ctrl-C and signals never ask.
