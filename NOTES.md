# Notes

## Open questions
- **Who is greeted when the tests leave a tie?** The spec doesn't say. Here, all of the tied
  creatures are greeted together, so no hidden fourth test breaks the tie. In the final task the
  farmer has to be greeted alone.
- **How many are "a few" experiments?** Here it's 3, 5 or 7, for a case whose ranking may have up to
  one, two or three tests.
- **May the final collection hint at the ranking?** Here it's chosen to suit the ranking, so it
  does. The plainest hint is for "lightest" alone, whose rivals are always cows or pigs, and in
  about 3 of 4 such cases are the same three pigs with three sacks. It's shown only after the
  experiments. More varied collections would blur the hint, but no one collection can be won
  under every ranking.
- **Must luck always be likelier to lose the final task than to win it?** Here that's judged from
  80 random yards, so an easier task slips through about once in 100,000 cases of up to two tests.
  Luck wins `--tests 2 --seed 110013` about 6 times in 10. A stricter bar would make that rarer,
  and the three pigs commoner.

## Rules that must always hold
1. The aliens greet whoever their ranking puts first, and somebody is always greeted.
2. The aliens never change their ranking during a case.
3. The final task can always be solved, with exactly the collection that I'm given.
4. The notebook counts every ranking that fits all of my landings, once each, and no other. So it
   never crosses out the true one.
5. A suggested experiment is never a waste: rankings that still fit disagree about it.
6. I win only by setting out the whole collection and having the farmer greeted alone.
7. The rule is revealed when the final landing is over, and not before.

## Other rules that a player would notice
- The player is told how many tests a case's ranking may have. The secret is drawn evenly from all
  rankings of up to that many, and no ranking tests a measure twice.
- The notebook's count goes by the landings alone, and takes no hint from the final collection.
- Steps go along rows and columns, and nothing blocks them. A neighbor is a creature one step away.
  If the yard has no fence, or no trough, everyone ties on that test.
- A fence or a trough has its square to itself. A stool or a bale may stand empty, but a hat or a
  sack has to be on a creature. A new piece pushes out whatever it can't share a square with.
- An experiment may use any number of each piece. One with fewer than two creatures, or with the
  same yard as an earlier one, is refused and isn't used up.
- Ideas are free, but landing on one uses an experiment.
- Going on to the final task gives up any experiments that are left, so the game asks first. The
  collection is shown only then, and there's one landing for it.
- The final task can be lost as well as won. Its collection has one farmer and at least two rivals.
- After a lost case, the next one allows the same number of tests.
- A key that's pressed while the saucer is flying lands it at once, and then acts as usual, except
  that Enter only lands it. In the final flight every key only lands it, even `q`, so that the
  verdict and the rule are seen. Ctrl-C and Ctrl-Z work at any time.
- `q` asks first if an open case has any landings.
