# Notes

## Open questions
- **Who is greeted when the tests leave a tie?** The spec doesn't say. Here, all of the tied
  creatures are greeted together, so no hidden fourth test breaks the tie. In the final task the
  farmer has to be greeted alone.
- **How many are "a few" experiments?** Here it's 3, 5 or 7, for a case whose ranking may have up to
  one, two or three tests.

## Rules that must always hold
1. The aliens greet whoever their ranking puts first, and somebody is always greeted.
2. The aliens never change their ranking during a case.
3. The final task can always be solved, with exactly the collection that I'm given.
4. The notebook counts every ranking that fits all of my landings, once each, and no other. So it
   never crosses out the true one.
5. A suggested experiment is never a waste: rankings that still fit disagree about it.
6. I win only by setting out the whole collection and having the farmer greeted alone.
7. The rule isn't revealed until the final landing is over.
