// The player's record of a case: the landings so far, and the rankings that they leave possible.
// It never sees the secret ranking.
import ./ranking { Depth, Greeting, Ranking, Test }
import ./yard { Yard }

pub data Landing { scene: Yard, greeted: Greeting }

// Returns whether aliens with this ranking would have greeted just those who were greeted.
pub fn fits(candidate: Ranking, landing: Landing) -> Bool {
  ranking.greet(candidate, landing.scene) == landing.greeted
}

// This doesn't call `fits`, so that a slip there can't change the claims too.
pub spec fn fits_all(candidate: Ranking, landings: [Landing]) -> Bool {
  every landing in landings { ranking.greet(candidate, landing.scene) == landing.greeted }
}

proof fn filter_twice<T: Exact>(
  items: [T],
  first: fn(T) -> Bool,
  second: fn(T) -> Bool,
  both: fn(T) -> Bool,
) {
  require every item in items { both(item) == (first(item) and second(item)) }
  claim items.filter(first).filter(second) == items.filter(both)
}

pub type Notebook {
  // These are the rankings that were possible before any landing.
  pub readonly candidates: List<Ranking>,
  pub readonly landings: List<Landing>,
  pub readonly fitting: List<Ranking>,
}
  // The notebook keeps exactly the candidates that fit every landing.
  claim @fitting == @candidates.filter(candidate => fits_all(candidate, @landings))

pub fn Notebook.new(depth: Depth) -> Notebook {
  claim result.candidates == ranking.all_rankings(depth) and result.landings.is_empty()

  candidates = ranking.all_rankings(depth)
  Notebook { candidates, landings: [], fitting: candidates }
}

pub fn Notebook.record(edit self, landing: Landing) {
  claim @landings == old @landings + [landing]
  claim @candidates == old @candidates

  proof filter_twice(
    @candidates,
    candidate => fits_all(candidate, @landings),
    candidate => fits(candidate, landing),
    candidate => fits_all(candidate, @landings + [landing]),
  )
  @fitting.retain(candidate => fits(candidate, landing))
  @landings.push(landing)
}

pub fn Notebook.count_starting_with(self, test: Test) -> Size {
  claim result == @candidates
    .filter(candidate => fits_all(candidate, @landings))
    .count(candidate => candidate[0] == test)

  @fitting.count(candidate => candidate[0] == test)
}
