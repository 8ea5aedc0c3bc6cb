// The final task: set out a collection so that the farmer alone is greeted.
//
// A task is kept as one of its solutions, and its collection is whatever stands in that yard.
import random { Rng }
import ./ranking { Depth, Ranking, Test }
import ./scatter
import ./yard { Kind, Piece, Spot, Yard }

const collections_to_try = 30
const yards_per_collection = 80

// A collection is too easy if more of its random yards than this are solutions.
const max_lucky_wins = 16

// With more than this, it isn't used even if there's no other, since the plain task is harder.
const max_usable_wins = 40

pub fn is_farmer_alone(scene: Yard, greeted: [Spot]) -> Bool {
  greeted is [spot] and scene.squares[spot].holds(:creature(:farmer))
}

pub fn farmer_wins(secret: Ranking, scene: Yard) -> Bool {
  is_farmer_alone(scene, ranking.greet(secret, scene))
}

// Returns a yard where this test picks out the farmer, so it's a solution whatever tests follow.
// The rivals would tie with the farmer but for how they're set out, so the task can be lost too.
fn plain_solution(test: Test) -> Yard {
  is_most = test.preference is :most
  farmer = Spot(1)
  rivals: List<Spot> = if is_most and test.measure is :neighbors { [0, 2, 7] } else { [4, 5, 11] }
  var scene = Yard {}
  scene.add(farmer, :creature(:farmer))
  for spot in rivals {
    scene.add(spot, :creature(if test.measure is :legs { :hen } else { :pig }))
  }

  raised: List<Spot> = if is_most { [farmer] } else { rivals }
  match test.measure {
    :legs => for spot in raised { scene.add(spot, :prop(:stool)) }
    :weight => for spot in raised { scene.add(spot, :prop(:sack)) }
    :height => for spot in raised { scene.add(spot, :prop(:bale)) }
    :hat => for spot in raised { scene.add(spot, :prop(:hat)) }
    :fence => scene.add(if is_most { 10 } else { 0 }, :prop(:fence))
    :trough => scene.add(if is_most { 10 } else { 0 }, :prop(:trough))
    :neighbors => {}
  }

  scene
}

fn random_collection(edit rng: Rng) -> List<Piece> {
  rivals = rng.sample(Kind.all.filter(kind => kind != :farmer), Size(rng.between(2, 4)))
  creatures = ([Kind.farmer] + rivals).map(kind => Piece.creature(kind))
  creatures + scatter.random_props(edit rng, creatures.size)
}

// Returns how many of the tests it takes to pick out the farmer, or none if they don't.
fn tests_needed(secret: Ranking, scene: Yard) -> Depth? {
  if not farmer_wins(secret, scene) { return none }
  for count in 1..secret.size {
    if farmer_wins(ranking.first_tests(secret, count), scene) { return count }
  }

  secret.size
}

// What came of setting out one collection many times at random.
data Trial { solution: Yard, wins: Size, fewest_tests: Depth }

fn try_collection(edit rng: Rng, secret: Ranking, pieces: [Piece]) -> Trial? {
  var trial: Trial? = none
  for _ in 0..yards_per_collection {
    scene = scatter.set_out(edit rng, pieces)
    needed = tests_needed(secret, scene) else continue
    trial = match trial {
      none => Trial { solution: scene, wins: 1, fewest_tests: needed }
      some(known) if needed < known.fewest_tests => Trial {
        solution: scene,
        wins: known.wins + 1,
        fewest_tests: needed,
      }
      some(known) => Trial { ..known, wins: known.wins + 1 }
    }
  }

  trial
}

// The best task is one that luck seldom solves, and that takes as much of the ranking as possible.
fn best_trial(trials: [Trial]) -> Trial? {
  claim if result is some(best) { best.wins * 2 <= yards_per_collection }
  claim (result is none) == every trial in trials { trial.wins * 2 > yards_per_collection }

  usable = trials.filter(trial => trial.wins <= max_usable_wins)
  usable.min_by(trial => (trial.wins > max_lucky_wins, -trial.fewest_tests, trial.wins))
}

// Returns the solution of a new task.
pub fn devise(edit rng: Rng, secret: Ranking) -> Yard {
  claim farmer_wins(secret, result)

  var trials = List<Trial>()
  for _ in 0..collections_to_try {
    pieces = random_collection(edit rng)
    if try_collection(edit rng, secret, pieces) is some(trial) { trials.push(trial) }
  }

  solution = best_trial(trials)?.solution else plain_solution(secret[0])
  if not farmer_wins(secret, solution) { panic("the task's solution doesn't solve it") }
  solution
}
