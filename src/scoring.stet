// What a case is worth, and what it scores.
import ./ranking { Depth, Ranking }
import ./task
import ./yard { Yard }

pub const per_test = 20
pub const per_unused_experiment = 5
pub const per_idea = 5
pub const lucky_points = 5

// No case allows more than seven experiments, and at most one idea is paid for before each.
pub type Count = Int where 0 <= it <= 7

// All that decides what a sure win is worth. The player can count each of these for themselves.
pub data Effort { tests: Depth, unused_experiments: Count, ideas: Count }

pub fn Effort.sure_points(self) -> Int {
  claim result == 20 * @tests + 5 * @unused_experiments - 5 * @ideas

  per_test * @tests + per_unused_experiment * @unused_experiments - per_idea * @ideas
}

// How many rankings fitted just before the final landing, and under how many its yard would win.
pub data Odds { winning: Size, fitting: Size }

pub fn Odds.of(fitting: [Ranking], scene: Yard) -> Odds {
  claim result.fitting == fitting.size
  claim result.winning == fitting.count(one => task.farmer_wins(one, scene))

  Odds { winning: fitting.count(one => task.farmer_wins(one, scene)), fitting: fitting.size }
}

pub table Outcome | title: Str {
  sure_win        | "sure win"
  lucky_win       | "lucky win"
  loss            | "loss"
}

// How a closed case went.
pub data Score { rule: Ranking, is_won: Bool, odds: Odds, experiments: Count, effort: Effort }

pub fn Score.outcome(self) -> Outcome {
  if not @is_won { :loss } else if @odds.winning == @odds.fitting { :sure_win } else { :lucky_win }
}

// This repeats the rules for points, so that a slip in the code can't change the claims too.
pub spec fn points_due(score: Score) -> Int {
  if not score.is_won { return 0 }
  if score.odds.winning != score.odds.fitting { return 5 }
  20 * score.effort.tests + 5 * score.effort.unused_experiments - 5 * score.effort.ideas
}

pub fn Score.points(self) -> Int {
  claim result == points_due(self)

  match @outcome() {
    :sure_win => @effort.sure_points()
    :lucky_win => lucky_points
    :loss => 0
  }
}
