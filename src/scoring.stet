// What a case is worth.
import ./ranking { Depth }

pub const per_test = 20
pub const per_unused_experiment = 5
pub const per_idea = 5

// No case allows more than seven experiments, and at most one idea is paid for before each.
pub type Count = Int where 0 <= it <= 7

// All that decides what a sure win is worth. The player can count each of these for themselves.
pub data Effort { tests: Depth, unused_experiments: Count, ideas: Count }

pub fn Effort.sure_points(self) -> Int {
  claim result == 20 * @tests + 5 * @unused_experiments - 5 * @ideas

  per_test * @tests + per_unused_experiment * @unused_experiments - per_idea * @ideas
}
