// A season's scores, and the best total of any season so far.
import bytes { Bytes }
import ./ranking { Depth }
import ./scoring { Score }

pub const case_count = 5

pub type Season {
  // This season's first case allows this many tests, and so does the next season's.
  pub readonly first_depth: Depth,
  // A case's score is here from the moment that it closes.
  pub readonly scores: List<Score>,
  // This is none until a season has been finished.
  pub readonly best_total: Int?,
}
  claim @scores.size <= 5
  // No score is changed or dropped until the season is over and a new one begins.
  claim every method {
    (@scores.size >= (old @scores).size and @scores[..(old @scores).size] == old @scores)
      or ((old @scores).size == 5 and @scores.is_empty())
  }
  // The best total never falls.
  claim every method {
    if old @best_total is some(before) { @best_total is some(best) and best >= before }
  }

pub Season is Bytes

pub fn Season.new(first_depth: Depth) -> Season {
  Season { first_depth, scores: [], best_total: none }
}

pub fn Season.is_finished(self) -> Bool { @scores.size == case_count }

pub fn Season.total(self) -> Int {
  claim result == @scores.sum(score => scoring.points_due(score))

  @scores.sum(score => score.points())
}

// A win brings aliens with longer rankings, up to three tests.
pub fn Season.next_depth(self) -> Depth {
  last = @scores.last() else return @first_depth
  if last.is_won { min(last.effort.tests + 1, 3) } else { last.effort.tests }
}

pub fn Season.record(edit self, take score: Score) {
  require not @is_finished()
  claim @scores == old @scores + [score]

  // Only a finished season counts toward the best total.
  claim if @scores.size < 5 {
    @best_total == old @best_total
  } else {
    @best_total is some(best) and best == max(@total(), (old @best_total) else @total())
  }

  @scores.push(score)
  if not @is_finished() { return }
  total = @total()
  if not (@best_total is some(best) and best >= total) { @best_total = total }
}

pub fn Season.start_again(edit self) {
  require @is_finished()
  claim @scores.is_empty() and @best_total == old @best_total

  @scores.clear()
}
