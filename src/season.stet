// A season's scores, and the best total of any season so far.
import bytes { Bytes }
import ./ranking { Depth }
import ./scoring { Score }

pub const case_count = 5

pub type Season {
  // This season's first case allows this many tests, and so does the next season's.
  pub readonly first_depth: Depth,
  // A case's score is here from the moment that it closes.
  pub readonly scores: List<Score>,
  // This is none until a season has been finished.
  pub readonly best_total: Int?,
}

pub Season is Bytes

pub fn Season.new(first_depth: Depth) -> Season {
  Season { first_depth, scores: [], best_total: none }
}

pub fn Season.is_finished(self) -> Bool { @scores.size == case_count }

pub fn Season.total(self) -> Int { @scores.sum(score => score.points()) }

// A win brings aliens with longer rankings, up to three tests.
pub fn Season.next_depth(self) -> Depth {
  last = @scores.last() else return @first_depth
  if last.is_won { min(last.effort.tests + 1, 3) } else { last.effort.tests }
}

pub fn Season.record(edit self, take score: Score) {
  require not @is_finished()

  @scores.push(score)
  if not @is_finished() { return }
  total = @total()
  if not (@best_total is some(best) and best >= total) { @best_total = total }
}

pub fn Season.start_again(edit self) {
  require @is_finished()

  @scores.clear()
}
