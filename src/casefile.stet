// One case, from the first experiment to the verdict. This is the only module that holds the secret
// ranking, and it gives it out only when the case is closed, or in bytes to be saved.
import bytes { Bytes }
import random { Rng }
import ./ideas
import ./notebook { Landing, Notebook }
import ./ranking { Depth, Ranking }
import ./scoring { Effort, Odds, Score }
import ./task
import ./yard { Piece, Yard }

pub type Stage = experiments | final_task | won | lost

pub type Case {
  secret: Ranking,
  solution: Yard,
  // The most tests that the ranking may have. The player is told this.
  pub readonly depth: Depth,
  pub readonly notebook: Notebook,
  pub readonly stage: Stage,
  // For each idea that was paid for, how many landings there had been by then.
  pub readonly paid_ideas: List<Size> = [],
  odds: Odds? = none,
}
  // The aliens use one ranking throughout, and the task doesn't change either.
  claim every method { @secret == old @secret and @solution == old @solution }
  // No landing is forgotten or rewritten, and the notebook's candidates stay the same.
  claim every method {
    @notebook.candidates == old @notebook.candidates
      and @notebook.landings.size >= (old @notebook.landings).size
      and @notebook.landings[..(old @notebook.landings).size] == old @notebook.landings
  }
  // Every landing in the notebook went by that ranking, and the notebook never crosses it out.
  claim notebook.fits_all(@secret, @notebook.landings)
  claim @notebook.fitting.has(@secret)
  // The final task has a solution.
  claim task.farmer_wins(@secret, @solution)
  // The player is told the truth about how many tests there may be.
  claim @notebook.candidates == ranking.all_rankings(@depth)
  claim every method { @depth == old @depth }
  // There are never more than 3, 5 or 7 experiments, and then the final landing.
  claim @notebook.landings.size
    <= experiments_allowed(@depth) + if @stage is :won | :lost { 1 } else { 0 }
  // A closed case ends with a landing on the whole collection, and that decided the verdict. So
  // nobody is told that they've won unless the aliens greeted a farmer, and nobody else.
  claim if @stage is :won | :lost {
    @notebook.landings.last() is some(final)
      and has_same_pieces(final.scene, @solution)
      and (@stage is :won) == greets_farmer_alone(final)
  }
  // Its odds go by that yard, and by the rankings that fit all of the earlier landings.
  claim (@odds is not none) == (@stage is :won | :lost)
  claim if @odds is some(odds) {
    @notebook.landings.last() is some(final)
      and odds.fitting == fitted_before_final(@notebook).size
      and odds.winning
        == fitted_before_final(@notebook).count(one => task.farmer_wins(one, final.scene))
  }
  // A case only goes forward. It takes one more landing to close it, and then nothing changes.
  claim every method {
    match (old @stage, @stage) {
      (:experiments, :experiments | :final_task) => true
      (:final_task, :final_task) => @notebook == old @notebook
      (:final_task, :won | :lost) => @notebook.landings.size == (old @notebook.landings).size + 1
      else => self == old self
    }
  }
  // No idea is refunded. One is charged only before an experiment, and at most once for each.
  claim every method {
    @paid_ideas == old @paid_ideas
      or (@stage is :experiments and @paid_ideas == old @paid_ideas + [@notebook.landings.size])
  }
  claim @paid_ideas.size <= experiments_allowed(@depth)
  claim every at in 0..@paid_ideas.size {
    at <= @paid_ideas[at] <= @notebook.landings.size
      and @paid_ideas[at] < experiments_allowed(@depth)
      and every earlier in 0..at { @paid_ideas[earlier] < @paid_ideas[at] }
  }

// The claims use this and not `max_experiments`, so that a slip there can't change them too.
spec fn experiments_allowed(depth: Depth) -> Int { [3, 5, 7][depth - 1] }

pub spec fn has_experiment_left(case: Case) -> Bool {
  case.stage is :experiments and case.notebook.landings.size < experiments_allowed(case.depth)
}

spec fn has_same_pieces(one: Yard, other: Yard) -> Bool {
  every piece: Piece { one.count(piece) == other.count(piece) }
}

spec fn greets_farmer_alone(landing: Landing) -> Bool {
  landing.greeted is [spot]
    and landing.scene.squares[spot] is :open(_, some(creature))
    and creature.kind is :farmer
}

spec fn fitted_before_final(book: Notebook) -> [Ranking] {
  experiments = book.landings[..max(book.landings.size - 1, 0)]
  book.candidates.filter(candidate => notebook.fits_all(candidate, experiments))
}

// Each candidate is as likely as any other.
fn draw_secret(edit rng: Rng, candidates: [Ranking]) -> Ranking {
  claim candidates.has(result)

  candidates[rng.below(candidates.size)]
}

pub fn Case.new(edit rng: Rng, depth: Depth) -> Case {
  claim result.depth == depth and result.notebook.candidates == ranking.all_rankings(depth)
  claim result.notebook.landings.is_empty() and result.stage is :experiments
  claim result.paid_ideas.is_empty()

  blank = Notebook.new(depth)
  secret = draw_secret(edit rng, blank.candidates)
  Case {
    secret,
    solution: task.devise(edit rng, secret),
    depth,
    notebook: blank,
    stage: :experiments,
  }
}

pub fn Case.is_closed(self) -> Bool { @stage is :won | :lost }

pub fn Case.max_experiments(self) -> Size { 1 + 2 * @depth }

pub fn Case.experiments_left(self) -> Int {
  if @stage is :experiments { @max_experiments() - @notebook.landings.size } else { 0 }
}

// The final landing isn't an experiment.
pub fn Case.experiments_used(self) -> Size {
  @notebook.landings.size - if @is_closed() { 1 } else { 0 }
}

pub fn Case.effort(self) -> Effort {
  // This goes by what the player has done, and by nothing about the ranking.
  claim result.tests == @depth and result.ideas == @paid_ideas.size
  claim result.unused_experiments
    == experiments_allowed(@depth)
      - @notebook.landings.size
      + if @stage is :won | :lost { 1 } else { 0 }

  Effort {
    tests: @depth,
    unused_experiments: @max_experiments() - @experiments_used(),
    ideas: @paid_ideas.size,
  }
}

// One payment covers every idea until the next landing.
pub fn Case.pay_for_idea(edit self) {
  require @experiments_left() > 0
  claim @notebook == old @notebook and @stage == old @stage
  claim @paid_ideas
    == if (old @paid_ideas).has(@notebook.landings.size) {
      old @paid_ideas
    } else {
      old @paid_ideas + [@notebook.landings.size]
    }

  if not @paid_ideas.has(@notebook.landings.size) { @paid_ideas.push(@notebook.landings.size) }
}

// Returns how many of this piece the final task's collection has.
pub fn Case.collection_count(self, piece: Piece) -> Size { @solution.count(piece) }

// Why the aliens won't land.
pub type Refusal =
  | no_experiments_left
  | too_few_creatures
  | already_tried(landing: Size)
  | wrong_collection
  | closed

pub fn Case.refusal(self, scene: Yard) -> Refusal? {
  // In the final task, they land for the collection however it's set out, and for nothing else.
  claim if @stage is :final_task {
    (result is none)
      == every piece in yard.all_pieces { scene.count(piece) == @solution.count(piece) }
  }

  // While experiments are left, they land on any new yard with two creatures, and on no other.
  claim if @stage is :experiments {
    (result is none)
      == (has_experiment_left(self)
        and scene.creature_count() >= 2
        and every landing in @notebook.landings { landing.scene != scene })
  }

  match @stage {
    :experiments => {
      if @experiments_left() <= 0 { return :no_experiments_left }
      if scene.creature_count() < 2 { return :too_few_creatures }
      :already_tried(try @notebook.landings.find_where(landing => landing.scene == scene))
    }
    :final_task => {
      is_whole = yard.all_pieces.all(piece => scene.count(piece) == @collection_count(piece))
      if is_whole { none } else { :wrong_collection }
    }
    :won | :lost => :closed
  }
}

// The aliens land and greet somebody. If this is the final task, that closes the case.
pub fn Case.land(edit self, scene: Yard) {
  claim fails == ((old self).refusal(scene) is not none)
  claim if fails { self == old self }
  claim @paid_ideas == old @paid_ideas
  claim if succeeds {
    @notebook.landings
      == old @notebook.landings + [Landing { scene, greeted: ranking.greet(@secret, scene) }]
  }

  claim if succeeds {
    @stage == match old @stage {
      :final_task => if task.farmer_wins(@secret, scene) { Stage.won } else { :lost }
      else => :experiments
    }
  }

  // A landing on which the fitting rankings disagree always rules one of them out.
  claim if succeeds and ideas.disagree_on(old @notebook.fitting, scene) {
    @notebook.fitting.size < (old @notebook.fitting).size
  }

  // The task's solution is never turned away, and it wins.
  claim if old @stage is :final_task and scene == @solution { succeeds and @stage is :won }

  if @refusal(scene) is some(reason) { fail reason }
  greeted = ranking.greet(@secret, scene)
  if @stage is :final_task {
    // This has to come before the notebook crosses anything out.
    @odds = Odds.of(@notebook.fitting, scene)
    @stage = if task.is_farmer_alone(scene, greeted) { :won } else { :lost }
  }

  @notebook.record(Landing { scene, greeted })
}

// Gives up any experiments that are left.
pub fn Case.begin_final_task(edit self) {
  claim @stage == if old @stage is :experiments { Stage.final_task } else { old @stage }

  if @stage is :experiments { @stage = :final_task }
}

pub data Answer { secret: Ranking, solution: Yard }

pub fn Case.answer(self) -> Answer? {
  claim (result is not none) == (@stage is :won | :lost)
  claim if result is some(answer) { answer.secret == @secret and answer.solution == @solution }

  if @is_closed() { Answer { secret: @secret, solution: @solution } } else { none }
}

pub fn Case.score(self) -> Score? {
  claim (result is not none) == (@stage is :won | :lost)
  claim if result is some(score) {
    score.rule == @secret
      and score.is_won == (@stage is :won)
      and score.odds == @odds
      and score.experiments == @notebook.landings.size - 1
      and score.effort == @effort()
  }

  // A win is sure just when every ranking that fitted would have greeted the farmer alone.
  claim if result is some(score) and @notebook.landings.last() is some(final) {
    (score.outcome() is :sure_win)
      == (@stage is :won
        and every one in fitted_before_final(@notebook) { task.farmer_wins(one, final.scene) })
  }

  // However much help the player has had, a win never scores less than a lucky guess.
  claim if result is some(score) {
    if @stage is :won { 5 <= score.points() <= 95 } else { score.points() == 0 }
  }

  Score {
    rule: @secret,
    is_won: @stage is :won,
    odds: try @odds,
    experiments: @experiments_used(),
    effort: @effort(),
  }
}

// A case as it's saved, without the thousands of rankings that can be worked out again.
pub type History {
  secret: Ranking,
  solution: Yard,
  depth: Depth,
  landings: List<Landing>,
  paid_ideas: List<Size>,
  stage: Stage,
}

pub History is Bytes

pub fn Case.history(self) -> History {
  History {
    secret: @secret,
    solution: @solution,
    depth: @depth,
    landings: @notebook.landings,
    paid_ideas: @paid_ideas,
    stage: @stage,
  }
}

// Plays the case again by the usual rules. Returns none if they couldn't have led to this history.
pub fn History.replay(self) -> Case? {
  claim if result is some(replayed) { replayed.history() == self }

  blank = Notebook.new(@depth)
  if not blank.candidates.has(@secret) or not task.farmer_wins(@secret, @solution) { return none }
  var case = Case {
    secret: @secret,
    solution: @solution,
    depth: @depth,
    notebook: blank,
    stage: :experiments,
  }

  experiments = @landings.size - if @stage is :won | :lost { 1 } else { 0 }
  for index in 0..=@landings.size {
    if @paid_ideas.has(index) and case.experiments_left() > 0 { case.pay_for_idea() }
    if index == experiments and @stage is not :experiments { case.begin_final_task() }
    if @landings.get(index) is some(landing) {
      case.land(landing.scene) catch _ { return none }
    }
  }

  if case.history() == self { case } else { none }
}

// A history leaves nothing out, so a replay can't give a case other than the one that was saved.
pub proof fn history_is_whole(one: Case, other: Case) {
  require one.history() == other.history()
  claim one == other
}
