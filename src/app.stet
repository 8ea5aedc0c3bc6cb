// The state of the interface, and what the player can do to it. It knows nothing about the screen.
import random { Rng }
import ./casefile { Case, Refusal }
import ./ideas { Idea }
import ./notebook { Landing }
import ./ranking { Depth }
import ./season { Season }
import ./yard { Direction, Piece, Spot, Yard }

// Something to tell the player, until their next key.
pub type Notice =
  | nobody_to_take(Piece)
  | none_to_spare(Piece)
  | refused(Refusal)
  | idea_set_out(Idea)
  | no_useful_idea
  | no_idea_yet
  | idea_is_spent

// Something that can't be undone, which the player is asked to confirm.
pub type Question = skip_experiments | new_season | quit

pub type Screen = farmyard | notebook(page: Size) | report | help(back_to: Screen)

// Whether the season would outlast this sitting. Practice never does.
pub type Saving = practice | saved | unsaved

pub const flight_frames = 30
pub type FlightFrame = Int where 0 <= it < flight_frames

pub data App {
  rng: Rng,
  case: Case,
  season: Season,
  // The yard of the last idea that the player was given in this case.
  latest_idea: Yard? = none,
  saving: Saving = :practice,
  screen: Screen = :farmyard,
  yard: Yard = opening_scene,
  cursor: Spot = 0,
  // The square that's been picked up. It trades places with the cursor's when it's put down.
  lifted: Spot? = none,
  // How far the saucer has flown, while a landing is under way.
  flight: FlightFrame? = none,
  notice: Notice? = none,
  question: Question? = none,
  // After a lost case, the player can look at a solution in place of their own yard.
  shows_solution: Bool = false,
}

// A case starts with something in the yard, so that the first landing is one key away.
const opening_scene = Yard.of([
  (2, :prop(:fence)),
  (3, :prop(:fence)),
  (7, :creature(:farmer)),
  (7, :prop(:hat)),
  (9, :creature(:cow)),
  (10, :creature(:cow)),
  (18, :prop(:trough)),
  (20, :creature(:hen)),
  (20, :prop(:bale)),
])

pub fn App.new(seed: Int, depth: Depth) -> App {
  claim result.latest_idea is none

  var rng = random.new(seed)
  case = Case.new(edit rng, depth)
  App { rng, case, season: Season.new(depth) }
}

pub fn App.case_number(self) -> Size {
  @season.scores.size + if @case.is_closed() { 0 } else { 1 }
}

pub fn App.is_at_report(self) -> Bool { @screen is :report | :help(:report) }

pub fn App.next_case(edit self) {
  require not @season.is_finished()
  claim @season == old @season and @saving == old @saving
  claim @case.stage is :experiments and @case.paid_ideas.is_empty()
  claim @latest_idea is none

  case = Case.new(edit @rng, @season.next_depth())
  self = App { rng: @rng, case, season: @season, saving: @saving }
}

pub fn App.next_season(edit self) {
  require @season.is_finished()
  claim @season.scores.is_empty()
  claim @season.best_total == old @season.best_total and @saving == old @saving
  claim @case.stage is :experiments and @case.paid_ideas.is_empty()
  claim @latest_idea is none

  @season.start_again()
  @next_case()
}

// Returns whether quitting now would lose something that the player would want back. Practice has
// no best total to carry over, so once its season is finished there's nothing left to lose.
pub fn App.has_work_to_lose(self) -> Bool {
  has_landing = not @season.scores.is_empty() or not @case.notebook.landings.is_empty()
  match @saving {
    :saved => false
    :unsaved => has_landing or @season.best_total is not none
    :practice => has_landing and not @season.is_finished()
  }
}

// Returns the yard to draw, in which a lifted square is already at the cursor.
pub fn App.shown_yard(self) -> Yard {
  if @shows_solution and @case.answer() is some(answer) { return answer.solution }
  var shown = @yard
  if @lifted is some(origin) { shown.squares.swap(origin, @cursor) }
  shown
}

fn App.put_down(edit self) {
  @yard = @shown_yard()
  @lifted = none
}

pub fn App.lift_or_put_down(edit self) {
  if @lifted is not none {
    @put_down()
  } else if @yard.squares[@cursor] != yard.empty_square {
    @lifted = @cursor
  }
}

pub fn App.move_cursor(edit self, direction: Direction) {
  if yard.step(@cursor, direction) is some(next) { @cursor = next }
}

// Returns how many of this piece in the final task's collection aren't in the yard yet.
pub fn App.spare_count(self, piece: Piece) -> Int {
  @case.collection_count(piece) - @yard.count(piece)
}

pub fn App.toggle(edit self, piece: Piece) {
  @put_down()
  is_adding = not @yard.squares[@cursor].holds(piece)
  if @case.stage is :final_task and is_adding and @spare_count(piece) <= 0 {
    @notice = :none_to_spare(piece)
    return
  }

  changed = @yard.squares[@cursor].toggled(piece) else {
    @notice = :nobody_to_take(piece)
    return
  }

  @yard.squares[@cursor] = changed
}

pub fn App.clear_square(edit self) {
  @put_down()
  @yard.squares[@cursor] = yard.empty_square
}

pub fn App.clear_yard(edit self) {
  @lifted = none
  @yard = Yard {}
}

pub fn App.invite_landing(edit self) {
  @put_down()
  if @case.refusal(@yard) is some(reason) { @notice = :refused(reason) } else { @flight = 0 }
}

pub fn App.fly_on(edit self) {
  frame = @flight else panic("the saucer is flying")
  if frame + 1 < flight_frames { @flight = frame + 1 } else { @touch_down() }
}

pub fn App.touch_down(edit self) {
  // The landing that closes a case scores it. No other does anything to the season.
  claim not (old @case).is_closed()
  claim match @case.score() {
    some(score) => @season.scores == old @season.scores + [score]
    none => @season == old @season
  }

  @flight = none
  @case.land(@yard) catch reason { panic("the yard changed during the flight: {reason}") }
  if @case.score() is some(score) { @season.record(score) }
}

// Returns who is greeted in the yard as it's now shown, if the player has seen that or been told
// the rule.
pub fn App.shown_landing(self) -> Landing? {
  claim if result is some(landing) { landing.scene == @shown_yard() }

  // While the case is open, this tells the player nothing that isn't in the notebook.
  claim if @case.stage is :experiments | :final_task {
    match result {
      some(landing) => @case.notebook.landings.has(landing)
      none => every landing in @case.notebook.landings { landing.scene != @shown_yard() }
    }
  }

  shown = @shown_yard()
  if @case.answer() is some(answer) {
    return Landing { scene: shown, greeted: ranking.greet(answer.secret, shown) }
  }

  @case.notebook.landings.last_where(landing => landing.scene == shown)
}

// Replaces the yard with the notebook's idea for an experiment.
pub fn App.ask_for_idea(edit self) {
  // The yard that's offered is a sound idea for the rankings that still fit.
  claim if @notice is some(:idea_set_out(idea)) {
    @shown_yard() == idea.scene and ideas.is_sound(@case.notebook.fitting, idea)
  } else {
    @yard == old @yard
  }

  // While experiments are left, the player gets an idea unless no reserve yard could teach them
  // anything.
  claim if casefile.has_experiment_left(@case) {
    @notice is some(:idea_set_out(_))
      or (@notice is some(:no_useful_idea) and ideas.agree_on_reserve(@case.notebook.fitting))
  }

  // An idea that's set out is paid for, unless one has been since the last landing. That's all that
  // changes in the case, and asking in vain costs nothing.
  claim @case.notebook == old @case.notebook and @case.stage == old @case.stage
  claim if @notice is some(:idea_set_out(_))
      and not (old @case.paid_ideas).has(@case.notebook.landings.size) {
    @case.paid_ideas == old @case.paid_ideas + [@case.notebook.landings.size]
  } else {
    @case == old @case
  }

  // The yard that's offered is the one to bring back, and asking in vain doesn't lose the last.
  claim if @notice is some(:idea_set_out(_)) {
    @latest_idea == @shown_yard()
  } else {
    @latest_idea == old @latest_idea
  }

  if @case.experiments_left() == 0 {
    @notice = :refused(:no_experiments_left)
  } else if ideas.think_up(edit @rng, @case.notebook.fitting) is some(idea) {
    @case.pay_for_idea()
    @latest_idea = idea.scene
    @set_out_idea(idea)
  } else {
    @notice = :no_useful_idea
  }
}

// Sets out the latest idea again, unless the landings since have left nothing to learn from it.
pub fn App.bring_back_idea(edit self) {
  // It's free. The case, the season, the latest idea and the generator of the next one all stay.
  claim identical(self, App { ..old self, yard: @yard, lifted: @lifted, notice: @notice })

  // What's set out is exactly the latest idea, and it's sound for the rankings that fit now.
  claim if @notice is some(:idea_set_out(idea)) {
    @latest_idea == @yard
      and @yard == idea.scene
      and @lifted is none
      and ideas.is_sound(@case.notebook.fitting, idea)
  } else {
    @yard == old @yard and @lifted == old @lifted
  }

  // While experiments are left, the idea comes back unless there's none or it would be a waste.
  claim if casefile.has_experiment_left(@case) {
    match @latest_idea {
      some(scene) if ideas.disagree_on(@case.notebook.fitting, scene) =>
        @notice is some(:idea_set_out(_))
      some(_) => @notice is some(:idea_is_spent)
      none => @notice is some(:no_idea_yet)
    }
  } else {
    @notice is some(:refused(:no_experiments_left))
  }

  if @case.experiments_left() == 0 {
    @notice = :refused(:no_experiments_left)
  } else if @latest_idea is some(scene) {
    match ideas.assess(@case.notebook.fitting, scene) {
      some(idea) => @set_out_idea(idea)
      none => @notice = :idea_is_spent
    }
  } else {
    @notice = :no_idea_yet
  }
}

fn App.set_out_idea(edit self, idea: Idea) {
  @lifted = none
  @yard = idea.scene
  @notice = :idea_set_out(idea)
}

// Sets out an earlier landing's yard again, so that it can be looked at or varied.
pub fn App.revisit(edit self, landing: Size) {
  @lifted = none
  @yard = @case.notebook.landings[landing].scene
  @screen = :farmyard
}

pub fn App.ask_for_final_task(edit self) {
  if @case.experiments_left() > 0 { @question = :skip_experiments } else { @begin_final_task() }
}

pub fn App.begin_final_task(edit self) {
  @question = none
  @case.begin_final_task()
  @clear_yard()
}
