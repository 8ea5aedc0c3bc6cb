// The state of the interface, and what the player can do to it. It knows nothing about the screen.
import random { Rng }
import ./casefile { Case, Refusal }
import ./notebook { Landing }
import ./ranking { Depth }
import ./yard { Direction, Piece, Spot, Yard }

// Something to tell the player, until their next key.
pub type Notice = nobody_to_take(Piece) | refused(Refusal)

pub data App {
  rng: Rng,
  case: Case,
  yard: Yard = opening_scene,
  cursor: Spot = 0,
  // The square that's been picked up. It trades places with the cursor's when it's put down.
  lifted: Spot? = none,
  notice: Notice? = none,
}

// A case starts with something in the yard, so that the first landing is one key away.
const opening_scene = Yard.of([
  (2, :prop(:fence)),
  (3, :prop(:fence)),
  (7, :creature(:farmer)),
  (7, :prop(:hat)),
  (9, :creature(:cow)),
  (10, :creature(:cow)),
  (18, :prop(:trough)),
  (20, :creature(:hen)),
  (20, :prop(:bale)),
])

pub fn App.new(seed: Int, depth: Depth) -> App {
  var rng = random.new(seed)
  case = Case.new(edit rng, depth)
  App { rng, case }
}

// Returns the yard as it would be if the lifted square were put down.
pub fn App.shown_yard(self) -> Yard {
  var shown = @yard
  if @lifted is some(origin) { shown.squares.swap(origin, @cursor) }
  shown
}

fn App.put_down(edit self) {
  @yard = @shown_yard()
  @lifted = none
}

pub fn App.lift_or_put_down(edit self) {
  if @lifted is not none {
    @put_down()
  } else if @yard.squares[@cursor] != yard.empty_square {
    @lifted = @cursor
  }
}

pub fn App.move_cursor(edit self, direction: Direction) {
  if yard.step(@cursor, direction) is some(next) { @cursor = next }
}

pub fn App.toggle(edit self, piece: Piece) {
  @put_down()
  changed = @yard.squares[@cursor].toggled(piece) else {
    @notice = :nobody_to_take(piece)
    return
  }

  @yard.squares[@cursor] = changed
}

pub fn App.clear_square(edit self) {
  @put_down()
  @yard.squares[@cursor] = yard.empty_square
}

pub fn App.clear_yard(edit self) {
  @lifted = none
  @yard = Yard {}
}

pub fn App.invite_landing(edit self) {
  @put_down()
  @case.land(@yard) catch refusal { @notice = :refused(refusal) }
}

// Returns the landing that was made on the yard as it's now shown, if there was one.
pub fn App.shown_landing(self) -> Landing? {
  shown = @shown_yard()
  @case.notebook.landings.last_where(landing => landing.scene == shown)
}
