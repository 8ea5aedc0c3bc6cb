// The state of the interface, and what the player can do to it. It knows nothing about the screen.
import ./yard { Direction, Piece, Spot, Yard }

// Something to tell the player, until their next key.
pub type Notice = nobody_to_take(Piece)

pub data App {
  yard: Yard = Yard {},
  cursor: Spot = 0,
  // The square that's been picked up. It trades places with the cursor's when it's put down.
  lifted: Spot? = none,
  notice: Notice? = none,
}

// Returns the yard as it would be if the lifted square were put down.
pub fn App.shown_yard(self) -> Yard {
  var shown = @yard
  if @lifted is some(origin) { shown.squares.swap(origin, @cursor) }
  shown
}

fn App.put_down(edit self) {
  @yard = @shown_yard()
  @lifted = none
}

pub fn App.lift_or_put_down(edit self) {
  if @lifted is not none {
    @put_down()
  } else if @yard.squares[@cursor] != yard.empty_square {
    @lifted = @cursor
  }
}

pub fn App.move_cursor(edit self, direction: Direction) {
  if yard.step(@cursor, direction) is some(next) { @cursor = next }
}

pub fn App.toggle(edit self, piece: Piece) {
  @put_down()
  changed = @yard.squares[@cursor].toggled(piece) else {
    @notice = :nobody_to_take(piece)
    return
  }

  @yard.squares[@cursor] = changed
}

pub fn App.clear_square(edit self) {
  @put_down()
  @yard.squares[@cursor] = yard.empty_square
}

pub fn App.clear_yard(edit self) {
  @lifted = none
  @yard = Yard {}
}
