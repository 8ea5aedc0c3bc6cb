// The state of the interface, and what the player can do to it. It knows nothing about the screen.
import ./yard { Direction, Kind, Spot, Yard }

pub data App { yard: Yard = Yard {}, cursor: Spot = 0 }

pub fn App.move_cursor(edit self, direction: Direction) {
  if yard.step(@cursor, direction) is some(next) { @cursor = next }
}

pub fn App.toggle(edit self, kind: Kind) { @yard.toggle(@cursor, kind) }

pub fn App.clear_square(edit self) { @yard.clear(@cursor) }
