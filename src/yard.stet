// The farmyard: a grid of squares, and the creatures that stand on them.

pub const columns = 6
pub const rows = 4
pub const spot_count = 24

// A square's position, counted along each row from the top left.
pub type Spot = Int where 0 <= it < spot_count

pub fn column_of(spot: Spot) -> Int { spot % columns }
pub fn row_of(spot: Spot) -> Int { spot / columns }

// Returns a name such as B3, for the second column of the third row.
pub fn spot_name(spot: Spot) -> Text { "{Char(u8('A' + column_of(spot)))}{row_of(spot) + 1}" }

pub table Direction | column_change: Int | row_change: Int {
  left              | -1                 | 0
  right             | 1                  | 0
  up                | 0                  | -1
  down              | 0                  | 1
}

// Returns the next spot in that direction, or none at the edge of the yard.
pub fn step(spot: Spot, direction: Direction) -> Spot? {
  column = column_of(spot) + direction.column_change
  row = row_of(spot) + direction.row_change
  if 0 <= column < columns and 0 <= row < rows { Spot(row * columns + column) } else { none }
}

// Weights are coarse on purpose, so that creatures often tie and the later tests get a say.
pub table Kind | legs: u8 | weight: u8 {
  farmer       | 2        | 3
  girl         | 2        | 2
  cow          | 4        | 4
  pig          | 4        | 3
  sheep        | 4        | 2
  hen          | 2        | 1
  bee          | 6        | 1
  worm         | 0        | 1
}

pub data Yard { squares: [Kind?; spot_count] = [none; spot_count] }

// Puts a creature on the spot, or takes it away if it's already there.
pub fn Yard.toggle(edit self, spot: Spot, kind: Kind) {
  @squares[spot] = if @squares[spot] == some(kind) { none } else { kind }
}

pub fn Yard.clear(edit self, spot: Spot) { @squares[spot] = none }
