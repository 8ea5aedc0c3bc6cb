// The farmyard: a grid of squares, and the creatures and props that stand on them.

pub const columns = 6
pub const rows = 4
pub const spot_count = 24

// A square's position, counted along each row from the top left.
pub type Spot = Int where 0 <= it < spot_count

pub fn column_of(spot: Spot) -> Int { spot % columns }
pub fn row_of(spot: Spot) -> Int { spot / columns }

// Returns a name such as B3, for the second column of the third row.
pub fn spot_name(spot: Spot) -> Text { "{Char(u8('A' + column_of(spot)))}{row_of(spot) + 1}" }

pub table Direction | column_change: Int | row_change: Int {
  left              | -1                 | 0
  right             | 1                  | 0
  up                | 0                  | -1
  down              | 0                  | 1
}

// Returns the next spot in that direction, or none at the edge of the yard.
pub fn step(spot: Spot, direction: Direction) -> Spot? {
  column = column_of(spot) + direction.column_change
  row = row_of(spot) + direction.row_change
  if 0 <= column < columns and 0 <= row < rows { Spot(row * columns + column) } else { none }
}

// Weights are coarse on purpose, so that creatures often tie and the later tests get a say.
pub table Kind | legs: u8 | weight: u8 {
  farmer       | 2        | 3
  girl         | 2        | 2
  cow          | 4        | 4
  pig          | 4        | 3
  sheep        | 4        | 2
  hen          | 2        | 1
  bee          | 6        | 1
  worm         | 0        | 1
}

pub type Prop = stool | bale | fence | trough | hat | sack

// Anything that can be put in the yard.
pub type Piece = creature(Kind) | prop(Prop)

pub const all_pieces: List<Piece> =
  Kind.all.map(kind => Piece.creature(kind)) + Prop.all.map(prop => Piece.prop(prop))

pub fn Piece.name(self) -> Str {
  match self {
    :creature(kind) => kind.name
    :prop(prop) => prop.name
  }
}

pub data Creature { kind: Kind, has_hat: Bool = false, has_sack: Bool = false }

// What a creature can stand on. The aliens count a stool's legs as its occupant's.
pub table Perch | height: u8 | legs: u8 {
  grass         | 0          | 0
  stool         | 1          | 3
  bale          | 2          | 0
}

pub type Square = open(Perch, Creature?) | fence | trough

pub const empty_square = Square.open(:grass, none)

pub fn Square.creature(self) -> Creature? {
  if self is :open(_, occupant) { occupant } else { none }
}

pub fn Square.perch(self) -> Perch {
  if self is :open(perch, _) { perch } else { :grass }
}

pub fn Square.holds(self, piece: Piece) -> Bool {
  match piece {
    :creature(kind) => @creature() is some(occupant) and occupant.kind == kind
    :prop(:stool) => @perch() is :stool
    :prop(:bale) => @perch() is :bale
    :prop(:fence) => self is :fence
    :prop(:trough) => self is :trough
    :prop(:hat) => @creature() is some(occupant) and occupant.has_hat
    :prop(:sack) => @creature() is some(occupant) and occupant.has_sack
  }
}

// Returns the square with the piece added, or taken away if it's already there. A new piece pushes
// out whatever it can't share a square with. It's none for a hat or a sack with nobody to take it.
pub fn Square.toggled(self, piece: Piece) -> Square? {
  claim (result is none) == (piece is :prop(:hat | :sack) and @creature() is none)
  claim if result is some(changed) { changed.holds(piece) != @holds(piece) }

  is_adding = not @holds(piece)
  perch = @perch()
  occupant = @creature()
  match piece {
    :creature(kind) if is_adding =>
      :open(perch, Creature { ..(occupant else Creature { kind }), kind })
    :creature(_) => :open(perch, none)
    :prop(:stool) => :open(if is_adding { :stool } else { :grass }, occupant)
    :prop(:bale) => :open(if is_adding { :bale } else { :grass }, occupant)
    :prop(:fence) => if is_adding { :fence } else { empty_square }
    :prop(:trough) => if is_adding { :trough } else { empty_square }
    :prop(:hat) => :open(perch, Creature { ..(try occupant), has_hat: is_adding })
    :prop(:sack) => :open(perch, Creature { ..(try occupant), has_sack: is_adding })
  }
}

pub data Yard { squares: [Square; spot_count] = [empty_square; spot_count] }

// Adds a piece that isn't on the spot yet. A hat or a sack has to come after its creature.
pub fn Yard.add(edit self, spot: Spot, piece: Piece) {
  @squares[spot] = @squares[spot].toggled(piece) else panic("nobody is there to take it")
}

pub fn Yard.of(placings: [(Spot, Piece)]) -> Yard {
  var built = Yard {}
  for (spot, piece) in placings { built.add(spot, piece) }
  built
}

pub fn Yard.count(self, piece: Piece) -> Size { @squares.count(square => square.holds(piece)) }

pub fn Yard.creature_count(self) -> Size { @squares.count(square => square.creature() is not none) }
