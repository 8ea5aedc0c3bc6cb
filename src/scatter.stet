// Makes random collections of pieces, and sets them out at random.
import random { Rng }
import ./yard { Piece, Prop, Spot, Square, Yard }

// The most of each prop that a random collection has.
table max_count(prop: Prop) -> Int {
  :stool or :bale or :hat or :sack => 2
  :fence or :trough                => 1
}

// Returns a few props, with no more hats or sacks than these creatures can take.
pub fn random_props(edit rng: Rng, creature_count: Size) -> List<Piece> {
  var props = List<Piece>()
  for prop in Prop.all {
    count = rng.between(0, min(max_count(prop), creature_count))
    props.grow_by(count, :prop(prop))
  }

  props
}

// Returns whether the piece can join the square without pushing anything out.
fn has_room(square: Square, piece: Piece) -> Bool {
  match piece {
    :creature(_) => square is :open(_, none)
    :prop(:stool | :bale) => square is :open(:grass, _)
    :prop(:fence | :trough) => square == yard.empty_square
    :prop(:hat | :sack) => square.creature() is not none and not square.holds(piece)
  }
}

// Sets out all of the pieces. They have to fit in the yard, and the creatures have to come first.
pub fn set_out(edit rng: Rng, pieces: [Piece]) -> Yard {
  var scene = Yard {}, free = List<Spot>()
  for piece in pieces {
    free.clear()
    for spot in 0..yard.spot_count {
      if has_room(scene.squares[spot], piece) { free.push(spot) }
    }

    // Most squares are empty, so left to chance a perch would seldom have anyone on it.
    if piece is :prop(:stool | :bale) and rng.chance(0.75) {
      occupied = free.filter(spot => scene.squares[spot].creature() is not none)
      if not occupied.is_empty() { free = occupied }
    }

    scene.add(rng.choice(free) else panic("the pieces don't fit in the yard"), piece)
  }

  scene
}

test "every piece is set out, and nothing else" (seed: Int) {
  var rng = random.new(seed)
  pieces: List<Piece> = [:creature(:cow), :creature(:hen)] + random_props(edit rng, 2)
  scene = set_out(edit rng, pieces)
  expect yard.all_pieces.all(piece => scene.count(piece) == pieces.count(one => one == piece))
}
