test spot_name {
  0  => "A1"
  13 => "B3"
  23 => "F4"
}

test "a step stops at the edge, and doesn't wrap to another row" {
  expect step(7, :left) == 6 and step(7, :right) == 8 and step(7, :up) == 1 and step(7, :down) == 13
  expect step(6, :left) is none and step(5, :right) is none
  expect step(3, :up) is none and step(20, :down) is none
}

test "a creature keeps its hat on a bale, and hands it to the one that replaces it" {
  built = Yard.of([(0, :creature(:cow)), (0, :prop(:hat)), (0, :prop(:bale)), (0, :creature(:hen))])
  expect built.squares[0] == :open(:bale, Creature { kind: :hen, has_hat: true })
}

test "a fence has its square to itself" {
  expect Yard.of([(0, :creature(:cow)), (0, :prop(:stool)), (0, :prop(:fence))]).squares[0]
    is :fence
  expect Yard.of([(0, :prop(:fence)), (0, :creature(:cow))]) == Yard.of([(0, :creature(:cow))])
}

test "a piece never brings another with it" (square: Square, piece: Piece) {
  changed = square.toggled(piece) else return
  expect all_pieces.all(other => other == piece or square.holds(other) or not changed.holds(other))
}

// The claims about the final task's collection rest on this count.
test "a count finds each piece wherever it is, and nothing else" (scene: Yard) {
  var names = List<Text>()
  for square in scene.squares {
    match square {
      :fence => names.push("fence")
      :trough => names.push("trough")
      :open(perch, occupant) => {
        names.push(perch.name)
        creature = occupant else continue
        names.push(creature.kind.name)
        if creature.has_hat { names.push("hat") }
        if creature.has_sack { names.push("sack") }
      }
    }
  }

  expect all_pieces.all(piece => scene.count(piece) == names.count(name => name == piece.name()))
  expect scene.creature_count() == names.count(name => Kind.from_name(name) is not none)
}
