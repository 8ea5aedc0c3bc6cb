import ./model

test "a stool adds legs and height, a bale only height, and a sack weight" {
  scene = Yard.of([
    (0, :creature(:farmer)),
    (0, :prop(:stool)),
    (0, :prop(:sack)),
    (5, :creature(:bee)),
    (5, :prop(:bale)),
    (5, :prop(:hat)),
  ])
  expect profiles(scene).map(one => (one.legs, one.weight, one.height, one.has_hat))
    == [(5, 4, 1, false), (6, 1, 2, true)]
}

test "a distance is in steps to the nearest one, and is none if there isn't one" {
  scene =
    Yard.of([(0, :creature(:cow)), (21, :creature(:pig)), (7, :prop(:fence)), (22, :prop(:fence))])
  expect profiles(scene).map(one => one.fence) == [some(2), some(1)]
  expect profiles(scene).all(one => one.trough is none)
  expect profiles(Yard.of([(0, :creature(:cow)), (23, :prop(:trough))]))[0].trough == 8
}

test "a neighbor is a creature one step away, and not a prop, a diagonal or the next row's start" {
  scene = Yard.of([
    (4, :creature(:hen)),
    (5, :creature(:hen)),
    (6, :creature(:hen)),
    (11, :creature(:hen)),
    (7, :prop(:fence)),
    (12, :prop(:bale)),
  ])
  expect profiles(scene).map(one => one.neighbors) == [1, 2, 0, 1]
}

test "the measures agree with a count over every pair of squares" (scene: Yard) {
  for one in profiles(scene) {
    steps = List.filled_by(24, to => (to % 6 - one.spot % 6).abs() + (to / 6 - one.spot / 6).abs())
    spots = List.filled_by(24, spot => spot)
    to_fences = spots.filter(spot => scene.squares[spot] is :fence).map(spot => u8(steps[spot]))
    to_troughs = spots.filter(spot => scene.squares[spot] is :trough).map(spot => u8(steps[spot]))
    expect one.fence == to_fences.min() and one.trough == to_troughs.min()
    expect Int(one.neighbors)
      == spots.count(spot => steps[spot] == 1 and scene.squares[spot] is :open(_, some(_)))
  }
}

test "every creature is measured as the README says, whatever it stands on or carries" {
  creature = Creature {
    kind: each(Kind.all),
    has_hat: each(false, true),
    has_sack: each(false, true),
  }

  var scene = Yard.of([(0, :prop(:fence)), (23, :prop(:trough))])
  scene.squares[7] = :open(each(yard.Perch.all), creature)
  expect Measure.all.map(measure => some(Int(profiles(scene)[0].value(measure))))
    == model.measure_all(scene)[0].values
}
