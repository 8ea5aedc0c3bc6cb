import ./yard { Piece }

const scene = Yard.of([
  (0, :creature(:cow)),
  (1, :creature(:cow)),
  (2, :creature(:farmer)),
  (3, :creature(:sheep)),
  (4, :creature(:sheep)),
  (5, :creature(:sheep)),
])

test "creatures are named as a person would name them" {
  expect creatures(scene, [0, 1]) == "the cows"
  expect creatures(scene, [1, 2]) == "the farmer and a cow"
  expect creatures(scene, [0, 1, 2, 3, 5]) == "the farmer, the cows and 2 sheep"
}

test "a long list of names is cut short, so that it fits on a line" {
  crowd = Yard.of(List.filled_by(8, index => (Spot(index), Piece.creature(Kind.all[index]))))
  expect creatures(crowd, [0, 1, 2, 3, 4, 5, 6, 7]) == "everybody"
  expect creatures(crowd, [0, 1, 2, 3, 4]) == "a crowd of 5"
}
