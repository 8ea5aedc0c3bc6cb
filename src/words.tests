const scene = Yard.of([
  (0, :creature(:cow)),
  (1, :creature(:cow)),
  (2, :creature(:farmer)),
  (3, :creature(:sheep)),
  (4, :creature(:sheep)),
  (5, :creature(:sheep)),
])

test "creatures are named as a person would name them" {
  expect creatures(scene, [0, 1]) == "the cows"
  expect creatures(scene, [1, 2]) == "the farmer and a cow"
  expect creatures(scene, [0, 1, 2, 3, 5]) == "the farmer, the cows and 2 sheep"
}
