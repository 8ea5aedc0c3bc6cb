// Other modules' tests write their rankings with these too.
pub fn most(measure: Measure) -> Test { Test { measure, preference: :most } }
pub fn least(measure: Measure) -> Test { Test { measure, preference: :least } }

// A cow by the fence, a pig on a bale, a sheep on a bale by the fence, and the farmer in a hat.
const scene = Yard.of([
  (0, :creature(:cow)),
  (1, :prop(:fence)),
  (2, :creature(:sheep)),
  (2, :prop(:bale)),
  (5, :creature(:pig)),
  (5, :prop(:bale)),
  (23, :creature(:farmer)),
  (23, :prop(:hat)),
])

test "those who tie are greeted together, until a later test parts them" {
  expect greet([most(:legs)], scene) == [0, 2, 5]
  expect greet([most(:legs), most(:height)], scene) == [2, 5]
  expect greet([most(:legs), most(:height), least(:fence)], scene) == [2]
  expect greet([most(:legs), most(:height), most(:fence)], scene) == [5]
}

test "a later test can't overrule an earlier one" {
  expect greet([most(:hat), most(:legs), most(:height)], scene) == [23]
  expect greet([most(:weight), most(:height)], scene) == [0]
  expect greet([most(:height), most(:weight)], scene) == [5]
}

test "with no trough in the yard, that test leaves everyone tied" {
  expect greet([least(:trough)], scene) == [0, 2, 5, 23]
  expect greet([most(:trough), least(:legs)], scene) == [23]
}

test "nobody is greeted in an empty yard" { expect greet([most(:legs)], Yard {}).is_empty() }

test "the list of rankings has each one exactly once" {
  // With 7 measures and 2 preferences, there are 14 first tests, then 12 second and 10 third ones.
  (depth, count) = each((1, 14), (2, 14 + 14 * 12), (3, 14 + 14 * 12 + 14 * 12 * 10))
  rankings = all_rankings(Depth(depth))
  expect rankings.size == count and Set.of(rankings).size == count
  expect rankings.all(one => 1 <= one.size <= depth)
  expect rankings.all(one => Set.of(one.map(test => test.measure)).size == one.size)
}
