import random
import ./player
import ./ranking { least, most }
import ./yard { Piece }

const scene = Yard.of([
  (0, :creature(:cow)),
  (1, :creature(:cow)),
  (2, :creature(:farmer)),
  (3, :creature(:sheep)),
  (4, :creature(:sheep)),
  (5, :creature(:sheep)),
])

test "creatures are named as a person would name them" {
  expect creatures(scene, [0, 1]) == "the cows"
  expect creatures(scene, [1, 2]) == "the farmer and a cow"
  expect creatures(scene, [0, 1, 2, 3, 5]) == "the farmer, the cows and 2 sheep"
}

test "a long list of names is cut short, so that it fits on a line" {
  crowd = Yard.of(List.filled_by(8, index => (Spot(index), Piece.creature(Kind.all[index]))))
  expect creatures(crowd, [0, 1, 2, 3, 4, 5, 6, 7]) == "everybody"
  expect creatures(crowd, [0, 1, 2, 3, 4]) == "a crowd of 5"
}

test "a list of names claims nobody extra, and leaves nobody out" (seed: Int) {
  var rng = random.new(seed)
  crowd = player.random_yard(edit rng)
  everybody = survey.profiles(crowd)
  chosen = rng.sample(everybody, Size(rng.between(1, everybody.size)))
  text = creatures(crowd, chosen.map(one => one.spot).sorted())
  if text == "a crowd of {chosen.size}" or text == "everybody" and chosen.size == everybody.size {
    return
  }

  for kind in Kind.all {
    count = chosen.count(one => one.kind == kind)
    is_all = count == everybody.count(one => one.kind == kind)
    article = if is_all { "the" } else if count == 1 { "a" } else { "{count}" }
    expect text.contains(kind.name) == (count > 0)
    expect count == 0 or text.contains("{article} {kind.name}")
  }
}

test "the aliens speak to those whom they greeted" {
  expect speech(Landing { scene, greeted: [0, 1] }).contains("moo")
  expect speech(Landing { scene, greeted: [2] }).contains("an odd choice")
  expect speech(Landing { scene, greeted: [1, 2] }).contains("a committee")
}

// Returns who is greeted by aliens whose one test has this title.
fn picked_by(title: Str, placings: [(Spot, Piece)]) -> List<Spot> {
  titled = ranking.all_tests.filter(test => test_title(test) == title)
  ranking.greet(titled, Yard.of(placings))
}

test "a test's title says whom it picks" {
  // In each yard, the first title describes the creature on spot 0, and the second the one on 5.
  (cow, hen) = (Piece.creature(:cow), Piece.creature(:hen))
  (first, second, placings): (Str, Str, List<(Spot, Piece)>) = each(
    ("most legs", "fewest legs", [(0, :creature(:bee)), (5, cow)]),
    ("heaviest", "lightest", [(0, cow), (5, :creature(:bee))]),
    ("standing highest", "standing lowest", [(0, cow), (0, :prop(:bale)), (5, cow)]),
    ("nearest a fence", "farthest from a fence", [(0, cow), (1, :prop(:fence)), (5, cow)]),
    ("nearest a trough", "farthest from a trough", [(0, cow), (1, :prop(:trough)), (5, cow)]),
    ("most neighbors", "fewest neighbors", [(0, cow), (1, hen), (6, hen), (5, cow)]),
    ("wearing a hat", "bareheaded", [(0, cow), (0, :prop(:hat)), (5, cow)]),
  )
  expect picked_by(first, placings) == [0] and picked_by(second, placings) == [5]
}

test "a ranking's title gives its tests in order" {
  expect ranking_title([least(:fence), most(:legs), most(:height)])
    == "nearest a fence, then most legs, then standing highest"
}
