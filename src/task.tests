import ./player { collection }
import ./ranking { least, most }
import ./survey

test "the farmer doesn't win by sharing the greeting" {
  scene = Yard.of([(0, :creature(:farmer)), (5, :creature(:hen))])
  expect not farmer_wins([most(:legs)], scene)
  expect not farmer_wins([most(:legs), least(:weight)], scene)
  expect farmer_wins([most(:legs), most(:weight)], scene)
}

test "every ranking has a task to fall back on, if the search finds none" {
  for secret in ranking.all_rankings(3) { expect farmer_wins(secret, plain_solution(secret[0])) }
}

test "a task has one farmer and at least two rivals" (seed: Int, choice: u16) {
  var rng = random.new(seed)
  secrets = ranking.all_rankings(3)
  solution = devise(edit rng, secrets[Int(choice) % secrets.size])
  expect solution.count(:creature(:farmer)) == 1
  expect solution.creature_count() >= 3
}

test "a task is seldom solved by luck" {
  var rng = random.new(1), wins = 0
  for secret in rng.sample(ranking.all_rankings(3), 10) {
    solution = devise(edit rng, secret)
    wins += lucky_wins(edit rng, secret, solution)
  }

  expect wins < 150
}

// Returns how many of 100 random ways to set out this solution's pieces are solutions too.
fn lucky_wins(edit rng: Rng, secret: Ranking, solution: Yard) -> Size {
  pieces = collection(solution)
  List
    .filled_by(100, _ => scatter.set_out(edit rng, pieces))
    .count(scene => farmer_wins(secret, scene))
}

test "every fallback task has rivals, and is lost if the farmer trades places with one" {
  for secret in ranking.all_rankings(3) {
    var scene = plain_solution(secret[0])
    expect scene.count(:creature(:farmer)) == 1 and scene.creature_count() >= 3
    rival =
      survey.profiles(scene).last_where(one => one.kind != :farmer) else panic("there are some")
    scene.add(1, :creature(rival.kind))
    scene.add(rival.spot, :creature(:farmer))
    expect collection(scene) == collection(plain_solution(secret[0]))
    expect not farmer_wins(secret, scene)
  }
}

// The average above hid that "lightest" mostly got a farmer and a cow, which couldn't be lost.
test "luck loses more often than it wins, for each first test" {
  test = each(ranking.all_tests)
  var rng = random.new(11)
  expect lucky_wins(edit rng, [test], plain_solution(test)) < 50
  for _ in 0..5 {
    solution = devise(edit rng, [test])
    expect lucky_wins(edit rng, [test], solution) < 50
  }
}
