import ./helpers { least, most }

test "the farmer doesn't win by sharing the greeting" {
  scene = Yard.of([(0, :creature(:farmer)), (5, :creature(:hen))])
  expect not farmer_wins([most(:legs)], scene)
  expect not farmer_wins([most(:legs), least(:weight)], scene)
  expect farmer_wins([most(:legs), most(:weight)], scene)
}

test "every ranking has a task to fall back on, if the search finds none" {
  for secret in ranking.all_rankings(3) { expect farmer_wins(secret, plain_solution(secret[0])) }
}

test "a task has one farmer and at least two rivals" (seed: Int, choice: u16) {
  var rng = random.new(seed)
  secrets = ranking.all_rankings(3)
  solution = devise(edit rng, secrets[Int(choice) % secrets.size])
  expect solution.count(:creature(:farmer)) == 1
  expect solution.creature_count() >= 3
}

test "a task is seldom solved by luck" {
  var rng = random.new(1), wins = 0
  for secret in rng.sample(ranking.all_rankings(3), 10) {
    solution = devise(edit rng, secret)
    pieces = yard.all_pieces.flat_map(piece => List.filled(solution.count(piece), piece))
    for _ in 0..100 {
      if farmer_wins(secret, scatter.set_out(edit rng, pieces)) { wins += 1 }
    }
  }

  expect wins < 150
}
