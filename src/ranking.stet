// The aliens' rule: a ranking of tests, where each later test only breaks the earlier ones' ties.
import ./survey { Measure, Profile }
import ./yard { Spot, Yard }

pub type Preference = most | least

pub data Test { measure: Measure, preference: Preference }

// How many tests a ranking has, or may have.
pub type Depth = Int where 1 <= it <= 3

// Testing a measure again could never break a tie, so no ranking does.
pub type Ranking = List<Test>
  where 1 <= it.size <= 3 and every i in 0..it.size {
    every j in 0..i { it[i].measure != it[j].measure }
  }

// The spots of the creatures that are greeted, in order.
pub type Greeting = List<Spot>

spec fn is_rising(spots: [Spot]) -> Bool {
  every later in 0..spots.size {
    every earlier in 0..later { spots[earlier] < spots[later] }
  }
}

spec fn does_better(test: Test, one: Profile, other: Profile) -> Bool {
  match test.preference {
    :most => one.value(test.measure) > other.value(test.measure)
    :least => one.value(test.measure) < other.value(test.measure)
  }
}

// One creature outranks another if it does better in the first test on which they differ.
spec fn outranks(tests: [Test], one: Profile, other: Profile) -> Bool {
  any i in 0..tests.size {
    does_better(tests[i], one, other)
      and every j in 0..i { one.value(tests[j].measure) == other.value(tests[j].measure) }
  }
}

// How well a creature does in one test. Higher is better, whichever way the test prefers.
fn rating(test: Test, profile: Profile) -> Int {
  value = Int(profile.value(test.measure))
  match test.preference {
    :most => value
    :least => 255 - value
  }
}

// Packs the ratings into one number, a byte for each, with the first test's in the highest.
fn merit(ranking: Ranking, profile: Profile) -> Int {
  claim result >= 0

  second = if ranking.size > 1 { rating(ranking[1], profile) } else { 0 }
  third = if ranking.size > 2 { rating(ranking[2], profile) } else { 0 }
  (rating(ranking[0], profile) * 256 + second) * 256 + third
}

proof fn merit_agrees(ranking: Ranking, one: Profile, other: Profile) {
  claim outranks(ranking, one, other) == (merit(ranking, one) > merit(ranking, other))
}

pub fn greet_among(ranking: Ranking, profiles: [Profile]) -> Greeting {
  // Those who are greeted are exactly those whom nobody outranks.
  claim every spot: Spot {
    result.has(spot) == any one in profiles {
      one.spot == spot and every other in profiles { not outranks(ranking, other, one) }
    }
  }

  // The aliens never leave without greeting somebody, unless there's nobody there.
  claim result.is_empty() == profiles.is_empty()
  claim if is_rising(profiles.map(one => one.spot)) { is_rising(result) }

  var greeted = Greeting(), best = -1
  for at, profile in profiles {
    invariant if at == 0 {
      best == -1
    } else {
      any i in 0..at { merit(ranking, profiles[i]) == best }
    }

    invariant every i in 0..at { merit(ranking, profiles[i]) <= best }
    invariant every spot: Spot {
      greeted.has(spot) == any i in 0..at {
        profiles[i].spot == spot and merit(ranking, profiles[i]) == best
      }
    }

    current = merit(ranking, profile)
    if current > best {
      best = current
      greeted.clear()
    }

    if current == best { greeted.push(profile.spot) }
  }

  prove every one in profiles {
    every other in profiles {
      outranks(ranking, other, one) == (merit(ranking, other) > merit(ranking, one))
    }
  } by {
    merit_agrees(ranking, other, one)
  }

  greeted
}

pub fn greet(ranking: Ranking, scene: Yard) -> Greeting {
  claim every spot: Spot {
    result.has(spot) == any one in survey.profiles(scene) {
      one.spot == spot
        and every other in survey.profiles(scene) { not outranks(ranking, other, one) }
    }
  }

  // The aliens never salute a prop or the grass, and never ignore a yard that has a creature.
  claim every spot in result { scene.squares[spot] is :open(_, some(_)) }
  claim result.is_empty() == every square in scene.squares { square is not :open(_, some(_)) }

  // Nobody is greeted twice, so a creature who wins is greeted alone.
  claim is_rising(result)

  greet_among(ranking, survey.profiles(scene))
}

// Returns the ranking that stops after this many tests.
pub fn first_tests(ranking: Ranking, count: Depth) -> Ranking { copy ranking.first_items(count) }

pub const all_tests: List<Test> = Measure.all.flat_map(measure => {
  Preference.all.map(preference => Test { measure, preference })
})

// Returns every ranking of up to `depth` tests. Each comes just before those that extend it.
pub fn all_rankings(depth: Depth) -> List<Ranking> {
  var rankings = List<Ranking>()
  for first in all_tests {
    rankings.push([first])
    for second in all_tests {
      if depth < 2 or second.measure == first.measure { continue }
      rankings.push([first, second])
      for third in all_tests {
        if depth < 3 or third.measure == first.measure or third.measure == second.measure {
          continue
        }

        rankings.push([first, second, third])
      }
    }
  }

  rankings
}
