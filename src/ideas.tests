import ./casefile { Case }
import ./ranking { Depth, least, most }

// Returns a random yard of the kind that ideas are chosen from.
pub fn small_yard(edit rng: Rng) -> Yard { draft(edit rng) }

test "the reserve tells every two rankings apart" {
  var groups: List<List<Ranking>> = [ranking.all_rankings(3)]
  for scene in reserve {
    groups = groups.flat_map(group => {
      group.group_by(one => ranking.greet(one, scene)).values().filter(part => part.size > 1)
    })
  }

  expect groups == []
}

test "there's no idea when one ranking is left" {
  var rng = random.new(1)
  expect think_up(edit rng, [[most(:legs), least(:fence)]]) is none
}

test "there's an idea even for two rankings that differ only in their last test" (seed: Int) {
  var rng = random.new(seed)
  long =
    rng.choice(ranking.all_rankings(3).filter(one => one.size == 3)) else panic("there are some")
  expect think_up(edit rng, [ranking.first_tests(long, 2), long]) is not none
}

test "an idea can be landed on, and rules out what it says" (seed: Int, depth: Depth) {
  var rng = random.new(seed), case = Case.new(edit rng, depth)
  while case.experiments_left() > 0 and case.notebook.fitting.size > 1 {
    fitting = case.notebook.fitting
    idea = think_up(edit rng, fitting) else panic("there was no idea")
    groups = fitting.group_by(one => ranking.greet(one, idea.scene))
    expect idea.outcomes == groups.size
      and groups.values().map(group => group.size).max() == some(idea.most_left)

    case.land(idea.scene)
    expect 1 <= case.notebook.fitting.size <= idea.most_left < fitting.size
  }
}
