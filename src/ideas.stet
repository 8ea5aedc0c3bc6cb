// The notebook's ideas for experiments. They go by the rankings that fit, and never by the secret.
import random { Rng }
import ./ranking { Greeting, Ranking }
import ./scatter
import ./survey
import ./yard { Kind, Piece, Yard }

const fresh_draft_count = 60
const reserve_count = 400

// These are tried if no fresh draft is any use. Between them they tell any two rankings apart,
// which a test checks, so there's an idea for as long as two rankings fit.
const reserve: List<Yard> = seeded_drafts(1, reserve_count)

pub data Idea {
  scene: Yard,
  // The number of different greetings that the fitting rankings would give.
  outcomes: Size,
  // The most rankings that could still fit afterward.
  most_left: Size,
}

fn draft(edit rng: Rng) -> Yard {
  var pieces = List<Piece>(), kind = Kind.cow
  count = Size(rng.between(2, 5))
  for index in 0..count {
    // Twins tie on legs and weight, which brings out the later tests.
    if index == 0 or rng.chance(0.6) { kind = Kind.all[rng.below(Kind.all.size)] }
    pieces.push(:creature(kind))
  }

  props = scatter.random_props(edit rng, count).filter(_ => rng.chance(0.7))
  scatter.set_out(edit rng, pieces + props)
}

fn drafts(edit rng: Rng, count: Size) -> List<Yard> { List.filled_by(count, _ => draft(edit rng)) }

fn seeded_drafts(seed: Int, count: Size) -> List<Yard> {
  var rng = random.new(seed)
  drafts(edit rng, count)
}

pub spec fn disagree_on(fitting: [Ranking], scene: Yard) -> Bool {
  any one in fitting {
    any other in fitting { ranking.greet(one, scene) != ranking.greet(other, scene) }
  }
}

pub spec fn agree_on_reserve(fitting: [Ranking]) -> Bool {
  every scene in reserve { not disagree_on(fitting, scene) }
}

// Whichever of these rankings is the true one, no more than `most_left` would greet as it does.
spec fn keeps_promise(fitting: [Ranking], idea: Idea) -> Bool {
  every truth in fitting {
    fitting.count(one => ranking.greet(one, idea.scene) == ranking.greet(truth, idea.scene))
      <= idea.most_left
  }
}

// A sound idea is no waste, since these rankings disagree about it, and its "at most" holds.
pub spec fn is_sound(fitting: [Ranking], idea: Idea) -> Bool {
  disagree_on(fitting, idea.scene) and keeps_promise(fitting, idea)
}

// Returns none if the rankings would all greet the same creatures.
pub fn assess(fitting: [Ranking], scene: Yard) -> Idea? {
  claim if result is some(idea) { idea.scene == scene and is_sound(fitting, idea) }
  claim (result is not none) == disagree_on(fitting, scene)

  profiles = survey.profiles(scene)
  greetings = fitting.map(candidate => ranking.greet_among(candidate, profiles))
  prove greetings == fitting.map(candidate => ranking.greet(candidate, scene))
  if greetings.all(greeting => greeting == greetings[0]) { return none }

  var votes = Map<Greeting, Int>()
  for at, greeting in greetings {
    invariant every counted: Greeting {
      (votes.get(counted) else 0) == greetings[..at].count(one => one == counted)
    }

    votes.increment(greeting)
  }

  most_left = votes.values().max() else panic("there are at least two greetings")
  Idea { scene, outcomes: votes.size, most_left: Size(most_left) }
}

// The best experiment leaves the fewest rankings at worst. Of equals, the simplest is easiest to
// read.
fn best_of(fitting: [Ranking], scenes: [Yard]) -> Idea? {
  claim if result is some(idea) { is_sound(fitting, idea) }
  claim (result is not none) == any scene in scenes { disagree_on(fitting, scene) }

  ideas = scenes.filter_map(scene => assess(fitting, scene))
  ideas.min_by(idea => (idea.most_left, yard.all_pieces.sum(piece => idea.scene.count(piece))))
}

pub fn think_up(edit rng: Rng, fitting: [Ranking]) -> Idea? {
  claim if result is some(idea) { is_sound(fitting, idea) }
  claim if result is none { agree_on_reserve(fitting) }

  best_of(fitting, drafts(edit rng, fresh_draft_count)) else best_of(fitting, reserve)
}
