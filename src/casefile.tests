import extra/term_ui as ui
import extra/tui { Run }
import ./app { App }
import ./model
import ./player { escape, keys_to_build, right }
import ./scatter
import ./view
import ./yard { Spot }

fn new_case(seed: Int, depth: Depth) -> Case {
  var rng = random.new(seed)
  Case.new(edit rng, depth)
}

fn cow_and_hen(hen: Spot) -> Yard { Yard.of([(0, :creature(:cow)), (hen, :creature(:hen))]) }

test "the secret is drawn evenly from all of the candidates" {
  candidates = ranking.all_rankings(each(1, 2, 3))
  var rng = random.new(1), times_drawn = Map<Ranking, Int>()
  for _ in 0..candidates.size * 200 { times_drawn.increment(draw_secret(edit rng, candidates)) }

  // Each is expected 200 times, and 70 is five standard deviations.
  expect times_drawn.size == candidates.size
  expect times_drawn.all((_, times) => 130 <= times <= 270)
}

// Making a whole case is too slow to repeat that often, so this ties it to the test above.
test "a new case's secret comes from that draw" (seed: Int, depth: Depth) {
  var rng = random.new(seed)
  expect new_case(seed, depth).secret == draw_secret(edit rng, ranking.all_rankings(depth))
}

test "a case allows 3, 5 or 7 experiments" {
  (depth, allowed) = each((1, 3), (2, 5), (3, 7))
  var current = new_case(1, Depth(depth))
  for hen in 1..=allowed { current.land(cow_and_hen(Spot(hen))) }
  expect current.land(cow_and_hen(20)) fails :no_experiments_left
  expect current.answer() is none
}

test "a landing that could teach nothing is refused, and isn't used up" {
  var current = new_case(1, 1)
  expect current.land(Yard {}) fails :too_few_creatures
  expect current.land(Yard.of([(0, :creature(:cow)), (1, :prop(:bale))])) fails :too_few_creatures
  current.land(cow_and_hen(1))
  expect current.land(cow_and_hen(1)) fails :already_tried(0)
  expect current.experiments_left() == 2
}

test "the final task takes the whole collection and no more, and only once" {
  var current = new_case(1, 2)
  current.begin_final_task()
  piece = each(yard.all_pieces)
  var scene = copy current.solution
  spot = scene.squares.find_where(square => square.toggled(piece) is not none) else panic("no room")
  scene.squares[spot] = scene.squares[spot].toggled(piece) else panic("it was just toggled")
  expect current.land(scene) fails :wrong_collection

  current.land(current.solution)
  expect current.stage is :won and current.answer()?.secret == some(current.secret)
  expect current.land(current.solution) fails :closed
}

test "the landings and the notebook agree with a plain model" (
  seed: Int,
  depth: Depth,
  scenes: [Yard; 3],
) {
  var current = new_case(seed, depth), possible = ranking.all_rankings(depth)
  for scene in scenes {
    current.land(scene) catch _ { continue }
    greeted = model.greeting(current.secret, scene)
    possible = model.by_greeting(possible, scene)[greeted]
    expect current.notebook.landings.last() == some(Landing { scene, greeted })
    expect current.notebook.fitting == possible
  }
}

// Returns a case with the same collection but another secret, which this one's solution doesn't
// win.
fn twin_of(edit rng: Rng, original: Case) -> Case {
  pieces = player.collection(original.solution)
  for _ in 0..100_000 {
    secret = rng.choice(original.notebook.candidates) else panic("there are candidates")
    solution = scatter.set_out(edit rng, pieces)
    if task.farmer_wins(secret, solution) and not task.farmer_wins(secret, original.solution) {
      return Case { ..original, secret, solution }
    }
  }

  panic("this collection suits no other secret")
}

// Returns the frame after each of these runs of keys, and every frame of the saucer's flights, in
// their colors. It stops as the case closes.
fn frames_while_open(take start: App, script: [Text]) -> List<List<List<Run>>> {
  var state = start, session = ui.Session.new((80, 24)), frames = List<List<List<Run>>>()
  for keys in script {
    session.send_keys(keys)
    loop {
      frame = session.render((edit provider) => with ui.View = edit provider {
        view.show(edit state, player.never_save)
      })

      if state.case.is_closed() { return frames }
      frames.push(frame.runs())
      if state.flight is none { break }
      session.advance(50ms)
    }
  }

  panic("the script didn't close the case")
}

// This test is here because only this module can swap a case's secret.
test "no screen tells two secrets apart before a landing does" (seed: Int, depth: Depth) {
  var rng = random.new(seed)
  one = App.new(seed, depth)
  other = App { ..one, case: twin_of(edit rng, one.case) }
  var agreed = player.random_yard(edit rng)
  while model.greeting(one.case.secret, agreed) != model.greeting(other.case.secret, agreed) {
    agreed = player.random_yard(edit rng)
  }

  look_around: List<Text> = [right, " ", right, escape, "?", "?", "\t", right, "\t"]
  var script: List<Text> = ["", "i"] + look_around
  script += ["X{keys_to_build(agreed)}", "\r"] + look_around + ["i", "t", "y", "\r"]
  for solution in [one.case.solution, other.case.solution] {
    script += ["X{keys_to_build(solution)}"] + look_around
  }

  script.push("\r")
  (seen, seen_by_other) = (frames_while_open(one, script), frames_while_open(other, script))
  expect seen.size == seen_by_other.size
  for index, frame in seen { expect frame == seen_by_other[index] }
}

test "the collection isn't shown before the final task" (depth: Depth) {
  one = App.new(1, depth)
  other = App { ..one, case: new_case(2, depth) }
  expect player.collection(one.case.solution) != player.collection(other.case.solution)
  var state = one, other_state = other
  for keys in ["", "Xfgcpshbw123456", "i", "\t", "\t?", "?t"] {
    expect player.press(edit state, keys) == player.press(edit other_state, keys)
  }
}
