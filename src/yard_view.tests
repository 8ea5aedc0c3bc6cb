import random
import ./model
import ./player { keys_for_task, land_on, peek_at_answer, press, random_yard }
import ./ranking { Depth, least, most }
import ./screen
import ./yard { Spot }

test "the yard is drawn as it is" (scene: Yard, cursor: Spot) {
  var state = App { ..App.new(1, 1), yard: scene, cursor }
  expect screen.drawn_yard(press(edit state, "")) == scene
}

test "the inspector gives the measurements of the creature under the cursor" (seed: Int) {
  var rng = random.new(seed), state = App { ..App.new(1, 1), yard: random_yard(edit rng) }
  for one in model.measure_all(state.yard) {
    state.cursor = one.spot
    shown = screen.inspector(press(edit state, ""))
    expect shown[0] == "{yard.spot_name(one.spot)}: {one.kind.name}"
    expect shown[1..].join(" ")
      == Measure.all.map(measure => "{measure.name} {one.text(measure)}").join(" ")
  }
}

test "all who tie are in the beam" {
  // Nothing that the aliens measure can part these four.
  corners: List<Spot> = [0, 5, 18, 23]
  var state = App.new(1, 3)
  shown = land_on(edit state, Yard.of(corners.map(spot => (spot, Piece.creature(:pig)))))
  expect screen.beamed(shown) == corners
  expect screen.message(shown)[0] == "They greeted the pigs first."
}

test "a landing shows just those whom the secret ranking greets" (seed: Int, depth: Depth) {
  var rng = random.new(seed), state = App.new(seed, depth)
  secret = peek_at_answer(state.case).secret
  scenes = List.filled_by(3, _ => random_yard(edit rng))

  // The second time around, they're refused as already tried, and each shows its own landing again.
  for scene in scenes + scenes {
    _ = land_on(edit state, scene)
    shown = press(edit state, player.right)
    greeted = model.greeting(secret, scene)
    expect screen.drawn_yard(shown) == scene and screen.beamed(shown) == greeted
    expect screen.message(shown)[0] == "They greeted {words.creatures(scene, greeted)} first."
  }
}

test "the notebook's panel counts the rankings that fit, by their first test" {
  var state = App.new(1, 3)
  shown = press(edit state, "\r")
  expect screen.message(shown)[0] == "They greeted the hen first."

  // The hen won five tests outright, and each begins 133 rankings. She only tied on the others.
  expect screen.notebook_panel(shown) == [
    "728 of 1,862 rankings fit",
    "",
    "First test most least",
    "legs · 65",
    "weight · 133",
    "height 133 ·",
    "steps to fence 133 ·",
    "steps to trough · 133",
    "neighbors · 65",
    "hats · 66",
  ]
}

test "the notebook's panel agrees with a plain model after each landing" (seed: Int, depth: Depth) {
  var rng = random.new(seed), state = App.new(seed, depth), possible = ranking.all_rankings(depth)
  secret = peek_at_answer(state.case).secret
  for _ in 0..3 {
    scene = random_yard(edit rng)
    panel = screen.notebook_panel(land_on(edit state, scene))
    possible = model.by_greeting(possible, scene)[model.greeting(secret, scene)]
    expect panel[0].starts_with(
      "{possible.size.with_commas()} of {["14", "182", "1,862"][depth - 1]} "
    )
    for row, measure in Measure.all {
      counts = [most(measure), least(measure)].map(test => possible.count(one => one[0] == test))
      cells = counts.map(count => if count == 0 { "·" } else { "{count}" })
      expect panel[3 + row] == "{words.measure_title(measure)} {cells[0]} {cells[1]}"
    }
  }
}

// The README's keys, in the order of `yard.all_pieces`.
const piece_keys = "fgcpshbw123456"

test "the final task shows its collection, and counts it down as it's set out" (
  seed: Int,
  depth: Depth,
) {
  var state = App.new(seed, depth)
  solution = peek_at_answer(state.case).solution
  var shown = press(edit state, "ty")
  for spot, square in solution.squares {
    for piece in yard.all_pieces.filter(one => square.holds(one)) {
      state.cursor = Spot(spot)
      expect screen.below_yard(shown) == still_to_set_out(solution, screen.drawn_yard(shown))
      index = yard.all_pieces.find(piece) else panic("it's one of them")
      shown = press(edit state, piece_keys[index..index + 1])
    }
  }

  expect screen.below_yard(shown) == still_to_set_out(solution, solution)
  expect screen.below_yard(press(edit state, "\r"))
    .starts_with("You win! The farmer is in charge. ")
}

fn still_to_set_out(collection: Yard, scene: Yard) -> Text {
  var entries = List<Text>()
  for index, piece in yard.all_pieces {
    if collection.count(piece) == 0 { continue }
    spare = collection.count(piece) - scene.count(piece)
    amount = if spare == 0 { "✓" } else { "×{spare}" }
    entries.push("{piece_keys[index..index + 1]} {piece.name()} {amount}")
  }

  entries.join(" ")
}

test "a collection with pairs of props is shown in full" {
  var state = App.new(1, 3)
  expect screen.below_yard(press(edit state, "ty"))
    == "f farmer ×1 c cow ×1 s sheep ×1 h hen ×1 b bee ×1 1 stool ×2 2 bale ×1 5 hat ×1"
}

// What the reveal should say about this scene.
fn explanation(secret: Ranking, scene: Yard) -> Text {
  List
    .filled_by(secret.size, index => {
      remaining = model.greeting(secret[..index + 1], scene)
      "{index + 1}. {words.test_title(secret[index])} leaves {words.creatures(scene, remaining)}"
    })
    .join(" ")
}

test "the reveal gives the rule, and who is left after each of its tests" (
  seed: Int,
  depth: Depth,
) {
  var state = App.new(seed, depth)
  answer = peek_at_answer(state.case)
  lost = player.losing_yard(answer)
  _ = press(edit state, keys_for_task(lost))
  for (keys, scene) in [("\r", lost), ("a", answer.solution), ("a", lost)] {
    shown = press(edit state, keys)
    expect screen.drawn_yard(shown) == scene
    expect screen.beamed(shown) == model.greeting(answer.secret, scene)
    expect screen.rule_panel(shown) == explanation(answer.secret, scene)
    expect screen.below_yard(shown).starts_with("You lose")
  }
}

test "each of the reveal's lines goes only by the tests so far" {
  scene = Yard.of([
    (0, :creature(:farmer)),
    (0, :prop(:hat)),
    (1, :creature(:hen)),
    (2, :creature(:cow)),
    (3, :prop(:fence)),
    (8, :creature(:girl)),
    (8, :prop(:hat)),
  ])
  var session = ui.Session.new((80, 24))
  frame = session.render((edit provider) => with ui.View = edit provider {
    rule_panel([least(:legs), most(:hat), most(:fence)], scene)
  })

  expect frame.text()
    .replace("│", "")
    .words()
    .list()
    .join(" ")
    .contains(
      "1. fewest legs leaves the farmer, the girl and the hen "
        + "2. wearing a hat leaves the farmer and the girl "
        + "3. farthest from a fence leaves the farmer ╰"
    )
}
