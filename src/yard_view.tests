import random
import ./model
import ./player { land_on, peek_at_answer, press, random_yard }
import ./ranking { Depth }
import ./screen
import ./yard { Spot }

test "the yard is drawn as it is" (scene: Yard, cursor: Spot) {
  var state = App { ..App.new(1, 1), yard: scene, cursor }
  expect screen.drawn_yard(press(edit state, "")) == scene
}

test "the inspector gives the measurements of the creature under the cursor" (seed: Int) {
  var rng = random.new(seed), state = App { ..App.new(1, 1), yard: random_yard(edit rng) }
  for one in model.measure_all(state.yard) {
    state.cursor = one.spot
    shown = screen.inspector(press(edit state, ""))
    expect shown[0] == "{yard.spot_name(one.spot)}: {one.kind.name}"
    expect shown[1..].join(" ")
      == Measure.all.map(measure => "{measure.name} {one.text(measure)}").join(" ")
  }
}

test "all who tie are in the beam" {
  // Nothing that the aliens measure can part these four.
  corners: List<Spot> = [0, 5, 18, 23]
  var state = App.new(1, 3)
  shown = land_on(edit state, Yard.of(corners.map(spot => (spot, Piece.creature(:pig)))))
  expect screen.beamed(shown) == corners
  expect screen.message(shown)[0] == "They greeted the pigs first."
}

test "a landing shows just those whom the secret ranking greets" (seed: Int, depth: Depth) {
  var rng = random.new(seed), state = App.new(seed, depth)
  secret = peek_at_answer(state.case).secret
  scenes = List.filled_by(3, _ => random_yard(edit rng))

  // The second time around, they're refused as already tried, and each shows its own landing again.
  for scene in scenes + scenes {
    _ = land_on(edit state, scene)
    shown = press(edit state, player.right)
    greeted = model.greeting(secret, scene)
    expect screen.drawn_yard(shown) == scene and screen.beamed(shown) == greeted
    expect screen.message(shown)[0] == "They greeted {words.creatures(scene, greeted)} first."
  }
}
