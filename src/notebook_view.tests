import random
import ./app { App }
import ./model
import ./player { land_on, peek_at_answer, press, random_yard, right }
import ./ranking { Depth }
import ./screen

test "the first page lists the rankings that fit, and no others" (seed: Int, depth: Depth) {
  var rng = random.new(seed), state = App.new(seed, depth), possible = ranking.all_rankings(depth)
  secret = peek_at_answer(state.case).secret
  for _ in 0..3 {
    scene = random_yard(edit rng)
    _ = land_on(edit state, scene)
    possible = model.by_greeting(possible, scene)[model.greeting(secret, scene)]
    titles = possible.map(one => words.ranking_title(one))
    expect screen.notebook_page(press(edit state, "\t")) == titles.first_items(18)
    expect screen.notebook_page(press(edit state, "\x1b[F")) == titles.last_items(18)
    _ = press(edit state, "\t")
  }
}

test "each later page shows its own landing, and sets that yard out again" (
  seed: Int,
  depth: Depth,
) {
  var rng = random.new(seed), state = App.new(seed, depth)
  secret = peek_at_answer(state.case).secret
  scenes = List.filled_by(state.case.max_experiments(), _ => random_yard(edit rng))
  for scene in scenes { _ = land_on(edit state, scene) }

  for index, scene in scenes {
    greeted = model.greeting(secret, scene)
    rows = model.measure_all(scene).map(one => {
      mark = if greeted.has(one.spot) { "» " } else { "" }
      values = Measure.all.map(measure => one.text(measure))
      "{mark}{yard.spot_name(one.spot)} {one.kind.name} {values.join(" ")}"
    })

    page = screen.notebook_page(press(edit state, "\t{right.repeat(index + 1)}"))
    expect page[0] == "They greeted {words.creatures(scene, greeted)} first."
    expect page[1] == "legs weight height fence trough neighbors hat"
    expect page[2..] == rows.first_items(15)
    expect screen.notebook_page(press(edit state, "\x1b[F"))[2..] == rows.last_items(15)
    expect screen.drawn_yard(press(edit state, "\r")) == scene
  }
}
