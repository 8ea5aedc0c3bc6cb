// These tests play cases from the keyboard, and read the points back from the screen.
import random
import ./app { App }
import ./model
import ./player { finish_case, land_on, peek_at_answer, press, right, worth_after }
import ./ranking { most }
import ./screen
import ./yard { Spot }

test "a sure win starts at 35, 65 or 95, and each experiment takes 5 off" {
  (depth, worth) = each((1, 35), (2, 65), (3, 95))
  var state = App.new(14, Depth(depth))
  expect worth_after(edit state, "") == worth
  expect worth_after(edit state, "\r") == worth - 5
}

test "the first win in README.md goes as it says" {
  var state = App { ..App.new(14, 1), screen: :help(:farmyard) }
  expect press(edit state, "\r\r").contains("3 of 14 rankings fit")
  expect state.case.notebook.fitting == [[most(:legs)], [most(:weight)], [most(:neighbors)]]
  shown = press(edit state, "tyg{right}f156{right}p{right}{right}w\r")
  expect shown.contains("A sure win")
  expect shown.contains("1 test and 2 unused experiments score 20 + 10 = 30 points.")
}

// Plays `--tests 1 --seed 14` to its reveal. The farmer has the stool and the hat.
fn play_seed_14(farmer: Spot, pig: Spot, sack: Spot) -> App {
  var state = App.new(14, 1)
  expect screen.standing(press(edit state, "")) == "Total 0 · A sure win is worth 35"
  shown = press(edit state, "\r")
  expect shown.contains("They greeted the cows first.") and shown.contains("3 of 14 rankings fit")
  scene = Yard.of([
    (0, :creature(:girl)),
    (farmer, :creature(:farmer)),
    (farmer, :prop(:stool)),
    (farmer, :prop(:hat)),
    (pig, :creature(:pig)),
    (sack, :prop(:sack)),
    (23, :creature(:worm)),
  ])
  expect finish_case(edit state, scene).contains("1. most neighbors")
  state
}

test "a win under every ranking that fitted is sure" {
  var state = play_seed_14(farmer: 1, pig: 2, sack: 1)
  expect screen.below_yard(press(edit state, ""))
    == "You win! The farmer is in charge. A sure win, under 3 of 3 rankings. "
      + "1 test and 2 unused experiments score 20 + 10 = 30 points."
  expect screen.standing(press(edit state, "")) == "Total 30"
  shown = press(edit state, "n")
  expect shown.contains("Case 2 of 5")
    and screen.standing(shown) == "Total 30 · A sure win is worth 65"
}

test "any other win is lucky, and still raises the level" {
  var state = play_seed_14(farmer: 1, pig: 2, sack: 2)
  expect screen.below_yard(press(edit state, ""))
    == "You win! The farmer is in charge. A lucky win, under 2 of 3 rankings. "
      + "A lucky win scores 5 points."
  expect worth_after(edit state, "n") == 65
}

test "a loss scores 0, and looking at a solution changes neither figure" {
  var state = play_seed_14(farmer: 2, pig: 1, sack: 2)
  for keys in ["", "a", "a"] {
    expect screen.below_yard(press(edit state, keys))
      == "You lose this case, though it could have been done. "
        + "Your yard would have won under 2 of 3 rankings. A loss scores 0 points."
  }
}

test "the reveal's odds and points agree with a plain model" (seed: Int, depth: Depth) {
  var rng = random.new(seed), state = App.new(seed, depth), possible = ranking.all_rankings(depth)
  answer = peek_at_answer(state.case)
  allowed = [3, 5, 7][depth - 1]
  used = rng.between(0, allowed)
  var ideas = 0
  for _ in 0..used {
    if rng.chance(0.5) and press(edit state, "ii").contains("The notebook's idea") { ideas += 1 }
    scene = player.random_yard(edit rng)
    _ = land_on(edit state, scene)
    possible = model.by_greeting(possible, scene)[model.greeting(answer.secret, scene)]
  }

  final = each(answer.solution, player.losing_yard(answer))
  shown = screen.below_yard(finish_case(edit state, final))
  winning = possible.count(one => model.farmer_wins(one, final))
  expect shown.contains("under {winning.with_commas()} of {possible.size.with_commas()} ranking")
  if not model.farmer_wins(answer.secret, final) {
    expect shown.ends_with("A loss scores 0 points.")
  } else if winning < possible.size {
    expect shown.ends_with("A lucky win scores 5 points.")
  } else {
    (earned, saved, paid) = (20 * depth, 5 * (allowed - used), 5 * ideas)
    less = if ideas > 0 { " - {paid}" } else { "" }
    expect shown.contains("A sure win")
    expect shown.ends_with("score {earned} + {saved}{less} = {earned + saved - paid} points.")
  }
}

test "the longest verdicts fit on the screen" {
  var state = App.new(1, 3)
  answer = peek_at_answer(state.case)
  final = each(answer.solution, player.losing_yard(answer))
  shown = screen.below_yard(finish_case(edit state, final))
  expect shown.contains(" of 1,862 rankings.") and shown.ends_with(" points.")
}
