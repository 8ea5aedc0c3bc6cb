// These tests press i for an idea and I to bring it back, and read the screen.
import bytes
import random
import ./app { App }
import ./ideas { small_yard }
import ./model
import ./player { keys_to_build, land_on, peek_at_answer, press, right, win_case, worth_after }
import ./ranking { Depth }
import ./screen
import ./yard { Kind, Yard }

// This is what i gives first with `--tests 2 --seed 7`.
const first_idea = Yard.of([
  (0, :creature(:worm)),
  (9, :creature(:worm)),
  (9, :prop(:stool)),
  (10, :prop(:trough)),
  (11, :creature(:sheep)),
  (12, :creature(:cow)),
  (19, :creature(:worm)),
  (19, :prop(:bale)),
])

const no_idea = "There's no idea to bring back. Press i for one."
const too_late = "You've used all of your experiments. Press t for the final task."
const spent = "The last idea can't tell you more: no rankings that still fit disagree about it."

fn pair(on_a1: Kind, on_b1: Kind) -> Yard {
  Yard.of([(0, :creature(on_a1)), (1, :creature(on_b1))])
}

fn expect_idea(shown: Str, scene: Yard, ways: Int, most_left: Int) {
  expect screen.drawn_yard(shown) == scene
  expect screen.message(shown) == [
    "The notebook's idea: the rankings that fit disagree {ways} ways about this yard.",
    "Whoever is greeted, at most {most_left.with_commas()} will still fit. Press Enter to try it.",
    "",
  ]
}

fn expect_refusal(shown: Str, scene: Yard, reason: Str) {
  expect screen.drawn_yard(shown) == scene and screen.message(shown) == [reason, "", ""]
}

// Asking for an idea with i

test "i sets out an idea, until there's nothing left to learn" {
  var state = App.new(1, 1)
  before = state.yard
  expect press(edit state, "i").contains("The notebook's idea") and state.yard != before
  expect press(edit state, "\ri\r").contains("1 of 14 rankings fits")
  expect press(edit state, "i").contains("no experiment can tell you more")
}

test "there's no idea once the experiments are over" {
  var state = App.new(1, 1)
  _ = press(edit state, each("\rp\rb\r", "tyf"))
  before = state.yard
  expect not press(edit state, "i").contains("The notebook's idea") and state.yard == before
}

test "an idea is about the rankings that still fit, and its message is true" (seed: Int) {
  depth: Depth = each(1, 2, 3)
  var state = App.new(seed, depth), possible = ranking.all_rankings(depth)
  secret = peek_at_answer(state.case).secret
  for _ in 0..state.case.max_experiments() {
    shown = press(edit state, "i")
    if possible.size == 1 {
      expect screen.message(shown)[0].starts_with("Only one ranking fits")
      return
    }

    scene = screen.drawn_yard(shown)
    groups = model.by_greeting(possible, scene)
    most_left = groups.values().map(group => group.size).max() else panic("something fits")
    expect groups.size >= 2
    expect screen.message(shown)[0].contains("disagree {groups.size} ways")
    expect screen.message(shown)[1].contains("at most {most_left.with_commas()} will still fit")

    possible = groups[model.greeting(secret, scene)]
    expect screen.notebook_panel(press(edit state, "\r"))[0]
      .starts_with("{possible.size.with_commas()} of ")
  }
}

// Paying for it

test "ideas cost 5, once before each landing" {
  var state = App.new(7, 2)
  for (keys, worth) in [("", 65), ("i", 60), ("ii", 60), ("\r", 55), ("i", 50), ("ty", 50)] {
    expect worth_after(edit state, keys) == worth
  }
}

test "an idea stays paid for if it's cleared away, and a refused landing doesn't end the payment" {
  var state = App.new(7, 2)
  for keys in ["i", "X", "\r", "i"] { expect worth_after(edit state, keys) == 60 }
}

test "an i that gives no idea costs nothing" {
  var state = App.new(1, 1)
  (lead_up, worth, reason) = each(
    ("\ri\r", 20, "Only one ranking fits, so"),
    ("\rp\rb\r", 20, "You've used all of your experiments."),
  )
  expect worth_after(edit state, lead_up) == worth
  expect press(edit state, "i").contains(reason)
  expect worth_after(edit state, "i") == worth
}

// Bringing it back with I

test "I brings the idea back after tinkering, even if a square is picked up" {
  var state = App.new(7, 2)
  expect_idea(press(edit state, "i"), first_idea, ways: 13, most_left: 30)
  expect press(edit state, "Xb {right}").contains("worth 60") and state.lifted == 0
  shown = press(edit state, "I")
  expect_idea(shown, first_idea, ways: 13, most_left: 30)
  expect state.lifted is none
  expect shown.contains("5 experiments left") and shown.contains("worth 60")
}

test "I brings back the latest idea, and doesn't change which comes next" {
  second_idea = Yard.of([
    (4, :creature(:worm)),
    (5, :creature(:worm)),
    (6, :creature(:worm)),
    (15, :creature(:sheep)),
    (15, :prop(:bale)),
    (16, :creature(:sheep)),
    (16, :prop(:hat)),
  ])
  var state = App.new(7, 2)
  for keys in ["iIIi", "XI"] {
    shown = press(edit state, keys)
    expect_idea(shown, second_idea, ways: 12, most_left: 36)
    expect shown.contains("worth 60")
  }
}

test "after a landing, I is free and has new figures, and the next i is paid for" {
  var state = App.new(7, 2)
  landed = press(edit state, "iXc{right}h\r")
  expect screen.beamed(landed) == [0, 1]
  expect landed.contains("90 of 182") and landed.contains("worth 55")
  back = press(edit state, "I")
  expect_idea(back, first_idea, ways: 8, most_left: 30)
  expect back.contains("worth 55")

  var asking_again = copy state
  expect press(edit asking_again, "i").contains("worth 50")
  tried = press(edit state, "\r")
  expect screen.beamed(tried) == [9, 11]
  expect tried.contains("13 of 182") and tried.contains("worth 50")
}

test "each case starts with no idea to bring back" {
  var state = App.new(7, 2)
  opening = state.yard
  shown = press(edit state, "I")
  expect_refusal(shown, opening, no_idea)
  expect shown.contains("worth 65")

  _ = press(edit state, "i")
  _ = win_case(edit state)
  next = press(edit state, "nI")
  expect_refusal(next, opening, no_idea)
  expect next.contains("Case 2 of 5")
}

test "with no experiments left, I says what i says, whether or not there was an idea" {
  var state = App.new(14, 1)
  (lead_up, worth) = each(("i", 15), ("", 20))
  _ = press(edit state, lead_up)
  for kind in [Kind.cow, :pig, :hen] { _ = land_on(edit state, pair(kind, kind)) }
  shown = press(edit state, "I")
  expect_refusal(shown, pair(:hen, :hen), too_late)
  expect shown.contains("worth {worth}") and press(edit state, "i") == shown

  final_task = press(edit state, "tf")
  expect press(edit state, "I") == final_task
}

test "an idea that's been landed on isn't offered again" {
  var state = App.new(7, 2)
  expect_refusal(press(edit state, "i\rXI"), Yard {}, spent)
}

test "nor is an untried idea, once other landings have settled whom it would greet" {
  var state = App.new(7, 2)

  // An empty stool makes this another yard, but changes nothing that the aliens measure.
  expect press(edit state, "i{right}1\r").contains("4 experiments left")
  expect state.case.refusal(first_idea) is none and state.case.notebook.fitting.size > 1
  before = screen.drawn_yard(press(edit state, " {right}"))
  expect_refusal(press(edit state, "I"), before, spent)
  expect state.lifted == 1
}

test "I during a flight lets that landing finish, and then goes by it" {
  var hurried = App.new(7, 2), patient = App.new(7, 2)
  _ = press(edit patient, "iXc{right}h\r")
  expect press(edit hurried, "iXc{right}h\rI") == press(edit patient, "I")
  expect hurried.case == patient.case
}

test "whatever came before, I agrees with a plain model and costs nothing" (
  seed: Int,
  depth: Depth,
) {
  var state = App.new(seed, depth), rng = random.new(seed), latest: Yard? = none
  for _ in 0..15 {
    own_yard = "X{keys_to_build(small_yard(edit rng))}"
    keys = ["i", "\r", " {right}", own_yard, "{own_yard}\r"][rng.below(5)]
    before = press(edit state, keys)
    scene = screen.drawn_yard(before)
    if before.contains("The notebook's idea") { latest = scene }

    // This presses I in a copy, so that the play goes on from the player's own yard.
    var after = copy state
    shown = press(edit after, "I")
    expect after.case == state.case and screen.standing(shown) == screen.standing(before)
    expect bytes.encode(after.rng) == bytes.encode(state.rng)
    if before.contains("0 experiments left") {
      expect_refusal(shown, scene, too_late)
    } else if latest is some(idea) {
      sizes = model.by_greeting(state.case.notebook.fitting, idea).values().map(group => group.size)
      if sizes.size == 1 {
        expect_refusal(shown, scene, spent)
      } else {
        expect_idea(shown, idea, sizes.size, sizes.max() else panic("something fits"))
      }
    } else {
      expect_refusal(shown, scene, no_idea)
    }
  }
}
