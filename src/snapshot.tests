import extra/term_ui as ui
import ./player { keys_to_build, losing_yard, peek_at_answer, press, render, win_case, win_season }
import ./ranking { Depth }

// The help, the open notebook and the saucer's flight aren't kept, nor is anything else that lasts
// for a key or two.
fn expect_holds(contents: [u8], state: App) {
  back = decode(contents) else panic("it was taken for damaged")
  expect back.case == state.case and back.season == state.season
  expect back.latest_idea == state.latest_idea
  expect bytes.encode(back.rng) == bytes.encode(state.rng)
  expect (back.yard, back.cursor, back.lifted) == (state.yard, state.cursor, state.lifted)
  expect back.screen == if state.screen is :report | :help(:report) { :report } else { :farmyard }
}

fn expect_comes_back(state: App) { expect_holds(encode(state), state) }

test "whatever the keys, the game comes back as it was" (seed: Int, depth: Depth) {
  var state = App.new(seed, depth), session = ui.Session.new((80, 24)), rng = random.new(seed)
  for _ in 0..25 {
    _ = render(edit session, edit state)
    expect_comes_back(state)
    if rng.chance(0.4) {
      session.send_keys(["i", "\r"][rng.below(2)])
    } else {
      player.send_any_key(edit rng, edit session)
    }
  }
}

test "it comes back from each stage of a season, and from the start of the next" {
  var state = App.new(1, 1)
  for wins in [true, false, true, true, false] {
    answer = peek_at_answer(state.case)
    final = if wins { answer.solution } else { losing_yard(answer) }
    for keys in ["", "i", "\r", "i", "ty", keys_to_build(final), "\r", "n"] {
      _ = press(edit state, keys)
      expect_comes_back(state)
    }
  }

  expect state.screen is :report
  for keys in ["?", "?", "n", "y"] {
    _ = press(edit state, keys)
    expect_comes_back(state)
  }

  expect state.season.scores.is_empty()
}

test "a save that's cut short, added to or changed in any one byte is damaged" {
  var state = App.new(7, 2)
  _ = press(edit state, "i\ri")
  whole = encode(state)
  expect decode(concat([whole, "\n"])) is none
  for at in 0..whole.size {
    expect decode(whole[..at]) is none
    var changed = copy whole
    for _ in 0..255 {
      changed[at] = changed[at] +% 1
      expect decode(changed) is none
    }
  }
}

// The game wrote this before it kept the latest idea, after the keys in the test below.
const older_save: [u8] = embed "old_saves/second_season.bin"

test "an older save opens with all that it holds" {
  var state = App.new(7, 1)
  _ = win_season(edit state)
  _ = press(edit state, "ny")
  _ = win_case(edit state)
  _ = press(edit state, "ni\riXc {player.right}")
  expect_holds(older_save, App { ..state, latest_idea: none })
}
