// These tests play whole seasons from the keyboard.
import random
import extra/term_ui as ui
import ./app { App }
import ./player { escape, land_on, lose_case, peek_at_answer, press, render, win_case }
import ./screen
import ./words
import ./yard { Kind, Spot, Yard }

// Uses up an experiment on twins in opposite corners, whom no test can part.
fn waste_experiment(edit state: App) {
  twin = yard.Piece.creature(Kind.all[state.case.notebook.landings.size])
  _ = land_on(edit state, Yard.of([(0, twin), (23, twin)]))
}

// Lands on the final task's own solution, after which every ranking that fits wins with it.
fn rehearse(edit state: App) { _ = land_on(edit state, peek_at_answer(state.case).solution) }

// Wins surely with this many experiments, and pays for an idea before the first `ideas` of them.
fn win_surely(edit state: App, experiments: Size, ideas: Size) {
  for index in 0..experiments {
    if index < ideas {
      expect press(edit state, "i").contains("The notebook's idea")
    }

    if index + 1 < experiments { waste_experiment(edit state) } else { rehearse(edit state) }
  }

  expect win_case(edit state).contains("A sure win,")
}

fn lose(edit state: App) { expect lose_case(edit state).contains("You lose") }

// Plays the next case, and returns the title of its rule.
fn play(edit state: App, tests: Depth, moves: fn(edit App)) -> Text {
  expect state.case.depth == tests
  rule = words.ranking_title(peek_at_answer(state.case).secret)
  moves(edit state)
  _ = press(edit state, "n")
  rule
}

// Returns the game at the last reveal of a season in which every case was lost.
fn lost_season(first_depth: Depth) -> App {
  var state = App.new(1, first_depth)
  for _ in 0..4 { _ = play(edit state, first_depth, lose) }
  lose(edit state)
  state
}

test "a season's report has each case, the total, and the best total so far" {
  var state = App { ..App.new(1, 1), saving: :unsaved }
  rules = [
    play(edit state, 1, (edit game) => win_surely(edit game, experiments: 2, ideas: 0)),
    play(edit state, 2, lose),
    play(edit state, 2, (edit game) => { _ = win_case(edit game) }),
    play(edit state, 3, (edit game) => win_surely(edit game, experiments: 7, ideas: 7)),
    play(edit state, 3, (edit game) => win_surely(edit game, experiments: 4, ideas: 1)),
  ]
  expect screen.report(press(edit state, "")) == [
    "Case 1 sure win 2 0 25",
    rules[0],
    "Case 2 loss 0 0 0",
    rules[1],
    "Case 3 lucky win 0 0 5",
    rules[2],
    "Case 4 sure win 7 7 25",
    rules[3],
    "Case 5 sure win 4 1 70",
    rules[4],
    "Total 125",
    "Best total 125",
  ]

  shown = press(edit state, "ny")
  expect shown.contains("Case 1 of 5")
    and screen.standing(shown) == "Total 0 · A sure win is worth 35"
  _ = play(edit state, 1, (edit game) => win_surely(edit game, experiments: 1, ideas: 0))
  _ = play(edit state, 2, (edit game) => { _ = win_case(edit game) })
  _ = play(edit state, 3, (edit game) => { _ = win_case(edit game) })
  for _ in 0..2 { _ = play(edit state, 3, lose) }
  expect screen.report(press(edit state, ""))[10..] == ["Total 40", "Best total 125"]
}

test "a better season takes the best total, and starts at the same level as the first" {
  var state = App { ..lost_season(2), saving: :unsaved }
  expect screen.report(press(edit state, "n"))[10..] == ["Total 0", "Best total 0"]
  _ = press(edit state, "ny")
  _ = play(edit state, 2, (edit game) => win_surely(edit game, experiments: 1, ideas: 1))
  for _ in 0..4 { _ = play(edit state, 3, lose) }
  expect screen.report(press(edit state, ""))[10..] == ["Total 55", "Best total 55"]
  expect press(edit state, "ny").contains("182 of 182 rankings fit")
}

test "practice says so on every screen, and has no best total" {
  var state = lost_season(3)
  for keys in ["", "\t", "\t?", "?n"] { expect press(edit state, keys).contains("Practice") }
  expect screen.report(press(edit state, ""))[10..] == ["Total 0"]
  shown = press(edit state, "ny")
  expect shown.contains("Practice") and shown.contains("1,862 of 1,862 rankings fit")
}

test "the report stays until n, and the help leads back to it" {
  var state = lost_season(1)
  expect press(edit state, "").contains("Case 5 of 5 · Your yard")
  report = press(edit state, "n")
  for keys in ["a", "i", "t", "\r", "\t", "?\r"] { expect press(edit state, keys) == report }
}

test "n asks before it gives up the report, so a double tap loses nothing" {
  var state = App { ..lost_season(3), saving: each(app.Saving.all) }
  asked = press(edit state, "nn")
  expect asked.contains("Start a new season?")
  expect asked.contains("This report won't be shown again.")

  var twin = App { ..lost_season(3), saving: state.saving }
  report = press(edit twin, "n")
  for keys in ["n", "n{escape}", "n".repeat(20)] { expect press(edit state, keys) == report }
  shown = press(edit state, "ny")
  expect shown.contains("Case 1 of 5 · 7 experiments left") and shown.contains("Total 0")
}

test "whatever the keys, a finished season is given up just when y answers the question" (
  seed: Int,
) {
  var state = App { ..lost_season(1), saving: each(app.Saving.all) }
  var rng = random.new(seed), session = ui.Session.new((80, 24))
  finished = state.season
  var shown = render(edit session, edit state)
  for _ in 0..60 {
    events = if rng.chance(0.5) { session.active_events() } else { player.every_key }
    event = events[rng.below(events.size)]
    is_agreed = shown.contains("Start a new season?") and event == :key(:char('y'), :plain)
    had_report = state.is_at_report()
    session.send_event(event)
    shown = render(edit session, edit state)
    expect (state.season != finished) == is_agreed
    if is_agreed or session.has_quit() { return }
    expect state.is_at_report() or not had_report
  }
}

test "in practice, q doesn't ask once the season is finished, or before the next one's first landing" {
  var state = lost_season(1), session = ui.Session.new((80, 24))
  session.send_keys(each("q", "nq", "nnyq"))
  _ = render(edit session, edit state)
  expect session.has_quit()
}

test "every rule fits on its line of the report" {
  expect ranking.all_rankings(3).all(rule => words.ranking_title(rule).size <= 74)
}
