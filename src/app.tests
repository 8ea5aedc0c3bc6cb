// These tests press any key, or keys at random, and hold the whole game to its rules after each.
import extra/term_ui as ui
import ./model
import ./player { keys_for_task, peek_at_answer, press, render, send_any_key }
import ./scoring { Score }
import ./screen

// Random keys would seldom set out a whole collection, so some runs start with that done.
type Start = new_case | ready_to_win | ready_to_lose

fn start_at(start: Start, seed: Int, depth: Depth) -> App {
  var state = App.new(seed, depth)
  answer = peek_at_answer(state.case)
  _ = press(edit state, match start {
    :new_case => ""
    :ready_to_win => "\r{keys_for_task(answer.solution)}"
    :ready_to_lose => "\r{keys_for_task(player.losing_yard(answer))}"
  })

  state
}

fn expect_true_screen(shown: Str, state: App, answer: casefile.Answer) {
  scene = screen.drawn_yard(shown)
  landings = state.case.notebook.landings
  is_closed = state.case.is_closed()
  is_known = is_closed or landings.any(landing => landing.scene == scene)
  greeted: List<Spot> = if is_known { model.greeting(answer.secret, scene) } else { [] }
  expect screen.beamed(shown) == greeted
  expect shown.contains("╭ The rule") == is_closed
  if not is_closed { return }

  final = landings[landings.size - 1]
  is_won = final.greeted is [spot] and final.scene.squares[spot].creature()?.kind == :farmer
  expect player.collection(final.scene) == player.collection(answer.solution)
  expect shown.contains("You win!") == is_won and shown.contains("You lose") != is_won
  expect scene == if shown.contains("One solution") { answer.solution } else { final.scene }
}

test "whatever the keys, one ranking decides every landing, and the screen is true" (
  seed: Int,
  depth: Depth,
) {
  var state = start_at(each(Start.all), seed, depth), answer = peek_at_answer(state.case)
  var rng = random.new(seed), session = ui.Session.new((80, 24))
  var last_seen = screen.drawn_yard(render(edit session, edit state))
  for _ in 0..80 {
    before = state
    send_any_key(edit rng, edit session)
    shown = render(edit session, edit state)
    if state.case_number() != before.case_number() {
      expect before.case.is_closed()
      answer = peek_at_answer(state.case)
    } else if before.flight is none {
      expect state.case.notebook == before.case.notebook
    } else {
      // The key lands the saucer, on the yard that the player saw when they invited it.
      landing = Landing { scene: last_seen, greeted: model.greeting(answer.secret, last_seen) }
      expect state.case.notebook.landings == before.case.notebook.landings + [landing]
    }

    // A case is scored as it closes, and at no other time.
    has_just_closed = state.case.is_closed() and not before.case.is_closed()
    added: List<Score> = if has_just_closed and state.case.score() is some(score) {
      [score]
    } else {
      []
    }

    expect state.season.scores == before.season.scores + added

    // The idea that's remembered is the last one that was shown in this case.
    if shown.contains("The notebook's idea") {
      expect state.latest_idea == screen.drawn_yard(shown)
    } else if state.case_number() == before.case_number() {
      expect state.latest_idea == before.latest_idea
    }

    if state.screen is :farmyard and state.flight is none and state.question is none {
      expect_true_screen(shown, state, answer)
      last_seen = screen.drawn_yard(shown)
    }
  }
}

// Returns the game, and its session, as the saucer sets off for the final landing.
fn in_final_flight(start: Start) -> (App, ui.Session) {
  var state = start_at(start, 1, 1), session = ui.Session.new((80, 24))
  session.send_keys("\r")
  expect render(edit session, edit state).contains("The saucer looks")
  (state, session)
}

test "the reveal is the next screen after the final flight, whatever is pressed during it" {
  start: Start = each(:ready_to_win, :ready_to_lose)
  var (waiting, _) = in_final_flight(start)
  reveal_screen = press(edit waiting, "")
  expect reveal_screen.contains("╭ The rule")

  var (state, session) = in_final_flight(start)
  session.send_event(each(player.every_key))
  expect render(edit session, edit state) == reveal_screen
  expect not session.has_quit()
}

test "Ctrl-C stops the game even during the final flight" {
  var (state, session) = in_final_flight(:ready_to_win)
  session.send_keys("\x03")
  _ = render(edit session, edit state)
  expect session.has_quit()
}
