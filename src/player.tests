// Helpers for tests that play the game. A Session runs the view with no terminal.
import random { Rng }
import extra/term_ui as ui
import extra/tui { Event, Key }
import ./app { App }
import ./casefile { Answer, Case }
import ./save_file { Occasion }
import ./scatter
import ./screen
import ./task
import ./view
import ./yard { Creature, Kind, Perch, Piece, Yard }

const up = "\x1b[A"
pub const left = "\x1b[D"
pub const right = "\x1b[C"
pub const down = "\x1b[B"
pub const escape = "\x1b"

const named_keys: List<Key> = [
  :enter,
  :tab,
  :backspace,
  :escape,
  :up,
  :down,
  :left,
  :right,
  :home,
  :end,
  :page_up,
  :page_down,
  :insert,
  :delete,
]

// Those and the printable ASCII characters, whether or not the game has a use for them.
pub const every_key: List<Event> = (
  named_keys + List.filled_by(95, index => Key.char(Char(u8(' ' + index))))
).map(key => Event.key(key, :plain))

pub fn never_save(edit _state: App, _occasion: Occasion) {}

pub fn render(edit session: ui.Session, edit state: App) -> Text {
  session
    .render((edit provider) => with ui.View = edit provider { view.show(edit state, never_save) })
    .text()
}

// Types the keys, waits for any saucer to land, and returns the text on the screen.
pub fn press(edit state: App, keys: Str) -> Text {
  var session = ui.Session.new((80, 24))
  session.send_keys(keys)
  var shown = render(edit session, edit state)
  while state.flight is not none {
    session.advance(50ms)
    shown = render(edit session, edit state)
  }

  shown
}

// Types the keys, and reads what a sure win is then worth from the screen.
pub fn worth_after(edit state: App, keys: Str) -> Int? {
  screen.standing(press(edit state, keys)).cut_text("A sure win is worth ").1?.to_int()
}

// Returns the keys that set out this scene in an empty yard.
pub fn keys_to_build(scene: Yard) -> Text {
  var keys = left.repeat(5) + up.repeat(3), cursor = 0
  for spot, square in scene.squares {
    pieces = yard.all_pieces.filter(piece => square.holds(piece))
    if pieces.is_empty() { continue }
    across = spot % 6 - cursor % 6
    keys.add((if across < 0 { left } else { right }).repeat(across.abs()))
    keys.add(down.repeat(spot / 6 - cursor / 6))
    cursor = spot
    for piece in pieces { keys.push_char(view.key_for(piece)) }
  }

  keys
}

// Returns the keys that go on to the final task and set out this yard, ready for Enter. With no
// experiments left, t doesn't ask, and the y does nothing.
pub fn keys_for_task(final: Yard) -> Text { "ty{keys_to_build(final)}" }

// Finds a case's answer by playing a copy of it to the end, without regard to winning.
pub fn peek_at_answer(case: Case) -> Answer {
  var spare = copy case, rng = random.new(0)
  spare.begin_final_task()
  pieces = yard.all_pieces.flat_map(piece => List.filled(spare.collection_count(piece), piece))
  spare.land(scatter.set_out(edit rng, pieces)) catch e { panic("the collection was refused: {e}") }
  spare.answer() else panic("the case didn't close")
}

// Returns everything that stands in this yard, with the creatures first.
pub fn collection(scene: Yard) -> List<Piece> {
  yard.all_pieces.flat_map(piece => List.filled(scene.count(piece), piece))
}

// Returns a yard with the right collection, in which the farmer loses.
pub fn losing_yard(answer: Answer) -> Yard {
  var rng = random.new(0)
  pieces = collection(answer.solution)
  for _ in 0..1000 {
    scene = scatter.set_out(edit rng, pieces)
    if not task.farmer_wins(answer.secret, scene) { return scene }
  }

  panic("this task can't be lost")
}

// Returns a yard with at least two creatures. It may be nearly empty or nearly full, and it has
// only a few kinds of creature, so that they often tie.
pub fn random_yard(edit rng: Rng) -> Yard {
  kinds = rng.sample(Kind.all, Size(rng.between(1, 5)))
  crowding = [0.15, 0.3, 0.9][rng.below(3)]
  var scene = Yard {}
  while scene.creature_count() < 2 {
    for edit square in scene.squares {
      creature = Creature {
        kind: kinds[rng.below(kinds.size)],
        has_hat: rng.chance(0.3),
        has_sack: rng.chance(0.3),
      }

      perch = Perch.all[rng.below(3)]
      square = match rng.below(24) {
        0 => :fence
        1 => :trough
        else => :open(perch, if rng.chance(crowding) { creature } else { none })
      }
    }
  }

  scene
}

// Invites a landing on this yard, and returns the screen after it.
pub fn land_on(edit state: App, scene: Yard) -> Text {
  state.yard = scene
  press(edit state, "\r")
}

// Goes on to the final task, lands on this yard, and returns the reveal.
pub fn finish_case(edit state: App, final: Yard) -> Text {
  press(edit state, "{keys_for_task(final)}\r")
}

pub fn win_case(edit state: App) -> Text {
  finish_case(edit state, peek_at_answer(state.case).solution)
}

pub fn lose_case(edit state: App) -> Text {
  finish_case(edit state, losing_yard(peek_at_answer(state.case)))
}

// Wins five cases with no experiments, and opens the report. Returns the final yards, with which a
// game from the same seed can be won too.
pub fn win_season(edit state: App) -> List<Yard> {
  List.filled_by(5, _ => {
    _ = win_case(edit state)
    final = state.yard
    _ = press(edit state, "n")
    final
  })
}

// Sends one of the keys that the screen listens for, other than q. Enter gets more than its share.
pub fn send_any_key(edit rng: Rng, edit session: ui.Session) {
  events = session.active_events().filter(event => event != :key(:char('q'), :plain))
  session.send_event(
    if rng.chance(0.15) { :key(:enter, :plain) } else { events[rng.below(events.size)] }
  )
}
