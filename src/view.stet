// What the screen shows, and what each key does.
import extra/term_ui as ui
import extra/tui { Run, Style }
import ./app { App }
import ./art
import ./survey { Measure }
import ./words
import ./yard { Piece, Prop }

const muted = Style { dim: true }
const key_style = Style { color: :cyan, bold: true }
const warning = Style { color: :yellow, bold: true }

table key_for(piece: Piece) -> Char {
  :creature(:farmer) => 'f'
  :creature(:girl)   => 'g'
  :creature(:cow)    => 'c'
  :creature(:pig)    => 'p'
  :creature(:sheep)  => 's'
  :creature(:hen)    => 'h'
  :creature(:bee)    => 'b'
  :creature(:worm)   => 'w'
  :prop(:stool)      => '1'
  :prop(:bale)       => '2'
  :prop(:fence)      => '3'
  :prop(:trough)     => '4'
  :prop(:hat)        => '5'
  :prop(:sack)       => '6'
}

// This runs again after every key or timer, so change the state only inside a handler, such as
// `if ui.is_pressed(…)` or `if ui.every(…)`.
pub fn show(edit state: App) {
  ui.intercept_keys(_ => {
    state.notice = none
    false
  })

  ui.row(() => {
    yard_panel(state)
    inspector(state)
  })

  palette()
  message(state)
  arranging_keys(edit state)
  if ui.is_pressed(:char('q'), help: "quit") { ui.quit() }
  ui.key_help()
}

fn yard_panel(state: App) {
  ui.panel("The yard", width: :fixed(art.width + 2), height: :fixed(art.height + 2), () => {
    ui.canvas((edit frame) => {
      art.draw_yard(edit frame, state.shown_yard())
      art.draw_cursor(edit frame, state.cursor, state.lifted is not none)
    })
  })
}

// Shows what the aliens would measure about the creature under the cursor.
fn inspector(state: App) {
  scene = state.shown_yard()
  square = scene.squares[state.cursor]
  place = yard.spot_name(state.cursor)
  title = if square.creature() is some(creature) { "{place}: {creature.kind.name}" } else { place }
  ui.panel(title, width: :fill, height: :fixed(6), padding: (1, 0), () => {
    if square.creature() is some(creature) {
      profile = survey.profile(scene, state.cursor, creature)
      for pair in Measure.all.chunks(2) {
        cells = pair.map(measure => "{measure.name} {words.measurement(profile, measure)}")
        ui.label(cells.map(cell => cell.pad_end(13)).join(""))
      }
    } else if Prop.all.first_where(prop => square.holds(:prop(prop))) is some(prop) {
      ui.text(words.prop_effect(prop))
    } else {
      ui.text("Grass. Press a piece's key to put it here.", style: muted)
    }
  })
}

// Lists the pieces and their keys, with the creatures on one line and the props on the next.
fn palette() {
  for is_creature_line in [true, false] {
    var runs = List<Run>()
    for piece in yard.all_pieces {
      if (piece is :creature(_)) != is_creature_line { continue }
      runs.push(Run { text: "{key_for(piece)}", style: key_style })
      runs.push(Run { text: " {piece.name()}  " })
    }

    ui.styled_text(runs, wraps: false)
  }
}

fn message(state: App) {
  if state.notice is some(:nobody_to_take(piece)) {
    ui.text("A {piece.name()} goes on a creature. Put one on this square first.", style: warning)
  }
}

fn arranging_keys(edit state: App) {
  if ui.is_pressed(:left) { state.move_cursor(:left) }
  if ui.is_pressed(:right) { state.move_cursor(:right) }
  if ui.is_pressed(:up) { state.move_cursor(:up) }
  if ui.is_pressed(:down) { state.move_cursor(:down) }
  for piece in yard.all_pieces {
    if ui.is_pressed(:char(key_for(piece))) { state.toggle(piece) }
  }

  if ui.is_pressed(:char(' '), help: "move") { state.lift_or_put_down() }
  if ui.is_pressed(:escape) { state.lifted = none }
  if ui.is_pressed(:char('x'), help: "clear") { state.clear_square() }
  if ui.is_pressed(:char('X')) { state.clear_yard() }
}
