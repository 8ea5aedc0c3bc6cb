// What the screen shows, and what each key does.
import extra/term_ui as ui
import extra/tui { Run, Style }
import ./app { App }
import ./art
import ./yard { Kind }

const key_style = Style { color: :cyan, bold: true }

table key_for(kind: Kind) -> Char {
  :farmer => 'f'
  :girl   => 'g'
  :cow    => 'c'
  :pig    => 'p'
  :sheep  => 's'
  :hen    => 'h'
  :bee    => 'b'
  :worm   => 'w'
}

// This runs again after every key or timer, so change the state only inside a handler, such as
// `if ui.is_pressed(…)` or `if ui.every(…)`.
pub fn show(edit state: App) {
  yard_panel(state)
  palette()
  arranging_keys(edit state)
  if ui.is_pressed(:char('q'), help: "quit") { ui.quit() }
  ui.key_help()
}

fn yard_panel(state: App) {
  ui.panel("The yard", width: :fixed(art.width + 2), height: :fixed(art.height + 2), () => {
    ui.canvas((edit frame) => {
      art.draw_yard(edit frame, state.yard)
      art.draw_cursor(edit frame, state.cursor)
    })
  })
}

fn palette() {
  var runs = List<Run>()
  for kind in Kind.all {
    runs.push(Run { text: "{key_for(kind)}", style: key_style })
    runs.push(Run { text: " {kind.name}  " })
  }

  ui.styled_text(runs, wraps: false)
}

fn arranging_keys(edit state: App) {
  if ui.is_pressed(:left) { state.move_cursor(:left) }
  if ui.is_pressed(:right) { state.move_cursor(:right) }
  if ui.is_pressed(:up) { state.move_cursor(:up) }
  if ui.is_pressed(:down) { state.move_cursor(:down) }
  for kind in Kind.all {
    if ui.is_pressed(:char(key_for(kind))) { state.toggle(kind) }
  }

  if ui.is_pressed(:char('x'), help: "clear") { state.clear_square() }
}
