// What the screen shows, and what each key does.
import extra/term_ui as ui
import extra/tui { Run, Style }
import ./app { App, Notice }
import ./art
import ./notebook { Notebook }
import ./ranking { Preference, Test }
import ./survey { Measure }
import ./words
import ./yard { Piece, Prop }

const muted = Style { dim: true }
const key_style = Style { color: :cyan, bold: true }
const warning = Style { color: :yellow, bold: true }

table key_for(piece: Piece) -> Char {
  :creature(:farmer) => 'f'
  :creature(:girl)   => 'g'
  :creature(:cow)    => 'c'
  :creature(:pig)    => 'p'
  :creature(:sheep)  => 's'
  :creature(:hen)    => 'h'
  :creature(:bee)    => 'b'
  :creature(:worm)   => 'w'
  :prop(:stool)      => '1'
  :prop(:bale)       => '2'
  :prop(:fence)      => '3'
  :prop(:trough)     => '4'
  :prop(:hat)        => '5'
  :prop(:sack)       => '6'
}

// This runs again after every key or timer, so change the state only inside a handler, such as
// `if ui.is_pressed(…)` or `if ui.every(…)`.
pub fn show(edit state: App) {
  ui.intercept_keys(_ => {
    state.notice = none
    false
  })

  ui.row(() => {
    yard_panel(state)
    ui.column(width: :fill, () => {
      notebook_panel(state.case.notebook)
      inspector(state)
    })
  })

  palette()
  ui.column(height: :fixed(3), () => message(state))
  if ui.is_pressed(:enter, help: "land") { state.invite_landing() }
  arranging_keys(edit state)
  if ui.is_pressed(:char('q'), help: "quit") { ui.quit() }
  ui.key_help()
}

fn yard_panel(state: App) {
  title = "{state.case.experiments_left().with_noun("experiment", "experiments")} left"
  ui.panel(title, width: :fixed(art.width + 2), height: :fixed(art.height + 2), () => {
    ui.canvas((edit frame) => {
      art.draw_yard(edit frame, state.shown_yard())
      if state.shown_landing() is some(landing) {
        for spot in landing.greeted { art.draw_beam(edit frame, spot) }
      }

      art.draw_cursor(edit frame, state.cursor, state.lifted is not none)
    })
  })
}

// Shows how many rankings fit, and how many of those begin with each test.
fn notebook_panel(book: Notebook) {
  ui.panel("Notebook", height: :fill, () => {
    ui.label(" {words.tally(book)}", style: Style { bold: true })
    ui.spacer()
    ui.label(" First test      most least", style: muted)
    for measure in Measure.all {
      counts =
        Preference.all.map(preference => book.count_starting_with(Test { measure, preference }))
      cells = counts.map(count => (if count == 0 { "·" } else { "{count}" }).pad_start(5))
      line = " {words.measure_title(measure).pad_end(15)}{cells.join(" ")}"
      ui.label(line, style: Style { dim: counts.sum() == 0 })
    }
  })
}

// Shows what the aliens would measure about the creature under the cursor.
fn inspector(state: App) {
  scene = state.shown_yard()
  square = scene.squares[state.cursor]
  place = yard.spot_name(state.cursor)
  title = if square.creature() is some(creature) { "{place}: {creature.kind.name}" } else { place }
  ui.panel(title, width: :fill, height: :fixed(6), padding: (1, 0), () => {
    if square.creature() is some(creature) {
      profile = survey.profile(scene, state.cursor, creature)
      for pair in Measure.all.chunks(2) {
        cells = pair.map(measure => "{measure.name} {words.measurement(profile, measure)}")
        ui.label(cells.map(cell => cell.pad_end(13)).join(""))
      }
    } else if Prop.all.first_where(prop => square.holds(:prop(prop))) is some(prop) {
      ui.text(words.prop_effect(prop))
    } else {
      ui.text("Grass. Press a piece's key to put it here.", style: muted)
    }
  })
}

// Lists the pieces and their keys, with the creatures on one line and the props on the next.
fn palette() {
  for is_creature_line in [true, false] {
    var runs = List<Run>()
    for piece in yard.all_pieces {
      if (piece is :creature(_)) != is_creature_line { continue }
      runs.push(Run { text: "{key_for(piece)}", style: key_style })
      runs.push(Run { text: " {piece.name()}  " })
    }

    ui.styled_text(runs, wraps: false)
  }
}

fn message(state: App) {
  if state.notice is some(notice) { return show_notice(notice) }
  if state.shown_landing() is some(landing) {
    ui.label("They greeted {words.creatures(landing.scene, landing.greeted)} first.")
    ui.label("“{words.speech(landing)}”", style: art.alien)
  } else {
    ui.label(words.briefing(state.case.depth))
    ui.label("Arrange the yard, and press Enter to see who gets greeted.")
  }
}

fn show_notice(notice: Notice) {
  match notice {
    :nobody_to_take(piece) =>
      ui.text("A {piece.name()} goes on a creature. Put one on this square first.", style: warning)
    :refused(reason) => ui.text(words.refusal(reason), style: warning)
  }
}

fn arranging_keys(edit state: App) {
  if ui.is_pressed(:left) { state.move_cursor(:left) }
  if ui.is_pressed(:right) { state.move_cursor(:right) }
  if ui.is_pressed(:up) { state.move_cursor(:up) }
  if ui.is_pressed(:down) { state.move_cursor(:down) }
  for piece in yard.all_pieces {
    if ui.is_pressed(:char(key_for(piece))) { state.toggle(piece) }
  }

  if ui.is_pressed(:char(' '), help: "move") { state.lift_or_put_down() }
  if ui.is_pressed(:escape) { state.lifted = none }
  if ui.is_pressed(:char('x'), help: "clear") { state.clear_square() }
  if ui.is_pressed(:char('X')) { state.clear_yard() }
}
