// Which screen is shown, and what each key does.
import extra/term_ui as ui
import extra/tui { Style }
import ./app { App, Question, Saving, Screen }
import ./help_view
import ./notebook_view
import ./report_view
import ./save_file { Occasion }
import ./season
import ./yard { Piece }
import ./yard_view

// The game is laid out for this many columns and rows, and is centered in a larger window.
const width = 80
const height = 24

const frame_time = 50ms
const time_between_retries = 2s

pub table key_for(piece: Piece) -> Char {
  :creature(:farmer) => 'f'
  :creature(:girl)   => 'g'
  :creature(:cow)    => 'c'
  :creature(:pig)    => 'p'
  :creature(:sheep)  => 's'
  :creature(:hen)    => 'h'
  :creature(:bee)    => 'b'
  :creature(:worm)   => 'w'
  :prop(:stool)      => '1'
  :prop(:bale)       => '2'
  :prop(:fence)      => '3'
  :prop(:trough)     => '4'
  :prop(:hat)        => '5'
  :prop(:sack)       => '6'
}

// This runs again after every key or timer, so change the state only inside a handler, such as
// `if ui.is_pressed(…)` or `if ui.every(…)`.
pub fn show(edit state: App, save: fn(edit App, Occasion)) {
  // A season's scores are cleared only in answer to y.
  claim before season.Season.start_again(_) {
    last ui.is_pressed(key, _, _) returned true and key == :char('y')
  }

  // Saving has to come after the saucer lands and before any drawing, so that nothing is shown
  // until it's saved. What a screen's own keys change isn't drawn until the next run.
  before_any_key(edit state)
  fly_saucer(edit state)
  save_or_retry(edit state, save)
  window(edit state, save)
  if state.question is some(question) { confirm(edit state, question) }
}

// Any key clears the notice and hurries the saucer down, before a screen gets it.
fn before_any_key(edit state: App) {
  ui.intercept_keys(event => {
    state.notice = none
    if state.flight is none { return false }
    state.touch_down()

    // That's all that Enter does, or it would invite another. It's all that any key does in the
    // final flight, so that the reveal is seen, but Ctrl-C and the like still have to get through.
    event is :key(:enter, _) or (state.case.is_closed() and event is not :key(_, :ctrl))
  })
}

fn fly_saucer(edit state: App) {
  if state.flight is not none and ui.every("saucer", frame_time) { state.fly_on() }
}

fn save_or_retry(edit state: App, save: fn(edit App, Occasion)) {
  is_retry = state.saving is :unsaved and ui.every("retry", time_between_retries)
  save(edit state, if is_retry { :now } else { :if_progress })
}

fn window(edit state: App, save: fn(edit App, Occasion)) {
  ui.with_size((columns, rows) => {
    if columns >= width and rows >= height {
      margin = ((columns - width) / 2, (rows - height) / 2)
      ui.column(height: :fill, padding: margin, () => current_screen(edit state, save))
    } else {
      ui.text("Please make the window at least {width} by {height}. It's {columns} by {rows}.")
      quit_key(edit state, save)
      ui.key_help()
    }
  })
}

fn current_screen(edit state: App, save: fn(edit App, Occasion)) {
  match state.screen {
    :farmyard => farmyard(edit state)
    :notebook(page) => open_notebook(edit state, page)
    :report => report(edit state)
    :help(back_to) => help(edit state, back_to)
  }

  saving_tag(state.saving)
  quit_key(edit state, save)
  ui.key_help()
}

fn saving_tag(saving: Saving) {
  (text, style) = match saving {
    :practice => (" Practice ", Style { reverse: true })
    :saved => return
    :unsaved => (" Season not saved ", Style { color: :yellow, reverse: true })
  }

  ui.overlay(:top_right, () => ui.label(text, style: style))
}

fn quit_key(edit state: App, save: fn(edit App, Occasion)) {
  // If the save fails, it never drops a landing, a score or a best total without asking.
  claim if ui.quit called and state.saving is :unsaved {
    state.case.notebook.landings.is_empty()
      and state.season.scores.is_empty()
      and state.season.best_total is none
  }

  if ui.is_pressed(:char('q'), help: "quit") {
    save(edit state, :now)
    if state.has_work_to_lose() { state.question = :quit } else { ui.quit() }
  }
}

fn help(edit state: App, back_to: Screen) {
  help_view.show()
  if ui.is_pressed(:enter, help: "to the yard")
      or ui.is_pressed(:escape)
      or ui.is_pressed(:char('?')) {
    state.screen = back_to
  }
}

fn open_notebook(edit state: App, shown_page: Size) {
  var page = shown_page
  notebook_view.show(state.case.notebook, edit page)
  state.screen = :notebook(page)
  ui.label("←→ turn the page   ↑↓ scroll", style: Style { dim: true })
  if ui.is_pressed(:tab, help: "back") or ui.is_pressed(:escape) { state.screen = :farmyard }
  if state.case.stage is :experiments
      and page > 0
      and ui.is_pressed(:enter, help: "set this yard out again") {
    state.revisit(page - 1)
  }
}

fn farmyard(edit state: App) {
  yard_view.show(state, key_for)
  if state.case.is_closed() {
    closing_keys(edit state)
  } else {
    if ui.is_pressed(:enter, help: "land") { state.invite_landing() }
    arranging_keys(edit state)
  }

  if state.case.stage is :experiments {
    if ui.is_pressed(:char('i'), help: "idea") { state.ask_for_idea() }
    if ui.is_pressed(:char('I')) { state.bring_back_idea() }
    if ui.is_pressed(:char('t'), help: "task") { state.ask_for_final_task() }
  }

  if ui.is_pressed(:tab, help: "notebook") { state.screen = :notebook(0) }
  if ui.is_pressed(:char('?'), help: "help") { state.screen = :help(:farmyard) }
}

fn report(edit state: App) {
  report_view.show(state.season, shows_best: state.saving is not :practice)
  if ui.is_pressed(:char('n'), help: "new season") { state.question = :new_season }
  if ui.is_pressed(:char('?'), help: "help") { state.screen = :help(:report) }
}

fn confirm(edit state: App, question: Question) {
  (title, warning_text) = match question {
    :skip_experiments =>
      ("Go on to the final task?", "You'll give up the experiments that are left.")
    :new_season => ("Start a new season?", "This report won't be shown again.")
    :quit => ("Quit?", "This season won't be saved.")
  }

  ui.dialog("confirm", title, gap: 1, () => {
    ui.text(warning_text)
    if ui.is_pressed(:char('y'), help: "yes") {
      match question {
        :skip_experiments => state.begin_final_task()
        :new_season => state.next_season()
        :quit => ui.quit()
      }
    }

    if ui.is_pressed(:char('n'), help: "no") or ui.is_pressed(:escape) { state.question = none }
    ui.key_help()
  })
}

fn arranging_keys(edit state: App) {
  if ui.is_pressed(:left) { state.move_cursor(:left) }
  if ui.is_pressed(:right) { state.move_cursor(:right) }
  if ui.is_pressed(:up) { state.move_cursor(:up) }
  if ui.is_pressed(:down) { state.move_cursor(:down) }
  for piece in yard.all_pieces {
    if ui.is_pressed(:char(key_for(piece))) { state.toggle(piece) }
  }

  if ui.is_pressed(:char(' '), help: "move") { state.lift_or_put_down() }
  if ui.is_pressed(:escape) { state.lifted = none }
  if ui.is_pressed(:char('x'), help: "clear") { state.clear_square() }
  if ui.is_pressed(:char('X')) { state.clear_yard() }
}

fn closing_keys(edit state: App) {
  if state.season.is_finished() {
    if ui.is_pressed(:char('n'), help: "report") { state.screen = :report }
  } else if ui.is_pressed(:char('n'), help: "next case") {
    state.next_case()
  }

  label = if state.shows_solution { "see your yard" } else { "see a solution" }
  if state.case.stage is :lost and ui.is_pressed(:char('a'), help: label) {
    state.shows_solution = not state.shows_solution
  }
}
