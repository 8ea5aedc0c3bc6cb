// The main screen: the yard, the panels beside it and the lines below it. It changes nothing.
import extra/term_ui as ui
import extra/tui { Run, Style }
import ./app { App, Notice }
import ./art
import ./notebook { Notebook }
import ./ranking { Preference, Ranking, Test }
import ./scoring { Score }
import ./season
import ./survey { Measure }
import ./words
import ./yard { Piece, Prop, Yard }

const muted = Style { dim: true }
const warning = Style { color: :yellow, bold: true }

pub fn show(state: App, key_for: fn(Piece) -> Char) {
  ui.row(() => {
    yard_panel(state)
    ui.column(width: :fill, () => {
      if state.case.answer() is some(answer) {
        rule_panel(answer.secret, state.shown_yard())
      } else {
        notebook_panel(state.case.notebook)
        inspector(state)
      }
    })
  })

  if state.case.score() is some(score) { verdict(score) } else { palette(state, key_for) }
  ui.column(height: :fixed(3), () => message(state))
}

fn yard_panel(state: App) {
  title = match state.case.stage {
    :experiments => "{state.case.experiments_left().with_noun("experiment", "experiments")} left"
    :final_task => "The final task"
    :won => "Solved"
    :lost => if state.shows_solution { "One solution" } else { "Your yard" }
  }

  ui.panel(
    "Case {state.case_number()} of {season.case_count} · {title}",
    width: :fixed(art.width + 2),
    height: :fixed(art.height + 2),
    () => {
      ui.canvas((edit frame) => {
        art.draw_yard(edit frame, state.shown_yard())
        if state.shown_landing() is some(landing) {
          for spot in landing.greeted { art.draw_beam(edit frame, spot) }
        }

        if state.flight is some(done) {
          art.draw_saucer(edit frame, done, app.flight_frames)
        } else if not state.case.is_closed() {
          art.draw_cursor(edit frame, state.cursor, state.lifted is not none)
        }
      })

      // No row is free, so this goes on the panel's bottom border.
      ui.overlay(:below, () => standing(state))
    },
  )
}

fn standing(state: App) {
  var line = " Total {state.season.total()} "
  if not state.case.is_closed() {
    line.add("· A sure win is worth {state.case.effort().sure_points()} ")
  }

  ui.label(line, style: Style { bold: true })
}

// Shows how many rankings fit, and how many of those begin with each test.
fn notebook_panel(book: Notebook) {
  ui.panel("Notebook", height: :fill, () => {
    ui.label(" {words.tally(book)}", style: Style { bold: true })
    ui.spacer()
    ui.label(" First test      most least", style: muted)
    for measure in Measure.all {
      counts =
        Preference.all.map(preference => book.count_starting_with(Test { measure, preference }))
      cells = counts.map(count => (if count == 0 { "·" } else { "{count}" }).pad_start(5))
      line = " {words.measure_title(measure).pad_end(15)}{cells.join(" ")}"
      ui.label(line, style: Style { dim: counts.sum() == 0 })
    }
  })
}

// Reveals the ranking, and who is still in the running in this scene after each of its tests.
fn rule_panel(secret: Ranking, scene: Yard) {
  ui.panel("The rule", height: :fill, padding: (1, 0), () => {
    for count in 1..=secret.size {
      remaining = ranking.greet(ranking.first_tests(secret, count), scene)
      ui.label("{count}. {words.test_title(secret[count - 1])}", style: art.alien)
      ui.column(padding: (1, 0), () => ui.text("leaves {words.creatures(scene, remaining)}"))
      ui.label("")
    }
  })
}

fn verdict(score: Score) {
  outcome = score.outcome()
  odds = words.odds(score.odds)
  if score.is_won {
    ui.label("You win! The farmer is in charge. A {outcome.title}, under {odds}.", style: art.alien)
  } else {
    ui.label("You lose this case, though it could have been done.", style: warning)
  }

  ui.label(match outcome {
    :sure_win => words.sure_sum(score.effort)
    :lucky_win => "A lucky win scores {score.points()} points."
    :loss => "Your yard would have won under {odds}. A loss scores {score.points()} points."
  })
}

// Shows what the aliens would measure about the creature under the cursor.
fn inspector(state: App) {
  scene = state.shown_yard()
  square = scene.squares[state.cursor]
  place = yard.spot_name(state.cursor)
  title = if square.creature() is some(creature) { "{place}: {creature.kind.name}" } else { place }
  ui.panel(title, width: :fill, height: :fixed(6), padding: (1, 0), () => {
    if square.creature() is some(creature) {
      profile = survey.profile(scene, state.cursor, creature)
      for pair in Measure.all.chunks(2) {
        cells = pair.map(measure => "{measure.name} {words.measurement(profile, measure)}")
        ui.label(cells.map(cell => cell.pad_end(13)).join(""))
      }
    } else if Prop.all.first_where(prop => square.holds(:prop(prop))) is some(prop) {
      ui.text(words.prop_effect(prop))
    } else {
      ui.text("Grass. Press a piece's key to put it here.", style: muted)
    }
  })
}

// Lists the pieces and their keys, with the creatures on one line and the props on the next. In the
// final task it lists only the collection, with how many of each piece are still to be set out.
fn palette(state: App, key_for: fn(Piece) -> Char) {
  is_limited = not state.case.stage is :experiments
  for is_creature_line in [true, false] {
    var runs = List<Run>()
    for piece in yard.all_pieces {
      if (piece is :creature(_)) != is_creature_line { continue }
      if is_limited and state.case.collection_count(piece) == 0 { continue }
      is_done = is_limited and state.spare_count(piece) == 0
      amount = if is_done { " ✓" } else if is_limited { " ×{state.spare_count(piece)}" } else { "" }
      runs.push(Run { text: "{key_for(piece)}", style: if is_done { muted } else { art.key } })
      runs.push(Run { text: " {piece.name()}{amount}  ", style: Style { dim: is_done } })
    }

    ui.column(height: :fixed(1), () => ui.styled_text(runs, wraps: false))
  }
}

fn message(state: App) {
  if state.flight is not none {
    return ui.label("The saucer looks everybody over…", style: art.alien)
  }

  if state.notice is some(notice) { return show_notice(notice) }
  if state.case.stage is :final_task {
    ui.label("Set out all of the pieces above, so that the farmer alone is greeted first.")
    ui.label("Then press Enter. The aliens will land only once.")
  } else if state.shown_landing() is some(landing) {
    ui.label("They greeted {words.creatures(landing.scene, landing.greeted)} first.")
    ui.label("“{words.speech(landing)}”", style: art.alien)
  } else {
    ui.label(words.briefing(state.case.depth))
    ui.label("Arrange the yard, and press Enter to see who gets greeted.")
  }

  if not state.shows_solution { ui.label(words.next_step(state.case), style: muted) }
}

fn show_notice(notice: Notice) {
  style = match notice {
    :nobody_to_take(_) | :none_to_spare(_) | :refused(_) => warning
    :idea_set_out(_) | :no_useful_idea | :no_idea_yet | :idea_is_spent => Style {}
  }

  text = words.notice_text(notice)
  for line in text.split('\n') { ui.label(line, style: style) }
}
