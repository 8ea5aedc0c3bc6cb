// The report at the end of a season. It changes nothing.
import extra/term_ui as ui
import extra/tui { Style }
import ./art
import ./season { Season }
import ./words

const strong = Style { bold: true }

pub fn show(finished: Season, shows_best: Bool) {
  ui.panel("The season's report", height: :fill, padding: (1, 0), () => {
    ui.label(table_line("", "result", "experiments", "ideas", "points"), style: Style { dim: true })
    for index, score in finished.scores {
      ui.label(
        table_line(
          "Case {index + 1}",
          score.outcome().title,
          "{score.experiments}",
          "{score.effort.ideas}",
          "{score.points()}",
        )
      )
      ui.label("  {words.ranking_title(score.rule)}", style: art.alien)
      ui.label("")
    }

    ui.label(table_line("Total", "", "", "", "{finished.total()}"), style: strong)
    if shows_best and finished.best_total is some(best) {
      ui.label(table_line("Best total", "", "", "", "{best}"), style: strong)
    }
  })
}

fn table_line(name: Str, outcome: Str, experiments: Str, ideas: Str, points: Str) -> Text {
  name.pad_end(12)
    + outcome.pad_end(20)
    + experiments.pad_start(16)
    + ideas.pad_start(14)
    + points.pad_start(14)
}
