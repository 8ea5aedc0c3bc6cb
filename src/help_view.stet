// The title page, which is also the help.
import extra/term_ui as ui
import extra/tui { Run, Style }
import ./art
import ./ranking { Test }
import ./scoring
import ./survey { Measure }
import ./words

const story =
  "Aliens keep landing on the farm and saluting the wrong creature. They follow a secret "
    + "ranking of up to three tests. Later tests only break ties, and any who are still tied are "
    + "greeted together. Experiment to find the ranking, and then set out a given collection so that "
    + "the farmer alone is greeted."

const points = "A win is sure if every ranking that fits would greet the farmer alone, and scores "
  + "{scoring.per_test} per test allowed, +{scoring.per_unused_experiment} per unused experiment, "
  + "-{scoring.per_idea} per idea paid for. Any other win is lucky, and scores "
  + "{scoring.lucky_points}. A loss scores 0."

table remark(measure: Measure) -> Str {
  :legs      => "a stool's 3 legs count too"
  :weight    => "a sack adds 1"
  :height    => "a stool is 1, and a bale 2"
  :fence     => "in steps, with no diagonals"
  :trough    => "if there's none, all tie"
  :neighbors => "creatures one step away"
  :hat       => "a hat is a hat"
}

const keys: List<List<(Text, Text)>> = [
  [("arrows", "choose a square"), ("enter", "invite a landing")],
  [("f c 1…", "add or remove a piece"), ("i", "an idea (pay once per landing)")],
  [("space", "pick up, and put down"), ("I", "the last idea again (free)")],
  [("x X", "clear the square, or yard"), ("t", "go on to the final task")],
  [("tab", "open the notebook")],
]

pub fn show() {
  title = "^(OO)^   THEY GREETED THE COWS FIRST   <=o=•=o=>"
  ui.panel(title, height: :fill, gap: 1, padding: (1, 0), border_style: art.alien, () => {
    ui.column(() => {
      ui.text(story)
      for measure in Measure.all {
        most = words.test_title(Test { measure, preference: :most })
        least = words.test_title(Test { measure, preference: :least })
        ui.styled_text([
          Run { text: "{most} or {least}".pad_end(46), style: Style { bold: true } },
          Run { text: remark(measure) },
        ])
      }
    })

    ui.text(points)
    ui.column(() => {
      for row in keys {
        ui.styled_text(row.flat_map(((key, action)) => [
          Run { text: key.pad_end(8), style: art.key },
          Run { text: action.pad_end(29) },
        ]))
      }
    })
  })
}
