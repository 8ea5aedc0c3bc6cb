// Puts the game's things into words: tests, creatures, points and notices. Each screen has its own
// headings and instructions.
import ./app { Notice }
import ./casefile { Case, Refusal }
import ./notebook { Landing, Notebook }
import ./ranking { Depth, Ranking, Test }
import ./scoring { Effort, Odds }
import ./survey { Measure, Profile }
import ./yard { Kind, Prop, Spot, Yard }

pub table measure_title(measure: Measure) -> Str {
  :legs      => "legs"
  :weight    => "weight"
  :height    => "height"
  :fence     => "steps to fence"
  :trough    => "steps to trough"
  :neighbors => "neighbors"
  :hat       => "hats"
}

pub fn test_title(test: Test) -> Str {
  (most, least) = match test.measure {
    :legs => ("most legs", "fewest legs")
    :weight => ("heaviest", "lightest")
    :height => ("standing highest", "standing lowest")
    :fence => ("farthest from a fence", "nearest a fence")
    :trough => ("farthest from a trough", "nearest a trough")
    :neighbors => ("most neighbors", "fewest neighbors")
    :hat => ("wearing a hat", "bareheaded")
  }

  if test.preference is :most { most } else { least }
}

pub fn ranking_title(tests: Ranking) -> Text { tests.map(test => test_title(test)).join(", then ") }

pub fn measurement(profile: Profile, measure: Measure) -> Text {
  match measure {
    :fence if profile.fence is none => "-"
    :trough if profile.trough is none => "-"
    :hat => if profile.has_hat { "yes" } else { "no" }
    else => "{profile.value(measure)}"
  }
}

pub table prop_effect(prop: Prop) -> Str {
  :stool  => "Whoever stands on a stool has height 1, and its 3 legs count as theirs."
  :bale   => "Whoever stands on a bale has height 2."
  :fence  => "The aliens count each creature's steps to the nearest fence."
  :trough => "The aliens count each creature's steps to the nearest trough."
  :hat    => "A hat is a hat."
  :sack   => "A sack adds 1 to the weight of whoever carries it."
}

pub table briefing(depth: Depth) -> Str {
  1 => "Scouts are circling. They decide who is in charge by one secret test."
  2 => "Envoys are circling. They go by one secret test, and may break ties by a second."
  3 => "The High Command is circling. It ranks by up to three secret tests, in order."
}

pub fn tally(book: Notebook) -> Text {
  verb = if book.fitting.size == 1 { "fits" } else { "fit" }
  "{book.fitting.size.with_commas()} of {book.candidates.size.with_commas()} rankings {verb}"
}

pub fn odds(counts: Odds) -> Text {
  "{counts.winning.with_commas()} of {counts.fitting.with_noun("ranking", "rankings")}"
}

// Says how a sure win's points add up.
pub fn sure_sum(effort: Effort) -> Text {
  tests = effort.tests.with_noun("test", "tests")
  unused = effort.unused_experiments.with_noun("unused experiment", "unused experiments")
  ideas = effort.ideas.with_noun("idea", "ideas")
  for_tests = scoring.per_test * effort.tests
  for_unused = scoring.per_unused_experiment * effort.unused_experiments
  if effort.ideas == 0 {
    return "{tests} and {unused} score {for_tests} + {for_unused} = {effort.sure_points()} points."
  }

  sum = "{for_tests} + {for_unused} - {scoring.per_idea * effort.ideas}"
  "{tests}, {unused} and {ideas} score {sum} = {effort.sure_points()} points."
}

pub fn next_step(case: Case) -> Str {
  match case.stage {
    :experiments if case.experiments_left() == 0 =>
      "That's all of your experiments. Press t for the final task."
    :experiments if case.notebook.fitting.size == 1 =>
      "Only one ranking fits. Press t for the final task."
    :experiments | :final_task => ""
    :won => "At last, somebody is talking to the farmer."
    :lost => "The farmer goes indoors and puts the kettle on."
  }
}

pub fn notice_text(notice: Notice) -> Text {
  match notice {
    :nobody_to_take(piece) => "A {piece.name()} goes on a creature. Put one on this square first."
    :none_to_spare(piece) => "The collection has no {piece.name()} to spare. Space moves a square."
    :refused(reason) => refusal(reason)
    :idea_set_out(idea) =>
      "The notebook's idea: the rankings that fit disagree {idea.outcomes} ways about this yard.\n"
        + "Whoever is greeted, at most {idea.most_left.with_commas()} will still fit. "
        + "Press Enter to try it."
    :no_useful_idea => "Only one ranking fits, so no experiment can tell you more."
    :no_idea_yet => "There's no idea to bring back. Press i for one."
    :idea_is_spent =>
      "The last idea can't tell you more: no rankings that still fit disagree about it."
  }
}

fn refusal(reason: Refusal) -> Text {
  match reason {
    :no_experiments_left => "You've used all of your experiments. Press t for the final task."
    :too_few_creatures => "The aliens won't land unless there are two creatures to choose between."
    :already_tried(index) =>
      "That was landing {index + 1}. Change something, to learn something new."
    :wrong_collection => "Set out the whole collection first."
    :closed => "This case is closed."
  }
}

fn kinds_at(scene: Yard, spots: [Spot]) -> List<Kind> {
  spots.map(spot => scene.squares[spot].creature()?.kind else panic("only creatures are named"))
}

// Names the creatures on these spots, as in "the farmer, the cows and a hen".
pub fn creatures(scene: Yard, spots: [Spot]) -> Text {
  kinds = kinds_at(scene, spots)
  names = Kind.all.filter(kind => kinds.has(kind)).map(kind => {
    count = kinds.count(one => one == kind)
    plural = if kind is :sheep { "sheep" } else { "{kind.name}s" }
    match (count, count == scene.count(:creature(kind))) {
      (1, true) => "the {kind.name}"
      (1, false) => "a {kind.name}"
      (_, true) => "the {plural}"
      (_, false) => "{count} {plural}"
    }
  })

  if names.size > 2 and spots.size == scene.creature_count() { return "everybody" }
  if names.size > 4 { return "a crowd of {spots.size}" }
  if names.size < 2 { return names.join("") }
  "{names[..names.size - 1].join(", ")} and {names[names.size - 1]}"
}

table salute(kind: Kind) -> Str {
  :farmer => "You seem an odd choice, but the tests are the tests."
  :girl   => "Hail, Small Empress! We accept your terms about bedtime."
  :cow    => "Hail, Your Vastness! We too have come to think of it as moo."
  :pig    => "Hail, Minister of Mud! What a magnificent office."
  :sheep  => "Hail, Walking Cloud! We will follow wherever you follow."
  :hen    => "Hail, Feathered One! We accept this egg as a treaty."
  :bee    => "Hail, Striped Admiral! Please lower your weapon."
  :worm   => "Hail, Long One! Which end should we address?"
}

// What the aliens say to those whom they greet.
pub fn speech(landing: Landing) -> Str {
  kinds = kinds_at(landing.scene, landing.greeted)
  if kinds.all(kind => kind == kinds[0]) { return salute(kinds[0]) }
  "Ah, a committee. We have those too. We are so sorry."
}
