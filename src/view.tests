import random
import ./player {
  down, escape, finish_case, keys_for_task, keys_to_build, left, lose_case, losing_yard,
  peek_at_answer, press, render, right, send_any_key, win_case,
}
import ./ranking { Depth }
import ./screen { drawn_yard }
import ./words
import ./yard { Yard }

fn with_empty_yard() -> App { App { ..App.new(1, 1), yard: Yard {} } }

test "a creature's key puts it under the cursor, and takes it away again" {
  var state = with_empty_yard()
  expect press(edit state, "{right}{down}c").contains("^(OO)^")
  expect state.yard == Yard.of([(7, :creature(:cow))])
  expect not press(edit state, "c").contains("^(OO)^")
}

test "x clears a square" {
  var state = with_empty_yard()
  _ = press(edit state, "hx")
  expect state.yard == Yard {}
}

test "a hat needs a head, and the notice goes at the next key" {
  var state = with_empty_yard()
  expect press(edit state, "5").contains("A hat goes on a creature.")
  expect not press(edit state, "p5").contains("A hat goes on a creature.")
  expect state.yard == Yard.of([(0, :creature(:pig)), (0, :prop(:hat))])
}

test "Space carries a square over others, and swaps it with the one where it's put down" {
  var state = App {
    ..App.new(1, 1),
    yard: Yard.of([(0, :creature(:cow)), (1, :prop(:fence)), (2, :creature(:hen))]),
  }

  _ = press(edit state, " {right}{right} ")
  expect state.yard == Yard.of([(0, :creature(:hen)), (1, :prop(:fence)), (2, :creature(:cow))])
}

test "Esc puts a lifted square back" {
  var state = with_empty_yard()
  _ = press(edit state, "c {right}{escape}")
  expect state.shown_yard() == Yard.of([(0, :creature(:cow))])
}

test "a piece's key puts a lifted square down first" {
  var state = App.new(14, 1)
  shown = press(edit state, "Xc {right}5{right}")
  expect drawn_yard(shown) == Yard.of([(1, :creature(:cow)), (1, :prop(:hat))])
  expect state.lifted is none
}

test "x puts a lifted square down first, and then clears it" {
  var state = App.new(14, 1)
  expect drawn_yard(press(edit state, "Xc{right}h {left}x")) == Yard.of([(1, :creature(:cow))])
}

test "Space picks nothing up from bare grass" {
  var state = App.new(14, 1)
  expect drawn_yard(press(edit state, "Xc{right} {left}")) == Yard.of([(0, :creature(:cow))])
}

test "the inspector shows what the aliens measure, or what a prop does" {
  var state = with_empty_yard()
  expect press(edit state, "3").contains("The aliens count each")
  screen = press(edit state, "{right}{down}f1")
  expect screen.contains("B2: farmer") and screen.contains("legs 5       weight 3")
  expect screen.contains("height 1     fence 2") and screen.contains("trough -     neighbors 0")
}

test "a landing shows who was greeted until the yard changes, and the notebook narrows" {
  var state = App.new(1, 1)
  expect press(edit state, "").contains("14 of 14 rankings fit")
  screen = press(edit state, "\r")
  expect screen.contains("They greeted the hen first.") and screen.contains("» hen  «")
  expect screen.contains("2 experiments left") and screen.contains("4 of 14 rankings fit")
  expect not press(edit state, "p").contains("»")
}

test "the player is told how many tests the ranking may have" {
  (depth, told) = each(
    (1, "by one secret test."),
    (2, "break ties by a second."),
    (3, "up to three secret tests"),
  )
  var state = App.new(1, Depth(depth))
  expect press(edit state, "").contains(told)
}

test "Enter puts a lifted square down, so the aliens see the yard as it's shown" {
  var state = with_empty_yard()
  _ = press(edit state, "c{right}h {down}\r")
  expect state.case.notebook.landings.map(landing => landing.scene)
    == [Yard.of([(0, :creature(:cow)), (7, :creature(:hen))])]
}

test "a second Enter doesn't use up an experiment" {
  var state = App.new(1, 1)
  _ = press(edit state, "\r")
  screen = press(edit state, "\r")
  expect screen.contains("That was landing 1.") and screen.contains("2 experiments left")
  _ = press(edit state, "p\r")
  expect press(edit state, "\r").contains("That was landing 2.")
}

test "the final task can be won from the keyboard" (seed: Int, depth: Depth) {
  var state = App.new(seed, depth)
  expect win_case(edit state).contains("Case 1 of 5 · Solved")
}

test "t asks first, unless the experiments are used up" {
  var state = App.new(1, 1)
  expect press(edit state, "t").contains("Go on to the final task?")
  expect press(edit state, "n\rp\rb\r").contains("That's all of your experiments.")
  expect press(edit state, "t").contains("The final task") and state.yard == Yard {}
}

test "the final task hands out only the collection, and wants all of it set out" {
  var state = App.new(1, 1)
  expect press(edit state, "ty").contains("f farmer ×1")
  expect press(edit state, "f").contains("f farmer ✓")
  expect press(edit state, "{right}f").contains("The collection has no farmer to spare.")
  expect press(edit state, "\r").contains("Set out the whole collection first.")
}

test "q asks first if there are landings to lose" {
  var state = App.new(1, 1), session = ui.Session.new((80, 24))
  (keys, quits) = each(("q", true), ("\rq", false), ("\rqn", false), ("\rqy", true))
  session.send_keys(keys)
  _ = render(edit session, edit state)
  expect session.has_quit() == quits
}

test "q asks once a case is closed too, since the season isn't over" {
  var state = App.new(1, 1), session = ui.Session.new((80, 24))
  _ = win_case(edit state)
  session.send_keys(each("q", "nq"))
  expect render(edit session, edit state).contains("This season won't be saved.")
  expect not session.has_quit()
}

test "q during the final flight doesn't quit before the verdict and the rule are shown" {
  var state = App.new(1, 1), session = ui.Session.new((80, 24))
  _ = press(edit state, "\r")
  session.send_keys("{keys_for_task(peek_at_answer(state.case).solution)}\r")
  expect render(edit session, edit state).contains("The saucer looks")
  session.send_keys("q")
  screen = render(edit session, edit state)
  expect not session.has_quit()
  expect screen.contains("You win!") and screen.contains("The rule")
}

test "the rule is shown after the final landing, and not before" (seed: Int, depth: Depth) {
  var state = App.new(seed, depth)
  answer = peek_at_answer(state.case)
  titles = answer.secret.map(test => "{words.test_title(test)}")
  for keys in ["", "\r", "ty", keys_to_build(answer.solution)] {
    screen = press(edit state, keys)
    expect not titles.any(title => screen.contains(title))
  }

  screen = press(edit state, "\r")
  for index, title in titles { expect screen.contains("{index + 1}. {title}") }
}

test "a lost case shows a solution, and the next is no harder" {
  var state = App.new(1, 2)
  expect lose_case(edit state).contains("You lose")
  screen = press(edit state, "a")
  expect screen.contains("One solution") and screen.contains("They greeted the farmer first.")
  expect press(edit state, "n").contains("Case 2 of 5 · 5 experiments left")
}

test "a case about the lightest creature can be lost" {
  var state = App.new(11, 1)
  answer = peek_at_answer(state.case)
  expect words.ranking_title(answer.secret) == "lightest"
  expect lose_case(edit state).contains("You lose")
}

test "each win brings longer rankings, up to three tests" {
  var state = App.new(1, 1)
  for count in ["182", "1,862", "1,862"] {
    expect win_case(edit state).contains("You win!")
    expect press(edit state, "n").contains("{count} of {count} rankings fit")
  }
}

test "each case has a newly drawn secret" {
  var state = App.new(1, 3), secrets = Set<ranking.Ranking>()
  for _ in 0..5 {
    answer = peek_at_answer(state.case)
    secrets.add(answer.secret)
    _ = finish_case(edit state, answer.solution)
    _ = press(edit state, "n")
  }

  expect secrets.size == 5
}

test "the player is sent on to the task only when one ranking is left" {
  var state = App.new(1, 1)
  expect not press(edit state, "\r").contains("Only one ranking fits")
  expect press(edit state, "i\r").contains("Only one ranking fits. Press t")
}

test "a key that belongs to another stage does nothing" {
  var state = App.new(1, 1)
  answer = peek_at_answer(state.case)
  (lead_up, idle_keys) = each(
    ("", "na"),
    ("ty", "iItna"),
    ("{keys_for_task(answer.solution)}\r", "iItafx X\r"),
    ("{keys_for_task(losing_yard(answer))}\r", "iItfx X\r"),
  )
  before = press(edit state, lead_up)
  for key in idle_keys.chars { expect press(edit state, "{key}") == before }
}

test "Esc goes back from the help, the notebook and a question" {
  var state = App.new(14, 1)
  landed = press(edit state, "\r")
  for key in ["?", "\t", "t", "q"] {
    expect press(edit state, key) != landed
    expect press(edit state, escape) == landed
  }
}

test "the notebook lists the rankings that fit, and each landing's measurements" {
  var state = App.new(1, 1)
  screen = press(edit state, "\r\t")
  expect screen.contains("lightest") and screen.contains("nearest a trough")
  expect not screen.contains("heaviest")
  page = press(edit state, right)
  expect page.lines().any(line => line.words().list().join(" ") == "│ » C4 hen 2 1 2 3 2 0 no │")
  expect press(edit state, "\t").contains("2 experiments left")
}

test "the longest list of rankings scrolls to its end" {
  var state = App.new(1, 3)
  expect press(edit state, "\t\x1b[F")
    .contains("bareheaded, then fewest neighbors, then nearest a trough")
}

test "an earlier landing's yard can be set out again, except in the final task" {
  var state = App.new(1, 1)
  first = state.yard
  _ = press(edit state, "\rX\t{right}\r")
  expect state.yard == first and state.screen is :farmyard
  _ = press(edit state, "ty\t{right}\r")
  expect state.yard == Yard {}
}

test "the greeting waits for the saucer, and Enter hurries it" {
  var state = App.new(1, 1), session = ui.Session.new((80, 24))
  session.send_keys("\r")
  screen = render(edit session, edit state)
  expect screen.contains("The saucer looks") and screen.contains("14 of 14")
  session.send_keys("\r")
  expect render(edit session, edit state).contains("They greeted the hen first.")
}

test "a key that's typed during the flight doesn't change that landing" {
  var state = App.new(1, 1)
  invited = state.yard
  _ = press(edit state, "\rX")
  expect state.case.notebook.landings.map(landing => landing.scene) == [invited]
    and state.yard == Yard {}
}

test "the help names every test, and leaves the yard as it was" {
  var state = App.new(1, 1)
  before = press(edit state, "")
  screen = press(edit state, "?")
  expect ranking.all_tests.all(test => screen.contains(words.test_title(test)))
  expect screen.contains("go on to the final task")
  expect press(edit state, "c\r") == before
}

test "the help explains the scoring, and nothing on it is cut off" {
  var state = App.new(1, 1)
  prose = press(edit state, "?").replace("│", "").words().list().join(" ")
  expect prose.contains("sure if every ranking that fits would greet the farmer alone")
  expect prose.contains("20 per test allowed, +5 per unused experiment, -5 per idea paid for.")
  expect prose.contains("Any other win is lucky, and scores 5. A loss scores 0.")
  expect prose.contains("(pay once per landing)") and prose.count("…") == prose.count("f c 1…")
}

test "the help gives I, and its last row of keys still fits" {
  var state = App.new(1, 1)
  help_page = press(edit state, "?")
  expect help_page.contains("I       the last idea again (free)")
  expect help_page.contains("tab     open the notebook")
}

test "the help and the inspector give each prop's real effect" {
  var state = with_empty_yard()
  help_page = press(edit state, "?")
  (stool, bale) = (yard.Perch.stool, yard.Perch.bale)
  expect help_page.contains("a stool's {stool.legs} legs count too")
  expect help_page.contains("a stool is {stool.height}, and a bale {bale.height}")
  expect help_page.contains("a sack adds 1")
  expect words.prop_effect(:stool).contains("height {stool.height}, and its {stool.legs} legs")
  expect words.prop_effect(:bale).contains("height {bale.height}.")
}

test "a small window asks for room, and no key changes what can't be seen" {
  var state = App.new(1, 1), session = ui.Session.new((79, 24))
  before = state.yard
  session.send_keys("X\r")
  expect render(edit session, edit state).contains("at least 80 by 24")
  session.resize((120, 40))
  expect render(edit session, edit state).contains("3 experiments left") and state.yard == before
}

test "a large window has the game in its middle, and the tag in its own corner" {
  var state = App.new(14, 1), session = ui.Session.new((120, 40))
  large = render(edit session, edit state).split('\n').map(line => line.pad_end(120))

  // A saved season has no tag to cover the game's corner.
  var untagged = App { ..state, saving: :saved }
  var expected = List.filled(40, " ".repeat(120))
  expected[0] = "Practice ".pad_start(120)
  for row, line in press(edit untagged, "").lines() {
    expected[8 + row] = (" ".repeat(20) + line).pad_end(120)
  }

  expect large == expected
}

test "a window of any size can be drawn" (columns: u8, rows: u8) {
  var state = App { ..App.new(1, 1), screen: each(:help(:farmyard), :farmyard, :notebook(0)) }
  var session = ui.Session.new((Int(columns), Int(rows)))
  is_large = columns >= 80 and rows >= 24
  expect render(edit session, edit state).contains("╭") == is_large
}

test "no keys overspend the experiments or the collection, or cut off a line" (
  seed: Int,
  depth: Depth,
) {
  var state = App.new(seed, depth), session = ui.Session.new((80, 24)), rng = random.new(seed)
  _ = render(edit session, edit state)
  for _ in 0..150 {
    send_any_key(edit rng, edit session)
    if rng.chance(0.5) { session.advance(frame_time) }
    screen = render(edit session, edit state)
    expect state.flight is not none or state.screen is :help(_) or not screen.contains("…")
    expect state.case.experiments_left() >= 0
    if not state.case.stage is :experiments {
      expect yard.all_pieces.all(piece => state.spare_count(piece) >= 0)
    }
  }
}
