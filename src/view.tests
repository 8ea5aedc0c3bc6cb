// A Session runs the view with no terminal.

const right = "\x1b[C"
const down = "\x1b[B"

// Types the keys, and returns the text on the screen.
fn press(edit state: App, keys: Str) -> Text {
  var session = ui.Session.new((80, 24))
  session.send_keys(keys)
  session.render((edit provider) => with ui.View = edit provider { show(edit state) }).text()
}

test "a creature's key puts it under the cursor, and takes it away again" {
  var state = App {}
  expect press(edit state, "{right}{down}c").contains("^(OO)^")
  expect state.yard.squares[7] == some(Kind.cow)
  expect not press(edit state, "c").contains("^(OO)^")
}

test "x clears a square" {
  var state = App {}
  _ = press(edit state, "hx")
  expect state.yard == App {}.yard
}
