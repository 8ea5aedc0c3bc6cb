// These tests play cases from the keyboard, and read the points back from the screen.
import ./app { App }
import ./player { press }
import ./screen

fn worth_after(edit state: App, keys: Str) -> Int? {
  screen.standing(press(edit state, keys)).cut_text("A sure win is worth ").1?.to_int()
}

test "a sure win starts at 35, 65 or 95, and each experiment takes 5 off" {
  (depth, worth) = each((1, 35), (2, 65), (3, 95))
  var state = App.new(14, Depth(depth))
  expect worth_after(edit state, "") == worth
  expect worth_after(edit state, "\r") == worth - 5
}

test "ideas cost 5, once before each landing" {
  var state = App.new(7, 2)
  for (keys, worth) in [("", 65), ("i", 60), ("ii", 60), ("\r", 55), ("i", 50), ("ty", 50)] {
    expect worth_after(edit state, keys) == worth
  }
}

test "an idea stays paid for if it's cleared away, and a refused landing doesn't end the payment" {
  var state = App.new(7, 2)
  for keys in ["i", "X", "\r", "i"] { expect worth_after(edit state, keys) == 60 }
}

test "an i that gives no idea costs nothing" {
  var state = App.new(1, 1)
  (lead_up, worth, reason) = each(
    ("\ri\r", 20, "Only one ranking fits, so"),
    ("\rp\rb\r", 20, "You've used all of your experiments."),
  )
  expect worth_after(edit state, lead_up) == worth
  expect press(edit state, "i").contains(reason)
  expect worth_after(edit state, "i") == worth
}
