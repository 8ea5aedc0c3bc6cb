import ./ranking { least, most }

const cow_and_farmer = Yard.of([(0, :creature(:cow)), (5, :creature(:farmer))])

test "a greeted cow leaves legs and weight" {
  var book = Notebook.new(1)
  book.record(Landing { scene: cow_and_farmer, greeted: [0] })
  expect book.fitting == [[most(:legs)], [most(:weight)]]
}

test "a tie rules out the rankings that would have broken it" {
  var book = Notebook.new(2)
  book.record(Landing { scene: cow_and_farmer, greeted: [0, 5] })

  // Five measures are left, which make 10 first tests with 8 second ones each.
  expect book.fitting.size == 10 + 10 * 8
  expect book.count_starting_with(least(:hat)) == 9 and book.count_starting_with(most(:legs)) == 0
}

test "a later landing doesn't bring back what an earlier one ruled out" {
  var book = Notebook.new(1)
  book.record(Landing { scene: cow_and_farmer, greeted: [0] })
  book.record(Landing {
    scene: Yard.of([(0, :creature(:pig)), (5, :creature(:farmer))]),
    greeted: [0, 5],
  })

  expect book.fitting == [[most(:weight)]]
}
