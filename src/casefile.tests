import ./model
import ./yard { Spot }

fn new_case(seed: Int, depth: Depth) -> Case {
  var rng = random.new(seed)
  Case.new(edit rng, depth)
}

fn cow_and_hen(hen: Spot) -> Yard { Yard.of([(0, :creature(:cow)), (hen, :creature(:hen))]) }

test "a case allows 3, 5 or 7 experiments" {
  (depth, allowed) = each((1, 3), (2, 5), (3, 7))
  var current = new_case(1, Depth(depth))
  for hen in 1..=allowed { current.land(cow_and_hen(Spot(hen))) }
  expect current.land(cow_and_hen(20)) fails :no_experiments_left
  expect current.answer() is none
}

test "a landing that could teach nothing is refused, and isn't used up" {
  var current = new_case(1, 1)
  expect current.land(Yard {}) fails :too_few_creatures
  expect current.land(Yard.of([(0, :creature(:cow)), (1, :prop(:bale))])) fails :too_few_creatures
  current.land(cow_and_hen(1))
  expect current.land(cow_and_hen(1)) fails :already_tried(0)
  expect current.experiments_left() == 2
}

test "the final task takes the whole collection and no more, and only once" {
  var current = new_case(1, 2)
  current.begin_final_task()
  piece = each(yard.all_pieces)
  var scene = copy current.solution
  spot = scene.squares.find_where(square => square.toggled(piece) is not none) else panic("no room")
  scene.squares[spot] = scene.squares[spot].toggled(piece) else panic("it was just toggled")
  expect current.land(scene) fails :wrong_collection

  current.land(current.solution)
  expect current.stage is :won and current.answer()?.secret == some(current.secret)
  expect current.land(current.solution) fails :closed
}

test "the landings and the notebook agree with a plain model" (
  seed: Int,
  depth: Depth,
  scenes: [Yard; 3],
) {
  var current = new_case(seed, depth), possible = ranking.all_rankings(depth)
  for scene in scenes {
    current.land(scene) catch _ { continue }
    greeted = model.greeting(current.secret, scene)
    possible = model.by_greeting(possible, scene)[greeted]
    expect current.notebook.landings.last() == some(Landing { scene, greeted })
    expect current.notebook.fitting == possible
  }
}
