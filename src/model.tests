// The rules of the game, written out plainly from README.md and NOTES.md, for tests to compare the
// program with. It shares the program's types, but none of its numbers or functions. Keep it so.
import ./ranking { Test }
import ./survey { Measure }
import ./yard { Kind, Spot, Yard }

table legs(kind: Kind) -> Int {
  :worm                    => 0
  :farmer or :girl or :hen => 2
  :cow or :pig or :sheep   => 4
  :bee                     => 6
}

table weight(kind: Kind) -> Int {
  :hen or :bee or :worm => 1
  :girl or :sheep       => 2
  :farmer or :pig       => 3
  :cow                  => 4
}

fn steps(from: Int, to: Int) -> Int { (from % 6 - to % 6).abs() + (from / 6 - to / 6).abs() }

// A creature, and its value for each measure. A distance is none if there's nothing to measure to.
pub data Measured { spot: Spot, kind: Kind, values: List<Int?> }

pub fn Measured.value(self, measure: Measure) -> Int? { @values[Int(measure)] }

// Returns a value as the player should read it.
pub fn Measured.text(self, measure: Measure) -> Text {
  value = @value(measure) else return "-"
  if measure is :hat { ["no", "yes"][value] } else { "{value}" }
}

pub fn measure_all(scene: Yard) -> List<Measured> {
  spots = List.filled_by(24, spot => spot)
  spots.filter_map(spot => {
    :open(perch, some(creature)) = scene.squares[spot] else return none
    values: List<Int?> = Measure.all.map(measure => match measure {
      :legs => some(legs(creature.kind) + if perch is :stool { 3 } else { 0 })
      :weight => some(weight(creature.kind) + if creature.has_sack { 1 } else { 0 })
      :height => some(match perch {
        :grass => 0
        :stool => 1
        :bale => 2
      })
      :fence => spots.filter(to => scene.squares[to] is :fence).map(to => steps(spot, to)).min()
      :trough => spots.filter(to => scene.squares[to] is :trough).map(to => steps(spot, to)).min()
      :neighbors =>
        some(spots.count(to => steps(spot, to) == 1 and scene.squares[to] is :open(_, some(_))))
      :hat => some(if creature.has_hat { 1 } else { 0 })
    })

    Measured { spot: Spot(spot), kind: creature.kind, values }
  })
}

// Each test in turn sends home all but its best.
fn remaining(tests: [Test], creatures: [Measured]) -> List<Spot> {
  var left = List.filled_by(creatures.size, index => index)
  for test in tests {
    values = left.filter_map(index => creatures[index].value(test.measure))
    best = if test.preference is :most { values.max() } else { values.min() }
    left.retain(index => creatures[index].value(test.measure) == best)
  }

  left.map(index => creatures[index].spot)
}

pub fn greeting(tests: [Test], scene: Yard) -> List<Spot> { remaining(tests, measure_all(scene)) }

pub fn farmer_wins(tests: [Test], scene: Yard) -> Bool {
  greeting(tests, scene) is [spot]
    and scene.squares[spot] is :open(_, some(creature))
    and creature.kind is :farmer
}

// Sorts rankings into groups, by whom they would greet in this yard.
pub fn by_greeting(
  rankings: [ranking.Ranking],
  scene: Yard,
) -> Map<List<Spot>, List<ranking.Ranking>> {
  creatures = measure_all(scene)
  rankings.group_by(tests => remaining(tests, creatures))
}
