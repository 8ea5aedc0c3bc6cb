// What the aliens measure about each creature in a yard.
import ./yard { Creature, Kind, Spot, Square, Yard }

pub type Measure = legs | weight | height | fence | trough | neighbors | hat

pub data Profile {
  spot: Spot,
  kind: Kind,
  legs: u8,
  weight: u8,
  height: u8,
  // These are the steps to the nearest one, or none if the yard doesn't have one.
  fence: u8?,
  trough: u8?,
  neighbors: u8,
  has_hat: Bool,
}

pub fn Profile.value(self, measure: Measure) -> u8 {
  match measure {
    :legs => @legs
    :weight => @weight
    :height => @height
    // If there's no fence or no trough, that goes for everyone, so they all tie.
    :fence => @fence else 0
    :trough => @trough else 0
    :neighbors => @neighbors
    :hat => if @has_hat { 1 } else { 0 }
  }
}

// Steps go along rows and columns, and nothing blocks them. A row has six squares.
spec fn distance(from: Spot, to: Spot) -> Int {
  (from % 6 - to % 6).abs() + (from / 6 - to / 6).abs()
}

// Says that `steps` is the distance to the nearest such square, or none if the yard has none.
spec fn is_nearest(steps: u8?, scene: Yard, from: Spot, wanted: Square) -> Bool {
  match steps {
    none => not scene.squares.has(wanted)
    some(least) => (any to: Spot { scene.squares[to] == wanted and distance(from, to) == least })
      and every to: Spot {
        if scene.squares[to] == wanted { distance(from, to) >= least }
      }
  }
}

spec fn creatures_at(scene: Yard, column: Int, row: Int) -> Int {
  if 0 <= column < 6 and 0 <= row < 4 and scene.squares[row * 6 + column] is :open(_, some(_)) {
    1
  } else {
    0
  }
}

spec fn neighbors_of(scene: Yard, spot: Spot) -> Int {
  (column, row) = (spot % 6, spot / 6)
  creatures_at(scene, column - 1, row)
    + creatures_at(scene, column + 1, row)
    + creatures_at(scene, column, row - 1)
    + creatures_at(scene, column, row + 1)
}

// Says that this is the profile of the creature on its spot, with every measurement right.
pub spec fn is_true_of(profile: Profile, scene: Yard) -> Bool {
  scene.squares[profile.spot] is :open(perch, some(creature))
    and profile.kind == creature.kind
    and profile.legs == creature.kind.legs + (if perch is :stool { 3 } else { 0 })
    and profile.weight == creature.kind.weight + (if creature.has_sack { 1 } else { 0 })
    and profile.height == (match perch {
      :grass => 0
      :stool => 1
      :bale => 2
    })
    and is_nearest(profile.fence, scene, profile.spot, :fence)
    and is_nearest(profile.trough, scene, profile.spot, :trough)
    and profile.neighbors == neighbors_of(scene, profile.spot)
    and profile.has_hat == creature.has_hat
}

fn steps_between(from: Spot, to: Spot) -> u8 {
  claim result == distance(from, to)

  across = yard.column_of(from) - yard.column_of(to)
  down = yard.row_of(from) - yard.row_of(to)
  u8(across.abs() + down.abs())
}

fn steps_to_nearest(scene: Yard, from: Spot, wanted: Square) -> u8? {
  claim is_nearest(result, scene, from, wanted)

  var nearest: u8? = none
  for to in 0..yard.spot_count {
    invariant every seen in 0..to {
      if scene.squares[seen] == wanted { nearest is some(least) and least <= distance(from, seen) }
    }

    invariant if nearest is some(least) {
      any seen in 0..to {
        scene.squares[seen] == wanted and distance(from, seen) == least
      }
    }

    if scene.squares[to] != wanted { continue }
    steps = steps_between(from, to)
    if not (nearest is some(known) and known <= steps) { nearest = steps }
  }

  nearest
}

fn count_neighbors(scene: Yard, spot: Spot) -> u8 {
  claim result == neighbors_of(scene, spot)

  u8(yard.Direction.all.count(direction => {
    yard.step(spot, direction) is some(next) and scene.squares[next].creature() is not none
  }))
}

pub fn profile(scene: Yard, spot: Spot, creature: Creature) -> Profile {
  claim result.spot == spot
  claim if scene.squares[spot].creature() == creature { is_true_of(result, scene) }

  perch = scene.squares[spot].perch()
  Profile {
    spot,
    kind: creature.kind,
    legs: creature.kind.legs + perch.legs,
    weight: creature.kind.weight + if creature.has_sack { 1 } else { 0 },
    height: perch.height,
    fence: steps_to_nearest(scene, spot, :fence),
    trough: steps_to_nearest(scene, spot, :trough),
    neighbors: count_neighbors(scene, spot),
    has_hat: creature.has_hat,
  }
}

// Returns a profile for each creature, in the order of their spots.
pub fn profiles(scene: Yard) -> List<Profile> {
  claim every one in result { is_true_of(one, scene) }
  claim every spot: Spot {
    if scene.squares[spot] is :open(_, some(_)) {
      any one in result { one.spot == spot }
    }
  }

  claim every later in 0..result.size {
    every earlier in 0..later { result[earlier].spot < result[later].spot }
  }

  var found = List<Profile>()
  for spot in 0..yard.spot_count {
    invariant every one in found { one.spot < spot and is_true_of(one, scene) }

    if scene.squares[spot].creature() is some(creature) {
      found.push(profile(scene, spot, creature))
    }
  }

  found
}
