// What the aliens measure about each creature in a yard.
import ./yard { Creature, Kind, Spot, Square, Yard }

pub type Measure = legs | weight | height | fence | trough | neighbors | hat

pub data Profile {
  spot: Spot,
  kind: Kind,
  legs: u8,
  weight: u8,
  height: u8,
  // These are the steps to the nearest one, or none if the yard doesn't have one.
  fence: u8?,
  trough: u8?,
  neighbors: u8,
  has_hat: Bool,
}

pub fn Profile.value(self, measure: Measure) -> u8 {
  match measure {
    :legs => @legs
    :weight => @weight
    :height => @height
    // If there's no fence or no trough, that goes for everyone, so they all tie.
    :fence => @fence else 0
    :trough => @trough else 0
    :neighbors => @neighbors
    :hat => if @has_hat { 1 } else { 0 }
  }
}

// Steps go along rows and columns, and nothing blocks them.
fn steps_between(from: Spot, to: Spot) -> u8 {
  across = yard.column_of(from) - yard.column_of(to)
  down = yard.row_of(from) - yard.row_of(to)
  u8(across.abs() + down.abs())
}

fn steps_to_nearest(scene: Yard, from: Spot, wanted: Square) -> u8? {
  var nearest: u8? = none
  for to in 0..yard.spot_count {
    if scene.squares[to] != wanted { continue }
    steps = steps_between(from, to)
    if not (nearest is some(known) and known <= steps) { nearest = steps }
  }

  nearest
}

fn count_neighbors(scene: Yard, spot: Spot) -> u8 {
  u8(yard.Direction.all.count(direction => {
    yard.step(spot, direction) is some(next) and scene.squares[next].creature() is not none
  }))
}

pub fn profile(scene: Yard, spot: Spot, creature: Creature) -> Profile {
  perch = scene.squares[spot].perch()
  Profile {
    spot,
    kind: creature.kind,
    legs: creature.kind.legs + perch.legs,
    weight: creature.kind.weight + if creature.has_sack { 1 } else { 0 },
    height: perch.height,
    fence: steps_to_nearest(scene, spot, :fence),
    trough: steps_to_nearest(scene, spot, :trough),
    neighbors: count_neighbors(scene, spot),
    has_hat: creature.has_hat,
  }
}

// Returns a profile for each creature, in the order of their spots.
pub fn profiles(scene: Yard) -> List<Profile> {
  var found = List<Profile>()
  for spot in 0..yard.spot_count {
    if scene.squares[spot].creature() is some(creature) {
      found.push(profile(scene, spot, creature))
    }
  }

  found
}
