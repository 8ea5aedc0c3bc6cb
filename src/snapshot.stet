// What's kept between sittings, and the bytes that it's kept as.
import bytes { Bytes }
import crc
import random { Rng }
import ./app { App }
import ./casefile { History }
import ./season { Season }
import ./yard { Spot, Yard }

// All that mustn't be lost, however the game stops. The generator is here so that stopping can't
// draw another next case.
data Progress { rng: Rng, case: History, season: Season, shows_report: Bool, latest_idea: Yard? }

Progress is Bytes

fn Progress.of(state: App) -> Progress {
  Progress {
    rng: state.rng,
    case: state.case.history(),
    season: state.season,
    shows_report: state.is_at_report(),
    latest_idea: state.latest_idea,
  }
}

// These bytes change when the player makes progress, and not when they only arrange the yard.
pub fn encode_progress(state: App) -> List<u8> { bytes.encode(Progress.of(state)) }

data Snapshot { progress: Progress, yard: Yard, cursor: Spot, lifted: Spot? }

Snapshot is Bytes { is_saved = true }

// A checksum comes first, since most changes to one byte would still decode.
pub fn encode(state: App) -> List<u8> {
  body = bytes.encode(Snapshot {
    progress: Progress.of(state),
    yard: state.yard,
    cursor: state.cursor,
    lifted: state.lifted,
  })

  concat([crc.crc32(0, body).be_bytes(), body])
}

// Returns none if the bytes are damaged.
pub fn decode(contents: [u8]) -> App? {
  checksum = try contents.be32(0)
  body = contents[4..]
  if checksum != crc.crc32(0, body) { return none }
  Snapshot { progress, yard: scene, cursor, lifted } = try bytes.try_decode<Snapshot>(body)
  App {
    rng: progress.rng,
    case: try progress.case.replay(),
    season: progress.season,
    screen: if progress.shows_report { :report } else { :farmyard },
    latest_idea: progress.latest_idea,
    yard: scene,
    cursor,
    lifted,
  }
}
