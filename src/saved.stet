// What a save file holds: a heading, a checksum of the rest, and then the game.
import bytes { Bytes }
import crc
import ./game { Game }
import ./history { History }

pub data Saved { game: Game, history: History }

pub Saved is Bytes { is_saved = true }

pub const heading = "Never on a Monday\n"

const body_start = heading.size + 4

pub fn Saved.encode(self) -> List<u8> {
  claim decode(result) == self

  seal(bytes.encode(self))
}

// Returns none unless `contents` is a whole saved game.
pub fn decode(contents: [u8]) -> Saved? {
  claim if not is_sealed(contents) { result is none }

  if not is_sealed(contents) { return none }
  bytes.try_decode<Saved>(contents[body_start..])
}

fn seal(body: [u8]) -> List<u8> {
  claim is_sealed(result) and result[body_start..] == body

  var contents = copy heading.bytes
  contents.put_le32(crc.crc32(0, body))
  contents.extend(body)
  contents
}

fn is_sealed(contents: [u8]) -> Bool {
  contents.size >= body_start
    and contents.starts_with(heading)
    and contents.le32(heading.size) == crc.crc32(0, contents[body_start..])
}

// A good save with any one byte changed is refused.
pub proof fn damage_is_noticed(good: [u8], damaged: [u8], at: Int, byte: u8) {
  require 0 <= at < good.size, byte != good[at], damaged == good.with_item_at(at, byte)
  claim decode(good) is none or decode(damaged) is none

  if at >= body_start {
    crc.crc32_shows_change(0, good[body_start..], at - body_start, byte)
  }
}
