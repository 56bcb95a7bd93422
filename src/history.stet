// The moments that she can go back to: the game as it was just before each Monday began.
import bytes { Bytes }
import gzip
import ./game { Game }

// The screen copies this at every key, and every save writes it out. So each game is compressed
// once, and then shared.
pub type History { moments: List<Frozen<List<u8>>> = [] }

pub History is Bytes

pub fn History.new() -> History { History {} }

pub spec fn History.size(self) -> Int { @moments.size }

pub fn History.push(edit self, game: Game) {
  @moments.push(Frozen.of(gzip.compress(bytes.encode(game))))
}

pub fn History.latest(self) -> Game? { unpack(try @moments.last()) }

pub fn History.pop(edit self) -> Game? { unpack(try @moments.pop()) }

fn unpack(moment: Frozen<List<u8>>) -> Game {
  encoded = gzip.decompress(moment.value) catch _ { panic("push compressed it") }
  bytes.try_decode<Game>(encoded) else panic("push encoded it")
}
