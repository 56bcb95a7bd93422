// The file that the game is kept in, which only one running copy may use at a time.
import file_details
import io
import unix { Metadata }
import ./saved { Saved }

pub type Problem = not_a_game | in_use | unreadable(io.Error) | unwritable(io.Error)

pub Problem is Shown {
  fn text(self) -> LogLine {
    match self {
      :not_a_game => "it isn't a whole saved game"
      :in_use => "another running copy is using it"
      :unreadable(cause) => "it can't be read ({cause})"
      :unwritable(cause) => "no game can be written there ({cause})"
    }
  }
}

// Takes the file for this copy, and returns the game that's in it, or none if there's no such file.
pub fn open(path: Path) -> Saved? fails Problem {
  claim io.save never called

  // This first look is so that a file which isn't a game gets no lock beside it.
  _ = load(path)
  lock(path)
  load(path)
}

// If this fails, the file has either the game that it had or this one.
pub fn write(path: Path, kept: Saved) fails Problem {
  claim before io.save(_, _, _) { lock returned _ }
  claim never uses files except [lock, io.save]

  lock(path)
  io.save(path, kept.encode()) catch e { fail Problem.unwritable(e) }
}

fn load(path: Path) -> Saved? fails Problem {
  contents = read_contents(path) catch io.Error(e) {
    if e.reason is :missing { return none }
    fail Problem.unreadable(e)
  }

  saved.decode(contents) else fail Problem.not_a_game
}

// Some other file may be huge, or a pipe that never ends.
fn read_contents(path: Path) -> List<u8> {
  file = file_details.open_regular_file(path)
  if file.read_exact(0, saved.heading.size) != saved.heading.bytes { fail Problem.not_a_game }
  file.read_all()
}

// The lock lasts until the program ends, however it ends.
pub shared port HeldLock = LockHolder { is_on, keep }

default HeldLock = LockHolder {}

pub type LockHolder { held: (io.Lock, Metadata)? = none }

fn LockHolder.is_on(self, file: Metadata) -> Bool {
  @held is some((_, locked)) and locked.is_same_file(file)
}

fn LockHolder.keep(edit self, take held: io.Lock, file: Metadata) { @held = (held, file) }

// Each save puts a new file at `path`, so the lock is on FILE.lock. It's taken again if that file
// has been removed, as it is when its folder is.
fn lock(path: Path) fails Problem {
  {
    lock_path: Path = "{file_details.resolve_link(path)}.lock"
    if file_details.metadata(lock_path, follow: true) is some(file) and HeldLock.is_on(file) {
      return
    }

    held = io.lock(lock_path, wait: 0s)
    locked = file_details.metadata_of(held.file)
    HeldLock.keep(held, locked)
  } catch e {
    fail if e.reason is :busy { Problem.in_use } else { Problem.unwritable(e) }
  }
}
