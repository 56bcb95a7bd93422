// The file that the game is kept in, which only one running copy may use at a time.
import file_changes { Snapshot }
import file_details
import io
import unix { Metadata }
import ./saved { Saved }

pub type Problem = not_a_game | in_use | changed | unreadable(io.Error) | unwritable(io.Error)

pub Problem is Shown {
  fn text(self) -> LogLine {
    match self {
      :not_a_game => "it isn't a whole saved game"
      :in_use => "another running copy is using it"
      :changed => "something else changed the file"
      :unreadable(cause) => "it can't be read ({cause})"
      :unwritable(cause) => "no game can be written there ({cause})"
    }
  }
}

// Takes the file for this copy, and returns the game that's in it, or none if there's no such file.
pub fn open(path: Path) -> Saved? fails Problem {
  claim never uses files except [files.read, lock]

  // This first look is so that a file which isn't a game gets no lock beside it.
  _ = load(path)
  lock(path)
  (kept, contents) = try load(path)
  OwnSave.confirm(contents)
  kept
}

// Saves only where there's no file, or over this copy's own save. If this fails, the file has
// either what it had or this game.
pub fn write(path: Path, kept: Saved) fails Problem {
  claim before Snapshot.replace_if_unchanged(seen, _, _, _) {
    lock returned _
      and last read_contents returned found
      and seen.bytes == found
      and if found is some(contents) { last OwnSave.matches(contents) returned true }
  }

  claim never uses files except [files.read, lock, Snapshot.replace_if_unchanged]

  found = read_own_save(path)
  lock(path)
  replace_save(path, found, kept.encode())
}

// Returns what's in the file, or none if there's no file. Fails if it isn't this copy's own save.
fn read_own_save(path: Path) -> List<u8>? fails Problem {
  contents = try (read_contents(path) catch e { fail while_playing(e) })
  if not OwnSave.matches(contents) { fail Problem.changed }

  // This may be what a failed write left. It has to be confirmed before the next attempt takes its
  // place in the record, or after a second failure it would look like someone else's.
  OwnSave.confirm(contents)
  contents
}

// Once the game is running, anything but a game in its place means that someone changed the file.
fn while_playing(problem: Problem) -> Problem {
  match problem {
    :not_a_game => :changed
    :unreadable(cause) if cause.reason is :is_folder | :not_file => :changed
    else => problem
  }
}

// What any program gives a new file, less the umask. Without a mode, a new save would be private.
const usual_permissions = 0o666

// Writes `encoded`, so long as the file still has what was `found` there.
fn replace_save(path: Path, take found: List<u8>?, take encoded: List<u8>) fails Problem {
  OwnSave.attempt(encoded)
  Snapshot { bytes: found }.replace_if_unchanged(path, encoded, mode: usual_permissions) catch e {
    fail if e.reason is :changed { Problem.changed } else { Problem.unwritable(e) }
  }

  OwnSave.confirm(encoded)
}

// Whether the file can be read, and has just this game.
pub fn holds(path: Path, kept: Saved) -> Bool {
  claim never uses files except [files.read]

  (read_contents(path) catch _ { none }) == kept.encode()
}

fn load(path: Path) -> (Saved, List<u8>)? fails Problem {
  contents = try read_contents(path)
  kept = saved.decode(contents) else fail Problem.not_a_game
  (kept, contents)
}

// Returns none if there's no such file. Some other file may be huge, or a pipe that never ends.
fn read_contents(path: Path) -> List<u8>? fails Problem {
  {
    file = file_details.open_regular_file(path)
    if file.read_exact(0, saved.heading.size) != saved.heading.bytes { fail Problem.not_a_game }
    file.read_all()
  } catch io.Error(e) {
    if e.reason is :missing { return none }
    fail Problem.unreadable(e)
  }
}

// What this copy last read from the file or wrote there.
pub shared port OwnSave = SaveRecord { matches, confirm, attempt }

default OwnSave = SaveRecord {}

// A write can fail after it has replaced the file, so what was `attempted` may be there too.
pub type SaveRecord { known: List<u8>? = none, attempted: List<u8>? = none }

fn SaveRecord.matches(self, contents: [u8]) -> Bool { @known == contents or @attempted == contents }

// The file is known to hold `contents`, so nothing earlier counts any more.
fn SaveRecord.confirm(edit self, take contents: List<u8>) { self = SaveRecord { known: contents } }

fn SaveRecord.attempt(edit self, take contents: List<u8>) { @attempted = contents }

// The lock lasts until the program ends, however it ends.
pub shared port HeldLock = LockHolder { is_on, keep }

default HeldLock = LockHolder {}

pub type LockHolder { held: (io.Lock, Metadata)? = none }

fn LockHolder.is_on(self, file: Metadata) -> Bool {
  @held is some((_, locked)) and locked.is_same_file(file)
}

fn LockHolder.keep(edit self, take held: io.Lock, file: Metadata) { @held = (held, file) }

// Each save puts a new file at `path`, so the lock is on FILE.lock. It's taken again if that file
// has been removed, as it is when its folder is.
fn lock(path: Path) fails Problem {
  {
    lock_path: Path = "{file_details.resolve_link(path)}.lock"
    if file_details.metadata(lock_path, follow: true) is some(file) and HeldLock.is_on(file) {
      return
    }

    held = io.lock(lock_path, wait: 0s)
    locked = file_details.metadata_of(held.file)
    HeldLock.keep(held, locked)
  } catch e {
    fail if e.reason is :busy { Problem.in_use } else { Problem.unwritable(e) }
  }
}
