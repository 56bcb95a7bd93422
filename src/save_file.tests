import system { FakeDisk }
import ./saved { after_sleeping }

with Fs, Disk, FileInfo, FileControl = FakeDisk.new()

test "there's no game until one is written" {
  expect open("game") is none and not Fs.files.has("game")
  write("game", after_sleeping(1))
  expect open("game") == after_sleeping(1)
}

test "a file that isn't a game is left alone, with nothing beside it" {
  contents = copy each("", "hello", saved.heading).bytes
  Fs.files["game"] = contents
  expect open("game") fails :not_a_game
  expect Fs.files.keys() == ["game"] and Fs.files["game"] == contents
}

test "a file that can't be read isn't taken for a missing one" {
  write("game", after_sleeping(0))
  io.make_folders("folder")
  Fs.denied = ["game"]
  expect open("game") fails :unreadable(_)
  expect open("folder") fails :unreadable(_)
}

test "another copy is kept out, even by way of a link" {
  write("game", after_sleeping(0))
  file_details.make_symlink("game", "link")
  with HeldLock = LockHolder {} {
    expect open("game") fails :in_use
    expect open("link") fails :in_use
    expect write("link", after_sleeping(1)) fails :in_use
    expect open("other") is none
  }

  expect open("game") == after_sleeping(0)
}

test "the next save takes the lock again, if its folder was removed and made anew" {
  io.make_folders("games")
  write("games/game", after_sleeping(0))
  io.remove_tree("games")
  expect write("games/game", after_sleeping(0)) fails :unwritable(_)

  io.make_folders("games")
  write("games/game", after_sleeping(0))
  with HeldLock = LockHolder {} { expect open("games/game") fails :in_use }
}

test "a full disk leaves the last good save" {
  write("game", after_sleeping(0))
  Fs.free_bytes = each(0, 1000)
  expect write("game", after_sleeping(1)) fails :unwritable(_)
  expect open("game") == after_sleeping(0)
}

test "a power cut at any point in a save leaves the old game or the new" {
  set_time_limit(120s)
  (earlier, later) = (after_sleeping(0), after_sleeping(1))
  write("game", earlier)
  Disk.power_loss_after = each(0..8)
  write("game", later) catch _ {}
  Disk.restart(each(0..10))
  expect load("game") is some((kept, _)) and (kept == earlier or kept == later)
}

test "a save that fails at any point isn't taken for someone else's by the next" {
  set_time_limit(120s)
  (first, second, third) = (after_sleeping(1), after_sleeping(2), after_sleeping(3))
  write("game", after_sleeping(0))
  for kept in [first, second] {
    Fs.failing_changes = [each(0..8)]
    write("game", kept) catch :unwritable(_) {}
  }

  Fs.failing_changes = []
  write("game", third)
  expect open("game") == third
}

test "a folder in the save's place is a change like any other" {
  write("game", after_sleeping(0))
  io.remove("game")
  io.make_folders("game")
  expect write("game", after_sleeping(1)) fails :changed
}

test "a save by way of a symbolic link goes to the file that it leads to" {
  file_details.make_symlink("game", "link")
  for weeks in [0, 1] {
    write("link", after_sleeping(weeks))
    expect Fs.files["game"] == after_sleeping(weeks).encode()
  }
}

test "a hard link is only a copy, which keeps the game that it had" {
  write("game", after_sleeping(0))
  file_details.make_hard_link("game", "link")
  write("game", after_sleeping(1))
  with HeldLock = LockHolder {} { expect open("link") == after_sleeping(0) }
}
