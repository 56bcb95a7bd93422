// These run copies of the real main on a simulated machine, which keeps its files between them.
import extra/tui
import server/scenarios {
  HostProcess, becomes_true, read_file_bytes, start_command, wait, write_file,
}
import io
import sim
import ./main
import ./player
import ./saved
import ./sitting { to_dump, to_street }

with scenarios

fn on_machine(scene: fn()) {
  scenarios.run(
    main.main,
    autostart: false,
    settings: ["HOME=home"],
    files: [("home/other", "")],
    scene,
  )
}

const usual_file = "home/.never-on-a-monday"

// A terminal with a copy of the program in it.
type Window { process: HostProcess }

fn Window.frame(self) -> tui.Frame {
  var pane = tui.Pane.new(80, 24, 0)
  _ = pane.push(@process.terminal_output().bytes)
  pane.frame(0)
}

fn Window.shows(self, text: Str) -> Bool { @frame().text().contains(text) }

// Types the keys, and checks that the screen then has each of these on it.
fn Window.press(self, keys: Str, expected: [Str]) {
  @process.type_text(keys)
  wait(100ms)
  for text in expected { expect @frame().text().contains(text) }
}

fn launch(arguments: Str = "") -> Window {
  window = Window { process: start_command(arguments, has_terminal: true) }
  expect becomes_true(1s, () => window.shows("Press Space"))
  window
}

fn Window.quit(self) {
  @press("q", ["The game is kept."])
  @process.type_text("y")
  expect @process.wait_for_exit(1s) == 0
}

fn Window.restart(self) -> Window {
  @quit()
  next = launch()
  next.press(" ", ["arrows walk"])
  next
}

// Checks that the program won't start, says why, and leaves the file as it was.
fn expect_refusal(path: Str, reason: Str) {
  before = read_file_bytes(path)
  result = scenarios.run_command("--save {path}", has_terminal: true)
  expect result.exit_code == 1 and read_file_bytes(path) == before
  expect result.stderr.contains(path) and result.stderr.contains(reason)
}

test "she comes back to the dump gate as she left it, and takes back both Mondays" {
  set_time_limit(120s)
  on_machine(() => {
    first = launch()
    first.press(" {to_dump}n1z1 {to_dump}", ["Tuesday 06:37"])
    tuesday = first.frame().runs()
    first.quit()
    expect read_file_bytes(usual_file) is not none

    second = launch()
    expect second.shows("It's Tuesday 06:37, with 1 Monday missed.")
    second.press(" ", [])
    expect second.frame().runs() == tuesday
    second.press("j", ["06:07", "06:15", "06:44"])
    second.press(" z1 {to_dump}x", ["Gone: a slip (movers, 14:55)", "New: a slip (movers, 14:47)"])

    second.press(" un", ["Tuesday 06:37", "2 Mondays missed"])
    second.press("uy", [])
    expect second.frame().runs() == tuesday
    second.press("ja", ["14:15", "14:55"])
    expect not second.shows("14:47")
    second.press(" ", [])

    third = second.restart()
    third.press("uy", ["Sunday 15:38", "your note (LEAVE GATE OPEN)", "the dump gate (locked)"])
    for page in ["j", "d", "d", "d"] { third.press(page, ["Nothing yet"]) }
    third.press(" u", ["no Monday to take back", "Sunday 15:38"])
    third.restart().press("u", ["no Monday to take back", "Sunday 15:38"])
  })
}

test "a slip that she has only seen from afar is still unread after a restart" {
  on_machine(() => {
    first = launch()
    first.press(" z1 {to_street}", [])
    second = first.restart()
    second.press("xss", ["Tuesday 06:06", "a slip (movers, 14:09)"])
    expect not second.shows("Van out")
    second.press(" ja", ["Nothing yet"])
    second.press(" s", ["Van out"])
    second.press("ja", ["Journal", "Van out"])
  })
}

test "she carries the brick home by Enter, and the game goes on from there after a restart" {
  on_machine(() => {
    first = launch()
    first.press(" {to_street}sddddde", ["Sunday 15:13", "Carrying the brick"])
    wait(3s)
    first.press("xWwaaaa\r", ["Sunday 15:25", "Carrying the brick", "arrows walk"])
    expect first.frame().text().lines()[2].char_list()[8] == '@'
    home = first.frame().runs()
    expect first.restart().frame().runs() == home
  })
}

test "a second copy is refused, but one that was killed doesn't count" {
  on_machine(() => {
    first = launch("--save game")
    first.press(" assss", ["Sunday 15:05"])
    wait(3s)
    expect_refusal("game", "another running copy")
    first.press("?", ["Help"])
    first.process.signal(:kill)

    second = launch("--save game")
    kept = read_file_bytes("game")
    second.press("nx", ["It's Sunday 15:05"])
    wait(3s)
    expect read_file_bytes("game") == kept and read_file_bytes(usual_file) is none
    second.press("ny", ["The time machine in your attic", "Sunday 15:00"])
    second.press(" u", ["no Monday to take back"])
    second.quit()
    expect launch("--save game").shows("It's Sunday 15:00")
  })
}

test "of copies that start together, just one plays" {
  on_machine(() => simulate(only: [], () => {
    copies = [1, 2, 3].map(_ => start_command("", has_terminal: true))
    wait(30s)
    expect copies.map(program => program.exit_code() else 0).sorted() == [0, 1, 1]
  }))
}

test "Ctrl-C and signals lose nothing, even straight after a step" {
  on_machine(() => {
    first = launch()
    first.press(" ass", [])
    match each(0..4) {
      0 => first.process.type_text("\x03")
      1 => first.process.signal(:hup)
      2 => first.process.signal(:term)
      else => first.process.close_input()
    }

    expect first.process.wait_for_exit(1s) is not none
    expect launch().shows("It's Sunday 15:03")
  })
}

test "a kill loses under two seconds, though she never stops walking" {
  on_machine(() => {
    first = launch()
    first.press(" {to_street}", [])
    steps = each(20, 23, 27)
    for _ in 0..steps { first.press("d", []) }  // Each takes a tenth of a second.
    first.process.signal(:kill)
    second = launch()
    expect any lost in 0..20 {
      second.shows("It's Sunday 15:{(6 + steps - lost).zero_pad(2)}")
    }
  })
}

test "a Monday that she watches is saved as it goes by, though she presses no key" {
  game = player.after_weeks(player.weeks_in_solution)
  on_machine(() => {
    write_file(usual_file, App { game }.to_keep().encode())
    first = launch()
    first.press(" ae z1", ["You've won"])
    wait(1s)
    first.press(" ", ["Monday 06:00"])
    expect becomes_true(10s, () => first.shows("Monday 06:40"))
    first.process.signal(:kill)

    // Two seconds are thirteen of its minutes.
    second = launch()
    wait(5s)
    expect any minute in 27..=40 { second.shows("It's Monday 06:{minute}") }
  })
}

test "it won't start on a file that isn't a whole game, or where none can be written" {
  on_machine(() => {
    first = launch()
    first.press(" z1 ", [])
    first.quit()
    good = read_file_bytes(usual_file) else panic("it wasn't saved")
    var changed = copy good
    changed[good.size / 2] ^= 1
    for contents in [[], copy "hello".bytes, copy good[..good.size / 2], changed] {
      write_file("game", contents)
      expect_refusal("game", "isn't a whole saved game")
    }

    expect_refusal("nowhere/game", "no game can be written there")
    scenarios.set_disk_fault(:full)
    for path in [usual_file, "new"] { expect_refusal(path, "no game can be written there") }
  })
}

fn rename(from: Path, to: Path) {
  scenarios.main_host().run_function(() => io.rename(from, to) catch e { panic("{e}") })
}

fn remove(path: Path) {
  scenarios.main_host().run_function(() => io.remove(path) catch e { panic("{e}") })
}

test "while its folder is away, the screen says that the game isn't saved" {
  on_machine(() => {
    first = launch()
    first.press(" a", [])
    wait(3s)
    good = read_file_bytes(usual_file)
    rename("home", "away")
    first.press("s", [])
    expect becomes_true(2s, () => first.shows("Not saved"))
    first.press("q", ["The game isn't saved"])
    expect not first.shows("kept")
    first.press("n", ["Not saved"])

    rename("away", "home")
    expect read_file_bytes(usual_file) == good
    first.press("s", [])
    expect becomes_true(1s, () => not first.shows("Not saved"))
    expect_refusal(usual_file, "another running copy")
    expect first.restart().shows("Sunday 15:03")
  })
}

test "the quit prompt warns her even straight after a step, and quitting tries again" {
  on_machine(() => {
    first = launch()
    is_back = each(false, true)
    rename("home", "away")
    first.press(" aq", ["The game isn't saved"])
    if is_back { rename("away", "home") }
    first.process.type_text("y")
    expect first.process.wait_for_exit(1s) == if is_back { 0 } else { 1 }
    expect first.process.stderr().contains("not saved") != is_back

    if not is_back { rename("away", "home") }
    expect launch().shows(if is_back { "It's Sunday 15:01" } else { "It's Sunday 15:00" })
  })
}

// A game at Tuesday 06:00, with 2 Mondays missed.
fn older_save() -> List<u8> { saved.after_sleeping(2).encode() }

fn move_in(contents: [u8], path: Path) {
  write_file("elsewhere", contents)
  rename("elsewhere", path)
}

fn copy_in_place(contents: [u8], path: Path) {
  scenarios.main_host()
    .run_function(
      () => {
        file = io.open_to_write(path)
        file.resize(0)
        file.write_at(0, contents)
      } catch e {
        panic("{e}")
      }
    )
}

// Checks that she's warned, and that the program then fails and says why.
fn Window.quit_over_changed_file(self) {
  @press("q", ["The game isn't saved", "Not saved"])
  @process.type_text("y")
  expect @process.wait_for_exit(1s) == 1
  expect @process.stderr().contains("something else changed the file")
}

test "a save that's put in the place of a running game's is left alone" {
  older = older_save()
  on_machine(() => {
    is_resumed = each(false, true)
    if is_resumed {
      earlier = launch("--save g")
      earlier.press(" s", [])
      earlier.quit()
    }

    first = launch("--save g")
    first.press(" ", [])
    if each(false, true) { move_in(older, "g") } else { copy_in_place(older, "g") }
    first.press("a", [])
    expect becomes_true(2s, () => first.shows("Not saved"))
    first.quit_over_changed_file()
    expect read_file_bytes("g") == older
  })
}

test "Ctrl-C leaves a replaced save alone, and says that the game isn't saved" {
  older = older_save()
  on_machine(() => {
    first = launch("--save g")
    first.press(" a", [])
    wait(2s)
    move_in(older, "g")
    first.process.type_text("\x03")
    expect first.process.wait_for_exit(1s) == 130
    expect first.process.stderr().contains("not saved")
    expect first.process.stderr().contains("something else changed the file")
    expect read_file_bytes("g") == older
  })
}

test "with the lock file removed, the first copy doesn't save over what a second one played" {
  on_machine(() => {
    first = launch("--save g")
    first.press(" ", [])
    remove("g.lock")
    second = launch("--save g")
    second.press(" z1 z1 z1 ", ["3 Mondays missed"])
    first.press("a", [])
    second.quit()
    wait(2s)
    first.quit_over_changed_file()
    expect launch("--save g").shows("It's Tuesday 06:00, with 3 Mondays missed.")
  })
}

// What someone else might leave where the save is.
type Intrusion =
  | nothing
  | no_file
  | other_game
  | text(Text)
  | cut_short(u16)
  | one_byte_changed(u16)
  | earlier_save(u8)  // Any that this copy has written, including its latest.

type Intrusions = List<(Intrusion, Bool)> where it.size <= 5

// `saves` has what the running copy has written to `g`, in order.
fn intrude(intrusion: Intrusion, is_in_place: Bool, saves: [List<u8>]) {
  var contents = copy saves[saves.size - 1]
  match intrusion {
    :nothing => return
    :no_file => return remove("g")
    :other_game => contents = older_save()
    :text(text) => contents = copy text.bytes
    :cut_short(size) => contents.truncate(size % contents.size)
    :one_byte_changed(at) => contents[at % contents.size] ^= 1
    :earlier_save(index) => contents = saves[index % saves.size]
  }

  if is_in_place { copy_in_place(contents, "g") } else { move_in(contents, "g") }
}

fn saved_bytes() -> List<u8> { read_file_bytes("g") else panic("there's no save") }

fn saved_minute() -> Int? { saved.decode(try read_file_bytes("g"))?.game.minute }

test "whatever is left in its file, a game saves only over nothing or its own latest save" (
  intrusions: Intrusions,
) {
  set_time_limit(120s)
  on_machine(() => {
    window = launch("--save g")
    window.press(" ", [])
    var saves: List<List<u8>> = [saved_bytes()]
    for steps, (intrusion, is_in_place) in intrusions {
      intrude(intrusion, is_in_place, saves)
      found = read_file_bytes("g")
      window.press(if steps % 2 == 0 { "a" } else { "d" }, [])
      wait(2s)

      is_foreign = found is some(contents) and contents != saves[saves.size - 1]
      expect window.shows("Not saved") == is_foreign
      if is_foreign {
        expect read_file_bytes("g") == found
      } else {
        expect saved_minute() == 15 * 60 + steps + 1
        saves.push(saved_bytes())
      }
    }
  })
}

test "a file that arrives during a save is left alone, except in the instant before the rename" {
  set_time_limit(120s)
  older = older_save()
  on_machine(() => {
    window = launch("--save g")
    var lost = List<Int>()
    for operation in 1..=40 {
      (_, arrival) = sim.pause_at_file_operation(
        operation,
        1m,
        () => {
          window.press(" n{1 + operation % 2}", [])
          wait(2s)
        },
        _ => move_in(older, "g"),
      )
      if operation == 40 { expect arrival is none }  // So no operation was left out.
      if arrival is not none and saved_bytes() != older { lost.push(operation) }
      remove("g")
      window.press("n3", [])
      wait(2s)
    }

    // These four come between the last look at the file and the rename.
    expect lost == [0, 1, 2, 3].map(later => lost[0] + later)
  })
}

test "q warns her of a replaced save though she hasn't moved, and it's kept once that has gone" {
  older = older_save()
  on_machine(() => {
    first = launch("--save g")
    first.press(" z1 ", [])
    wait(2s)
    move_in(older, "g")
    first.press("q", ["The game isn't saved"])
    first.press("n", ["Not saved"])
    rename("g", "away")
    expect becomes_true(2s, () => not first.shows("Not saved"))

    move_in(saved_bytes(), "g")
    first.press("a", [])
    first.quit()
    expect launch("--save g").shows("It's Tuesday 06:01, with 1 Monday missed.")
    expect read_file_bytes("away") == older
  })
}

test "a save that was removed is written again as the program ends, though she hasn't moved" {
  on_machine(() => {
    first = launch("--save g")
    first.press(" z1 z1 ", [])
    wait(2s)
    remove("g")
    match each(0..4) {
      0 => first.quit()
      1 => first.process.type_text("\x03")
      2 => first.process.signal(:hup)
      else => first.process.close_input()
    }

    expect first.process.wait_for_exit(1s) is not none
    expect launch("--save g").shows("It's Tuesday 06:00, with 2 Mondays missed.")
  })
}

test "whatever happens to the file, she's told that the game is kept exactly if it's there" (
  has_just_moved: Bool,
  before_q: Intrusion,
  at_prompt: Intrusion,
  before_y: Intrusion,
  is_in_place: Bool,
) {
  set_time_limit(120s)
  on_machine(() => {
    window = launch("--save g")
    var saves: List<List<u8>> = [saved_bytes()]
    window.press(" a", [])
    wait(2s)
    saves.push(saved_bytes())
    minute = 15 * 60 + if has_just_moved { 2 } else { 1 }

    // The prompt has to be right as it opens, and to follow the file for as long as it's open.
    for (intrusion, keys, delay) in [
      (before_q, if has_just_moved { "dq" } else { "q" }, 0s),
      (at_prompt, "", 1s),
      (before_y, "y", 1s),
    ] {
      intrude(intrusion, is_in_place, saves)
      found = read_file_bytes("g")
      is_foreign = found is some(contents) and contents != saves[saves.size - 1]
      window.press(keys, [])
      wait(delay)

      if keys == "y" {
        expect window.process.exit_code() == if is_foreign { 1 } else { 0 }
      } else {
        expect window.shows("The game is kept.") != is_foreign
        expect window.shows("The game isn't saved") == is_foreign
      }

      if is_foreign {
        expect read_file_bytes("g") == found
      } else {
        expect saved_minute() == minute
        saves.push(saved_bytes())
      }
    }
  })
}

test "a game that's already in the file is kept, though the disk is full" {
  on_machine(() => {
    first = launch()
    first.press(" a", [])
    wait(2s)
    scenarios.set_disk_fault(:full, optional: true)
    first.quit()
  })
}
