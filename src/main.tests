// Helpers for the tests in runs/, which run the real main with a fake disk, a fake /proc and
// simulated time. The scripts in test/ use real processes.
import exec { Script }
import file_details
import sim
import system
import tasks
import unix { Process, Watch }
import ./batches { Batches, Queues, Unread }
import ./fake_proc { add_process, add_thread, close_file, open_file, own_pid }
import ./fake_scans { add_bundle }

with watcher, Queues = Unread.new()

pub const long_scan = Script { steps: [:sleep(9h)] }
pub const settling = "waiting one: it has to stay quiet for 10s"

// Sets up a run with these options, and the finished bundle "one", whose pages are a and b.
pub fn prepare(options: [Text] = [], scan: Script = long_scan) {
  Env.arguments = ["--scans", "scans", "--notices", "out"]
  Env.arguments.extend(options)
  Env.arguments.extend(["scan", "-x"])
  add_thread(own_pid, own_pid)
  Exec.register("scan", scan)
  add_bundle("one", ["a", "b"])
}

// The same, but the page b is missing.
pub fn prepare_unfinished(options: [Text] = []) {
  prepare(options)
  io.remove("scans/one/b")
}

pub fn prepare_ignoring(patterns: [Text]) {
  sim.set_max_delay(0ms)
  var options = List<Text>()
  for pattern in patterns { options.extend(["--ignore", pattern]) }
  prepare(options)
}

pub fn run_main() -> u8 { main() }

// Plays a scene beside main, and then stops main.
pub fn beside_main(scene: concurrent fn() fails io.Error) {
  _ = tasks.cancel_when(() => main(), () => scene() catch e { panic("the scene failed: {e}") })
}

pub fn printed() -> List<Text> { Stdout.out.utf8_lossy().lines().map(line => copy line) }

pub fn ready_after(time: Duration) -> List<Text> {
  _ = tasks.sleep(time)
  io.list_names("out/ready")
}

test "a bundle is announced after its last helper, and withdrawn when it changes" {
  prepare_unfinished()
  beside_main(() => {
    expect ready_after(30s).is_empty() and io.read_text("out/waiting/one") == "\"b\" is missing\n"

    io.save("scans/one/b", "ink")
    add_process(10, "stamp")
    expect ready_after(8s).is_empty()
    open_file(10, 3, "scans/one/b", "02")
    expect ready_after(30s).is_empty() and io.read_text("out/waiting/one").contains("stamp")

    close_file(10, 3)
    open_file(10, 4, "scans/one/b", "0")
    expect ready_after(9s).is_empty() and ready_after(2s) == ["one"]

    io.save("scans/one/a", "straighter ink")
    expect ready_after(1s).is_empty() and ready_after(11s) == ["one"]
  })
}

test "a writer that isn't a helper is noticed before the notice would go out" {
  prepare()
  beside_main(() => {
    page = io.open_to_write("scans/one/b")
    expect ready_after(9s).is_empty() and FileInfo.has_writer_in never called
    expect ready_after(1m).is_empty()
    expect printed().last() == `waiting one: "b" is open for writing by another program`
    expect printed().size == 2

    page.close()
    expect ready_after(9s).is_empty() and ready_after(2s) == ["one"]
  })
}

type Mode = Int where 0 <= it <= 0o777
type Owner = this_user | this_user_as_root | another_user

test "this user's own file is never announced while it's written, or while that can't be told" (
  mode: Mode,
  owner: Owner,
  is_written: Bool,
) {
  prepare(scan: Script {})
  io.make_folders("scans/one/maps")
  name = each("b", "pages.txt", "maps/unlisted")
  path = system.any_path("scans/one/{name}")
  file = io.open_to_write(path)
  _writer = if is_written {
    some(file)
  } else {
    file.close()
    none
  }

  file_details.chmod(path, mode)
  if owner is :another_user { file_details.chown(path, 7, none) }
  Fs.ignores_modes = owner is :this_user_as_root
  is_unreadable = owner is :this_user and mode & 0o400 == 0
  exit_code = tasks.limit_waits(1m, () => main())
  if is_unreadable {
    reason = "the inspection was incomplete: \"scans/one/{name}\": access is denied"
    expect exit_code == 1
      and printed().filter(line => line.contains("one")) == ["waiting one: {reason}"]
  } else if not is_written {
    expect exit_code == 0 and printed().last() == "ready one"
  } else if owner is not :another_user {
    expect exit_code == 1 and not printed().has("ready one")
  }
}

test "a writer that comes and goes between two inspections restarts the quiet period" {
  sim.set_max_delay(0ms)  // The times below are exact.
  prepare()
  beside_main(() => {
    expect ready_after(11_100ms) == ["one"]
    io.open_to_write("scans/one/b").close()
    expect ready_after(10ms).is_empty() and ready_after(9s).is_empty()
    expect ready_after(2s) == ["one"]

    io.rename("scans/one", "scans/two")
    expect ready_after(1s) == ["two"]
  })
}

pub fn touch(page: Str) { io.Folder.open_to_edit("scans").open_to_write(page).close() }

test "a touch counts against its own bundle, though the folder is renamed at the same time" {
  sim.set_max_delay(0ms)  // The program doesn't run between the touch and the rename.
  prepare_unfinished()
  add_bundle("old", ["a", "maps/b"])
  page = each("a", "maps/b")
  is_touched_first = each(true, false)
  beside_main(() => {
    expect ready_after(11_100ms) == ["old"]
    if is_touched_first { touch("old/{page}") }
    io.rename("scans/old", "scans/new", durable: false)
    if not is_touched_first { touch("new/{page}") }
    expect ready_after(1s).is_empty() and ready_after(8s).is_empty() and ready_after(2s) == ["new"]
  })
}

test "a ready bundle isn't charged with the touch of one that it swaps names with" {
  sim.set_max_delay(0ms)
  prepare_unfinished()
  for name in ["left", "right"] { add_bundle(name, ["a", "maps/b"]) }
  is_touched_first = each(true, false)
  beside_main(() => {
    expect ready_after(11_100ms) == ["left", "right"]
    if is_touched_first { touch("left/a") }
    expect io.Folder.open_to_edit("scans").swap("left", "right", durable: false)
    if not is_touched_first { touch("right/a") }
    expect ready_after(1s) == ["left"] and ready_after(8s) == ["left"]
    expect ready_after(2s) == ["left", "right"]
  })
}

test "a notice doesn't wait for the next inspection to leave a name that's been reused" {
  sim.set_max_delay(0ms)
  prepare_unfinished(["--every", "1m"])
  add_bundle("current", ["a", "maps/b"])
  is_archived = each(true, false)
  beside_main(() => {
    expect ready_after(70s) == ["current"]
    io.rename("scans/current", if is_archived { "archived" } else { "scans/filed" })
    io.make_folders("scans/current")
    expect ready_after(100ms).join(" ") == if is_archived { "" } else { "filed" }

    // The pauses are then as long as ever.
    listings = Fs.list_with_stat.calls.size
    _ = tasks.sleep(50s)
    expect Fs.list_with_stat.calls.size == listings
  })
}

test "a name that's reused just after the last look isn't announced" {
  sim.set_max_delay(0ms)
  prepare()
  beside_main(() => {
    wait_for_last_check()
    io.rename("scans/one", "scans/filed", durable: false)
    io.make_folders("scans/one", durable: false)
    expect ready_after(1s) == ["filed"] and not printed().has("ready one")
  })
}

test "a run doesn't end with a notice under a name that it knows to be stale" {
  sim.set_max_delay(0ms)
  prepare(scan: Script {})
  (exit_code, _) = tasks.all(
    () => main(),
    () => {
      wait_for_last_check()
      io.rename("scans/one", "scans/filed", durable: false)
    },
  )

  expect exit_code == 0 and io.list_names("out/ready") == ["filed"]
}

// Makes inspections long, with bundles that are read after "one".
pub fn add_empty_bundles() {
  for number in 0..50 { io.make_folders("scans/other-{number}") }
}

// Waits for the inspection that would announce "one" to have read it, but not the others.
fn wait_for_last_check() {
  while FileInfo.has_writer_in.calls.size < 3 { _ = tasks.sleep(1ms) }
}

test "a bundle that changes during a long inspection isn't announced at the end of it" {
  prepare()
  add_empty_bundles()
  is_removed = each(true, false)
  beside_main(() => {
    wait_for_last_check()
    if is_removed { io.remove("scans/one/a") } else { io.save("scans/one/a", "stamped") }
    expect ready_after(5s).is_empty() and not printed().has("ready one")
  })
}

test "a bundle isn't announced if a helper begins a new file just after the last look" {
  prepare()
  add_empty_bundles()
  beside_main(() => {
    wait_for_last_check()
    draft = io.open_to_write("scans/one/a.tmp", durable: false)
    expect ready_after(5s).is_empty() and not printed().has("ready one")
    draft.close()
  })
}

test "a bundle isn't announced if its page is removed just after a flurry of writes to another" {
  prepare()
  add_bundle("other", ["a", "maps/b"])
  add_empty_bundles()
  with Watch = Batches { size: 2, watchers: each(1, 128) } {
    beside_main(() => {
      wait_for_last_check()
      for page in ["a", "maps/b", "a", "maps/b"] { touch("other/{page}") }
      io.remove("scans/one/a", durable: false)
      expect ready_after(5s).is_empty() and not printed().has("ready one")
    })
  }
}

test "a bundle isn't announced if a flurry of writes left no room to report its page's removal" {
  sim.set_max_delay(0ms)
  prepare()
  add_bundle("other", ["a", "maps/b"])
  with Watch = Batches { size: 10, room: 2, watchers: 1 } {
    beside_main(() => {
      wait_for_last_check()
      for page in ["a", "maps/b", "a", "maps/b"] { touch("other/{page}") }
      io.remove("scans/one/a", durable: false)
      expect ready_after(5s).is_empty() and not printed().has("ready one")
      expect ready_after(6s) == ["other"]
    })
  }
}

test "lost events are logged at once, and only once in a run" {
  sim.set_max_delay(0ms)
  prepare_unfinished(["--every", "1m"])
  add_bundle("busy", ["a", "maps/b"])
  with Watch = Batches { size: 10, room: 2 } {
    beside_main(() => {
      for _ in 0..2 {
        expect ready_after(130s) == ["busy"]
        for page in ["a", "maps/b", "a", "maps/b"] { touch("busy/{page}") }
        expect ready_after(20ms).is_empty()
        expect Log.lines.size == 1 and Log.lines[0].contains("Linux dropped events")
      }
    })
  }
}

test "a quiet period doesn't start while its bundle moves away from the watch" {
  sim.set_max_delay(0ms)
  prepare()
  for _ in 0..4 { Watch.add.answer_next(:failed(:missing)) }  // That's for two seconds.
  beside_main(() => {
    expect ready_after(12s).is_empty() and ready_after(1s) == ["one"] and Log.lines.is_empty()
  })
}

test "a subfolder's touches count for the bundle that it's in now" {
  prepare_unfinished()
  for name in ["left", "right"] { add_bundle(name, ["a", "maps/b"]) }
  io.make_folders("scans/left/extra")
  io.save("scans/left/extra/c", "ink")
  beside_main(() => {
    expect ready_after(12s) == ["left", "right"]
    io.rename("scans/left/extra", "scans/right/extra")
    expect ready_after(1s).is_empty() and ready_after(12s) == ["left", "right"]
    touch("right/extra/c")
    expect ready_after(1s) == ["left"]
  })
}

// An inspection lists the scans twice, so on this disk it takes 20 seconds.
type SlowListings {}

SlowListings is Fs {
  forward begin, read, write, list, stat_path, prefetch, mkdir, mkdir_above, rename, remove

  fn list_with_stat(self, at: system.At) -> Fs.list_with_stat {
    _ = tasks.sleep(10s)
    Fs.list_with_stat(at)
  }
}

test "the time that a slow inspection takes isn't part of the quiet period" {
  prepare()

  // The second inspection begins just after the first has ended, so it takes a third.
  with Fs = SlowListings {} {
    beside_main(() => {
      expect ready_after(55s).is_empty() and ready_after(10s) == ["one"]
    })
  }
}

test "a slow inspection doesn't let a queue of events overflow" {
  prepare_ignoring(["*.tmp"])
  with Fs = SlowListings {}, Watch = Batches { size: 10, room: 20 } {
    beside_main(() => {
      expect ready_after(65s) == ["one"]
      for _ in 0..100 {
        touch("one/view.tmp")
        touch("one/lock.tmp")
        _ = tasks.sleep(100ms)
      }

      expect ready_after(1m) == ["one"] and printed() == [settling, "ready one"]
    })
  }
}

test "inspections go on if the folder can't be watched" {
  prepare()
  Fs.max_watches = 0
  beside_main(() => {
    expect ready_after(11s) == ["one"] and Log.lines.size == 1
    Watch.add.answer_next(:failed(:missing))  // It's renamed as the watch is tried again.
    expect ready_after(2s) == ["one"]
    io.save("scans/one/b", "stamped")
    expect ready_after(1s).is_empty()
  })
}

test "an incomplete inspection withdraws the notice, and restarts the quiet period" {
  prepare()
  Process.live_pids = [10]
  beside_main(() => {
    add_process(10, "stamp")
    expect ready_after(11s) == ["one"]
    Fs.denied = [each("/proc/10/task/10/fd", "scans/one/a", "scans")]
    expect ready_after(1s).is_empty() and io.read_text("out/waiting/one").contains("incomplete")
    Fs.denied = []
    expect ready_after(9s).is_empty() and ready_after(2s) == ["one"]
  })
}
