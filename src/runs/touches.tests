// What the watches report between inspections, and what happens when they fail.
import io
import sim
import tasks
import unix { Watch }
import ../batches { Batches, Queues, Unread }
import ../fake_scans { add_bundle }
import ../main { beside_main, prepare, prepare_unfinished, ready_after, touch }
import ../watcher

with watcher, Queues = Unread.new()

test "a writer that comes and goes between two inspections restarts the quiet period" {
  sim.set_max_delay(0ms)  // The times below are exact.
  prepare()
  beside_main(() => {
    expect ready_after(11_100ms) == ["one"]
    io.open_to_write("scans/one/b").close()
    expect ready_after(10ms).is_empty() and ready_after(9s).is_empty()
    expect ready_after(2s) == ["one"]

    io.rename("scans/one", "scans/two")
    expect ready_after(1s) == ["two"]
  })
}

test "a touch counts against its own bundle, though the folder is renamed at the same time" {
  sim.set_max_delay(0ms)  // The program doesn't run between the touch and the rename.
  prepare_unfinished()
  add_bundle("old", ["a", "maps/b"])
  page = each("a", "maps/b")
  is_touched_first = each(true, false)
  beside_main(() => {
    expect ready_after(11_100ms) == ["old"]
    if is_touched_first { touch("old/{page}") }
    io.rename("scans/old", "scans/new", durable: false)
    if not is_touched_first { touch("new/{page}") }
    expect ready_after(1s).is_empty() and ready_after(8s).is_empty() and ready_after(2s) == ["new"]
  })
}

test "a ready bundle isn't charged with the touch of one that it swaps names with" {
  sim.set_max_delay(0ms)
  prepare_unfinished()
  for name in ["left", "right"] { add_bundle(name, ["a", "maps/b"]) }
  is_touched_first = each(true, false)
  beside_main(() => {
    expect ready_after(11_100ms) == ["left", "right"]
    if is_touched_first { touch("left/a") }
    expect io.Folder.open_to_edit("scans").swap("left", "right", durable: false)
    if not is_touched_first { touch("right/a") }
    expect ready_after(1s) == ["left"] and ready_after(8s) == ["left"]
    expect ready_after(2s) == ["left", "right"]
  })
}

test "a subfolder's touches count for the bundle that it's in now" {
  prepare_unfinished()
  for name in ["left", "right"] { add_bundle(name, ["a", "maps/b"]) }
  io.make_folders("scans/left/extra")
  io.save("scans/left/extra/c", "ink")
  beside_main(() => {
    expect ready_after(12s) == ["left", "right"]
    io.rename("scans/left/extra", "scans/right/extra")
    expect ready_after(1s).is_empty() and ready_after(12s) == ["left", "right"]
    touch("right/extra/c")
    expect ready_after(1s) == ["left"]
  })
}

test "a notice doesn't wait for the next inspection to leave a name that's been reused" {
  sim.set_max_delay(0ms)
  prepare_unfinished(["--every", "1m"])
  add_bundle("current", ["a", "maps/b"])
  is_archived = each(true, false)
  beside_main(() => {
    expect ready_after(70s) == ["current"]
    io.rename("scans/current", if is_archived { "archived" } else { "scans/filed" })
    io.make_folders("scans/current")
    expect ready_after(100ms).join(" ") == if is_archived { "" } else { "filed" }

    // The pauses are then as long as ever.
    listings = Fs.list_with_stat.calls.size
    _ = tasks.sleep(50s)
    expect Fs.list_with_stat.calls.size == listings
  })
}

test "a quiet period doesn't start while its bundle moves away from the watch" {
  sim.set_max_delay(0ms)
  prepare()
  for _ in 0..4 { Watch.add.answer_next(:failed(:missing)) }  // That's for two seconds.
  beside_main(() => {
    expect ready_after(12s).is_empty() and ready_after(1s) == ["one"] and Log.lines.is_empty()
  })
}

test "inspections go on if the folder can't be watched" {
  prepare()
  Fs.max_watches = 0
  beside_main(() => {
    expect ready_after(11s) == ["one"] and Log.lines.size == 1
    Watch.add.answer_next(:failed(:missing))  // It's renamed as the watch is tried again.
    expect ready_after(2s) == ["one"]
    io.save("scans/one/b", "stamped")
    expect ready_after(1s).is_empty()
  })
}

test "lost events are logged at once, and only once in a run" {
  sim.set_max_delay(0ms)
  prepare_unfinished(["--every", "1m"])
  add_bundle("busy", ["a", "maps/b"])
  with Watch = Batches { size: 10, room: 2 } {
    beside_main(() => {
      for _ in 0..2 {
        expect ready_after(130s) == ["busy"]
        for page in ["a", "maps/b", "a", "maps/b"] { touch("busy/{page}") }
        expect ready_after(20ms).is_empty()
        expect Log.lines.size == 1 and Log.lines[0].contains("Linux dropped events")
      }
    })
  }
}
