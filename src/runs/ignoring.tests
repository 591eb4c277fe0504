// Runs with --ignore.
import io
import unix { Watch }
import ../batches { Batches, Queues, Unread }
import ../fake_proc { add_process, close_file, open_file }
import ../main { beside_main, prepare_ignoring, printed, ready_after, run_main, settling, touch }
import ../watcher

with watcher, Queues = Unread.new()

test "a pattern can't be empty or have a slash" {
  prepare_ignoring(["Thumbs.db", each("", "/", "plans/Thumbs.db", "thumbnails/")])
  expect run_main() == 2 and Exec.calls.is_empty() and Log.lines[0].contains("--ignore")
}

test "a pattern may be a space, or begin with a dash" {
  name = each(" ", "-lock", "--quiet")
  prepare_ignoring([name])
  beside_main(() => {
    expect ready_after(11s) == ["one"]
    touch("one/{name}")
    expect ready_after(1m) == ["one"] and printed() == [settling, "ready one"]
  })
}

test "a pattern that matches a listed page or the list hides nothing that's done to it" {
  prepare_ignoring(["*"])
  file = each("b", "pages.txt")
  beside_main(() => {
    expect ready_after(11_100ms) == ["one"]
    touch("one/{file}")
    expect ready_after(10ms).is_empty() and ready_after(9s).is_empty()
    expect ready_after(2s) == ["one"]

    add_process(10, "stamp")
    open_file(10, 3, "scans/one/{file}", "02")
    expect ready_after(1m).is_empty() and io.read_text("out/waiting/one").contains("stamp")
    close_file(10, 3)
    io.remove("scans/one/{file}")
    expect ready_after(1m).is_empty()
  })
}

test "with --ignore, a bundle that can't be watched still goes by its folders' times" {
  prepare_ignoring(["Thumbs.db"])
  io.make_folders("scans/one/maps")
  io.save("scans/one/Thumbs.db", "")
  Fs.max_watches = each(0, 1)
  draft: Path = each("scans/one/draft", "scans/one/maps/draft")
  finds_room = each(true, false)
  beside_main(() => {
    expect ready_after(11s) == ["one"]
    io.open_to_write("scans/one/Thumbs.db").add("ink")
    io.rename("scans/one", "scans/two")
    expect ready_after(1s) == ["two"]
    io.rename("scans/two", "scans/one")
    expect ready_after(1100ms) == ["one"]

    io.save(draft, "", durable: false)
    io.remove(draft, durable: false)
    if finds_room { Fs.max_watches = none }
    expect ready_after(1s).is_empty() and ready_after(8s).is_empty() and ready_after(3s) == ["one"]

    io.remove("scans/one/Thumbs.db")
    expect ready_after(1s).size == if finds_room { 1 } else { 0 }
  })
}

test "a busy viewer's events are read as fast as they come, so Linux needn't drop any" {
  prepare_ignoring(["*.tmp"])
  with Watch = Batches { size: 250 } {
    beside_main(() => {
      expect ready_after(11_100ms) == ["one"]
      files = ["a", "b"].map(name => io.open_to_write("scans/one/{name}.tmp", durable: false))
      for turn in 0..2000 { files[turn % 2].write_at(0, "x") }
      expect ready_after(15ms) == ["one"]
      touch("one/a")
      expect ready_after(15ms).is_empty()
    })
  }
}
