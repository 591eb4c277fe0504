// A bundle changes or moves after the inspection that would announce it has looked at it.
import exec { Script }
import io
import sim
import tasks
import unix { Watch }
import ../batches { Batches, Queues, Unread }
import ../fake_scans { add_bundle }
import ../main { add_empty_bundles, beside_main, prepare, printed, ready_after, run_main, touch }
import ../watcher

with watcher, Queues = Unread.new()

// Waits for the inspection that would announce "one" to have read it, but not the others.
fn wait_for_last_check() {
  while FileInfo.has_writer_in.calls.size < 3 { _ = tasks.sleep(1ms) }
}

test "a bundle that changes during a long inspection isn't announced at the end of it" {
  prepare()
  add_empty_bundles()
  is_removed = each(true, false)
  beside_main(() => {
    wait_for_last_check()
    if is_removed { io.remove("scans/one/a") } else { io.save("scans/one/a", "stamped") }
    expect ready_after(5s).is_empty() and not printed().has("ready one")
  })
}

test "a bundle isn't announced if a helper begins a new file just after the last look" {
  prepare()
  add_empty_bundles()
  beside_main(() => {
    wait_for_last_check()
    draft = io.open_to_write("scans/one/a.tmp", durable: false)
    expect ready_after(5s).is_empty() and not printed().has("ready one")
    draft.close()
  })
}

test "a bundle isn't announced if its page is removed just after a flurry of writes to another" {
  prepare()
  add_bundle("other", ["a", "maps/b"])
  add_empty_bundles()
  with Watch = Batches { size: 2, watchers: each(1, 128) } {
    beside_main(() => {
      wait_for_last_check()
      for page in ["a", "maps/b", "a", "maps/b"] { touch("other/{page}") }
      io.remove("scans/one/a", durable: false)
      expect ready_after(5s).is_empty() and not printed().has("ready one")
    })
  }
}

test "a bundle isn't announced if a flurry of writes left no room to report its page's removal" {
  sim.set_max_delay(0ms)
  prepare()
  add_bundle("other", ["a", "maps/b"])
  with Watch = Batches { size: 10, room: 2, watchers: 1 } {
    beside_main(() => {
      wait_for_last_check()
      for page in ["a", "maps/b", "a", "maps/b"] { touch("other/{page}") }
      io.remove("scans/one/a", durable: false)
      expect ready_after(5s).is_empty() and not printed().has("ready one")
      expect ready_after(6s) == ["other"]
    })
  }
}

test "a name that's reused just after the last look isn't announced" {
  sim.set_max_delay(0ms)
  prepare()
  beside_main(() => {
    wait_for_last_check()
    io.rename("scans/one", "scans/filed", durable: false)
    io.make_folders("scans/one", durable: false)
    expect ready_after(1s) == ["filed"] and not printed().has("ready one")
  })
}

test "a run doesn't end with a notice under a name that it knows to be stale" {
  sim.set_max_delay(0ms)
  prepare(scan: Script {})
  (exit_code, _) = tasks.all(
    () => run_main(),
    () => {
      wait_for_last_check()
      io.rename("scans/one", "scans/filed", durable: false)
    },
  )

  expect exit_code == 0 and io.list_names("out/ready") == ["filed"]
}
