// Inspections that take longer than the quiet period.
import system
import tasks
import unix { Watch }
import ../batches { Batches, Queues, Unread }
import ../main { beside_main, prepare, prepare_ignoring, printed, ready_after, settling, touch }
import ../watcher

with watcher, Queues = Unread.new()

// An inspection lists the scans twice, so on this disk it takes 20 seconds.
type SlowListings {}

SlowListings is Fs {
  forward begin, read, write, list, stat_path, prefetch, mkdir, mkdir_above, rename, remove

  fn list_with_stat(self, at: system.At) -> Fs.list_with_stat {
    _ = tasks.sleep(10s)
    Fs.list_with_stat(at)
  }
}

test "the time that a slow inspection takes isn't part of the quiet period" {
  prepare()

  // The second inspection begins just after the first has ended, so it takes a third.
  with Fs = SlowListings {} {
    beside_main(() => {
      expect ready_after(55s).is_empty() and ready_after(10s) == ["one"]
    })
  }
}

test "a slow inspection doesn't let a queue of events overflow" {
  prepare_ignoring(["*.tmp"])
  with Fs = SlowListings {}, Watch = Batches { size: 10, room: 20 } {
    beside_main(() => {
      expect ready_after(65s) == ["one"]
      for _ in 0..100 {
        touch("one/view.tmp")
        touch("one/lock.tmp")
        _ = tasks.sleep(100ms)
      }

      expect ready_after(1m) == ["one"] and printed() == [settling, "ready one"]
    })
  }
}
