// Passes Linux's events on to the states, both between inspections and during them.
part of watcher

// Waits for events for at most `time`, and passes on which bundles were touched or moved. Returns
// whether any of them had settled.
fn Watcher.listen(edit self, time: Duration, max_batches: Int) -> Bool {
  claim any Activity.wait returned told {
    every id, earlier in (old @tracker).bundles {
      @tracker.bundles.get(id) is some(now)
        and heeds(now, earlier, told.touched.has(id), told.moved.has(id))
    }
  }

  _ = make_way_for_writers(edit @activity)
  heard = @activity.wait(time, max_batches)
  var was_any_settled = false
  for id in heard.moved {
    invariant every other, earlier in (old @tracker).bundles {
      @tracker.bundles.get(other) is some(now)
        and heeds(now, earlier, false, heard.moved.has(other) and not _rest.has(other))
    }

    if @tracker.note_move(id) { was_any_settled = true }
  }

  for id in heard.touched {
    invariant every other, earlier in (old @tracker).bundles {
      @tracker.bundles.get(other) is some(now)
        and heeds(
          now,
          earlier,
          heard.touched.has(other) and not _rest.has(other),
          heard.moved.has(other),
        )
    }

    if @tracker.disturb(id) { was_any_settled = true }
  }

  was_any_settled
}

// A touch costs a bundle its quiet time, and a move costs a settled one its name. Nothing else
// changes.
spec fn heeds(now: Tracked, earlier: Tracked, was_touched: Bool, was_moved: Bool) -> Bool {
  now.name == earlier.name
    and now.has_moved == (earlier.has_moved or was_moved and earlier.bundle.status.is_settled())
    and if was_touched {
      now.bundle.baseline is none
    } else {
      identical(now.bundle, earlier.bundle)
    }
}

// Listens for just the events that are already queued, which even the shortest wait reads.
fn Watcher.catch_up(edit self) -> Bool { @listen(1ms, batches_in_a_full_queue) }

// Reads events whenever `work` waits or yields, since a queue can fill in a few milliseconds.
fn listen_during<R, E>(edit activity: Activity, work: fn() -> R fails E) -> R {
  tasks.cancel_when_with(
    edit activity,
    work,
    listener => while not tasks.is_canceled() {
      if make_way_for_writers(edit listener) { continue }
      tasks.cancel_on_wake(lineup.verdict_given, () => listener.gather())
      _ = tasks.sleep(1ms)
    },
  )
}

fn Watcher.pass_on_warnings(edit self, say: fn(Line)) {
  while @activity.take_warning() is some(warning) { say(:problem(warning)) }
}
