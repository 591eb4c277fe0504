// Linux merges an event with an equal one just before it, drops those that a watcher's queue has no
// room for, and hands over only as many at a time as fit in a buffer. The fake has no such limits.
import unix { Change, Watch, WatcherId }

// `watchers` is how many may be opened.
pub data Batches { size: Size, room: Size = 16_384, watchers: Size = 128 }

pub Batches is Watch {
  forward add, add_tree, remove, close

  fn open(self) -> Watch.open {
    if Queues.count_open(@watchers) { Watch.open() } else { :failed(:other) }
  }

  fn read(self, watcher: unix.Watcher) -> Watch.read {
    if not Queues.has(watcher.id()) {
      answer = Watch.read(watcher)
      :ok(queued) = answer else return answer
      var changes = copy queued
      changes.dedup()
      if changes.size > @room {
        changes.truncate(@room)
        changes.push(Change { id: -1, kind: :events_lost })
        Queues.count_closed()  // The program closes a watcher that has lost events.
      }

      Queues.fill(watcher.id(), changes)
    }

    :ok(Queues.hand_over(watcher.id(), @size))
  }
}

pub type Unread { queues: List<(WatcherId, List<Change>)> = [], opened: Size = 0 }

pub shared port Queues = Unread { count_open, count_closed, has, fill, hand_over }

pub fn Unread.new() -> Unread { Unread {} }

fn Unread.count_open(edit self, limit: Size) -> Bool {
  if @opened >= limit { return false }
  @opened += 1
  true
}

fn Unread.count_closed(edit self) { @opened -= 1 }

fn Unread.has(self, watcher: WatcherId) -> Bool { @queues.any(((id, _)) => id == watcher) }

fn Unread.fill(edit self, watcher: WatcherId, changes: List<Change>) {
  @queues.push((watcher, changes))
}

fn Unread.hand_over(edit self, watcher: WatcherId, size: Size) -> List<Change> {
  at = @queues.find_where(((id, _)) => id == watcher) else panic("it has been filled")
  var batch = @queues.swap_remove(at).1
  rest = batch.split_off(min(size, batch.size))
  if not rest.is_empty() { @queues.push((watcher, rest)) }
  batch
}
