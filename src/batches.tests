// Linux merges an event with an equal one just before it, drops those that a watcher's queue has no
// room for, and hands over only as many at a time as fit in a buffer. The fake has no such limits.
import unix { Change, Watch, WatcherId }

pub data Batches { size: Size, room: Size = 16_384 }

pub Batches is Watch {
  forward open, add, add_tree, remove, close

  fn read(self, watcher: unix.Watcher) -> Watch.read {
    if not Queues.has(watcher.id()) {
      answer = Watch.read(watcher)
      :ok(queued) = answer else return answer
      var changes = copy queued
      changes.dedup()
      if changes.size > @room {
        changes.truncate(@room)
        changes.push(Change { id: -1, kind: :events_lost })
      }

      Queues.fill(watcher.id(), changes)
    }

    :ok(Queues.hand_over(watcher.id(), @size))
  }
}

pub type Unread { queues: List<(WatcherId, List<Change>)> = [] }

pub shared port Queues = Unread { has, fill, hand_over }

pub fn Unread.new() -> Unread { Unread {} }

fn Unread.has(self, watcher: WatcherId) -> Bool { @queues.any(((id, _)) => id == watcher) }

fn Unread.fill(edit self, watcher: WatcherId, changes: List<Change>) {
  @queues.push((watcher, changes))
}

fn Unread.hand_over(edit self, watcher: WatcherId, size: Size) -> List<Change> {
  at = @queues.find_where(((id, _)) => id == watcher) else panic("it has been filled")
  var batch = @queues.swap_remove(at).1
  rest = batch.split_off(min(size, batch.size))
  if not rest.is_empty() { @queues.push((watcher, rest)) }
  batch
}
