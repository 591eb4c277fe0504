// Linux hands over only as many events at a time as fit in a buffer, and drops those that its queue
// has no room for. The fake has no such limits.
import unix { Watch }

pub data Batches { size: Size, room: Size = 16_384, unread: List<unix.Change> = [] }

pub Batches is Watch {
  forward open, add, add_tree, remove, close

  fn read(edit self, watcher: unix.Watcher) -> Watch.read {
    if @unread.is_empty() {
      answer = Watch.read(watcher)
      :ok(changes) = answer else return answer
      @unread = changes
      if @unread.size > @room {
        @unread.truncate(@room)
        @unread.push(unix.Change { id: -1, kind: :events_lost })
      }
    }

    rest = @unread.split_off(min(@size, @unread.size))
    :ok(replace(edit @unread, rest))
  }
}
