// Linux hands over only as many events at a time as fit in a buffer. The fake has no such limit.
import unix { Watch }

pub data Batches { size: Size, unread: List<unix.Change> = [] }

pub Batches is Watch {
  forward open, add, add_tree, remove, close

  fn read(edit self, watcher: unix.Watcher) -> Watch.read {
    if @unread.is_empty() {
      answer = Watch.read(watcher)
      :ok(changes) = answer else return answer
      @unread = changes
    }

    rest = @unread.split_off(min(@size, @unread.size))
    :ok(replace(edit @unread, rest))
  }
}
