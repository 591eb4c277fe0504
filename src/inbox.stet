// One of Linux's queues of events, with the watches that feed it. If it overflows, any of its
// bundles may have been touched.
import io
import system
import tasks
import unix { Watch }
import ./ignored { Ignored }
import ./inspection { FileId }

// The bundles that were touched, and those with a watch on something that was moved or removed.
pub data Heard { touched: Set<FileId> = Set(), moved: Set<FileId> = Set() }

// A folder or a linked file that needs a watch. An empty path is the bundle's own folder.
pub data Target { path: Text, id: FileId }

pub type Inbox {
  watcher: unix.Watcher? = none,
  pub readonly bundles: Map<FileId, Ignored> = Map(),
  // The bundles that each watch is for, with its path in each.
  owners: Map<Int, Map<FileId, Text>> = Map(),
  heard: Heard = Heard {},
}

pub fn Inbox.new() -> Inbox { Inbox {} }

// Takes a bundle in, so that its watches can be added. `path` is only for a failure's message.
pub fn Inbox.admit(edit self, id: FileId, ignored: Ignored, path: Path) {
  if @watcher is none {
    @watcher = match Watch.open() {
      :ok(watcher) => watcher
      :failed(reason) => fail io.error(path, reason)
    }
  }

  @bundles[id] = ignored
}

// A watch can only be added by name, so this checks before and after that it's the right one's.
pub fn Inbox.add_watch(edit self, owner: FileId, target: Target, path: Path) -> Bool {
  watcher = @watcher else panic("it was opened when the bundle was admitted")
  if not leads_to(path, target.id) { return false }
  watch = match Watch.add(watcher, path) {
    :ok(added) => added
    :failed(reason) => fail io.error(path, reason)
  }

  if leads_to(path, target.id) catch _ { false } {
    @owners.get_or_insert(watch, Map()).put(owner, target.path)
    return true
  }

  if not @owners.has(watch) { _ = Watch.remove(watcher, watch) }
  false
}

fn leads_to(path: Path, target: FileId) -> Bool {
  io.stat_no_follow(path) is some(stat) and FileId.of(stat) == target
}

// Stops watching all the other bundles, and ignores what has yet to be read about them.
pub fn Inbox.keep_only(edit self, is_kept: fn(FileId) -> Bool) {
  @bundles.retain((id, _) => is_kept(id))
  watcher = @watcher else return
  for watch, edit owners in @owners {
    owners.retain((id, _) => is_kept(id))

    // This only fails if the watch has already ended with its file or folder.
    if owners.is_empty() { _ = Watch.remove(watcher, watch) }
  }

  @owners.retain((_, owners) => not owners.is_empty())
}

pub fn Inbox.take_heard(edit self) -> Heard { replace(edit @heard, Heard {}) }

// Waits for at most `time` to read a batch of events, and returns how many it had.
pub fn Inbox.read(edit self, time: Duration) -> Size {
  changes = @next_batch(time)
  if changes.any(change => change.kind is :events_lost) {
    @heard.touched.extend(@bundles.keys())

    // This drops all the watches at once, for the next inspection to place again. Removing each
    // would queue an event, and with enough of them, events would be lost in every round.
    self = Inbox { heard: @take_heard() }
  } else {
    @attribute(changes)
  }

  changes.size
}

// Unlike a deadline, the sleep can't end before the events that are already queued have been read.
fn Inbox.next_batch(self, time: Duration) -> List<unix.Change> {
  if @watcher is some(watcher) {
    match tasks.cancel_when(() => Watch.read(watcher), () => { _ = tasks.sleep(time) }) {
      :ok(changes) => return changes
      :timed_out | :canceled => return []
      :failed(_) | :malformed => return [unix.Change { id: -1, kind: :events_lost }]
    }
  }

  _ = tasks.sleep(time)
  []
}

fn Inbox.attribute(edit self, changes: [unix.Change]) {
  for change in changes {
    owners = @owners.get(change.id) else continue
    match change.kind {
      // Despite this event's name, the watch goes on after a move.
      :watch_ended => @heard.moved.extend(owners.keys())
      // A bundle's own folder isn't one of its parts, and a subfolder is reported by its name too.
      :metadata_changed if change.is_folder and change.name.is_empty() => {}
      else => for id, folder in owners {
        if not is_ignored(@bundles[id], folder, change.name) { @heard.touched.add(id) }
      }
    }
  }
}

// An event with no name is about the watched part itself.
fn is_ignored(ignored: Ignored, folder: Str, raw_name: [u8]) -> Bool {
  if ignored.patterns.is_empty() or raw_name.is_empty() { return false }
  name = system.decode_file_name(raw_name)
  ignored.has(if folder.is_empty() { name } else { "{folder}/{name}" })
}
