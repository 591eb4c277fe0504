// One of Linux's queues of events, with the watches that feed it. If it overflows, any of its
// bundles may have been touched.
import io
import system
import tasks
import unix { Watch }
import ./folders
import ./ignored { Ignored }
import ./inspection { FileId }

// The bundles that were touched, and those with a watch on something that was moved or removed.
pub data Heard { touched: Set<FileId> = Set(), moved: Set<FileId> = Set() }

// What came of the events that an inbox has read.
pub data News { heard: Heard = Heard {}, were_events_lost: Bool = false }

// A folder or a linked file that needs a watch. An empty path is the bundle's own folder.
pub data Target { path: Text, id: FileId }

// A bundle in an inbox, with what it takes to move its watches to another.
pub data Watched {
  name: Text,  // as of the latest inspection
  ignored: Ignored,
  targets: List<Target>? = none,  // It has these once it has all its watches.
  is_stuck: Bool = false,         // A move has failed since the latest inspection.
}

pub fn Watched.can_move(self) -> Bool { @targets is not none and not @is_stuck }

pub type Inbox {
  watcher: unix.Watcher? = none,
  // A bundle leaves as soon as it's touched, and comes back with its next quiet period.
  pub readonly bundles: Map<FileId, Watched> = Map(),
  // The bundles that each watch is for, with its path in each.
  owners: Map<Int, Map<FileId, Text>> = Map(),
  news: News? = none,
}

pub fn Inbox.new() -> Inbox { Inbox {} }

pub fn Inbox.is_open(self) -> Bool { @watcher is not none }

// `path` is only for a failure's message.
pub fn Inbox.open(edit self, path: Path) {
  if @is_open() { return }
  @watcher = match Watch.open() {
    :ok(watcher) => watcher
    :failed(reason) => fail io.error(path, reason)
  }
}

// Takes a bundle in, so that its watches can be added.
pub fn Inbox.admit(edit self, id: FileId, take bundle: Watched) {
  require @is_open()

  @bundles[id] = bundle
}

// Notes that a bundle has all its watches, which are on these.
pub fn Inbox.note_complete(edit self, id: FileId, take targets: List<Target>) {
  @bundles[id].targets = targets
}

pub fn Inbox.note_stuck(edit self, id: FileId) { @bundles[id].is_stuck = true }

// Notes that an inspection found a bundle under this name. Returns whether it has all its watches.
pub fn Inbox.renew(edit self, id: FileId, name: Str) -> Bool {
  edit bundle = @bundles[id]
  if bundle.name != name { bundle.name = name }
  bundle.is_stuck = false
  bundle.targets is not none
}

// Returns false if a target isn't where its bundle's name says.
pub fn Inbox.add_watches(edit self, scans: Path, id: FileId, targets: [Target]) -> Bool {
  for target in targets {
    path = folders.path_of(scans, @bundles[id].name, target.path)
    if not @add_watch(id, target, path) { return false }
  }

  true
}

// A watch can only be added by name, so this checks before and after that it's the right one's.
fn Inbox.add_watch(edit self, owner: FileId, target: Target, path: Path) -> Bool {
  watcher = @watcher else panic("it was open when the bundle was admitted")
  if not leads_to(path, target.id) { return false }
  watch = match Watch.add(watcher, path) {
    :ok(added) => added
    :failed(reason) => fail io.error(path, reason)
  }

  if leads_to(path, target.id) catch _ { false } {
    @owners.get_or_insert(watch, Map()).put(owner, target.path)
    return true
  }

  if not @owners.has(watch) { _ = Watch.remove(watcher, watch) }
  false
}

fn leads_to(path: Path, target: FileId) -> Bool {
  io.stat_no_follow(path) is some(stat) and FileId.of(stat) == target
}

// Stops watching all the other bundles, and ignores what has yet to be read about them.
pub fn Inbox.keep_only(edit self, is_kept: fn(FileId) -> Bool) {
  @bundles.retain((id, _) => is_kept(id))
  watcher = @watcher else return
  for watch, edit owners in @owners {
    owners.retain((id, _) => is_kept(id))

    // This only fails if the watch has already ended with its file or folder.
    if owners.is_empty() { _ = Watch.remove(watcher, watch) }
  }

  @owners.retain((_, owners) => not owners.is_empty())
}

pub fn Inbox.has_news(self) -> Bool { @news is not none }

pub fn Inbox.take_news(edit self) -> News? { @news.take() }

// Waits for at most `time` to read a batch of events, and returns whether there was one.
pub fn Inbox.read(edit self, time: Duration) -> Bool {
  changes = @next_batch(time)
  if changes.is_empty() { return false }
  var news = @news.take() else News {}
  if changes.any(change => change.kind is :events_lost) {
    news.heard.touched.extend(@bundles.keys())
    news.were_events_lost = true

    // This drops all the watches at once, for the next inspection to place again. Removing each
    // would queue an event, and with enough of them, events would be lost in every round.
    self = Inbox.new()
  } else {
    earlier = news.heard.touched.size
    @attribute(changes, edit news.heard)

    // One touch says it all, and the rest of its writer's events would only fill the queue.
    if news.heard.touched.size > earlier { @keep_only(id => not news.heard.touched.has(id)) }
  }

  @news = news
  true
}

// Unlike a deadline, the sleep can't end before the events that are already queued have been read.
fn Inbox.next_batch(self, time: Duration) -> List<unix.Change> {
  watcher = @watcher else return []
  match tasks.cancel_when(() => Watch.read(watcher), () => { _ = tasks.sleep(time) }) {
    :ok(changes) => changes
    :timed_out | :canceled => []
    :failed(_) | :malformed => [unix.Change { id: -1, kind: :events_lost }]
  }
}

fn Inbox.attribute(self, changes: [unix.Change], edit heard: Heard) {
  for change in changes {
    owners = @owners.get(change.id) else continue
    match change.kind {
      // Despite this event's name, the watch goes on after a move.
      :watch_ended => heard.moved.extend(owners.keys())
      // A bundle's own folder isn't one of its parts, and a subfolder is reported by its name too.
      :metadata_changed if change.is_folder and change.name.is_empty() => {}
      else => for id, folder in owners {
        if not is_ignored(@bundles[id].ignored, folder, change.name) { heard.touched.add(id) }
      }
    }
  }
}

// An event with no name is about the watched part itself.
fn is_ignored(ignored: Ignored, folder: Str, raw_name: [u8]) -> Bool {
  if ignored.patterns.is_empty() or raw_name.is_empty() { return false }
  name = system.decode_file_name(raw_name)
  ignored.has(if folder.is_empty() { name } else { "{folder}/{name}" })
}
