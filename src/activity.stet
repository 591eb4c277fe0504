// Listens for writers between inspections. One may open and close a page in that time, and leave
// no trace in its size or its times.
//
// Each folder has a watch of its own, which stays with it through renames. A watch on the whole
// tree would report a touch by a name that may be another bundle's by the time that it's read, and
// would miss one that comes just after a rename. A folder's watch only hears of what's done through
// that folder, so a file with several names has a watch of its own too.
//
// If events are lost, any watched bundle may have been touched. If a folder can't be watched at
// all, the program carries on with the inspections alone, or it might never announce that bundle.
// With --ignore those leave out the folders' times, so this module then compares them itself.
import file_details
import io
import system { FileTime }
import tasks
import unix { Watch }
import ./ignored { Ignored, Pattern }
import ./inspection { Contents, FileId }

// A batch that Linux has filled has more events than this, even if every name is long.
const large_batch = 200

// The bundles that were touched, and those with a watch on something that was moved or removed.
pub data Heard { touched: Set<FileId> = Set(), moved: Set<FileId> = Set() }

pub type Activity {
  scans: Path,
  patterns: List<Pattern>,
  watcher: unix.Watcher? = none,
  // The bundles that each watch is for, with its path in each.
  owners: Map<Int, Map<FileId, Text>> = Map(),
  ignored: Map<FileId, Ignored> = Map(),
  watched: Set<FileId> = Set(),  // the bundles that have all their watches
  // For the bundles that lack a folder's watch, and those of them whose times have changed.
  folder_times: Map<FileId, List<FileTime?>> = Map(),
  stirred: Set<FileId> = Set(),
  is_behind: Bool = false,  // The latest batch was a large one.
  has_warned: Bool = false,
  warning: Text? = none,
}

pub fn Activity.new(scans: Path, patterns: [Pattern] = []) -> Activity {
  Activity { scans, patterns }
}

// Returns the warning that a bundle couldn't be watched. There's only one in a run.
pub fn Activity.take_warning(edit self) -> Text? { @warning.take() }

// Stops watching all the other bundles, and ignores what has yet to be read about them.
pub fn Activity.keep_only(edit self, bundles: Set<FileId>) {
  @ignored.retain((id, _) => bundles.has(id))
  @folder_times.retain((id, _) => bundles.has(id))
  watcher = @watcher else return
  for watch, edit owners in @owners {
    owners.retain((id, _) => bundles.has(id))

    // This only fails if the watch has already ended with its file or folder.
    if owners.is_empty() { _ = Watch.remove(watcher, watch) }
  }

  @owners.retain((_, owners) => not owners.is_empty())
  @watched.retain(id => bundles.has(id))
}

// Gives a bundle its watches, unless that's been done. Returns false if something that needs one is
// no longer where the inspection found it.
pub fn Activity.watch(edit self, id: FileId, name: Str, contents: Contents) -> Bool {
  if @watched.has(id) { return true }
  @ignored[id] = Ignored(@patterns, contents.pages)
  var has_every_folder = false
  {
    if not @add_watch(name, "", id, owner: id) { return false }
    for path, part in contents.parts {
      if part.kind is :folder and not @add_watch(name, path, part.id, owner: id) { return false }
    }

    has_every_folder = true

    // These come last, since one that can't be read can't be watched.
    for path, part in contents.parts {
      is_linked = part.kind is :file and part.links > 1
      if is_linked and not @add_watch(name, path, part.id, owner: id) { return false }
    }

    @watched.add(id)
  } catch e {
    if e.reason is :missing | :not_folder { return false }
    if not @has_warned and not tasks.is_canceled() {
      @warning = "brief writers may go unnoticed, as a bundle can't be watched: {e}"
      @has_warned = true
    }
  }

  if not @patterns.is_empty() {
    @compare_times(id, name, contents, is_last_time: has_every_folder)
  }

  true
}

// Nothing says which name changed a folder's time, so an ignored one counts here too.
fn Activity.compare_times(
  edit self,
  id: FileId,
  name: Str,
  contents: Contents,
  is_last_time: Bool,
) {
  earlier = @folder_times.swap_remove(id)
  if earlier is none and is_last_time { return }

  var times: List<FileTime?> = [@time_of(name, "")]
  for path, part in contents.parts {
    if part.kind is :folder { times.push(@time_of(name, path)) }
  }

  if earlier is some(known) and known != times { @stirred.add(id) }
  if not is_last_time { @folder_times[id] = times }
}

// Returns none if it can't be read, which then counts as a change. A rename of the bundle's own
// folder isn't one, but sets its `changed`.
fn Activity.time_of(self, name: Str, folder: Str) -> FileTime? {
  found = try (file_details.metadata(@path_of(name, folder), false) catch _ { none })
  if folder.is_empty() { found.modified } else { found.changed }
}

// A watch can only be added by name, so this checks before and after that it's the right one's.
fn Activity.add_watch(edit self, name: Str, part: Str, target: FileId, owner: FileId) -> Bool {
  path = @path_of(name, part)
  if @watcher is none { @watcher = open_watcher(path) }
  watcher = @watcher else panic("it has just been opened")

  if not leads_to(path, target) { return false }
  watch = match Watch.add(watcher, path) {
    :ok(added) => added
    :failed(reason) => fail io.error(path, reason)
  }

  if leads_to(path, target) catch _ { false } {
    @owners.get_or_insert(watch, Map()).put(owner, part)
    return true
  }

  if not @owners.has(watch) { _ = Watch.remove(watcher, watch) }
  false
}

// An empty `part` is the bundle's own folder.
fn Activity.path_of(self, name: Str, part: Str) -> Path {
  @scans.inside(if part.is_empty() { "{name}" } else { "{name}/{part}" })
    else fail io.error(@scans, :invalid)
}

fn open_watcher(path: Path) -> unix.Watcher {
  match Watch.open() {
    :ok(watcher) => watcher
    :failed(reason) => fail io.error(path, reason)
  }
}

fn leads_to(path: Path, target: FileId) -> Bool {
  io.stat_no_follow(path) is some(stat) and FileId.of(stat) == target
}

// Waits for at most `time`, and returns as soon as there's anything to tell. Linux hands over its
// events a batch at a time, and any beyond `max_batches` are left for the next call.
pub fn Activity.wait(edit self, time: Duration, max_batches: Int = 1) -> Heard {
  var heard = Heard { touched: replace(edit @stirred, Set()) }
  for batch in 0..max_batches {
    changes = @next_batch(if batch == 0 { time } else { 1ms })
    @is_behind = changes.size > large_batch
    if changes.is_empty() { break }
    if changes.any(change => change.kind is :events_lost) {
      for _, owners in @owners { heard.touched.extend(owners.keys()) }
      @start_over()
      break
    }

    @attribute(changes, edit heard)
  }

  heard
}

// Whether to read on at once. Lost events would turn a viewer's ignored ones into touches.
pub fn Activity.must_catch_up(self) -> Bool { @is_behind and not @patterns.is_empty() }

// Unlike a deadline, the sleep can't end before the events that are already queued have been read.
fn Activity.next_batch(self, time: Duration) -> List<unix.Change> {
  if @watcher is some(watcher) {
    match tasks.cancel_when(() => Watch.read(watcher), () => { _ = tasks.sleep(time) }) {
      :ok(changes) => return changes
      :timed_out | :canceled => return []
      :failed(_) | :malformed => return [unix.Change { id: -1, kind: :events_lost }]
    }
  }

  _ = tasks.sleep(time)
  []
}

// Drops all the watches at once, for the next inspection to place again. Removing each would queue
// an event, and with enough of them, events would be lost in every round.
fn Activity.start_over(edit self) {
  self = Activity {
    scans: @scans,
    patterns: copy @patterns,
    folder_times: copy @folder_times,
    has_warned: @has_warned,
    warning: @warning,
  }
}

fn Activity.attribute(self, changes: [unix.Change], edit heard: Heard) {
  for change in changes {
    owners = @owners.get(change.id) else continue
    match change.kind {
      // Despite this event's name, the watch goes on after a move.
      :watch_ended => heard.moved.extend(owners.keys())
      // A bundle's own folder isn't one of its parts, and a subfolder is reported by its name too.
      :metadata_changed if change.is_folder and change.name.is_empty() => {}
      else => for id, folder in owners {
        if not @ignores(id, folder, change.name) { heard.touched.add(id) }
      }
    }
  }
}

// An event with no name is about the watched part itself.
fn Activity.ignores(self, id: FileId, folder: Str, raw_name: [u8]) -> Bool {
  if @patterns.is_empty() or raw_name.is_empty() { return false }
  name = system.decode_file_name(raw_name)
  @ignored[id].has(if folder.is_empty() { name } else { "{folder}/{name}" })
}
