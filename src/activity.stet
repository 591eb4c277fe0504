// Listens for writers between inspections. One may open and close a page in that time, and leave
// no trace in its size or its times.
//
// Each folder has a watch of its own, which stays with it through renames. A watch on the whole
// tree would report a touch by a name that may be another bundle's by the time that it's read, and
// would miss one that comes just after a rename. A folder's watch only hears of what's done through
// that folder, so a file with several names has a watch of its own too.
//
// If events are lost, any watched bundle may have been touched. If a folder can't be watched at
// all, the program carries on with the inspections alone, or it might never announce that bundle.
// With --ignore those leave out the folders' times, so this module then compares them itself.
import file_details
import io
import system { FileTime }
import tasks
import ./ignored { Ignored, Pattern }
import ./inbox { Heard, Inbox, Target }
import ./inspection { Contents, FileId }

// A batch that Linux has filled has more events than this, even if every name is long.
const large_batch = 200

pub type Activity {
  scans: Path,
  patterns: List<Pattern>,
  inbox: Inbox = Inbox.new(),
  watched: Set<FileId> = Set(),  // the bundles that have all their watches
  // For the bundles that lack a folder's watch, and those of them whose times have changed.
  folder_times: Map<FileId, List<FileTime?>> = Map(),
  stirred: Set<FileId> = Set(),
  is_behind: Bool = false,  // The latest batch was a large one.
  has_warned: Bool = false,
  warning: Text? = none,
}

pub fn Activity.new(scans: Path, patterns: [Pattern] = []) -> Activity {
  Activity { scans, patterns }
}

// Returns the warning that a bundle couldn't be watched. There's only one in a run.
pub fn Activity.take_warning(edit self) -> Text? { @warning.take() }

// Stops watching all the other bundles, and ignores what has yet to be read about them.
pub fn Activity.keep_only(edit self, bundles: Set<FileId>) {
  @folder_times.retain((id, _) => bundles.has(id))
  @inbox.keep_only(id => bundles.has(id))
  @watched.retain(id => bundles.has(id))
}

// Gives a bundle its watches, unless that's been done. Returns false if something that needs one is
// no longer where the inspection found it.
pub fn Activity.watch(edit self, id: FileId, name: Str, contents: Contents) -> Bool {
  if @watched.has(id) { return true }
  var has_every_folder = false
  {
    @inbox.admit(id, Ignored(@patterns, contents.pages), @path_of(name, ""))
    if not @add_watches(id, name, folders_of(id, contents)) { return false }
    has_every_folder = true

    // These come last, since one that can't be read can't be watched.
    if not @add_watches(id, name, linked_files_of(contents)) { return false }
    @watched.add(id)
  } catch e {
    if e.reason is :missing | :not_folder { return false }
    if not @has_warned and not tasks.is_canceled() {
      @warning = "brief writers may go unnoticed, as a bundle can't be watched: {e}"
      @has_warned = true
    }
  }

  if not @patterns.is_empty() {
    @compare_times(id, name, contents, is_last_time: has_every_folder)
  }

  true
}

// Nothing says which name changed a folder's time, so an ignored one counts here too.
fn Activity.compare_times(
  edit self,
  id: FileId,
  name: Str,
  contents: Contents,
  is_last_time: Bool,
) {
  earlier = @folder_times.swap_remove(id)
  if earlier is none and is_last_time { return }

  var times: List<FileTime?> = [@time_of(name, "")]
  for path, part in contents.parts {
    if part.kind is :folder { times.push(@time_of(name, path)) }
  }

  if earlier is some(known) and known != times { @stirred.add(id) }
  if not is_last_time { @folder_times[id] = times }
}

// Returns none if it can't be read, which then counts as a change. A rename of the bundle's own
// folder isn't one, but sets its `changed`.
fn Activity.time_of(self, name: Str, folder: Str) -> FileTime? {
  found = try (file_details.metadata(@path_of(name, folder), false) catch _ { none })
  if folder.is_empty() { found.modified } else { found.changed }
}

fn folders_of(bundle: FileId, contents: Contents) -> List<Target> {
  [Target { path: "", id: bundle }] + contents.parts.filter_map((path, part) => {
    if part.kind is :folder { Target { path, id: part.id } } else { none }
  })
}

fn linked_files_of(contents: Contents) -> List<Target> {
  contents.parts.filter_map((path, part) => {
    if part.kind is :file and part.links > 1 { Target { path, id: part.id } } else { none }
  })
}

fn Activity.add_watches(edit self, id: FileId, name: Str, targets: [Target]) -> Bool {
  for target in targets {
    if not @inbox.add_watch(id, target, @path_of(name, target.path)) { return false }
  }

  true
}

// An empty `part` is the bundle's own folder.
fn Activity.path_of(self, name: Str, part: Str) -> Path {
  @scans.inside(if part.is_empty() { "{name}" } else { "{name}/{part}" })
    else fail io.error(@scans, :invalid)
}

// Waits for at most `time`, and returns as soon as there's anything to tell. Linux hands over its
// events a batch at a time, and any beyond `max_batches` are left for the next call.
pub fn Activity.wait(edit self, time: Duration, max_batches: Int = 1) -> Heard {
  for batch in 0..max_batches {
    events = @inbox.read(if batch == 0 { time } else { 1ms })
    @is_behind = events > large_batch
    if events == 0 { break }
  }

  var heard = @inbox.take_heard()
  for id in heard.touched {
    if not @inbox.bundles.has(id) { @watched.swap_remove(id) }
  }

  heard.touched.add_all(replace(edit @stirred, Set()))
  heard
}

// Whether to read on at once. Lost events would turn a viewer's ignored ones into touches.
pub fn Activity.must_catch_up(self) -> Bool { @is_behind and not @patterns.is_empty() }
