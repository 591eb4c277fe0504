// Listens for writers between inspections. One may open and close a page in that time, and leave
// no trace in its size or its times.
//
// Each folder has a watch of its own, which stays with it through renames. A watch on the whole
// tree would report a touch by a name that may be another bundle's by the time that it's read, and
// would miss one that comes just after a rename. A folder's watch only hears of what's done through
// that folder, so a file with several names has a watch of its own too.
//
// If a folder can't be watched at all, the program carries on with the inspections alone, or it
// might never announce that bundle. With --ignore, it then needs folder_times.stet too.
import io
import tasks
import ./folder_times { FolderTimes }
import ./ignored { Ignored, Pattern }
import ./inbox { Heard, News, Target, Watched }
import ./inboxes { Inboxes, batches_at_a_time }
import ./inspection { Contents, FileId }

pub type Activity {
  scans: Path,
  patterns: List<Pattern>,
  inboxes: Inboxes,
  folder_times: FolderTimes,
  heard: Heard = Heard {},  // since the latest call of `wait`
  has_warned_of_watches: Bool = false,
  has_warned_of_loss: Bool = false,
  warnings: Deque<Text> = Deque(),
}

pub fn Activity.new(scans: Path, patterns: [Pattern] = []) -> Activity {
  Activity { scans, patterns, inboxes: Inboxes(scans), folder_times: FolderTimes(scans) }
}

// Returns a warning that a bundle couldn't be watched, or that events were lost. There's only one
// of each in a run.
pub fn Activity.take_warning(edit self) -> Text? { @warnings.pop_front() }

// Stops watching all the other bundles, and ignores what has yet to be read about them.
pub fn Activity.keep_only(edit self, bundles: Set<FileId>) {
  @folder_times.keep_only(bundles)
  @heard.touched.retain(id => bundles.has(id))
  @heard.moved.retain(id => bundles.has(id))
  @inboxes.keep_only(bundles)
}

// Gives a bundle its watches, unless that's been done. Returns false if something that needs one is
// no longer where the inspection found it.
pub fn Activity.watch(edit self, id: FileId, name: Str, contents: Contents) -> Bool {
  if edit @inboxes.holding(id) is some(inbox) and inbox.renew(id, name) { return true }
  have_times_changed = match @place_watches(id, name, contents) {
    :moved => return false
    :every_folder => @folder_times.hand_over(id, name, contents)
    :not_every_folder => not @patterns.is_empty() and @folder_times.record(id, name, contents)
  }

  if have_times_changed { @heard.touched.add(id) }
  true
}

// How much of a bundle got its watches.
type Coverage = every_folder | not_every_folder | moved

fn Activity.place_watches(edit self, id: FileId, name: Str, contents: Contents) -> Coverage {
  var coverage = Coverage.not_every_folder
  {
    bundle = Watched { name, ignored: Ignored(@patterns, contents.pages) }
    edit inbox = @inboxes.admit(id, bundle)
    (folders, linked_files) = (folders_of(id, contents), linked_files_of(contents))
    if not inbox.add_watches(@scans, id, folders) { return :moved }
    coverage = :every_folder

    // These come last, since one that can't be read can't be watched.
    if not inbox.add_watches(@scans, id, linked_files) { return :moved }
    inbox.note_complete(id, folders + linked_files)
  } catch e {
    if e.reason is :missing | :not_folder { return :moved }
    if not @has_warned_of_watches and not tasks.is_canceled() {
      @warnings.push_back("brief writers may go unnoticed, as a bundle can't be watched: {e}")
      @has_warned_of_watches = true
    }
  }

  coverage
}

fn folders_of(bundle: FileId, contents: Contents) -> List<Target> {
  [Target { path: "", id: bundle }] + contents.parts.filter_map((path, part) => {
    if part.kind is :folder { Target { path, id: part.id } } else { none }
  })
}

fn linked_files_of(contents: Contents) -> List<Target> {
  contents.parts.filter_map((path, part) => {
    is_linked = part.attributes is some(its) and its.links > 1
    if part.kind is :file and is_linked { Target { path, id: part.id } } else { none }
  })
}

// Gives a queue of events of its own to each of these bundles, and to those that changed last.
pub fn Activity.set_apart(edit self, checked: [FileId]) {
  @inboxes.set_apart(checked)
  @collect()  // Moving a bundle reads the events.
}

// Waits for at most `time`, and returns as soon as there's anything to tell. Linux hands over its
// events a batch at a time, and any beyond `max_batches` more in each inbox are left for the next
// call.
pub fn Activity.wait(edit self, time: Duration, max_batches: Int = 1) -> Heard {
  has_heard = not (@heard.touched.is_empty() and @heard.moved.is_empty())
  if has_heard or @inboxes.wait_for_events(time) { @inboxes.read_on(max_batches) }
  @collect()
  replace(edit @heard, Heard {})
}

// Waits for events and reads them, but leaves what they say for the next `wait`.
pub fn Activity.gather(edit self) {
  if @inboxes.wait_for_events(forever) { @inboxes.read_on(batches_at_a_time) }
  @collect()
}

// Takes what the inboxes have heard.
fn Activity.collect(edit self) {
  for News { heard, were_events_lost } in @inboxes.take_news() {
    @heard.touched.add_all(heard.touched)
    @heard.moved.add_all(heard.moved)
    if were_events_lost and not @has_warned_of_loss {
      @warnings.push_back("Linux dropped events, so some bundles start their quiet period again")
      @has_warned_of_loss = true
    }
  }
}
