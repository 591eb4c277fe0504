// Listens for writers between inspections. One may open and close a page in that time, and leave
// no trace in its size or its times.
//
// Each folder has a watch of its own, which stays with it through renames. A watch on the whole
// tree would report a touch by a name that may be another bundle's by the time that it's read, and
// would miss one that comes just after a rename. A folder's watch only hears of what's done through
// that folder, so a file with several names has a watch of its own too.
//
// No reader can keep up with several fast writers that share a queue of events. But Linux merges
// one writer's events if nothing comes between them, and a queue that overflows only costs its own
// bundles their quiet time. So the bundles are spread over several inboxes, and those that are
// likely to be written to are set apart, each in an inbox of its own.
//
// If a folder can't be watched at all, the program carries on with the inspections alone, or it
// might never announce that bundle. With --ignore, it then needs folder_times.stet too.
import io
import tasks
import ./folder_times { FolderTimes }
import ./folders
import ./ignored { Ignored, Pattern }
import ./inbox { Heard, Inbox, News, Target, Watched }
import ./inspection { Contents, FileId }

// How many of the bundles that are being checked or are next in line are set apart, and how many of
// those that changed last. Each is twice the four that may be busy at once.
pub const checked_apart = 8
const changed_apart = 8

// The first inboxes are for one bundle each, and the others are shared. By default Linux allows a
// user 128 in all, and other programs need some too.
const private_inboxes = checked_apart + changed_apart
const shared_inboxes = 17

// Linux queues 16,384 events by default, which are some 70 batches if every name is long. Reading
// on until none is left would let a busy helper hold up the withdrawals.
pub const batches_in_a_full_queue = 100

// That's a full queue too, if the names are short.
pub const batches_at_a_time = 8

pub type Activity {
  scans: Path,
  patterns: List<Pattern>,
  inboxes: List<Inbox>,
  changed_last: Deque<FileId> = Deque(),
  folder_times: FolderTimes,
  heard: Heard = Heard {},  // since the latest call of `wait`
  has_warned_of_watches: Bool = false,
  has_warned_of_loss: Bool = false,
  warnings: Deque<Text> = Deque(),
}

pub fn Activity.new(scans: Path, patterns: [Pattern] = []) -> Activity {
  Activity {
    scans,
    patterns,
    inboxes: List.filled_by(private_inboxes + shared_inboxes, _ => Inbox.new()),
    folder_times: FolderTimes(scans),
  }
}

// Returns a warning that a bundle couldn't be watched, or that events were lost. There's only one
// of each in a run.
pub fn Activity.take_warning(edit self) -> Text? { @warnings.pop_front() }

// Stops watching all the other bundles, and ignores what has yet to be read about them.
pub fn Activity.keep_only(edit self, bundles: Set<FileId>) {
  @folder_times.keep_only(bundles)
  @heard.touched.retain(id => bundles.has(id))
  @heard.moved.retain(id => bundles.has(id))
  for edit inbox in @inboxes { inbox.keep_only(id => bundles.has(id)) }
}

// Gives a bundle its watches, unless that's been done. Returns false if something that needs one is
// no longer where the inspection found it.
pub fn Activity.watch(edit self, id: FileId, name: Str, contents: Contents) -> Bool {
  if @inbox_of(id) is some(at) and @inboxes[at].renew(id, name) { return true }
  have_times_changed = match @place_watches(id, name, contents) {
    :moved => return false
    :every_folder => @folder_times.hand_over(id, name, contents)
    :not_every_folder => not @patterns.is_empty() and @folder_times.record(id, name, contents)
  }

  if have_times_changed { @heard.touched.add(id) }
  true
}

// How much of a bundle got its watches.
type Coverage = every_folder | not_every_folder | moved

fn Activity.place_watches(edit self, id: FileId, name: Str, contents: Contents) -> Coverage {
  var coverage = Coverage.not_every_folder
  {
    at = @admit(id, Watched { name, ignored: Ignored(@patterns, contents.pages) })
    edit inbox = @inboxes[at]
    (all_folders, linked_files) = (folders_of(id, contents), linked_files_of(contents))
    if not inbox.add_watches(@scans, id, all_folders) { return :moved }
    coverage = :every_folder

    // These come last, since one that can't be read can't be watched.
    if not inbox.add_watches(@scans, id, linked_files) { return :moved }
    inbox.note_complete(id, all_folders + linked_files)
  } catch e {
    if e.reason is :missing | :not_folder { return :moved }
    if not @has_warned_of_watches and not tasks.is_canceled() {
      @warnings.push_back("brief writers may go unnoticed, as a bundle can't be watched: {e}")
      @has_warned_of_watches = true
    }
  }

  coverage
}

// Only the inboxes record where a bundle is. It's never in two, except in the course of `move`.
fn Activity.inbox_of(self, id: FileId) -> Size? {
  @inboxes.find_where(inbox => inbox.bundles.has(id))
}

// Returns the bundle's inbox, which is the one that it's in already, if any.
fn Activity.admit(edit self, id: FileId, take bundle: Watched) -> Size {
  current = @inbox_of(id)
  at = current else @choose_inbox(folders.path_of(@scans, bundle.name, ""))
  if current is none { @note_change(id) }
  @inboxes[at].admit(id, bundle)
  at
}

fn Activity.note_change(edit self, id: FileId) {
  @changed_last.retain(other => other != id)
  @changed_last.push_back(id)
  if @changed_last.size > changed_apart { _ = @changed_last.pop_front() }
}

// Returns an inbox that has room, and opens it. If Linux has no more to give, any open one will do.
fn Activity.choose_inbox(edit self, bundle: Path) -> Size {
  chosen = @inboxes.find_where(inbox => inbox.bundles.is_empty()) else @emptiest_shared()
  @inboxes[chosen].open(bundle) catch e {
    open = @inboxes.find_min_by(inbox => (not inbox.is_open(), inbox.bundles.size))
    if open is some(at) and @inboxes[at].is_open() { return at }
    fail e
  }

  chosen
}

fn Activity.emptiest_shared(self) -> Size {
  at = @inboxes[private_inboxes..].find_min_by(inbox => inbox.bundles.size)
  private_inboxes + (at else panic("there are some"))
}

// Gives an inbox of its own to each of these bundles, and to each of those that changed last.
pub fn Activity.set_apart(edit self, checked: [FileId]) {
  wanted = Set.of(checked + @changed_last.map(id => id))
  crowded = wanted.keys().filter(id => {
    inbox = @inboxes[@inbox_of(id) else return false]
    inbox.bundles.size > 1 and inbox.bundles[id].can_move()
  })

  if not crowded.is_empty() { tasks.uncanceled(forever, () => @make_room(crowded, wanted)) }
}

// Moves the crowded bundles to private inboxes, in place of any there that aren't wanted.
fn Activity.make_room(edit self, crowded: [FileId], wanted: Set<FileId>) {
  var spare = List<Size>()
  for at, inbox in @inboxes[..private_inboxes] {
    if inbox.bundles.all((id, bundle) => bundle.can_move() and not wanted.has(id)) {
      spare.push(at)
    }
  }

  if spare.is_empty() { return }
  spare.sort_by(at => @inboxes[at].bundles.size)
  spare.truncate(crowded.size)

  // Even an empty inbox is read first, since it may yet tell of lost events.
  evicted = spare.flat_map(at => @inboxes[at].bundles.keys())
  @move(evicted.map(id => (id, none)))
  spare.retain(at => @inboxes[at].bundles.is_empty())
  @move(crowded.filter_map(id => (id, some(try spare.pop()))))
}

// Moves each bundle to that inbox, or else to a shared one. It has both sets of watches until the
// earlier events have been read, so none goes unheard.
fn Activity.move(edit self, moves: [(FileId, Size?)]) {
  var left = List<(FileId, Size)>()
  for (id, to) in moves {
    from = @inbox_of(id) else continue
    inbox = to else @emptiest_shared()
    if inbox == from { continue }
    if @copy_watches(id, from, inbox) catch _ { false } {
      left.push((id, from))
    } else {
      @inboxes[from].note_stuck(id)
      left.push((id, inbox))
    }
  }

  @read_on(batches_in_a_full_queue)
  for (id, inbox) in left { @inboxes[inbox].keep_only(other => other != id) }
  @collect()
}

fn Activity.copy_watches(edit self, id: FileId, from: Size, to: Size) -> Bool {
  bundle = @inboxes[from].bundles[id]
  targets = bundle.targets else return false
  @inboxes[to].open(@scans)
  @inboxes[to].admit(id, bundle)
  @inboxes[to].add_watches(@scans, id, targets)
}

fn folders_of(bundle: FileId, contents: Contents) -> List<Target> {
  [Target { path: "", id: bundle }] + contents.parts.filter_map((path, part) => {
    if part.kind is :folder { Target { path, id: part.id } } else { none }
  })
}

fn linked_files_of(contents: Contents) -> List<Target> {
  contents.parts.filter_map((path, part) => {
    if part.kind is :file and part.links > 1 { Target { path, id: part.id } } else { none }
  })
}

// Waits for at most `time`, and returns as soon as there's anything to tell. Linux hands over its
// events a batch at a time, and any beyond `max_batches` more in each inbox are left for the next
// call.
pub fn Activity.wait(edit self, time: Duration, max_batches: Int = 1) -> Heard {
  has_heard = not (@heard.touched.is_empty() and @heard.moved.is_empty())
  if has_heard or @wait_for_events(time) { @read_on(max_batches) }
  @collect()
  replace(edit @heard, Heard {})
}

// Waits for events and reads them, but leaves what they say for the next `wait`.
pub fn Activity.gather(edit self) {
  if @wait_for_events(forever) { @read_on(batches_at_a_time) }
  @collect()
}

// Reads the first batch that comes to any inbox, and returns whether one did.
fn Activity.wait_for_events(edit self, time: Duration) -> Bool {
  if not @inboxes.any(inbox => inbox.is_open()) {
    _ = tasks.sleep(time)
    return false
  }

  tasks.each(edit @inboxes, (_, inbox) => if inbox.read(time) { tasks.cancel_siblings() })
  @inboxes.any(inbox => inbox.has_news())
}

// Each inbox has a task, so that a busy one doesn't keep the others from being read.
fn Activity.read_on(edit self, max_batches: Int) {
  tasks.each(
    edit @inboxes,
    (_, inbox) => for _ in 0..max_batches {
      if not inbox.read(1ms) { break }
    },
  )
}

// Takes what the inboxes have heard.
fn Activity.collect(edit self) {
  for edit inbox in @inboxes {
    News { heard, were_events_lost } = inbox.take_news() else continue
    @heard.touched.add_all(heard.touched)
    @heard.moved.add_all(heard.moved)
    if were_events_lost and not @has_warned_of_loss {
      @warnings.push_back("Linux dropped events, so some bundles start their quiet period again")
      @has_warned_of_loss = true
    }
  }
}
