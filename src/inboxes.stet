// Deals the watched bundles among Linux's queues of events, and reads all those queues.
//
// No reader can keep up with several fast writers that share a queue of events. But Linux merges
// one writer's events if nothing comes between them, and a queue that overflows only costs its own
// bundles their quiet time. So the bundles are spread over several inboxes, and those that are
// likely to be written to are set apart, each in an inbox of its own.
import io
import tasks
import ./folders
import ./inbox { Inbox, News, Watched }
import ./inspection { FileId }

// How many of the bundles that are being checked or are next in line are set apart, and how many of
// those that changed last. Each is twice the four that may be busy at once.
pub const checked_apart = 8
const changed_apart = 8

// The first inboxes are for one bundle each, and the others are shared. By default Linux allows a
// user 128 in all, and other programs need some too.
const private_inboxes = checked_apart + changed_apart
const shared_inboxes = 17

// Linux queues 16,384 events by default, which are some 70 batches if every name is long. Reading
// on until none is left would let a busy helper hold up the withdrawals.
pub const batches_in_a_full_queue = 100

// That's a full queue too, if the names are short.
pub const batches_at_a_time = 8

// Only the inboxes record where a bundle is. It's never in two, except in the course of `move`.
pub type Inboxes { scans: Path, all: List<Inbox>, changed_last: Deque<FileId> = Deque() }

pub fn Inboxes.new(scans: Path) -> Inboxes {
  Inboxes { scans, all: List.filled_by(private_inboxes + shared_inboxes, _ => Inbox.new()) }
}

pub fn Inboxes.holding(self, id: FileId) -> edit Inbox? {
  if @position_of(id) is some(at) { @all[at] } else { none }
}

fn Inboxes.position_of(self, id: FileId) -> Size? {
  @all.find_where(inbox => inbox.bundles.has(id))
}

// Takes a bundle in, and returns its inbox. That's the one that it's in already, if any.
pub fn Inboxes.admit(edit self, id: FileId, take bundle: Watched) -> edit Inbox fails io.Error {
  current = @position_of(id)
  at = current else @choose_inbox(folders.path_of(@scans, bundle.name, ""))
  if current is none { @note_change(id) }
  @all[at].admit(id, bundle)
  @all[at]
}

pub fn Inboxes.keep_only(edit self, bundles: Set<FileId>) {
  for edit inbox in @all { inbox.keep_only(id => bundles.has(id)) }
}

fn Inboxes.note_change(edit self, id: FileId) {
  @changed_last.retain(other => other != id)
  @changed_last.push_back(id)
  if @changed_last.size > changed_apart { _ = @changed_last.pop_front() }
}

// Returns an inbox that has room, and opens it. If Linux has no more to give, any open one will do.
fn Inboxes.choose_inbox(edit self, bundle: Path) -> Size {
  chosen = @all.find_where(inbox => inbox.bundles.is_empty()) else @emptiest_shared()
  @all[chosen].open(bundle) catch e {
    open = @all.find_min_by(inbox => (not inbox.is_open(), inbox.bundles.size))
    if open is some(at) and @all[at].is_open() { return at }
    fail e
  }

  chosen
}

fn Inboxes.emptiest_shared(self) -> Size {
  at = @all[private_inboxes..].find_min_by(inbox => inbox.bundles.size)
  private_inboxes + (at else panic("there are some"))
}

// Gives an inbox of its own to each of these bundles, and to each of those that changed last.
pub fn Inboxes.set_apart(edit self, checked: [FileId]) {
  wanted = Set.of(checked + @changed_last.map(id => id))
  crowded = wanted.keys().filter(id => {
    inbox = @all[@position_of(id) else return false]
    inbox.bundles.size > 1 and inbox.bundles[id].can_move()
  })

  if not crowded.is_empty() { tasks.uncanceled(forever, () => @make_room(crowded, wanted)) }
}

// Moves the crowded bundles to private inboxes, in place of any there that aren't wanted.
fn Inboxes.make_room(edit self, crowded: [FileId], wanted: Set<FileId>) {
  var spare = List<Size>()
  for at, inbox in @all[..private_inboxes] {
    if inbox.bundles.all((id, bundle) => bundle.can_move() and not wanted.has(id)) {
      spare.push(at)
    }
  }

  if spare.is_empty() { return }
  spare.sort_by(at => @all[at].bundles.size)
  spare.truncate(crowded.size)

  // Even an empty inbox is read first, since it may yet tell of lost events.
  evicted = spare.flat_map(at => @all[at].bundles.keys())
  @move(evicted.map(id => (id, none)))
  spare.retain(at => @all[at].bundles.is_empty())
  @move(crowded.filter_map(id => (id, some(try spare.pop()))))
}

// Moves each bundle to that inbox, or else to a shared one. It has both sets of watches until the
// earlier events have been read, so none goes unheard.
fn Inboxes.move(edit self, moves: [(FileId, Size?)]) {
  var left = List<(FileId, Size)>()
  for (id, to) in moves {
    from = @position_of(id) else continue
    inbox = to else @emptiest_shared()
    if inbox == from { continue }
    if @copy_watches(id, from, inbox) catch _ { false } {
      left.push((id, from))
    } else {
      @all[from].note_stuck(id)
      left.push((id, inbox))
    }
  }

  @read_on(batches_in_a_full_queue)
  for (id, inbox) in left { @all[inbox].keep_only(other => other != id) }
}

fn Inboxes.copy_watches(edit self, id: FileId, from: Size, to: Size) -> Bool {
  bundle = @all[from].bundles[id]
  targets = bundle.targets else return false
  @all[to].open(@scans)
  @all[to].admit(id, bundle)
  @all[to].add_watches(@scans, id, targets)
}

// Reads the first batch that comes to any inbox, and returns whether one did.
pub fn Inboxes.wait_for_events(edit self, time: Duration) -> Bool {
  if not @all.any(inbox => inbox.is_open()) {
    _ = tasks.sleep(time)
    return false
  }

  tasks.each(edit @all, (_, inbox) => if inbox.read(time) { tasks.cancel_siblings() })
  @all.any(inbox => inbox.has_news())
}

// Each inbox has a task, so that a busy one doesn't keep the others from being read.
pub fn Inboxes.read_on(edit self, max_batches: Int) {
  tasks.each(
    edit @all,
    (_, inbox) => for _ in 0..max_batches {
      if not inbox.read(1ms) { break }
    },
  )
}

pub fn Inboxes.take_news(edit self) -> List<News> {
  var taken = List<News>()
  for edit inbox in @all {
    if inbox.take_news() is some(news) { taken.push(news) }
  }

  taken
}
