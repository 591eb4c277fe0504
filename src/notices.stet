// Keeps the notices folder in step with the bundles. It has ready/NAME for each bundle that is
// ready, and waiting/NAME with the reasons for each of the others.
import error
import file_details
import io
import printf { replace_control_chars }
import tasks
import ./bundle { Bundle, Status, confirms }
import ./inspection { has_every_page }
import ./shelf { Kind, Shelf }
import ./tracker { Tracker }

// This also marks the folder as this program's, whose files it may remove.
const lock_name = "finished-scan.lock"

// What a call did to the folder, and what it couldn't do. The next call tries those again.
pub data Changes { events: List<Text> = [], problems: List<Text> = [] }

pub type Notices { ready: Shelf, waiting: Shelf, lock: io.Lock }
  claim @ready.kind is :ready and @waiting.kind is :waiting and @ready.top == @waiting.top
  claim every method { @ready.top == old @ready.top }

// Notices that an earlier run left are withdrawn by the first call of `publish` or `clear`.
pub fn Notices.open(folder: Path) -> Notices {
  claim never uses files except [files.read, io.make_folders, io.lock]
  claim if succeeds { result.ready.top == folder and result.waiting.top == folder }

  io.make_folders(folder)
  names = io.list_names(folder)
  if not names.is_empty() and not names.has(lock_name) {
    fail error.other("{folder.display()} has other files in it, so it can't hold the notices")
  }

  lock = try_lock(folder) else fail error.other(in_use(folder))
  ready = Shelf.open(folder, :ready)
  Notices { ready, waiting: Shelf.open(folder, :waiting), lock }
}

// Returns none if another run has the lock.
pub fn try_lock(folder: Path) -> io.Lock? {
  // Taking a lock only logs if it has to wait.
  claim never uses Log except [io.lock]
  claim before io.lock(_, wait, _) { wait == 0s }

  io.lock("{folder}/{lock_name}", 0s) catch io.Error { reason: :busy, .. } { none }
}

fn in_use(folder: Path) -> LogLine { "another finished-scan is using {folder.display()}" }

// Takes the lock again if its file has been removed. Returns false if another run got there first.
fn Notices.hold(edit self) -> Bool {
  claim never uses files except [files.read, io.make_folders, io.lock]

  held = file_details.metadata_of(@lock.file)
  named = file_details.metadata("{@ready.top}/{lock_name}", true)
  if named is some(file) and file.is_same_file(held) { return true }

  io.make_folders(@ready.top)
  lock = try_lock(@ready.top) else return false

  // Another run may have come and gone.
  @ready.take_stock()
  @waiting.take_stock()
  @lock = lock
  true
}

// Every bundle of this name is ready. Two can only share one if they were renamed as they were
// listed.
pub spec fn is_announced(tracked: Tracker, name: Str) -> Bool {
  (any _, each in tracked.bundles { each.goes_by(name) }) and every _, each in tracked.bundles {
    not each.goes_by(name) or each.bundle.status is :ready(_)
  }
}

pub spec fn is_held_back(tracked: Tracker, name: Str) -> Bool {
  any _, each in tracked.bundles { each.goes_by(name) and each.bundle.status is not :ready(_) }
}

pub spec fn is_due(tracked: Tracker, kind: Kind, name: Str) -> Bool {
  if kind is :ready { is_announced(tracked, name) } else { is_held_back(tracked, name) }
}

// This is the text for the state of a bundle of that name, on the shelf for that state.
spec fn describes(tracked: Tracker, kind: Kind, name: Str, text: Str) -> Bool {
  any _, each in tracked.bundles {
    each.goes_by(name)
      and (each.bundle.status is :ready(_)) == (kind is :ready)
      and text == notice_text(each.bundle.status, tracked.quiet)
  }
}

// The shelf has a notice for each bundle that's due one, and nothing else.
pub spec fn is_up_to_date(shelf: Shelf, tracked: Tracker) -> Bool {
  every name: Text {
    if is_due(tracked, shelf.kind, name) {
      shelf.posted.get(name) is some(some(text)) and describes(tracked, shelf.kind, name, text)
    } else {
      not shelf.posted.has(name)
    }
  }
}

spec fn has_lain_finished(bundle: Bundle, quiet: Duration) -> Bool {
  bundle.baseline is some(contents) and has_every_page(contents) and every seen in bundle.history {
    if bundle.inspected_at - seen.ended < quiet { confirms(seen, contents) }
  }
}

// It passed a check that began after its latest quiet period had run out. And every inspection
// found it the same, from a quiet period before that check until after it.
spec fn is_as_checked(bundle: Bundle, quiet: Duration) -> Bool {
  bundle.verdict is some(pass)
    and pass.failure is none
    and pass.began - bundle.quiet_since >= quiet
    and pass.ended <= bundle.inspected_at
    and bundle.baseline is some(contents)
    and every seen in bundle.history {
      if pass.began - seen.ended < quiet { confirms(seen, contents) }
    }
}

pub fn Notices.publish(edit self, tracked: Tracker) -> Changes {
  claim never uses files except [Notices.hold, Shelf.save, Shelf.remove]

  // Even if the disk fails, no wrong notice is saved, and no right one is removed.
  claim before Shelf.save(shelf, name, text) {
    is_due(tracked, shelf.kind, name) and describes(tracked, shelf.kind, name, text)
  }

  claim before Shelf.remove(shelf, name) { not is_due(tracked, shelf.kind, name) }

  // Clerks are never sent to a bundle that was unfinished, or any different, within a quiet period.
  claim before Shelf.save(shelf, name, _) {
    every _, each in tracked.bundles {
      if shelf.kind is :ready and each.goes_by(name) {
        has_lain_finished(each.bundle, tracked.quiet)
      }
    }
  }

  // Nor, if there's a check, to anything but what it passed.
  claim before Shelf.save(shelf, name, _) {
    every _, each in tracked.bundles {
      if tracked.needs_pass and shelf.kind is :ready and each.goes_by(name) {
        is_as_checked(each.bundle, tracked.quiet)
      }
    }
  }

  // Another run's notices are left alone.
  claim if Notices.hold returned false { Shelf.save never called and Shelf.remove never called }

  claim result.problems.is_empty()
    == (Notices.hold returned true and Shelf.save never failed and Shelf.remove never failed)
  claim if result.problems.is_empty() {
    is_up_to_date(@ready, tracked) and is_up_to_date(@waiting, tracked)
  }

  // A notice that can't be saved, as on a full disk, doesn't keep another from being withdrawn.
  claim if Shelf.remove never failed and not (Notices.hold returned false) {
    every name, _ in @ready.posted { is_announced(tracked, name) }
  }

  (ready, waiting) = due_notices(tracked)
  @show(ready, waiting)
}

// Withdraws everything, for when nobody is watching the bundles.
pub fn Notices.clear(edit self) -> Changes {
  claim never uses files except [Notices.hold, Shelf.save, Shelf.remove]
  claim Shelf.save never called
  claim if Notices.hold returned false { Shelf.remove never called }
  claim result.problems.is_empty() == (Notices.hold returned true and Shelf.remove never failed)
  claim if result.problems.is_empty() {
    every name: Text {
      not @ready.posted.has(name) and not @waiting.posted.has(name)
    }
  }

  @show(Map(), Map())
}

// Returns the texts for ready/ and for waiting/, by name.
fn due_notices(tracked: Tracker) -> (Map<Text, Text>, Map<Text, Text>) {
  claim every name: Text { result.0.has(name) == is_announced(tracked, name) }
  claim every name: Text { result.1.has(name) == is_held_back(tracked, name) }
  claim every name, text in result.0 { describes(tracked, :ready, name, text) }
  claim every name, text in result.1 { describes(tracked, :waiting, name, text) }

  var ready = Map<Text, Text>(), waiting = Map<Text, Text>()
  for _, each in tracked.bundles {
    invariant every name, text in ready { describes(tracked, :ready, name, text) }
    invariant every name, text in waiting { describes(tracked, :waiting, name, text) }
    invariant every id, done in tracked.bundles {
      _rest.has(id)
        or done.has_moved
        or if done.bundle.status is :ready(_) {
          ready.has(done.name)
        } else {
          waiting.has(done.name)
        }
    }

    if each.has_moved { continue }
    text = notice_text(each.bundle.status, tracked.quiet)
    if each.bundle.status is :ready(_) {
      ready[each.name] = text
    } else {
      waiting[each.name] = text
    }
  }

  ready.retain((name, _) => not waiting.has(name))
  (ready, waiting)
}

fn notice_text(status: Status, quiet: Duration) -> Text {
  match status {
    :ready(contents) => as_lines(contents.pages)
    :settling => "it has to stay quiet for {quiet}\n"
    :checking => "it is being checked\n"
    :failed(why) => "the check failed: {replace_control_chars(why.explain())}\n"
    :delayed(delays) => as_lines(delays.map(delay => replace_control_chars(delay.explain())))
  }
}

fn as_lines(lines: [Text]) -> Text { lines.join("\n") + "\n" }

spec fn has_exactly(shelf: Shelf, wanted: Map<Text, Text>) -> Bool {
  (every name, _ in shelf.posted { wanted.has(name) })
    and every name, text in wanted { shelf.shows(name, text) }
}

// Withdrawals come first, since a wrong notice does more harm than a late one.
fn Notices.show(edit self, ready: Map<Text, Text>, waiting: Map<Text, Text>) -> Changes {
  claim result.problems.is_empty()
    == (Notices.hold returned true and Shelf.save never failed and Shelf.remove never failed)
  claim if result.problems.is_empty() {
    has_exactly(@ready, ready) and has_exactly(@waiting, waiting)
  }

  var events = List<Text>(), problems = List<Text>()
  is_taken = (not @hold()) catch e {
    problems.push("can't lock the notices: {e}")
    false
  }

  if is_taken { return Changes { problems: [in_use(@ready.top).unquoted()] } }
  for name in remove_all_but(edit @ready, ready, edit problems) { events.push("withdrawn {name}") }
  for name in post(edit @ready, ready, edit problems) { events.push("ready {name}") }
  _ = remove_all_but(edit @waiting, waiting, edit problems)
  for name in post(edit @waiting, waiting, edit problems) {
    events.push("waiting {name}: {waiting[name].lines().join("; ")}")
  }

  Changes { events, problems }
}

// Returns the names that it removed.
fn remove_all_but(
  edit shelf: Shelf,
  wanted: Map<Text, Text>,
  edit problems: List<Text>,
) -> List<Text> {
  claim before Shelf.remove(from, name) { from.kind == old shelf.kind and not wanted.has(name) }
  claim shelf.kind == old shelf.kind and shelf.top == old shelf.top
  claim problems.size >= old problems.size
  claim (problems.size == old problems.size) == (Shelf.remove never failed)
  claim if problems.size == old problems.size {
    every name, _ in shelf.posted { wanted.has(name) }
  }

  var removed = List<Text>()
  names = shelf.posted.keys()
  for at, name in names {
    invariant if problems.size == old problems.size {
      every left, _ in shelf.posted { wanted.has(left) or names[at..].has(left) }
    }

    if wanted.has(name) { continue }
    _ = tasks.yield_now()
    shelf.remove(name) catch e {
      problems.push("can't remove a notice: {e}")
      continue
    }

    removed.push(name)
  }

  removed
}

// Saves the notices that are new or different, and returns their names.
fn post(edit shelf: Shelf, wanted: Map<Text, Text>, edit problems: List<Text>) -> List<Text> {
  claim before Shelf.save(to, name, text) { to.kind == old shelf.kind and wanted.get(name) == text }
  claim shelf.kind == old shelf.kind and shelf.top == old shelf.top
  claim problems.size >= old problems.size
  claim (problems.size == old problems.size) == (Shelf.save never failed)
  claim every name, _ in shelf.posted { wanted.has(name) or (old shelf.posted).has(name) }
  claim if problems.size == old problems.size {
    every name, text in wanted { shelf.shows(name, text) }
  }

  var saved = List<Text>()
  for name, text in wanted {
    if shelf.posted.get(name) is some(some(current)) and current == text { continue }
    _ = tasks.yield_now()
    shelf.save(name, text) catch e {
      problems.push("can't save a notice: {e}")
      continue
    }

    saved.push(name)
  }

  saved
}
