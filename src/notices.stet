// Keeps the notices folder in step with the bundles. It has ready/NAME for each bundle that has
// settled, and waiting/NAME with the reasons for each of the others.
import error
import io
import printf { replace_control_chars }
import ./shelf { Shelf }
import ./tracker { Tracker }

// This also marks the folder as this program's, whose files it may remove.
const lock_name = "finished-scan.lock"

// What a call did to the folder, and what it couldn't do. The next call tries those again.
pub data Changes { events: List<Text> = [], problems: List<Text> = [] }

pub type Notices { quiet: Duration, ready: Shelf, waiting: Shelf, _lock: io.Lock }

// Notices that an earlier run left are withdrawn by the first call of `publish` or `clear`.
pub fn Notices.open(folder: Path, quiet: Duration) -> Notices {
  io.make_folders(folder)
  names = io.list_names(folder)
  if not names.is_empty() and not names.has(lock_name) {
    fail error.other("{folder.display()} has other files in it, so it can't hold the notices")
  }

  lock = io.lock("{folder}/{lock_name}", 0s) catch io.Error { reason: :busy, .. } {
    fail error.other("another finished-scan is using {folder.display()}")
  }

  ready = Shelf.open(folder, :ready)
  Notices { quiet, ready, waiting: Shelf.open(folder, :waiting), _lock: lock }
}

pub fn Notices.publish(edit self, tracked: Tracker) -> Changes {
  var ready = Map<Text, Text>(), waiting = Map<Text, Text>()
  for _, each in tracked.bundles {
    match each.bundle.status {
      :ready(contents) => ready[each.name] = as_lines(contents.pages)
      :settling => waiting[each.name] = "it has to stay quiet for {@quiet}\n"
      :delayed(delays) => {
        waiting[each.name] = as_lines(delays.map(delay => replace_control_chars(delay.explain())))
      }
    }
  }

  @show(ready, waiting)
}

// Withdraws everything, for when nobody is watching the bundles.
pub fn Notices.clear(edit self) -> Changes { @show(Map(), Map()) }

fn as_lines(lines: [Text]) -> Text { lines.join("\n") + "\n" }

// Withdrawals come first, since a wrong notice does more harm than a late one.
fn Notices.show(edit self, ready: Map<Text, Text>, waiting: Map<Text, Text>) -> Changes {
  var events = List<Text>(), problems = List<Text>()
  for name in remove_all_but(edit @ready, ready, edit problems) { events.push("withdrawn {name}") }
  for name in post(edit @ready, ready, edit problems) { events.push("ready {name}") }
  _ = remove_all_but(edit @waiting, waiting, edit problems)
  for name in post(edit @waiting, waiting, edit problems) {
    events.push("waiting {name}: {waiting[name].lines().join("; ")}")
  }

  Changes { events, problems }
}

// Returns the names that it removed.
fn remove_all_but(
  edit shelf: Shelf,
  wanted: Map<Text, Text>,
  edit problems: List<Text>,
) -> List<Text> {
  var removed = List<Text>()
  for name in shelf.posted.filter_map((name, _) => if wanted.has(name) {
    none
  } else {
    copy name
  }) {
    shelf.remove(name) catch e {
      problems.push("can't remove a notice: {e}")
      continue
    }

    removed.push(name)
  }

  removed
}

// Saves the notices that are new or different, and returns their names.
fn post(edit shelf: Shelf, wanted: Map<Text, Text>, edit problems: List<Text>) -> List<Text> {
  var saved = List<Text>()
  for name, text in wanted {
    if shelf.shows(name, text) { continue }
    shelf.save(name, text) catch e {
      problems.push("can't save a notice: {e}")
      continue
    }

    saved.push(name)
  }

  saved
}
