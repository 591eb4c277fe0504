// The states of all the bundles. Each follows its folder, and not that folder's name.
import ./bundle { Bundle, QuietPeriod, Span }
import ./inspection { Contents, FileId, Found, Writers, is_clear }

pub data Tracked { name: Text, bundle: Bundle }
pub type Tracker { quiet: QuietPeriod, pub readonly bundles: Map<FileId, Tracked> = Map() }

pub fn Tracker.new(quiet: QuietPeriod) -> Tracker { Tracker { quiet } }

// Takes in one inspection, and forgets the bundles that have gone.
pub fn Tracker.update(edit self, found: Map<FileId, Found>, writers: Writers, span: Span) {
  claim every id, _ in found { @bundles.has(id) }

  // No bundle stays ready on the strength of an earlier inspection, or under an earlier name.
  claim every id, tracked in @bundles {
    found.get(id) is some(latest)
      and tracked.name == latest.name
      and (tracked.bundle.status is not :ready(_) or is_clear(latest.reading, writers))
  }

  var updated = Map<FileId, Tracked>()
  for id, latest in found {
    var state = if @bundles.swap_remove(id) is some(known) { known.bundle } else { Bundle(@quiet) }
    state.observe(latest.reading, writers, span)
    updated[id] = Tracked { name: latest.name, bundle: state }
  }

  @bundles = updated
}

// Notes that this bundle was touched, and returns whether it had been ready.
pub fn Tracker.disturb(edit self, id: FileId) -> Bool {
  edit tracked = @bundles.get(id) else return false
  was_ready = tracked.bundle.status is :ready(_)
  tracked.bundle.disturb()
  was_ready
}

pub fn Tracker.is_ready(self, id: FileId) -> Bool {
  @bundles.get(id) is some(tracked) and tracked.bundle.status is :ready(_)
}

// Whether this bundle has a quiet period under way, which began with these same contents.
pub fn Tracker.has_baseline(self, id: FileId, contents: Contents) -> Bool {
  @bundles.get(id) is some(tracked) and tracked.bundle.baseline == contents
}

pub fn Tracker.needing_last_check(self, now: MonotonicTime) -> Set<FileId> {
  Set.of(@bundles.filter_map((id, each) => if each.bundle.needs_last_check(now) {
    id
  } else {
    none
  }))
}

// What an inspection found if the scans folder itself couldn't be read.
pub fn Tracker.all_unreadable(self, reason: Str) -> Map<FileId, Found> {
  var found = Map<FileId, Found>()
  for id, tracked in @bundles {
    found[id] = Found { name: tracked.name, reading: :incomplete(reason) }
  }

  found
}
