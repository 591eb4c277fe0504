// The states of all the bundles. Each follows its folder, and not that folder's name.
import ./bundle { Bundle, QuietPeriod, Span, follows, is_judged, is_restarted }
import ./inspection { Contents, FileId, Found, Writers, is_clear }
import ./verdict { Verdict }

pub data Tracked {
  name: Text,  // as of the latest inspection
  bundle: Bundle,
  // It has moved since then, while it was settled. An unfinished bundle may have that name by now.
  has_moved: Bool = false,
}

pub spec fn Tracked.goes_by(self, name: Str) -> Bool { @name == name and not @has_moved }

pub type Tracker {
  pub readonly quiet: QuietPeriod,
  pub readonly needs_pass: Bool,  // A bundle isn't ready until it has passed a check.
  pub readonly bundles: Map<FileId, Tracked> = Map(),
}
  claim every _, tracked in @bundles { tracked.bundle.quiet == @quiet }
  claim every _, tracked in @bundles { tracked.bundle.needs_pass == @needs_pass }
  claim every method { @needs_pass == old @needs_pass }

pub fn Tracker.new(quiet: QuietPeriod, needs_pass: Bool = false) -> Tracker {
  claim result.quiet == quiet and result.needs_pass == needs_pass and result.bundles.is_empty()

  Tracker { quiet, needs_pass }
}

spec fn Tracker.state_of(self, id: FileId) -> Bundle {
  if @bundles.get(id) is some(known) { known.bundle } else { Bundle(@quiet, @needs_pass) }
}

// Takes in one inspection, and forgets the bundles that have gone. If leases hold up part of the
// inspection, it takes several calls, and each skips the bundles that are left to the others.
pub fn Tracker.update(
  edit self,
  found: Map<FileId, Found>,
  writers: Writers,
  span: Span,
  skipped: Set<FileId> = Set(),
) {
  claim every id in skipped { identical(@bundles.get(id), (old @bundles).get(id)) }

  // No other bundle stays ready on the strength of an earlier inspection, or under an earlier name.
  claim every id, tracked in @bundles {
    skipped.has(id)
      or found.get(id) is some(latest)
        and tracked.goes_by(latest.name)
        and (tracked.bundle.status is not :ready(_) or is_clear(latest.reading, writers))
  }

  // Each bundle goes on from its own folder's state, and only a new folder gets a fresh one.
  claim every id, latest in found {
    skipped.has(id)
      or @bundles.get(id) is some(tracked)
        and follows(tracked.bundle, (old self).state_of(id), latest.reading, writers, span)
  }

  claim @quiet == old @quiet

  spec earlier = self
  var updated = Map<FileId, Tracked>()
  for id, latest in found {
    invariant every other: FileId {
      if _rest.has(other) or skipped.has(other) {
        identical(@bundles.get(other), earlier.bundles.get(other))
      }
    }

    invariant every other, seen in found {
      _rest.has(other)
        or skipped.has(other)
        or updated.get(other) is some(tracked)
          and follows(tracked.bundle, earlier.state_of(other), seen.reading, writers, span)
    }

    if skipped.has(id) { continue }
    var state = if @bundles.swap_remove(id) is some(known) {
      known.bundle
    } else {
      Bundle(@quiet, @needs_pass)
    }

    state.observe(latest.reading, writers, span)
    updated[id] = Tracked { name: latest.name, bundle: state }
  }

  for id in skipped {
    invariant every other in skipped {
      if _rest.has(other) {
        identical(@bundles.get(other), earlier.bundles.get(other)) and not updated.has(other)
      } else {
        identical(updated.get(other), earlier.bundles.get(other))
      }
    }

    if @bundles.swap_remove(id) is some(known) { updated[id] = known }
  }

  @bundles = updated
}

// Notes that this bundle was touched, and returns whether it had settled.
pub fn Tracker.disturb(edit self, id: FileId) -> Bool {
  claim result == (old self).is_settled(id)
  claim @bundles.has(id) == (old @bundles).has(id) and @quiet == old @quiet
  claim if (old @bundles).get(id) is some(earlier) {
    @bundles[id].name == earlier.name
      and @bundles[id].has_moved == earlier.has_moved
      and is_restarted(@bundles[id].bundle, earlier.bundle)
  }

  // No other bundle loses its notice or its quiet time.
  claim every other: FileId {
    other == id or identical(@bundles.get(other), (old @bundles).get(other))
  }

  edit tracked = @bundles.get(id) else return false
  was_settled = tracked.bundle.status.is_settled()
  tracked.bundle.disturb()
  was_settled
}

// Passes a check's verdict to its bundle, if that's still there.
pub fn Tracker.judge(edit self, id: FileId, verdict: Verdict) {
  claim @bundles.has(id) == (old @bundles).has(id) and @quiet == old @quiet
  claim if (old @bundles).get(id) is some(earlier) {
    @bundles[id].name == earlier.name
      and @bundles[id].has_moved == earlier.has_moved
      and is_judged(@bundles[id].bundle, earlier.bundle, verdict)
  }

  // No other bundle gets it.
  claim every other: FileId {
    other == id or identical(@bundles.get(other), (old @bundles).get(other))
  }

  edit tracked = @bundles.get(id) else return
  tracked.bundle.judge(verdict)
}

// Notes that this bundle's folder has moved, and returns whether it has settled. It keeps its
// state.
pub fn Tracker.note_move(edit self, id: FileId) -> Bool {
  claim result == (old self).is_settled(id)
  claim @bundles.has(id) == (old @bundles).has(id) and @quiet == old @quiet
  claim if (old @bundles).get(id) is some(earlier) {
    identical(@bundles[id], Tracked { ..earlier, has_moved: earlier.has_moved or result })
  }

  claim every other: FileId {
    other == id or identical(@bundles.get(other), (old @bundles).get(other))
  }

  if not @is_settled(id) { return false }
  @bundles[id].has_moved = true
  true
}

// Whether some bundle's notice is only waiting for the next inspection.
pub fn Tracker.needs_inspection(self) -> Bool {
  @bundles.any((_, each) => each.has_moved or each.bundle.awaits_confirmation())
}

// A bundle that has moved is left out, since it takes a look at all the others to settle its name.
pub fn Tracker.unconfirmed_passes(self) -> Set<FileId> {
  Set.of(@bundles.filter_map((id, each) => {
    if each.bundle.awaits_confirmation() and not each.has_moved { id } else { none }
  }))
}

pub fn Tracker.is_settled(self, id: FileId) -> Bool {
  @bundles.get(id) is some(tracked) and tracked.bundle.status.is_settled()
}

// Whether this bundle has a quiet period under way, which began with these same contents.
pub fn Tracker.has_baseline(self, id: FileId, contents: Contents) -> Bool {
  @bundles.get(id) is some(tracked) and tracked.bundle.baseline == contents
}

pub fn Tracker.needing_last_check(self, now: MonotonicTime) -> Set<FileId> {
  claim every id, tracked in @bundles { result.has(id) == tracked.bundle.needs_last_check(now) }

  Set.of(@bundles.filter_map((id, each) => if each.bundle.needs_last_check(now) {
    id
  } else {
    none
  }))
}

// What an inspection found if the scans folder itself couldn't be read.
pub fn Tracker.all_unreadable(self, reason: Str) -> Map<FileId, Found> {
  claim every id, tracked in @bundles {
    result.get(id) is some(kept) and kept.name == tracked.name and kept.reading is :incomplete(_)
  }

  claim every id, _ in result { @bundles.has(id) }

  var found = Map<FileId, Found>()
  for id, tracked in @bundles {
    found[id] = Found { name: tracked.name, reading: :incomplete(reason) }
  }

  found
}
