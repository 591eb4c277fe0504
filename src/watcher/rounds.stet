// One inspection: the helpers are looked at, then the bundles, and then the states are updated.
part of watcher

// An inspection may lead to an announcement, so if no event is queued at its end, a change that's
// just being made has this long to be reported. Elsewhere there's only `catch_up`, which comes too
// often for such a wait.
const wait_for_late_events = 20ms

// One inspection. It's over once its survey has no drafts left.
data Round { span: Span, writers: Writers, survey: Survey }

// Updates the state of every bundle that has no leased file, or `only` of some of those.
fn Watcher.inspect(edit self, only: Set<FileId>? = none) -> Round {
  // The states are updated once, from this round's own findings.
  claim Tracker.update.calls.size == 1
  claim before Tracker.update(_, findings, held, _) {
    last processes.find_writers returned seen
      and identical(seen, held)
      and (last folders.survey returned surveyed and identical(surveyed.found, findings)
        or last Tracker.all_unreadable returned assumed and identical(assumed, findings))
  }

  // Linux is asked about the writers of every bundle that this round could announce.
  claim before Tracker.update(tracker, _, _, span) {
    every folders.survey(_, checked, _) returned _ {
      every id, each in tracker.bundles {
        checked.has(id) or not each.bundle.needs_last_check(span.began)
      }
    }
  }

  claim before folders.survey { processes.find_writers returned _ }

  // The span covers the whole inspection, so none of its time is taken for quiet.
  claim before Tracker.update(_, _, _, span) {
    last Clock.monotonic returned now and span.ended == now and Clock.monotonic.calls.size == 2
  }

  claim before processes.find_writers { Clock.monotonic.calls.size == 1 }
  claim before Watcher.place_watches { Clock.monotonic.calls.size == 1 }

  // A bundle that's asked for is only left for later if it has a draft, and the round has what's
  // needed then.
  claim every Tracker.update(_, _, held, span, skipped) returned _ {
    identical(result.writers, held) and result.span == span and every id in skipped {
      result.survey.drafts.has(id) or only is some(wanted) and not wanted.has(id)
    }
  }

  claim before Tracker.disturb(_, id) { has_cause_to_restart(id) }

  began = Clock.monotonic()

  // The processes come first. Whatever a writer did before it let go then shows in the files.
  writers = listen_during(
    edit @activity,
    () => processes.find_writers(@software.strangers, () => @software.children()),
  )
  var to_check = @tracker.needing_last_check(began)

  // Only that check opens the pages, so without it a lease on one would seem to have ended.
  to_check.extend(@kept.filter_map((id, draft) => if draft.checks_writers { id } else { none }))
  survey = listen_during(
    edit @activity,
    () => folders.survey(io.Folder.open_to_read(@config.scans), to_check, only, @config.patterns),
  ) catch e {
    @failed_survey(e)
  }

  var skipped = Set.of(survey.drafts.keys())
  if only is some(wanted) {
    skipped.add_all(Set.of(@tracker.bundles.keys()).difference(wanted))
  }

  span = @take_in(survey.found, writers, began, skipped)
  Round { span, writers, survey }
}

// Stands in for a survey when the scans folder itself can't be read.
fn Watcher.failed_survey(self, cause: io.Error) -> Survey {
  Survey { found: @tracker.all_unreadable("{cause}"), problems: ["can't read the scans: {cause}"] }
}

// Updates all but the skipped bundles from an inspection's findings, and returns its span.
fn Watcher.take_in(
  edit self,
  found: Map<FileId, Found>,
  writers: Writers,
  began: MonotonicTime,
  skipped: Set<FileId>,
) -> Span {
  // A quiet period starts at `ended`, so its watches have to be in place by then.
  unheard = @place_watches(found, writers, skipped)
  span = Span { began, ended: Clock.monotonic() }
  @tracker.update(found, writers, span, skipped)
  for id in unheard { _ = @tracker.disturb(id) }

  // In a large folder, the first bundles were read some time ago.
  _ = @listen(wait_for_late_events, batches_in_a_full_queue)
  span
}

// No bundle loses its quiet time without one of these.
spec fn has_cause_to_restart(id: FileId) -> Bool {
  (any Watcher.place_watches returned unheard { unheard.has(id) })
    or any Activity.wait returned told { told.touched.has(id) }
}

// Watches the bundles that nothing delays. Each quiet period gets new watches, since a changed
// bundle may have new folders, even under the old inodes. Returns the bundles whose quiet period
// can't start yet, because they moved before they could be watched. Skipped ones keep their
// watches.
fn Watcher.place_watches(
  edit self,
  found: Map<FileId, Found>,
  writers: Writers,
  skipped: Set<FileId>,
) -> List<FileId> {
  claim every unheard in result { Activity.watch(id: unheard) returned false }

  var clear = List<FileId>(), unchanged = Set<FileId>()
  for id, latest in found {
    if latest.reading is :complete(contents) and delays(latest.reading, writers).is_empty() {
      clear.push(id)
      if @tracker.has_baseline(id, contents) { unchanged.add(id) }
    }
  }

  @activity.keep_only(unchanged.union(skipped))
  var unheard = List<FileId>()
  for id in clear {
    Found { name, reading: :complete(contents) } = found[id] else panic("it was just found clear")
    if not @activity.watch(id, name, contents) and not unchanged.has(id) { unheard.push(id) }
  }

  unheard
}
