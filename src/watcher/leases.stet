// The rest of an inspection that found leased files. It waits for their readers to give them up.
part of watcher

// How long readers have to give up their leases. The next inspection waits for them, and it takes
// two to announce a bundle, so twice this has to be under the two seconds that leases may cost.
const max_wait_for_leases = 900ms

// Finishes the inspection. All the leases share one wait, and each bundle's notice is brought up to
// date as soon as its own have been given up.
fn Watcher.wait_for_leases(
  edit self,
  take round: Round,
  next_inspection: MonotonicTime,
  say: fn(Line),
) {
  claim before Tracker.disturb(_, id) { has_cause_to_restart(id) }

  began = Clock.monotonic()
  kept_before = replace(edit @kept, Map())
  while not round.survey.drafts.is_empty() and not tasks.is_canceled() {
    // Readers that have already let their time run out don't put off another inspection.
    var deadline = round.span.ended + max_wait_for_leases
    if round.survey.drafts.all((id, _) => kept_before.has(id)) {
      deadline = min(deadline, next_inspection)
    }

    // Nothing reports an answer. Most come at once, so the tries begin close together.
    now = Clock.monotonic()
    _ = tasks.sleep(min((now - began) / 16, deadline - now))
    if @catch_up() { @publish(say) }
    _ = @hear_verdicts(say)
    @confirm_passes(round.survey.drafts, say)
    if @retry_leases(edit round, is_last_try: Clock.monotonic() >= deadline) {
      @publish_round(round, say)
    }
  }
}

// Returns false if every bundle is still waiting.
fn Watcher.retry_leases(edit self, edit round: Round, is_last_try: Bool) -> Bool {
  claim identical(round, Round { ..old round, survey: round.survey })
  claim if is_last_try { round.survey.drafts.is_empty() }

  // A bundle has its turn as soon as it has no draft, and no bundle has a second.
  claim Tracker.update.calls.size <= 1
  claim every id, _ in (old round).survey.drafts {
    round.survey.drafts.has(id)
      or any Tracker.update(_, _, _, _, skipped) returned _ { not skipped.has(id) }
  }

  claim before Tracker.update(tracker, _, _, _, skipped) {
    every id, _ in tracker.bundles { skipped.has(id) or (old round).survey.drafts.has(id) }
  }

  // It's still the same inspection, with the same writers, and its span covers the wait.
  claim before Tracker.update(_, findings, held, span, _) {
    identical(held, (old round).writers)
      and span.began == (old round).span.began
      and last Clock.monotonic returned now
      and span.ended == now
      and (last folders.resume returned resumed and identical(resumed.found, findings)
        or last Tracker.all_unreadable returned assumed and identical(assumed, findings))
  }

  claim before folders.resume { Clock.monotonic never called }
  claim before Watcher.place_watches { Clock.monotonic never called }

  awaited = Set.of(round.survey.drafts.keys())
  earlier = replace(edit round.survey, Survey { found: Map() })
  round.survey = folders.resume(io.Folder.open_to_read(@config.scans), earlier) catch e {
    @failed_survey(e)
  }

  if is_last_try { @kept = replace(edit round.survey.drafts, Map()) }
  if awaited.all(id => round.survey.drafts.has(id)) { return false }

  var skipped = Set.of(@tracker.bundles.keys()).difference(awaited)
  skipped.extend(round.survey.drafts.keys())
  _ = @take_in(round.survey.found, round.writers, round.span.began, skipped)
  true
}
