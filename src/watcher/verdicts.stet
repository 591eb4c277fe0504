// Takes in what the checks have found. A failure is posted at once, and a pass is confirmed first.
part of watcher

// Takes in the verdicts that have been given, and returns whether there were any.
fn Watcher.hear_verdicts(edit self, say: fn(Line)) -> Bool {
  claim before Tracker.judge(_, id, verdict) {
    last Checks.take_verdicts returned given and given.has((id, verdict))
  }

  verdicts = Checks.take_verdicts()
  if verdicts.is_empty() { return false }

  // A bundle that was touched during its check mustn't show that verdict, even for a moment.
  _ = @catch_up()
  for (id, verdict) in verdicts {
    if verdict.failure is some(:not_started(cause)) and @tracker.bundles.get(id) is some(tracked) {
      say(:problem("the check of {tracked.name} couldn't be started: {cause}"))
    }

    @tracker.judge(id, verdict)
  }

  @publish(say)
  true
}

// Inspects just the bundles that have passed. A full inspection would have to wait for other
// bundles' leases, and one after every check would hold up the withdrawals. Any that are leased
// themselves stay unconfirmed, as do those that another inspection has `drafts` of.
fn Watcher.confirm_passes(edit self, drafts: Map<FileId, Draft>, say: fn(Line)) {
  var passed = @tracker.unconfirmed_passes()
  passed.retain(id => not drafts.has(id))
  if passed.is_empty() { return }
  round = @inspect(only: passed)
  @publish_round(round, say)
}
