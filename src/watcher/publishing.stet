// Acts on the states: it posts the notices, asks for the checks and says what has happened.
part of watcher

// Brings the notices and the queue of checks into line with the states. Any trouble with the
// notices, along with `other_problems`, replaces `@problems`.
fn Watcher.publish(edit self, say: fn(Line), other_problems: [Text] = []) {
  claim before Notices.publish(_, tracked) { identical(tracked, old @tracker) }
  claim any Checks.update(requests) returned _ {
    last check_requests(tracked) returned due
      and identical(tracked, old @tracker)
      and identical(due, requests)
  }

  var changes = listen_during(edit @activity, () => @notices.publish(@tracker))
  changes.problems.extend(other_problems)
  Checks.update(check_requests(@tracker))

  // A cancel makes every file call fail, which isn't worth reporting.
  if tasks.is_canceled() { changes.problems.clear() }
  @report(changes, say)
}

// A cancel makes every file call fail, so the findings of a round that it cut short aren't posted.
fn Watcher.publish_round(edit self, round: Round, say: fn(Line)) {
  if not tasks.is_canceled() { @publish(say, other_problems: round.survey.problems) }
}

fn check_requests(tracker: Tracker) -> List<Request> {
  // Nothing is checked before it has settled, or again while it has a verdict, and none is left
  // out.
  claim every request in result {
    tracker.bundles.get(request.id) is some(each)
      and each.bundle.awaits_verdict()
      and request.quiet_since == each.bundle.quiet_since
  }

  claim every id, each in tracker.bundles {
    if each.bundle.awaits_verdict() {
      any request in result { request.id == id }
    }
  }

  tracker.bundles.filter_map((id, each) => if each.bundle.awaits_verdict() {
    Request { id, name: each.name, quiet_since: each.bundle.quiet_since }
  } else {
    none
  })
}

fn Watcher.report(edit self, changes: Changes, say: fn(Line)) {
  for event in changes.events { say(:event(event)) }
  for problem in changes.problems {
    if not @problems.has(problem) { say(:problem(problem)) }
  }

  @problems = Set.of(changes.problems)
}
