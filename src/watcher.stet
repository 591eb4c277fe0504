// The loop that inspects the software and its bundles, and publishes what it finds.
part watcher/rounds, watcher/leases

import io
import tasks
import ./activity { Activity, batches_at_a_time, batches_in_a_full_queue, checked_apart }
import ./bundle { QuietPeriod, Span }
import ./check { Check }
import ./folders { Draft, Survey }
import ./ignored { Pattern }
import ./inspection { FileId, Found, Writers, delays }
import ./journal { Backlog, Line }
import ./lineup { Checks, Lineup, Request }
import ./notices { Changes, Notices }
import ./processes
import ./software { Software }
import ./tracker { Tracked, Tracker }

// If the last lines take longer than this to print, the run ends with another inspection.
const max_wait_for_output = 20ms

pub data Timing { quiet: QuietPeriod, interval: Duration, keeps_watching: Bool }

pub table Outcome | exit_code: u8 {
  all_ready       | 0
  unfinished      | 1
  software_failed | 3
}

pub type Watcher {
  scans: Path,
  timing: Timing,
  check: Check?,
  patterns: List<Pattern>,
  software: Software,
  notices: Notices,
  tracker: Tracker,
  activity: Activity,
  // The bundles whose leases outlasted the latest inspection.
  kept: Map<FileId, Draft> = Map(),
  // What went wrong in the latest round. A problem that lasts is only logged once.
  problems: Set<Text> = Set(),
}
  claim @tracker.quiet == @timing.quiet and @tracker.needs_pass == (@check is not none)

pub fn Watcher.new(
  scans: Path,
  timing: Timing,
  take software: Software,
  take notices: Notices,
  check: Check? = none,
  patterns: [Pattern] = [],
) -> Watcher {
  claim result.timing == timing and result.tracker.needs_pass == (check is not none)

  Watcher {
    scans,
    timing,
    check,
    patterns,
    software,
    notices,
    tracker: Tracker(timing.quiet, needs_pass: check is not none),
    activity: Activity(scans, patterns),
  }
}

// Watches until nothing more can happen, or until the task is canceled. `say` gets each line.
pub fn Watcher.run(edit self, say: fn(Line)) -> Outcome {
  // A print blocks while nobody reads it, and no notice could be withdrawn meanwhile.
  claim never uses Log except [say, notices.try_lock]
  claim never uses Stdout except [say]

  // Only with --ignore can a check write to its bundle and go on.
  with Checks = Lineup(needs_leave: not @patterns.is_empty()) {
    check = @check else return @main_loop(say)
    scans = @scans
    tasks.cancel_when(() => @main_loop(say), () => lineup.serve(scans, check))
  }
}

fn Watcher.main_loop(edit self, say: fn(Line)) -> Outcome {
  loop {
    if @software.poll() is some(ending) { say(:event(ending.describe())) }

    // This is asked first, so that the inspection sees all that the software ever did.
    is_over = @software.is_over()
    round = @inspect()
    @publish_round(round, say)
    next_inspection = Clock.monotonic() + @timing.interval
    @wait_for_leases(round, next_inspection, say)
    @pass_on_warnings(say)
    if tasks.is_canceled() { break }

    is_done = is_over and not @has_more_to_do()
    if is_done and @wind_up(say) { return @outcome() }
    @pause(next_inspection, awaits_output: is_done, say)
  }

  // Helpers may go on working, and nobody would be left to withdraw a notice.
  as_cleanup(() => {
    @report(@notices.clear(), say)
    @software.ask_to_stop()
  })

  :unfinished
}

// Returns whether the run can end. The program can't until its output has been read, so nor can the
// watching.
fn Watcher.wind_up(edit self, say: fn(Line)) -> Bool {
  _ = journal.all_printed.wait_until(max_wait_for_output, () => Backlog.is_empty())

  // While the last notices were being saved, a bundle may have changed, or the lock file gone.
  _ = @catch_up()

  // No inspection may follow to find the last one's problems again, and the exit code goes by them.
  @publish(say, other_problems: @problems.keys())
  Backlog.is_empty() and not @has_more_to_do() and not tasks.is_canceled()
}

fn Watcher.pass_on_warnings(edit self, say: fn(Line)) {
  while @activity.take_warning() is some(warning) { say(:problem(warning)) }
}

// Whether the run would go on without the software.
fn Watcher.has_more_to_do(self) -> Bool {
  @timing.keeps_watching
    or @tracker.bundles.any(
      (_, each) => each.bundle.status is :settling | :checking or each.has_moved
    )
}

// Inspects just the bundles that have passed. A full inspection would have to wait for other
// bundles' leases, and one after every check would hold up the withdrawals. Any that are leased
// themselves stay unconfirmed, as do those that another inspection has `drafts` of.
fn Watcher.confirm_passes(edit self, drafts: Map<FileId, Draft>, say: fn(Line)) {
  var passed = @tracker.unconfirmed_passes()
  passed.retain(id => not drafts.has(id))
  if passed.is_empty() { return }
  round = @inspect(only: passed)
  @publish_round(round, say)
}

// Waits until the next inspection is due. Neither a withdrawal nor a verdict waits for that, and
// nor does the end of the run.
fn Watcher.pause(edit self, deadline: MonotonicTime, awaits_output: Bool, say: fn(Line)) {
  while not tasks.is_canceled() {
    if @hear_verdicts(say) {
      @confirm_passes(Map(), say)

      // The run may only have been waiting for its checks.
      if not @has_more_to_do() and @software.is_over() { return }
    }

    time = deadline - Clock.monotonic()
    if time <= 0s or @tracker.needs_inspection() { return }
    if awaits_output and Backlog.is_empty() { return }
    if Checks.has_verdicts() { continue }
    was_any_settled = tasks.cancel_on_wake(
      lineup.verdict_given,
      () => tasks.cancel_on_wake(journal.all_printed, () => @listen(time, batches_at_a_time)),
    )

    if was_any_settled { @publish(say) }
    @pass_on_warnings(say)

    // Events gather meanwhile, so that a busy check doesn't wake this program for every write.
    _ = tasks.sleep(min(1ms, deadline - Clock.monotonic()))
  }
}

// Takes in the verdicts that have been given, and returns whether there were any.
fn Watcher.hear_verdicts(edit self, say: fn(Line)) -> Bool {
  claim before Tracker.judge(_, id, verdict) {
    last Checks.take_verdicts returned given and given.has((id, verdict))
  }

  verdicts = Checks.take_verdicts()
  if verdicts.is_empty() { return false }

  // A bundle that was touched during its check mustn't show that verdict, even for a moment.
  _ = @catch_up()
  for (id, verdict) in verdicts {
    if verdict.failure is some(:not_started(cause)) and @tracker.bundles.get(id) is some(tracked) {
      say(:problem("the check of {tracked.name} couldn't be started: {cause}"))
    }

    @tracker.judge(id, verdict)
  }

  @publish(say)
  true
}

// Listens for just the events that are already queued, which even the shortest wait reads.
fn Watcher.catch_up(edit self) -> Bool { @listen(1ms, batches_in_a_full_queue) }

// Waits for events for at most `time`, and passes on which bundles were touched or moved. Returns
// whether any of them had settled.
fn Watcher.listen(edit self, time: Duration, max_batches: Int) -> Bool {
  claim any Activity.wait returned told {
    every id, earlier in (old @tracker).bundles {
      @tracker.bundles.get(id) is some(now)
        and heeds(now, earlier, told.touched.has(id), told.moved.has(id))
    }
  }

  _ = make_way_for_checks(edit @activity)
  heard = @activity.wait(time, max_batches)
  var was_any_settled = false
  for id in heard.moved {
    invariant every other, earlier in (old @tracker).bundles {
      @tracker.bundles.get(other) is some(now)
        and heeds(now, earlier, false, heard.moved.has(other) and not _rest.has(other))
    }

    if @tracker.note_move(id) { was_any_settled = true }
  }

  for id in heard.touched {
    invariant every other, earlier in (old @tracker).bundles {
      @tracker.bundles.get(other) is some(now)
        and heeds(
          now,
          earlier,
          heard.touched.has(other) and not _rest.has(other),
          heard.moved.has(other),
        )
    }

    if @tracker.disturb(id) { was_any_settled = true }
  }

  was_any_settled
}

// Lets the next checks start, once their scratch files can't fill another bundle's queue of events.
// Returns whether the line has moved on meanwhile.
fn make_way_for_checks(edit activity: Activity) -> Bool {
  first = Checks.first_in_line(checked_apart)
  activity.set_apart(first)
  Checks.give_leave(first)
  Checks.first_in_line(checked_apart) != first
}

// Reads events whenever `work` waits or yields, since a queue can fill in a few milliseconds.
fn listen_during<R, E>(edit activity: Activity, work: fn() -> R fails E) -> R {
  tasks.cancel_when_with(
    edit activity,
    work,
    listener => while not tasks.is_canceled() {
      if make_way_for_checks(edit listener) { continue }
      tasks.cancel_on_wake(lineup.verdict_given, () => listener.gather())
      _ = tasks.sleep(1ms)
    },
  )
}

// A touch costs a bundle its quiet time, and a move costs a settled one its name. Nothing else
// changes.
spec fn heeds(now: Tracked, earlier: Tracked, was_touched: Bool, was_moved: Bool) -> Bool {
  now.name == earlier.name
    and now.has_moved == (earlier.has_moved or was_moved and earlier.bundle.status.is_settled())
    and if was_touched {
      now.bundle.baseline is none
    } else {
      identical(now.bundle, earlier.bundle)
    }
}

// A cancel makes every file call fail, so the findings of a round that it cut short aren't posted.
fn Watcher.publish_round(edit self, round: Round, say: fn(Line)) {
  if not tasks.is_canceled() { @publish(say, other_problems: round.survey.problems) }
}

// Brings the notices and the queue of checks into line with the states. Any trouble with the
// notices, along with `other_problems`, replaces `@problems`.
fn Watcher.publish(edit self, say: fn(Line), other_problems: [Text] = []) {
  claim before Notices.publish(_, tracked) { identical(tracked, old @tracker) }
  claim any Checks.update(requests) returned _ {
    last check_requests(tracked) returned due
      and identical(tracked, old @tracker)
      and identical(due, requests)
  }

  var changes = listen_during(edit @activity, () => @notices.publish(@tracker))
  changes.problems.extend(other_problems)
  Checks.update(check_requests(@tracker))

  // A cancel makes every file call fail, which isn't worth reporting.
  if tasks.is_canceled() { changes.problems.clear() }
  @report(changes, say)
}

fn check_requests(tracker: Tracker) -> List<Request> {
  // Nothing is checked before it has settled, or again while it has a verdict, and none is left
  // out.
  claim every request in result {
    tracker.bundles.get(request.id) is some(each)
      and each.bundle.awaits_verdict()
      and request.quiet_since == each.bundle.quiet_since
  }

  claim every id, each in tracker.bundles {
    if each.bundle.awaits_verdict() {
      any request in result { request.id == id }
    }
  }

  tracker.bundles.filter_map((id, each) => if each.bundle.awaits_verdict() {
    Request { id, name: each.name, quiet_since: each.bundle.quiet_since }
  } else {
    none
  })
}

fn Watcher.report(edit self, changes: Changes, say: fn(Line)) {
  for event in changes.events { say(:event(event)) }
  for problem in changes.problems {
    if not @problems.has(problem) { say(:problem(problem)) }
  }

  @problems = Set.of(changes.problems)
}

fn Watcher.outcome(self) -> Outcome {
  if @software.ending != :exited(0) { return :software_failed }
  is_all_ready = @tracker.bundles.all((_, each) => each.bundle.status is :ready(_))
  if is_all_ready and @problems.is_empty() { :all_ready } else { :unfinished }
}
