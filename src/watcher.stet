// The loop that inspects the software and its bundles, and publishes what it finds.
part watcher/rounds, watcher/leases, watcher/verdicts, watcher/events
part watcher/leave, watcher/publishing, watcher/ending

import io
import tasks
import ./activity { Activity }
import ./bundle { QuietPeriod, Span }
import ./check { Check }
import ./folders { Draft, Survey }
import ./ignored { Pattern }
import ./inboxes { batches_at_a_time, batches_in_a_full_queue, checked_apart }
import ./inspection { FileId, Found, Writers, delays }
import ./journal { Backlog, Line }
import ./lineup { Checks, Lineup, Request }
import ./notices { Changes, Notices }
import ./processes
import ./software { Software }
import ./tracker { Tracked, Tracker }

// What the operator has asked for.
pub data Config {
  scans: Path,
  quiet: QuietPeriod,
  interval: Duration,
  keeps_watching: Bool,
  check: Check?,
  patterns: List<Pattern>,
}

pub type Watcher {
  config: Config,
  software: Software,
  notices: Notices,
  tracker: Tracker,
  activity: Activity,
  // The bundles whose leases outlasted the latest inspection.
  kept: Map<FileId, Draft> = Map(),
  // What went wrong in the latest round. A problem that lasts is only logged once.
  problems: Set<Text> = Set(),
}
  claim @tracker.quiet == @config.quiet and @tracker.needs_pass == (@config.check is not none)

pub fn Watcher.new(config: Config, take software: Software, take notices: Notices) -> Watcher {
  claim identical(result.config, config) and result.tracker.needs_pass == (config.check is not none)

  Watcher {
    config,
    software,
    notices,
    tracker: Tracker(config.quiet, needs_pass: config.check is not none),
    activity: Activity(config.scans, config.patterns),
  }
}

// Watches until nothing more can happen, or until the task is canceled. `say` gets each line.
pub fn Watcher.run(edit self, say: fn(Line)) -> Outcome {
  // A print blocks while nobody reads it, and no notice could be withdrawn meanwhile.
  claim never uses Log except [say, notices.try_lock]
  claim never uses Stdout except [say]

  with Checks = Lineup(checks_need_leave(@config.patterns)) {
    check = @config.check else return @main_loop(say)
    scans = @config.scans
    tasks.cancel_when(() => @main_loop(say), () => lineup.serve(scans, check))
  }
}

fn Watcher.main_loop(edit self, say: fn(Line)) -> Outcome {
  loop {
    if @software.poll() is some(ending) { say(:event(ending.describe())) }

    // This is asked first, so that the inspection sees all that the software ever did.
    is_over = @software.is_over()
    round = @inspect()
    @publish_round(round, say)
    next_inspection = Clock.monotonic() + @config.interval
    @wait_for_leases(round, next_inspection, say)
    @pass_on_warnings(say)
    if tasks.is_canceled() { break }

    is_done = is_over and not @has_more_to_do()
    if is_done and @wind_up(say) { return @outcome() }
    @pause(next_inspection, awaits_output: is_done, say)
  }

  @stop(say)
  :unfinished
}

// Waits until the next inspection is due. Neither a withdrawal nor a verdict waits for that, and
// nor does the end of the run.
fn Watcher.pause(edit self, deadline: MonotonicTime, awaits_output: Bool, say: fn(Line)) {
  while not tasks.is_canceled() {
    if @hear_verdicts(say) {
      @confirm_passes(Map(), say)

      // The run may only have been waiting for its checks.
      if not @has_more_to_do() and @software.is_over() { return }
    }

    time = deadline - Clock.monotonic()
    if time <= 0s or @tracker.needs_inspection() { return }
    if awaits_output and Backlog.is_empty() { return }
    if Checks.has_verdicts() { continue }
    was_any_settled = tasks.cancel_on_wake(
      lineup.verdict_given,
      () => tasks.cancel_on_wake(journal.all_printed, () => @listen(time, batches_at_a_time)),
    )

    if was_any_settled { @publish(say) }
    @pass_on_warnings(say)

    // Events gather meanwhile, so that a busy check doesn't wake this program for every write.
    _ = tasks.sleep(min(1ms, deadline - Clock.monotonic()))
  }
}
