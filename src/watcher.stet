// The loop that inspects the software and its bundles, and publishes what it finds.
import io
import system
import tasks
import ./activity { Activity }
import ./bundle { QuietPeriod, Span }
import ./folders
import ./notices { Changes, Notices }
import ./processes
import ./software { Software }
import ./tracker { Tracker }

pub data Timing { quiet: QuietPeriod, interval: Duration, keeps_watching: Bool }

pub table Outcome | exit_code: u8 {
  all_ready       | 0
  unfinished      | 1
  software_failed | 3
}

pub type Watcher {
  scans: Path,
  timing: Timing,
  software: Software,
  notices: Notices,
  tracker: Tracker,
  activity: Activity,
  // What went wrong in the latest round. A problem that lasts is only logged once.
  problems: Set<Text> = Set(),
}

pub fn Watcher.new(
  scans: Path,
  timing: Timing,
  take software: Software,
  take notices: Notices,
) -> Watcher {
  Watcher {
    scans,
    timing,
    software,
    notices,
    tracker: Tracker(timing.quiet),
    activity: Activity(scans),
  }
}

// Watches until nothing more can happen, or until the task is canceled. `say` gets each event.
pub fn Watcher.run(edit self, say: fn(Text)) -> Outcome {
  loop {
    if @software.reap() is some(ending) { say(ending.describe()) }

    // This is asked first, so that the inspection sees all that the software ever did.
    is_over = @software.is_over()
    problems = @inspect()
    if tasks.is_canceled() { break }

    changes = @notices.publish(@tracker)
    if tasks.is_canceled() { break }
    @report(Changes { ..changes, problems: problems + changes.problems }, say)

    is_settling = @tracker.bundles.any((_, each) => each.bundle.status is :settling)
    if is_over and not is_settling and not @timing.keeps_watching { return @outcome() }
    @pause()
  }

  // Helpers may go on working, and nobody would be left to withdraw a notice.
  as_cleanup(() => {
    @report(@notices.clear(), say)
    @software.ask_to_stop()
  })

  :unfinished
}

// Updates every bundle's state, and returns the problems that aren't about any one bundle.
fn Watcher.inspect(edit self) -> List<Text> {
  var problems = List<Text>()
  began = Clock.monotonic()

  // The processes come first. Whatever a writer did before it let go then shows in the files.
  writers = processes.find_writers(@software.strangers)
  to_check = @tracker.needing_last_check(began)
  found = folders.survey(io.Folder.open_to_read(@scans), to_check) catch e {
    problems.push("can't read the scans: {e}")
    @tracker.all_unreadable("{e}")
  }

  @tracker.update(found, writers, Span { began, ended: Clock.monotonic() })
  problems
}

// Waits until the next inspection is due, which is at once if a notice has to be withdrawn.
fn Watcher.pause(edit self) {
  deadline = Clock.monotonic() + @timing.interval
  while Clock.monotonic() < deadline and not tasks.is_canceled() {
    var has_stale_notice = false
    for id in @activity.wait(deadline - Clock.monotonic()) {
      if @tracker.disturb(id) { has_stale_notice = true }
    }

    if has_stale_notice { return }

    // Events gather meanwhile, so that a busy helper doesn't wake this program for every write.
    _ = tasks.sleep(min(10ms, deadline - Clock.monotonic()))
  }
}

fn Watcher.report(edit self, changes: Changes, say: fn(Text)) {
  for event in changes.events { say(event) }
  for problem in changes.problems {
    if not @problems.has(problem) { Log.line("finished-scan: {system.unquoted_line(problem)}") }
  }

  @problems = Set.of(changes.problems)
}

fn Watcher.outcome(self) -> Outcome {
  if @software.ending != :exited(0) { return :software_failed }
  is_all_ready = @tracker.bundles.all((_, each) => each.bundle.status is :ready(_))
  if is_all_ready and @problems.is_empty() { :all_ready } else { :unfinished }
}
