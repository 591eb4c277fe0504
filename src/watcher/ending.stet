// The end of a run, because nothing is left to do or because it was canceled.
part of watcher

// If the last lines take longer than this to print, the run ends with another inspection.
const max_wait_for_output = 20ms

pub table Outcome | exit_code: u8 {
  all_ready       | 0
  unfinished      | 1
  software_failed | 3
}

// Whether the run would go on without the software.
fn Watcher.has_more_to_do(self) -> Bool {
  @config.keeps_watching
    or @tracker.bundles.any(
      (_, each) => each.bundle.status is :settling | :checking or each.has_moved
    )
}

// Returns whether the run can end. The program can't until its output has been read, so nor can the
// watching.
fn Watcher.wind_up(edit self, say: fn(Line)) -> Bool {
  _ = journal.all_printed.wait_until(max_wait_for_output, () => Backlog.is_empty())

  // While the last notices were being saved, a bundle may have changed, or the lock file gone.
  _ = @catch_up()

  // No inspection may follow to find the last one's problems again, and the exit code goes by them.
  @publish(say, other_problems: @problems.keys())
  Backlog.is_empty() and not @has_more_to_do() and not tasks.is_canceled()
}

fn Watcher.outcome(self) -> Outcome {
  if @software.ending != :exited(0) { return :software_failed }
  is_all_ready = @tracker.bundles.all((_, each) => each.bundle.status is :ready(_))
  if is_all_ready and @problems.is_empty() { :all_ready } else { :unfinished }
}

// Ends a canceled run. Helpers may go on working, and nobody would be left to withdraw a notice.
fn Watcher.stop(edit self, say: fn(Line)) {
  as_cleanup(() => {
    @report(@notices.clear(), say)
    @software.ask_to_stop()
  })
}
