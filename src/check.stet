// Runs the office's check once, in one bundle's folder.
import exec
import io
import net
import tasks
import ./last_line { LastLine }
import ./verdict { Failure, Verdict }

// A check that's dropped before it has ended would be taken for a helper. One that's stuck is given
// up on within ten seconds of its kill.
const max_wait_for_kill = 15s

// The output of a check that has ended is closed, unless it passed that to another program.
const max_wait_for_output = 1s

// What a pipe holds by default.
const chunk_bytes = 65_536

pub data Check { command: Command, limit: Duration }

// Returns none if the task is canceled, which kills the check.
pub fn Check.run(self, folder: io.Folder) -> Verdict? {
  claim exec.start.calls.size <= 1
  claim if result is some(given) and given.failure is none {
    last exec.wait_for_end returned :exited(0)
  }

  // The verdict's times enclose the whole run.
  claim before exec.start { Clock.monotonic.calls.size == 1 }
  claim before exec.wait_for_end { Clock.monotonic.calls.size == 1 }
  claim if result is some(given) {
    Clock.monotonic.calls.map(call => call.result) == [given.began, given.ended]
  }

  began = Clock.monotonic()
  failure = match start(@command, folder) catch e { exec.StartResult.failed(e) } {
    :started(child) => supervise(child, @limit)
    :not_runnable => some(Failure.not_started("the shell isn't a program"))
    :failed(reason) => some(Failure.not_started("{reason}"))
  }

  if tasks.is_canceled() { return none }
  Verdict { began, ended: Clock.monotonic(), failure }
}

// In a tree, all that the check leaves behind is killed when it ends, and its orphans don't pass to
// this program, where they'd be taken for helpers.
fn start(command: Command, folder: io.Folder) -> exec.StartResult {
  options = exec.Start { input: :discard, output: :pipe, error: :same_as_output, group: :tree(0s) }
  in_bundle = options.in_folder(folder.handle)

  // A cancel would drop the check half started.
  tasks.uncanceled(forever, () => exec.start(command, in_bundle))
}

// Returns none if the check passed.
fn supervise(child: exec.Child, limit: Duration) -> Failure? {
  output = Exec.stream(child, :output) else panic("the output is a pipe")
  var last_line = LastLine.new()

  // The output may be closed long before the check ends, or kept open by some other program.
  tasks.limit_waits(
    limit,
    () => tasks.cancel_when(
      () => {
        read_to_end(output, edit last_line)
        _ = tasks.sleep(forever)
      },
      () => { _ = Exec.wait_without_reaping(child) },
    ),
  )

  is_overdue = not Exec.has_ended(child)
  if is_overdue { _ = Exec.signal(child, :kill, true) }
  ending = tasks.uncanceled(if is_overdue { max_wait_for_kill } else { forever }, () => {
    // Otherwise leftovers are logged, which stops every task while standard error is full.
    _ = exec.wait_and_kill_leftovers(child)
    exec.wait_for_end(child)
  })

  if is_overdue { return Failure.too_slow(limit) }
  match ending {
    :exited(0) => none
    :exited(code) => {
      tasks.uncanceled(max_wait_for_output, () => read_to_end(output, edit last_line))
      Failure.exited(code, last_line.finish())
    }
    :killed(signal) => Failure.killed(signal)
    :timed_out | :gone => panic("it has ended, and is only waited for here")
  }
}

fn read_to_end(output: net.ConnId, edit last_line: LastLine) {
  var chunk = List<u8>()
  while Net.read(output, edit chunk, chunk_bytes) is :ok(_) {
    last_line.add(chunk)
    chunk.clear()

    // A flood never has to be waited for, and would take as much time as the inspections get.
    _ = tasks.sleep(0s)
  }
}
