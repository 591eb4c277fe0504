// Prints events from a task of its own. If printing held up the inspections, a paused terminal
// would leave notices standing after their bundles had changed.
import io
import printf
import queue
import tasks

// How many lines may wait for a slow reader. Any more are counted, and left out.
const max_waiting_lines = 100_000

// Runs `work`, and prints each line that it passes to its argument.
pub fn with_printer(work: fn(fn(Text)) -> u8, capacity: Size = max_waiting_lines) -> u8 {
  queue.Queue<Text>.new(capacity).with_handle(lines => {
    (exit_code, _) = tasks.all(
      () => {
        var dropped = 0
        code = work(event => {
          if dropped > 0 and queue.try_put(lines, dropped_line(dropped)) { dropped = 0 }
          if not queue.try_put(lines, printf.replace_control_chars(event)) { dropped += 1 }
        })

        if dropped > 0 { _ = queue.put(lines, dropped_line(dropped)) }
        queue.close(lines)
        code
      },
      // After a signal, it still prints which notices were withdrawn.
      () => tasks.uncanceled(forever, () => {
        var has_warned = false
        while queue.pop(lines) is :ok(line) {
          io.write_stdout("{line}\n") catch e {
            if not has_warned { Log.line("finished-scan: events can't be printed: {e}") }
            has_warned = true
          }
        }
      }),
    )

    exit_code
  })
}

fn dropped_line(count: Int) -> Text { "skipped {count.with_noun("line", "lines")} of output" }
