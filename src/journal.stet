// Prints events and problems from a task of its own. If printing held up the inspections, a paused
// terminal would leave notices standing after their bundles had changed.
import exec
import io
import net
import printf
import queue
import system
import tasks

// How many lines may wait for a slow reader. Any more are counted, and left out.
const max_waiting_lines = 100_000

// An event goes to standard output, and a problem to standard error.
pub type Line = event(Text) | problem(Text)

// Runs `work`, and prints each line that it passes to its argument.
pub fn with_printer(work: fn(fn(Line)) -> u8, capacity: Size = max_waiting_lines) -> u8 {
  queue.Queue<Line>.new(capacity).with_handle(lines => {
    (exit_code, _) = tasks.all(
      () => {
        var dropped = 0
        code = work(line => {
          if dropped > 0 and queue.try_put(lines, dropped_line(dropped)) { dropped = 0 }
          if not queue.try_put(lines, line) { dropped += 1 }
        })

        if dropped > 0 { _ = queue.put(lines, dropped_line(dropped)) }
        queue.close(lines)
        code
      },
      // After a signal, it still prints which notices were withdrawn.
      () => tasks.uncanceled(forever, () => {
        var printer = Printer {}
        while queue.pop(lines) is :ok(line) { printer.print(line) }
      }),
    )

    exit_code
  })
}

fn dropped_line(count: Int) -> Line {
  :event("skipped {count.with_noun("line", "lines")} of output")
}

type Printer { errors: net.ConnId? = none, has_warned: Bool = false }

fn Printer.print(edit self, line: Line) {
  match line {
    :problem(problem) => @log(problem)
    :event(event) => io.write_stdout("{printf.replace_control_chars(event)}\n") catch e {
      if not @has_warned { @log("events can't be printed: {e}") }
      @has_warned = true
    }
  }
}

// `Log.line` is only the last resort, since it stops every task while standard error is full.
fn Printer.log(edit self, problem: Str) {
  line: LogLine = "finished-scan: {system.unquoted_line(problem)}"
  if @errors is none and Exec.standard_stream(:error) is :ok(errors) { @errors = errors }
  if @errors is some(errors) {
    _ = Net.write(errors, "{line.unquoted()}\n")
  } else {
    Log.line(line)
  }
}
