// Prints events and problems from a task of its own. If printing held up the inspections, a paused
// terminal would leave notices standing after their bundles had changed.
import exec
import io
import net
import printf
import system
import tasks

// How many lines may wait for a slow reader. Any more are counted, and left out.
const max_waiting_lines = 100_000

// An event goes to standard output, and a problem to standard error.
pub type Line = event(Text) | problem(Text)

const line_added = tasks.Notify.new()
pub const all_printed = tasks.Notify.new()

// The lines that have yet to be printed, including the one that's under way.
pub type Journal {
  capacity: Size,
  lines: Deque<Line> = Deque(),
  dropped: Int = 0,
  is_closed: Bool = false,
}

pub shared port Backlog = Journal { add, first, remove_first, is_empty, close, is_open }

pub fn Journal.new(capacity: Size = max_waiting_lines) -> Journal { Journal { capacity } }

fn Journal.add(edit self, line: Line) {
  if @lines.size < @capacity { @own_up() }
  if @lines.size < @capacity { @lines.push_back(line) } else { @dropped += 1 }
  line_added.wake_all()
}

fn Journal.first(self) -> Line? { @lines.first() }

fn Journal.remove_first(edit self) {
  _ = @lines.pop_front()
  if @lines.is_empty() { @own_up() }
  if @lines.is_empty() { all_printed.wake_all() }
}

// Adds a line that says how many were left out, if any were.
fn Journal.own_up(edit self) {
  if @dropped == 0 { return }
  @lines.push_back(:event("skipped {@dropped.with_noun("line", "lines")} of output"))
  @dropped = 0
}

pub fn Journal.is_empty(self) -> Bool { @lines.is_empty() }

fn Journal.close(edit self) {
  @is_closed = true
  line_added.wake_all()
}

fn Journal.is_open(self) -> Bool { not @is_closed }

// Runs `work`, and prints each line that it passes to its argument. This only returns once they've
// all been printed, however long that takes.
pub fn with_printer(work: fn(fn(Line)) -> u8) -> u8 {
  (exit_code, _) = tasks.all(
    () => {
      code = work(line => Backlog.add(line))
      Backlog.close()
      code
    },
    // After a signal, it still prints which notices were withdrawn.
    () => tasks.uncanceled(forever, print_until_closed),
  )

  exit_code
}

fn print_until_closed() {
  var printer = Printer {}
  loop {
    _ = line_added.wait_until(forever, () => not (Backlog.is_empty() and Backlog.is_open()))
    printer.print(Backlog.first() else return)
    Backlog.remove_first()
  }
}

type Printer { errors: net.ConnId? = none, has_warned: Bool = false }

fn Printer.print(edit self, line: Line) {
  match line {
    :problem(problem) => @log(problem)
    :event(event) => io.write_stdout("{printf.replace_control_chars(event)}\n") catch e {
      if not @has_warned { @log("events can't be printed: {e}") }
      @has_warned = true
    }
  }
}

// `Log.line` is only the last resort, since it stops every task while standard error is full.
fn Printer.log(edit self, problem: Str) {
  line: LogLine = "finished-scan: {system.unquoted_line(problem)}"
  if @errors is none and Exec.standard_stream(:error) is :ok(errors) { @errors = errors }
  if @errors is some(errors) {
    _ = Net.write(errors, "{line.unquoted()}\n")
  } else {
    Log.line(line)
  }
}
