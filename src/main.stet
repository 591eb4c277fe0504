// finished-scan [OPTIONS] --scans FOLDER --notices FOLDER PROGRAM [ARGUMENT...]
import cli
import error
import exec
import io
import sockets
import ./bundle { QuietPeriod }
import ./check { Check }
import ./ignored { Pattern }
import ./journal { Backlog, Journal, Line }
import ./notices { Notices }
import ./software { Software }
import ./tracker
import ./watcher { Config, Watcher }

// Runs a scanning program, and announces each bundle once that program and its helpers have
// finished writing it.
data Options {
  scans: cli.File,            // has a folder for each bundle, with its pages listed in pages.txt
  notices: cli.File,          // where to keep ready/ and waiting/
  quiet: QuietPeriod = 10s,   // longer than any pause between two helpers
  every: Interval = 500ms,    // the pause between inspections
  keep_watching: Bool,        // go on after the program and its helpers have ended
  check: AtMostOneCheck,      // a shell command that has to succeed in a bundle's folder
  check_limit: Interval?,     // how long one check may take (60s by default)
  ignore: List<cli.AnyText>,  // a name in a bundle that doesn't count, with * for any characters
  program: cli.Setting,
  arguments: cli.Rest,
}
  where not check.is_empty() or check_limit is none, "--check-limit needs --check",
    ignore.all(given => ignored.is_pattern(given.text())), "--ignore can't be empty, or have a /"

Options is cli.Cli {
  scans as "--scans FOLDER"
  notices as "--notices FOLDER"
  check as "--check COMMAND"
  ignore as "--ignore PATTERN"
  program as "PROGRAM"
  arguments as "ARGUMENT"
}

// Apart from the scanning program and the checks, only the notices module changes a file.
claim never uses files except [
  files.read,
  Notices.open,
  Notices.publish,
  Notices.clear,
  exec.start,
  exec.start_detached,
]

// The states are made once, so nothing but an inspection, a touch or a verdict can change them.
claim never uses tracker.Tracker.new except [Watcher.new]
claim never uses tracker.Tracker.judge except [Watcher.hear_verdicts]

type Interval = Duration where it > 0s, "has to be longer than 0s"
type ShellLine = Text where not it.is_blank(), "can't be blank"

// Of an option that isn't a list, the last use would silently replace the others.
type AtMostOneCheck = List<ShellLine> where it.size <= 1, "can only be given once"

const default_check_limit = 60s
const not_started: u8 = 2  // the exit code

fn Options.config(self) -> Config {
  Config {
    scans: @scans.path(),
    quiet: @quiet,
    interval: @every,
    keeps_watching: @keep_watching,
    check: @check.first().map(line => Check {
      command: exec.any_program("/bin/sh", ["-c", line]),
      limit: @check_limit else default_check_limit,
    }),
    patterns: @ignore.map(given => Pattern(given.text())),
  }
}

// An earlier run's notices have to go before the software can change their bundles, and even if the
// scans can't be reached. But if the folders overlap, what looks like a notice may be a page.
fn start(options: Options, say: fn(Line)) -> Watcher {
  config = options.config()
  layout = layout_of(config.scans, options.notices.path())
  if layout is :overlapping {
    fail error.other("neither of --scans and --notices can be inside the other")
  }

  board = withdraw_old_notices(options.notices.path(), say)
  if layout is :unknown(cause) { fail cause }
  _ = io.Folder.open_to_read(config.scans)

  command = exec.any_program(options.program.setting(), options.arguments.texts())
  software = Software.start(command, is_beside_checks: config.check is not none)
  Watcher(config, software, board)
}

type Layout = apart | overlapping | unknown(cause: io.Error)

fn layout_of(one: Path, other: Path) -> Layout {
  overlaps = (io.is_within(other, one) or io.is_within(one, other)) catch e { return :unknown(e) }
  if overlaps { :overlapping } else { :apart }
}

fn withdraw_old_notices(folder: Path, say: fn(Line)) -> Notices {
  var board = Notices.open(folder)
  cleared = board.clear()
  for event in cleared.events { say(:event(event)) }
  if cleared.problems.first() is some(problem) { fail error.other("{problem}") }
  board
}

// The watcher withdraws its notices on a signal, and logs any failure. But a signal may also come
// just after the watching has ended, when the lock has been let go and another run may have it.
fn withdraw_after_signal(folder: Path) {
  var board = Notices.open(folder) catch _ { return }
  _ = board.clear()
}

// Returns the exit code.
fn run(options: Options, say: fn(Line)) -> u8 {
  var watching = start(options, say) catch e { return io.report(not_started, "finished-scan: {e}") }
  watching.run(say).exit_code
}

// The generated help says of every list that it can be repeated.
fn print_help(lines: [LogLine]) -> u8 {
  for line in lines {
    text = line.unquoted()
    is_check = text.trim_start().starts_with("--check ")
    Console.print(if is_check { text.replace("can be repeated", "only once") } else { "{text}" })
  }

  0
}

fn main() -> u8 {
  options = cli.read<Options>("finished-scan", prints_help: false) catch e {
    return if e.reason is :help { print_help(e.help) } else { cli.report(e) }
  }

  (exit_code, received) = sockets.until_signal([:int, :term, :hup, :quit], 10s, () => {
    with Backlog = Journal.new() { journal.with_printer(say => run(options, say)) }
  })

  if received is some(signal) {
    if exit_code != not_started { withdraw_after_signal(options.notices.path()) }
    Signals.exit_with_signal(signal)
  }

  exit_code
}
