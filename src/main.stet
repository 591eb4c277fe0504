// finished-scan [OPTIONS] --scans FOLDER --notices FOLDER PROGRAM [ARGUMENT...]
import cli
import error
import exec
import io
import sockets
import ./bundle { QuietPeriod }
import ./check { Check }
import ./ignored { Pattern }
import ./journal { Backlog, Journal, Line }
import ./notices { Notices }
import ./software { Software }
import ./tracker
import ./watcher { Timing, Watcher }

// Runs a scanning program, and announces each bundle once that program and its helpers have
// finished writing it.
data Options {
  scans: cli.File,            // has a folder for each bundle, with its pages listed in pages.txt
  notices: cli.File,          // where to keep ready/ and waiting/
  quiet: QuietPeriod = 10s,   // longer than any pause between two helpers
  every: Interval = 500ms,    // the pause between inspections
  keep_watching: Bool,        // go on after the program and its helpers have ended
  check: AtMostOneCheck,      // a shell command that has to succeed in a bundle's folder
  check_limit: Interval?,     // how long one check may take (60s by default)
  ignore: List<cli.AnyText>,  // a name in a bundle that doesn't count, with * for any characters
  program: cli.Setting,
  arguments: cli.Rest,
}
  where not check.is_empty() or check_limit is none, "--check-limit needs --check",
    ignore.all(given => ignored.is_pattern(given.text())), "--ignore can't be empty, or have a /"

Options is cli.Cli {
  scans as "--scans FOLDER"
  notices as "--notices FOLDER"
  check as "--check COMMAND"
  ignore as "--ignore PATTERN"
  program as "PROGRAM"
  arguments as "ARGUMENT"
}

// Apart from the scanning program and the checks, only the notices module changes a file.
claim never uses files except [
  files.read,
  Notices.open,
  Notices.publish,
  Notices.clear,
  exec.start,
  exec.start_detached,
]

// The states are made once, so nothing but an inspection, a touch or a verdict can change them.
claim never uses tracker.Tracker.new except [Watcher.new]
claim never uses tracker.Tracker.judge except [Watcher.hear_verdicts]

type Interval = Duration where it > 0s, "has to be longer than 0s"
type ShellLine = Text where not it.is_blank(), "can't be blank"

// Of an option that isn't a list, the last use would silently replace the others.
type AtMostOneCheck = List<ShellLine> where it.size <= 1, "can only be given once"

const default_check_limit = 60s
const not_started: u8 = 2  // the exit code

fn withdraw_old_notices(folder: Path, say: fn(Line)) -> Notices {
  var board = Notices.open(folder)
  cleared = board.clear()
  for event in cleared.events { say(:event(event)) }
  if cleared.problems.first() is some(problem) { fail error.other("{problem}") }
  board
}

// An earlier run's notices have to go before the software can change their bundles, and even if the
// scans can't be reached.
fn watch(
  scans: Path,
  notices_folder: Path,
  command: Command,
  check: Check?,
  patterns: [Pattern],
  timing: Timing,
  say: fn(Line),
) -> u8 {
  overlaps = (io.is_within(notices_folder, scans) or io.is_within(scans, notices_folder)) catch e {
    _board = withdraw_old_notices(notices_folder, say)
    fail e
  }

  if overlaps {
    fail error.other("neither of --scans and --notices can be inside the other")
  }

  board = withdraw_old_notices(notices_folder, say)
  _ = io.Folder.open_to_read(scans)
  software = Software.start(command, is_beside_checks: check is not none)
  var watching = Watcher(scans, timing, software, board, check, patterns)
  watching.run(say).exit_code
}

// The generated help says of every list that it can be repeated.
fn print_help(lines: [LogLine]) -> u8 {
  for line in lines {
    text = line.unquoted()
    is_check = text.trim_start().starts_with("--check ")
    Console.print(if is_check { text.replace("can be repeated", "only once") } else { "{text}" })
  }

  0
}

fn main() -> u8 {
  options = cli.read<Options>("finished-scan", prints_help: false) catch e {
    return if e.reason is :help { print_help(e.help) } else { cli.report(e) }
  }

  command = exec.any_program(options.program.setting(), options.arguments.texts())
  check = options.check.first().map(line => Check {
    command: exec.any_program("/bin/sh", ["-c", line]),
    limit: options.check_limit else default_check_limit,
  })

  patterns = options.ignore.map(given => Pattern(given.text()))
  timing = Timing {
    quiet: options.quiet,
    interval: options.every,
    keeps_watching: options.keep_watching,
  }

  (exit_code, received) = sockets.until_signal([:int, :term, :hup, :quit], 10s, () => {
    with Backlog = Journal.new() {
      journal.with_printer(say => {
        watch(
          options.scans.path(),
          options.notices.path(),
          command,
          check,
          patterns,
          timing,
          say,
        ) catch e {
          io.report(not_started, "finished-scan: {e}")
        }
      })
    }
  })

  if received is some(signal) {
    // It may have come just after the watching had ended. If not, any failure has been logged.
    if exit_code != not_started {
      {
        _board = withdraw_old_notices(options.notices.path(), _ => {})
      } catch _ {}
    }

    Signals.exit_with_signal(signal)
  }

  exit_code
}
