// finished-scan [OPTIONS] --scans FOLDER --notices FOLDER PROGRAM [ARGUMENT...]
import cli
import error
import exec
import io
import sockets
import ./bundle { QuietPeriod }
import ./journal { Line }
import ./notices { Notices }
import ./software { Software }
import ./tracker
import ./watcher { Timing, Watcher }

// Runs a scanning program, and announces each bundle once that program and its helpers have
// finished writing it.
data Options {
  scans: cli.File,           // has a folder for each bundle, with its pages listed in pages.txt
  notices: cli.File,         // where to keep ready/ and waiting/
  quiet: QuietPeriod = 10s,  // longer than any pause between two helpers
  every: Interval = 500ms,   // the pause between inspections
  keep_watching: Bool,       // go on after the program and its helpers have ended
  program: cli.Setting,
  arguments: cli.Rest,
}

Options is cli.Cli {
  scans as "--scans FOLDER"
  notices as "--notices FOLDER"
  program as "PROGRAM"
  arguments as "ARGUMENT"
}

// Apart from the scanning program, only the notices module changes a file.
claim never uses files except [
  files.read,
  Notices.open,
  Notices.publish,
  Notices.clear,
  exec.start_detached,
]

// The states are made once, so nothing but an inspection or a touch can change them.
claim never uses tracker.Tracker.new except [Watcher.new]

type Interval = Duration where it > 0s, "has to be longer than 0s"

fn withdraw_old_notices(folder: Path, say: fn(Line)) -> Notices {
  var board = Notices.open(folder)
  cleared = board.clear()
  for event in cleared.events { say(:event(event)) }
  if cleared.problems.first() is some(problem) { fail error.other("{problem}") }
  board
}

// An earlier run's notices have to go before the software can change their bundles, and even if the
// scans can't be reached.
fn watch(scans: Path, notices_folder: Path, command: Command, timing: Timing, say: fn(Line)) -> u8 {
  overlaps = (io.is_within(notices_folder, scans) or io.is_within(scans, notices_folder)) catch e {
    _board = withdraw_old_notices(notices_folder, say)
    fail e
  }

  if overlaps {
    fail error.other("neither of --scans and --notices can be inside the other")
  }

  board = withdraw_old_notices(notices_folder, say)
  _ = io.Folder.open_to_read(scans)
  var watching = Watcher(scans, timing, Software.start(command), board)
  watching.run(say).exit_code
}

fn main() -> u8 {
  options = cli.read<Options>("finished-scan") catch e { return cli.report(e) }
  command = exec.any_program(options.program.setting(), options.arguments.texts())
  timing = Timing {
    quiet: options.quiet,
    interval: options.every,
    keeps_watching: options.keep_watching,
  }

  (exit_code, received) = sockets.until_signal([:int, :term, :hup, :quit], 10s, () => {
    journal.with_printer(say => {
      watch(options.scans.path(), options.notices.path(), command, timing, say) catch e {
        io.report(2, "finished-scan: {e}")
      }
    })
  })

  if received is some(signal) { Signals.exit_with_signal(signal) }
  exit_code
}
