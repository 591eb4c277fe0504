// Runs with --check.
import exec { Script }
import io
import sim
import tasks
import unix
import ../fake_leases { Holders, LeasedFileInfo, Leases, take_lease }
import ../fake_scans { add_bundle }
import ../main {
  add_empty_bundles, beside_main, long_scan, prepare, printed, ready_after, run_main, settling,
  touch,
}
import ../watcher

with watcher

const checking = "waiting one: it is being checked"

// Each check plays this script.
fn prepare_check(check: Script, options: [Text] = [], scan: Script = long_scan) {
  sim.set_max_delay(0ms)
  prepare(["--check", "look"] + options, scan)
  Exec.register("/bin/sh", check)
}

fn checks_started() -> Int {
  Exec.calls.count(words => words == ["/bin/sh", "-c", "look"])
}

test "a run waits for the check, but not for --every, and its exit code has the verdict" {
  (check_code, scan_code) = (each(0, 5), each(0, 9))
  check = Script { steps: [:sleep(20s)], code: check_code }
  prepare_check(check, ["--every", "1h"], Script { code: scan_code })
  began = Clock.monotonic()
  expect run_main() == if scan_code != 0 { 3 } else if check_code != 0 { 1 } else { 0 }
  expect Clock.monotonic() - began < 1h + 21s and checks_started() == 1
  expect printed().filter(line => line.contains("one")) == [
    settling,
    checking,
    if check_code == 0 {
      "ready one"
    } else {
      "waiting one: the check failed: it exited with code 5"
    },
  ]
}

type Given = check | joined_check | limit | pattern | quiet
type CommandLine = List<Given> where it.size <= 5

test "whatever the options, a bundle isn't announced until every check given has run" (
  line: CommandLine,
) {
  prepare_check(Script {}, scan: Script {})
  Env.arguments = ["--scans", "scans", "--notices", "out"]
  var checks = List<Text>()
  for number, given in line {
    if given is :check | :joined_check { checks.push("look-{number}") }
    match given {
      :check => Env.arguments.extend(["--check", "look-{number}"])
      :joined_check => Env.arguments.push("--check=look-{number}")
      :limit => Env.arguments.extend(["--check-limit", "5s"])
      :pattern => Env.arguments.extend(["--ignore", "--check"])
      :quiet => Env.arguments.extend(["--quiet", "1s"])
    }
  }

  Env.arguments.extend(["scan", "--check", "colour"])
  exit_code = run_main()
  if checks.size > 1 or checks.is_empty() and line.has(:limit) {
    expect exit_code == 2 and Exec.calls.is_empty() and Log.lines[0].contains("--check")
  } else {
    expect exit_code == 0 and Exec.calls[0] == ["scan", "--check", "colour"]
    expect Exec.calls[1..].map(words => copy words[2]) == checks
  }
}

test "a verdict stands through a rename, and goes with a touch" {
  code = each(0, 1)
  prepare_check(Script { code })
  beside_main(() => {
    expect ready_after(1m).size == 1 - code
    io.rename("scans/one", "scans/two")
    expect ready_after(1m).size == 1 - code and checks_started() == 1

    Exec.register("/bin/sh", Script { code: 1 - code })
    touch("two/a")
    expect ready_after(20ms).is_empty() and io.read_text("out/waiting/two").contains("quiet")
    expect ready_after(11s).size == code and checks_started() == 2
  })
}

test "an ignored file neither kills a check nor discards its verdict" {
  code = each(0, 1)
  prepare_check(Script { steps: [:sleep(20s)], code }, ["--ignore", "*.tmp"])
  beside_main(() => {
    for number in 0..20 {
      _ = tasks.sleep(3s)
      touch("one/{number}.tmp")
    }

    expect ready_after(1m).size == 1 - code and printed().size == 3
    expect checks_started() == 1 and Exec.signals.is_empty()
  })
}

test "a check is killed at once if its bundle is touched, removed or moved away" {
  prepare_check(Script { steps: [:sleep(50s)] }, ["--every", "1h"])
  change = each(0..3)
  beside_main(() => {
    _ = tasks.sleep(1h + 10s)
    expect printed() == [settling, checking] and Exec.signals.is_empty()
    match change {
      0 => touch("one/a")
      1 => io.remove_tree("scans/one")
      else => io.rename("scans/one", "away")
    }

    expect ready_after(100ms).is_empty() and Exec.signals == [:kill]
    expect ready_after(10m).is_empty() and not printed().any(line => line.contains("failed"))
  })
}

test "a check has a minute by default" {
  prepare_check(Script { steps: [:sleep(61s)] }, scan: Script {})
  expect run_main() == 1
    and io.read_text("out/waiting/one") == "the check failed: it took longer than 60s\n"
}

test "why a check couldn't be started is logged" {
  prepare_check(Script { runnable: false }, scan: Script {})
  expect run_main() == 1
    and printed().last() == "waiting one: the check failed: it couldn't be started"
  expect Log.lines
    == ["finished-scan: the check of one couldn't be started: the shell isn't a program"]
}

test "a signal kills the checks, and starts no more" {
  prepare_check(Script { steps: [:sleep(50s)] })
  for number in 0..5 { add_bundle("other-{number}", ["a", "maps/b"]) }
  Signals.after(20s, each(unix.SignalKind.int, :term, :hup, :quit))
  _ = tasks.limit_waits(21s, () => run_main())
  expect checks_started() == 4 and Exec.signals.count(signal => signal is :kill) == 4
  expect io.list_names("out/waiting").is_empty()
    and not printed().any(line => line.contains("failed"))
}

test "a pass isn't enough if a page was opened during the check" {
  prepare_check(Script { steps: [:sleep(20s)] }, ["--every", "1h"])
  beside_main(() => {
    _ = tasks.sleep(1h + 10s)
    page = io.open_to_write("scans/one/b")
    expect ready_after(20s).is_empty()
    expect printed()
      == [settling, checking, `waiting one: "b" is open for writing by another program`]
    page.close()
  })
}

test "a pass has only its own bundle inspected" {
  prepare_check(Script { steps: [:sleep(20s)] }, ["--every", "1h"])
  add_empty_bundles()
  beside_main(() => {
    _ = tasks.sleep(1h + 10s)
    lines = printed().size
    io.save("scans/other-0/pages.txt", "a\n")  // An inspection would give it another reason.
    expect ready_after(11s) == ["one"] and printed()[lines..] == ["ready one"]
  })
}

test "a passed bundle's own reader only delays it until it answers, or is found to keep its lease" {
  prepare_check(Script { steps: [:sleep(20s)] }, ["--every", "1h"])
  answers_in = each(5ms, 800ms, 1h)
  with Leases = Holders.new(), FileInfo = LeasedFileInfo {} {
    beside_main(() => {
      _ = tasks.sleep(1h + 10s)
      take_lease("scans/one/a", answers_in)
      expect ready_after(11_100ms).size == if answers_in < 1s { 1 } else { 0 }
      expect printed().last()?.contains("busy") == (answers_in > 1s) and checks_started() == 1
    })
  }
}
