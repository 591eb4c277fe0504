// How a run ends by itself, and with which exit code.
import exec { Script }
import io
import tasks
import ../fake_scans { add_bundle }
import ../main { beside_main, prepare, printed, ready_after, run_main }
import ../watcher

with watcher

test "a run ends once the software has, and its exit code says what's left" {
  code = each(0, 9)
  is_whole = each(true, false)
  prepare(scan: Script { code })
  if not is_whole { io.remove("scans/one/b") }
  expect run_main() == if code != 0 { 3 } else if is_whole { 0 } else { 1 }
  expect Exec.calls == [["scan", "-x"]]
  expect io.exists("out/ready/one") == is_whole and io.exists("out/waiting/one") == not is_whole
}

test "with --keep-watching, a change after the software has ended still withdraws the notice" {
  prepare(["--keep-watching"], scan: Script {})
  beside_main(() => {
    expect ready_after(1m) == ["one"]
    io.remove("scans/one/b")
    expect ready_after(1s).is_empty() and io.read_text("out/waiting/one") == "\"b\" is missing\n"
  })
}

test "a notice that can't be saved is logged once, and the run doesn't count as a success" {
  prepare(scan: Script { steps: [:sleep(20s)] })
  Fs.denied = ["out/ready/one"]
  expect run_main() == 1 and Log.lines.size == 1 and not printed().has("ready one")
}

test "a run doesn't end if a page was removed as the last notices were saved" {
  prepare(scan: Script {})
  for number in 0..20 { add_bundle("other-{number}", ["a", "maps/b"]) }
  (exit_code, _) = tasks.all(
    () => run_main(),
    () => {
      while not Fs.files.has("out/ready/one") { _ = tasks.sleep(1ms) }
      io.remove("scans/one/b", durable: false)
    },
  )

  expect exit_code == 1 and not io.exists("out/ready/one")
}

test "the next start accepts a folder that was emptied as the last notices were saved" {
  prepare(scan: Script {})
  for number in 0..20 { add_bundle("other-{number}", ["a", "maps/b"]) }
  (exit_code, _) = tasks.all(
    () => run_main(),
    () => {
      while not Fs.files.has("out/ready/other-3") { _ = tasks.sleep(1ms) }
      io.remove("out/finished-scan.lock", durable: false)
    },
  )

  expect exit_code == 0 and run_main() == 0
}
