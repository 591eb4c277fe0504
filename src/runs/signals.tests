// A run is stopped by a signal, even while its output isn't being read.
import exec { Script }
import io
import sim
import tasks
import unix
import ../fake_leases { Holders, LeasedFileInfo, Leases, take_lease }
import ../fake_scans { add_bundle }
import ../main { prepare, prepare_unfinished, printed, run_main }
import ../watcher

with watcher

test "a signal withdraws every notice, and is passed on to the program" {
  prepare()
  Signals.after(1m, :term)
  _ = run_main()
  expect printed() == ["waiting one: it has to stay quiet for 10s", "ready one", "withdrawn one"]
  expect io.list_names("out/ready").is_empty() and Exec.signals == [:term]
}

test "each signal that asks a run to stop leaves no notice, whenever it comes, and then ends it" {
  sim.set_max_delay(0ms)
  prepare_unfinished()
  add_bundle("ready", ["a", "maps/b"])
  add_bundle("leased", ["a", "maps/b"])
  signal = each(unix.SignalKind.int, :term, :hup, :quit)

  // By the last of these, a notice is out and an inspection is waiting for the lease.
  Signals.after(each(1s, 10_200ms, 11_500ms), signal)
  with Leases = Holders.new(), FileInfo = LeasedFileInfo {} {
    take_lease("scans/leased/a", 1h)
    _ = tasks.limit_waits(1m, () => run_main())
  }

  expect io.list_names("out/ready").is_empty() and io.list_names("out/waiting").is_empty()
  expect Exec.signals == [:term] and Signals.exit_signal == signal
}

// Takes some lines at once, and then no more until a time.
type SlowReader { lines_at_once: Int, resumes_at: MonotonicTime }

SlowReader is Stdout {
  forward write, flush

  fn write_unbuffered(self, data: [u8], more_ms: Int) -> Stdout.write_unbuffered {
    if Stdout.write_unbuffered.calls.size >= @lines_at_once {
      _ = tasks.sleep(@resumes_at - Clock.monotonic())
    }

    Stdout.write_unbuffered(data, more_ms)
  }
}

type LineCount = Int where 0 <= it <= 3
type Centiseconds = Int where 0 <= it <= 400
type Interruption = page_removed | page_replaced | signal

test "a run heeds changes and signals until it ends, however slowly its output is read" (
  lines_at_once: LineCount,
  interrupted_at: Centiseconds,
  interruption: Interruption,
) {
  sim.set_max_delay(0ms)
  prepare(["--quiet", "1s"], scan: Script {})
  (time, resumes_at) = (10ms * interrupted_at + 5ms, Clock.monotonic() + 8s)
  if interruption is :signal { Signals.after(time, :term) }
  with Stdout = SlowReader { lines_at_once, resumes_at } {
    (exit_code, was_running) =
      tasks.race(() => run_main(), () => interrupt(time, interruption) catch e { panic("{e}") })

    if lines_at_once < 3 { expect was_running }
    if Stdout.write_unbuffered.calls.size > lines_at_once { expect Clock.monotonic() >= resumes_at }
    if was_running and interruption is :signal {
      expect Signals.exit_signal == :term
      expect io.list_names("out/ready").is_empty() and io.list_names("out/waiting").is_empty()
    } else {
      is_whole = io.exists("scans/one/b")
      expect exit_code == (if is_whole { 0 } else { 1 }) and io.exists("out/ready/one") == is_whole
    }
  }
}

// Returns false if it's canceled before it has done anything.
fn interrupt(time: Duration, interruption: Interruption) -> Bool {
  if tasks.sleep(time) is not :woke { return false }
  match interruption {
    :page_removed => io.remove("scans/one/b", durable: false)
    :page_replaced => io.save("scans/one/b", "stamped", durable: false)
    :signal => {}  // The fake only sends one on time if it's scheduled before main starts.
  }

  _ = tasks.sleep(100ms)
  expect not Fs.files.has("out/ready/one")
  _ = tasks.sleep(3s)
  expect Fs.files.has("out/ready/one") == (interruption is :page_replaced)
  _ = tasks.sleep(forever)
  true
}
