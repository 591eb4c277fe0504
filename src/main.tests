// Helpers for the tests in runs/, which run the real main with a fake disk, a fake /proc and
// simulated time. The scripts in test/ use real processes.
import exec { Script }
import sim
import tasks
import ./fake_proc { add_thread, own_pid }
import ./fake_scans { add_bundle }

with watcher

pub const long_scan = Script { steps: [:sleep(9h)] }
pub const settling = "waiting one: it has to stay quiet for 10s"

// Sets up a run with these options, and the finished bundle "one", whose pages are a and b.
pub fn prepare(options: [Text] = [], scan: Script = long_scan) {
  Env.arguments = ["--scans", "scans", "--notices", "out"]
  Env.arguments.extend(options)
  Env.arguments.extend(["scan", "-x"])
  add_thread(own_pid, own_pid)
  Exec.register("scan", scan)
  add_bundle("one", ["a", "b"])
}

// The same, but the page b is missing.
pub fn prepare_unfinished(options: [Text] = []) {
  prepare(options)
  io.remove("scans/one/b")
}

pub fn prepare_ignoring(patterns: [Text]) {
  sim.set_max_delay(0ms)
  var options = List<Text>()
  for pattern in patterns { options.extend(["--ignore", pattern]) }
  prepare(options)
}

pub fn run_main() -> u8 { main() }

// Plays a scene beside main, and then stops main.
pub fn beside_main(scene: concurrent fn() fails io.Error) {
  _ = tasks.cancel_when(() => main(), () => scene() catch e { panic("the scene failed: {e}") })
}

pub fn printed() -> List<Text> { Stdout.out.utf8_lossy().lines().map(line => copy line) }

pub fn ready_after(time: Duration) -> List<Text> {
  _ = tasks.sleep(time)
  io.list_names("out/ready")
}

pub fn touch(page: Str) { io.Folder.open_to_edit("scans").open_to_write(page).close() }

// Makes inspections long, with bundles that are read after "one".
pub fn add_empty_bundles() {
  for number in 0..50 { io.make_folders("scans/other-{number}") }
}
