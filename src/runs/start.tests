// What keeps a run from starting, and what becomes of an earlier run's notices.
import io
import ../main { prepare, run_main }
import ../watcher

with watcher

test "the software isn't started if the folders won't do" {
  prepare()
  (scans, out) =
    each(("nowhere", "out"), ("scans", "scans/out"), ("scans", "."), ("scans", "scans"))
  Env.arguments = ["--scans", scans, "--notices", out, "scan"]
  expect run_main() == 2 and Exec.calls.is_empty() and io.list_names("scans") == ["one"]
}

test "the software isn't started while an earlier run's notice is stuck" {
  prepare()
  io.make_folders("out/ready/one/stuck")
  io.save("out/finished-scan.lock", "")
  expect run_main() == 2 and Exec.calls.is_empty()
}

fn leave_a_notice() {
  io.make_folders("out/ready")
  io.save("out/finished-scan.lock", "")
  io.save("out/ready/one", "a\nb\n")
}

test "an earlier run's notices go even if the scans have gone" {
  prepare()
  leave_a_notice()
  io.remove_tree("scans")
  expect run_main() == 2 and io.list_names("out/ready").is_empty()
}

type Obstacle = scans_denied | scans_are_a_file | no_proc | no_program

test "an earlier run's notices go, whatever then keeps the software from starting" {
  prepare()
  leave_a_notice()
  match each(Obstacle.all) {
    :scans_denied => Fs.denied = ["scans"]
    :scans_are_a_file => {
      io.remove_tree("scans")
      io.save("scans", "")
    }
    :no_proc => io.remove_tree("/proc")
    :no_program => Exec.scripts = []
  }

  Exec.only_scripts = true
  expect run_main() == 2 and io.list_names("out/ready").is_empty()
}
