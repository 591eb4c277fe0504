import exec { FakeExec, FakeStreams, Script, Scripts }
import io
import system { FakeDisk }
import tasks
import unix { FakeProcess }
import ./fake_proc { add_process, add_thread, own_pid }

with Fs, Disk, FileInfo, FileControl = FakeDisk.new(),
  Process = FakeProcess.new(),
  Exec, Scripts = FakeExec.new(),
  Net = FakeStreams.new()

fn prepare() {
  add_thread(own_pid, own_pid)
  Exec.register("scan", Script { steps: [:sleep(5s)], code: 4 })
}

test "the program's ending is reported once" {
  prepare()
  var software = Software.start("scan")
  expect Exec.adopts_orphans and software.poll() is none and not software.is_over()
  _ = tasks.sleep(6s)
  expect software.poll() == :exited(4) and software.poll() is none and software.is_over()
}

test "an orphaned helper keeps the work going, but a child from before the start doesn't" {
  prepare()
  add_process(20, "tee")
  Process.live_pids = [20]
  var software = Software.start("scan")
  add_process(21, "stamp")
  _ = tasks.sleep(6s)
  expect software.poll() is not none and not software.is_over()
  io.save("/proc/{own_pid}/task/{own_pid}/children", "20 ")
  expect software.is_over()
}

test "nothing is started if its helpers couldn't be followed" {
  Exec.register("scan", Script {})
  expect Software.start("scan") fails io.Error { .. }
  expect Exec.calls.is_empty()
}

test "the work isn't over while the helpers can't be listed" {
  prepare()
  var software = Software.start("scan")
  _ = tasks.sleep(6s)
  Fs.denied = ["/proc/{own_pid}/task"]
  expect software.poll() is not none and not software.is_over()
}

test "a check isn't part of the software, but an orphan is, even one that has just ended" {
  prepare()
  var software = Software.start("scan", is_beside_checks: true)
  add_process(20, "check")
  add_process(21, "stamp")
  Exec.orphans = [exec.Orphan { pid: 21, is_running: each(true, false) }]
  expect software.children() == [21]
  _ = tasks.sleep(6s)
  expect software.poll() is not none and not software.is_over()
  Exec.orphans = []
  io.save("/proc/{own_pid}/task/{own_pid}/children", "20 ")
  expect software.is_over()
}
