import exec { FakeExec, FakeStreams, Script, Scripts }
import sim
import system { FakeDisk }

with Fs, Disk, FileInfo, FileControl = FakeDisk.new(),
  Exec, Scripts = FakeExec.new(),
  Net = FakeStreams.new()

fn play(script: Script) -> Verdict? {
  sim.set_max_delay(0ms)
  Exec.register("check", script)
  io.make_folders("one")
  Check { command: exec.any_program("check"), limit: 1m }.run(io.Folder.open_to_read("one"))
}

test "exit code 0 is a pass, whatever was printed" {
  given = play(Script { steps: [:stderr("warning\n"), :read_to_end, :sleep(59s)] })
    else panic("it was canceled")
  expect given.failure is none and given.ended - given.began == 59s
}

test "a failure has the last line of both streams" {
  script = Script { steps: [:stdout("looking\n"), :stderr(" no mark\n"), :stdout("\n")], code: 1 }
  expect play(script)?.failure == :exited(1, "no mark")
  expect play(Script { code: 3 })?.failure == :exited(3, none)
}

test "a check is killed at its limit, which what it prints doesn't extend" {
  given = play(Script { steps: [:sleep(50s), :stdout("working\n"), :sleep(50s)] })
    else panic("it was canceled")
  expect given.failure == :too_slow(1m) and given.ended - given.began == 1m
  expect Exec.signals == [:kill]
}

test "a check that can't be started has failed" {
  if each(true, false) { Exec.spawn.answer_next(:failed(:busy)) }
  expect play(Script { runnable: false })?.failure is some(:not_started(_))
}

test "a canceled check is killed, and has no verdict" {
  expect tasks.limit_waits(5s, () => play(Script { steps: [:sleep(10s)] })) is none
  expect Exec.signals == [:kill]
}
