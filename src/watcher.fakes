// The fake machine that a whole watcher runs on. A test gets a fresh one by saying `with watcher`.
import clock { FakeRandom }
import exec { FakeExec, FakeStreams, Scripts }
import sockets { FakeSignals }
import system { Disks, FakeDisk, FakeEnv, FakeLog, FakeStdout }
import unix { FakeProcess, FakeWatch, Watch }

with Env = FakeEnv { vars: Map(), arguments: [] },
  Fs, Disk, Disks, FileInfo, FileControl = FakeDisk.new(),
  Watch = FakeWatch.new(),
  Process = FakeProcess.new(),
  Exec, Scripts = FakeExec.new(),
  Net = FakeStreams.new(),
  Signals = FakeSignals.new(),
  Random = FakeRandom.new(),
  Console, Stdout = FakeStdout.new(),
  Log = FakeLog.new()
