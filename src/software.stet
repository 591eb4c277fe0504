// Starts the scanning software, and keeps all that it starts among this program's descendants.
import error
import exec
import io
import unix { Process }
import ./processes { Pid }

pub type Ending = exited(code: Int) | killed(signal: Int)

pub type Software {
  child: exec.ChildId,
  pub readonly ending: Ending? = none,
  // The children that this process already had, as it does after a script's `exec > >(tee log)`.
  pub readonly strangers: Set<Pid>,
  is_beside_checks: Bool,
}

pub fn Software.start(command: Command, is_beside_checks: Bool = false) -> Software {
  // Without this, a helper whose parent ends would pass to init, and out of sight.
  if Exec.adopt_orphans() is :failed(reason) {
    fail error.other("helpers can't be followed on this system: {reason}")
  }

  strangers = Set.of(processes.own_children())
  options = exec.Start {
    input: :inherit,
    output: :inherit,
    error: :inherit,
    group: :inherit,
    input_permit: exec.any_input(),
  }

  // It's detached so that it outlives a crash of this program. Killing it would cut a page short.
  match exec.start_detached(command, options) {
    :started(child) => Software { child, strangers, is_beside_checks }
    :not_runnable => fail error.other("the scanning program can't be run")
    :failed(reason) => fail error.other("the scanning program didn't start: {reason}")
  }
}

// Returns how the program ended, the first time that it's known.
pub fn Software.poll(edit self) -> Ending? {
  // Once a stranger has gone, a helper may get its process ID.
  @strangers.retain(pid => Process.is_alive(pid))

  if @ending is not none or not Exec.has_ended(@child) { return none }
  @ending = match exec.wait_for_end(@child) {
    :exited(code) => :exited(code)
    :killed(signal) => :killed(signal)
    :timed_out => return none  // The task was canceled.
    :gone => panic("the program is only waited for here")
  }

  @ending
}

// Whether the program and all its helpers are known to have ended. Every descendant is below one of
// this process's children, so it's enough that none of those is left.
pub fn Software.is_over(self) -> Bool {
  if @ending is none { return false }
  children = @children() catch _ { return false }  // The inspection reports this.
  children.all(pid => @strangers.has(pid))
}

// This process's children, apart from the checks. Those start at any time, but they're the only
// ones besides the program that it started itself.
pub fn Software.children(self) -> List<Pid> {
  children = processes.own_children()
  if not @is_beside_checks { return children }

  // In this order, an orphan that ends meanwhile is in one list or the other.
  running = match Exec.adopted() {
    :ok(pids) => pids
    :failed(reason) => fail io.error("/proc", reason)
  }

  ended = match Exec.unreaped() {
    :ok(pids) => pids
    :failed(reason) => fail io.error("/proc", reason)
  }

  software = Set.of(running + ended + [Exec.pid(@child)])
  children.filter(pid => software.has(pid))
}

pub fn Software.ask_to_stop(self) {
  if @ending is none { _ = Exec.signal(@child, :term, false) }
}

pub fn Ending.describe(self) -> Text {
  match self {
    :exited(code) => "the scanning program exited with code {code}"
    :killed(signal) => "the scanning program was killed by signal {signal}"
  }
}
