// What came of the office's own check of a bundle.

pub type Failure =
  | not_started(cause: Text)
  | too_slow(limit: Duration)
  | killed(signal: Int)
  | exited(code: Int, last_line: Text?)

// The check ran between these two times, and passed unless it has a failure.
pub data Verdict { began: MonotonicTime, ended: MonotonicTime, failure: Failure? = none }

pub fn Failure.explain(self) -> Text {
  match self {
    :not_started(_) => "it couldn't be started"
    :too_slow(limit) => "it took longer than {limit}"
    :killed(signal) => "it was killed by signal {signal}"
    :exited(_, some(line)) => line
    :exited(code, none) => "it exited with code {code}"
  }
}
