// The queue of checks, and the tasks that run them. They go on beside the watcher's loop, so that
// neither waits for the other.
import io
import tasks
import ./check { Check }
import ./folders
import ./inspection { FileId }
import ./verdict { Verdict }

const places = 4

const jobs_changed = tasks.Notify.new()
pub const verdict_given = tasks.Notify.new()

// A bundle that awaits a verdict on the quiet period that began at `quiet_since`.
pub data Request { id: FileId, name: Text, quiet_since: MonotonicTime }

type Stage =
  | awaits_leave  // It holds up those behind it. watcher/leave.stet says why.
  | due
  | not_found  // It keeps its place, but is passed over until the next update.
  | taken
  | judged

type Job { request: Request, stage: Stage }

pub type Lineup {
  first_stage: Stage,
  jobs: Map<FileId, Job> = Map(),  // in the order in which they fell due
  verdicts: List<(FileId, Verdict)> = [],
}

pub shared port Checks = Lineup {
  needs_leave,
  update,
  next,
  first_in_line,
  give_leave,
  is_wanted,
  finish,
  has_verdicts,
  take_verdicts,
}

pub fn Lineup.new(needs_leave: Bool = false) -> Lineup {
  Lineup { first_stage: if needs_leave { :awaits_leave } else { :due } }
}

pub fn Lineup.needs_leave(self) -> Bool { @first_stage is :awaits_leave }

// Takes all the requests that stand. Any other job is dropped, which kills its check.
pub fn Lineup.update(edit self, requests: List<Request>) {
  claim every request in requests { @jobs.has(request.id) }
  claim every id, job in @jobs {
    any request in requests {
      request.id == id and request.quiet_since == job.request.quiet_since
    }
  }

  standing = Map.of(requests, request => (request.id, request.quiet_since))
  @jobs.retain((id, job) => standing.get(id) == job.request.quiet_since)
  for request in requests.sorted_by(each => each.quiet_since) {
    edit job = @jobs.get_or_insert(request.id, Job { request, stage: @first_stage })
    job.request.name = request.name
    if job.stage is :not_found { job.stage = :due }
  }

  jobs_changed.wake_all()
}

fn Lineup.next(edit self) -> Request? {
  for _, edit job in @jobs {
    if job.stage is :awaits_leave { return none }
    if job.stage is :due {
      job.stage = :taken
      return job.request
    }
  }

  none
}

// The bundles whose checks are running, and those that go next.
pub fn Lineup.first_in_line(self, count: Size) -> List<FileId> {
  var first = List<FileId>()
  for id, job in @jobs {
    if first.size == count { break }
    if job.stage is :taken | :due | :awaits_leave { first.push(id) }
  }

  first
}

pub fn Lineup.give_leave(edit self, bundles: List<FileId>) {
  for id in bundles {
    if edit @jobs.get(id) is some(job) and job.stage is :awaits_leave { job.stage = :due }
  }

  jobs_changed.wake_all()
}

fn Lineup.is_wanted(self, request: Request) -> Bool {
  @jobs.get(request.id)?.request.quiet_since == request.quiet_since
}

// A job that has a verdict stays until its request is dropped, so it isn't run twice.
fn Lineup.finish(edit self, request: Request, verdict: Verdict?) {
  if not @is_wanted(request) { return }
  if verdict is some(given) {
    @jobs[request.id].stage = :judged
    @verdicts.push((request.id, given))
    verdict_given.wake_all()
  } else {
    @jobs[request.id].stage = :not_found
  }
}

pub fn Lineup.has_verdicts(self) -> Bool { not @verdicts.is_empty() }

pub fn Lineup.take_verdicts(edit self) -> List<(FileId, Verdict)> { replace(edit @verdicts, []) }

// Runs the checks as they fall due. A cancel kills those that are under way, and ends this.
pub fn serve(scans: Path, check: Check) {
  tasks.each_index(places, _ => {
    while jobs_changed.wait_for_item(() => Checks.next()) is :ok(request) {
      // The check comes second to get a task of its own, whose end closes its folder.
      (_, verdict) = tasks.race(
        () => jobs_changed.wait_until(forever, () => not Checks.is_wanted(request)),
        () => attend(scans, check, request),
      )

      Checks.finish(request, verdict)
    }
  })
}

// Returns none if the bundle wasn't found, or the task was canceled.
fn attend(scans: Path, check: Check, request: Request) -> Verdict? {
  folder = folders.find(io.Folder.open_to_read(scans), request.id, request.name) catch e {
    if tasks.is_canceled() { return none }
    now = Clock.monotonic()
    return Verdict { began: now, ended: now, failure: :not_started("{e}") }
  }

  check.run(try folder)
}
