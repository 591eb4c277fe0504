import system { FakeDisk }
import ./bundle { Span }
import ./inspection { FileId, Found, Writers }
import ./samples { at, id, two_pages, writing }
import ./verdict { Failure, Verdict }

with Fs, Disk, FileInfo, FileControl = FakeDisk.new()

fn Tracker.look_at(edit self, seconds: Int, name: Str = "one", writers: Writers = Writers {}) {
  var found = Map<FileId, Found>()
  found[id(1)] = Found { name, reading: :complete(two_pages()) }
  @update(found, writers, Span { began: at(1s * seconds), ended: at(1s * seconds) })
}

fn settled() -> Tracker {
  var tracked = Tracker(10s)
  for seconds in [0, 10] { tracked.look_at(seconds) }
  tracked
}

test "a bundle waits, is announced once, and is withdrawn" {
  var notices = Notices.open("out"), tracked = Tracker(10s)
  tracked.look_at(0)
  expect notices.publish(tracked).events == ["waiting one: it has to stay quiet for 10s"]

  tracked.look_at(10)
  expect notices.publish(tracked).events == ["ready one"]
  expect notices.publish(tracked) == Changes {}
  expect io.read_text("out/ready/one") == "a\nb\n" and not io.exists("out/waiting/one")

  tracked.look_at(11, writers: writing(id(11)))
  reason = `"a" is open for writing by stamp (process 7)`
  expect notices.publish(tracked).events == ["withdrawn one", "waiting one: {reason}"]
  expect io.read_text("out/waiting/one") == "{reason}\n" and not io.exists("out/ready/one")
}

test "a notice follows its bundle to a new name" {
  var notices = Notices.open("out"), tracked = settled()
  _ = notices.publish(tracked)
  tracked.look_at(11, "two")
  expect notices.publish(tracked).events == ["withdrawn one", "ready two"]
  expect io.list_names("out/ready") == ["two"]
}

test "a name isn't announced while an unfinished bundle seems to have it too" {
  var found = Map<FileId, Found>(), notices = Notices.open("out"), tracked = settled()
  _ = notices.publish(tracked)
  found[id(1)] = Found { name: "one", reading: :complete(two_pages()) }
  found[id(2)] = Found { name: "one", reading: :incomplete("no disk") }
  tracked.update(found, Writers {}, Span { began: at(11s), ended: at(11s) })
  _ = notices.publish(tracked)
  expect not io.exists("out/ready/one") and io.exists("out/waiting/one")
}

test "an earlier run's notices are withdrawn" {
  {
    var earlier = Notices.open("out")
    _ = earlier.publish(settled())
  }

  var notices = Notices.open("out")
  expect notices.clear().events == ["withdrawn one"] and io.list_names("out/ready").is_empty()
}

test "a folder that's in use, or is somebody else's, is refused" {
  _first = Notices.open("out")
  expect Notices.open("out") fails error.Error { .. }
  Fs.files["letters/ready/important"] = []
  expect Notices.open("letters") fails error.Error { .. }
}

type Run = first | second
type Removal = contents | folder | lock_file | ready_folder
type Step = start(Run) | publish(Run, is_ready: Bool) | finish(Run) | stop(Run) | remove(Removal)
type Steps = List<Step> where it.size <= 12

fn notices_left() -> List<Text> {
  Fs.files.keys().filter(path => path.starts_with("out/ready/") or path.starts_with("out/waiting/"))
}

fn remove(removal: Removal) {
  match removal {
    :contents => if io.exists("out") {
      for name in io.list_names("out") { io.remove_tree("out/{name}") }
    }
    :folder => io.remove_tree("out")
    :lock_file => io.remove("out/finished-scan.lock")
    :ready_folder => io.remove_tree("out/ready")
  }
}

// Each run names the bundle after itself, which tells whose a notice is.
fn state_in(run: Run, is_ready: Bool) -> Tracker {
  var tracked = Tracker(10s)
  for seconds in [0, if is_ready { 10 } else { 1 }] { tracked.look_at(seconds, run.name) }
  tracked
}

test "whatever is removed, runs keep out of each other's way, and the next can start" (
  steps: Steps,
) {
  var runs = Map<Run, Notices>()
  runs[:first] = Notices.open("out")
  for step in steps + [Step.finish(:second), :finish(:first)] {
    earlier = notices_left()
    match step {
      :remove(removal) => if not runs.is_empty() { remove(removal) }
      :start(run) => if not runs.has(run) {
        var started = Notices.open("out") catch _ {
          expect not runs.is_empty() and notices_left() == earlier
          continue
        }

        expect not runs.any((other, _) => earlier.any(path => path.ends_with(other.name)))
        expect started.clear().problems.is_empty() and notices_left().is_empty()
        runs[run] = started
      }
      :publish(run, _) | :finish(run) | :stop(run) => {
        is_alone = runs.size == 1
        edit notices = runs.get(run) else continue
        changes = if step is :stop(_) {
          notices.clear()
        } else {
          notices.publish(state_in(run, step is not :publish(_, false)))
        }

        if changes.problems.is_empty() {
          expect io.exists("out/finished-scan.lock")
          if step is :stop(_) { expect notices_left().is_empty() }
        } else {
          expect not is_alone and notices_left() == earlier
        }

        if step is not :publish(_, _) { _ = runs.swap_remove(run) }
      }
    }
  }

  var next = Notices.open("out")
  expect next.clear().problems.is_empty() and notices_left().is_empty()
}

test "whichever change to the disk fails, the next call puts it right" {
  var notices = Notices.open("out"), tracked = settled()
  Fs.failing_changes = [each(0..12)]
  if not notices.publish(tracked).problems.is_empty() and each(true, false) {
    _ = notices.publish(tracked)
    expect io.exists("out/ready/one")
  }

  tracked.look_at(11, writers: writing(id(11)))
  if not notices.publish(tracked).problems.is_empty() { _ = notices.publish(tracked) }
  expect not io.exists("out/ready/one") and io.exists("out/waiting/one")
}

test "a bundle waits for its check, and then says why that failed" {
  var notices = Notices.open("out"), tracked = Tracker(10s, needs_pass: true)
  for seconds in [0, 10] { tracked.look_at(seconds) }
  expect notices.publish(tracked).events == ["waiting one: it is being checked"]

  (failure, reason) = each(
    (Failure.not_started("no memory"), "it couldn't be started"),
    (Failure.too_slow(1500ms), "it took longer than 1.5s"),
    (Failure.killed(9), "it was killed by signal 9"),
    (Failure.exited(1, "no\tmark\r\u{1b}[2J"), "no\u{fffd}mark\u{fffd}\u{fffd}[2J"),
    (Failure.exited(3, none), "it exited with code 3"),
  )

  tracked.judge(id(1), Verdict { began: at(10s), ended: at(11s), failure })
  expect notices.publish(tracked).events == ["waiting one: the check failed: {reason}"]
  expect io.read_text("out/waiting/one") == "the check failed: {reason}\n"
}
