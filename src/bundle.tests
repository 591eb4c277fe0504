import system { FileTime }
import ./samples { at, file, id, two_pages, writing }

// What an inspection may come across.
type Scene = finished | stamped | page_missing | page_open | hidden_helper | unreadable

fn Bundle.see(edit self, scene: Scene, began: Duration, took: Duration = 0s) {
  var contents = two_pages(), writers = Writers {}
  match scene {
    :finished | :unreadable => {}
    :stamped => contents.parts["a"] = file(11, changed: FileTime.from_seconds(1))
    :page_missing => { contents.parts.swap_remove("b") }
    :page_open => writers = writing(id(11))
    :hidden_helper => writers.gaps.push("a helper is hidden")
  }

  reading: Reading = if scene is :unreadable { :incomplete("no disk") } else { :complete(contents) }
  @observe(reading, writers, Span { began: at(began), ended: at(began + took) })
}

fn Bundle.is_ready_at(edit self, time: Duration) -> Bool {
  @see(:finished, time)
  @status is :ready(_)
}

test "a bundle is ready once a whole quiet period has passed" {
  var bundle = Bundle(10s)
  expect not bundle.is_ready_at(1h) and not bundle.is_ready_at(1h + 9_999ms)
  expect bundle.is_ready_at(1h + 10s) and bundle.is_ready_at(24h * 36_500)
}

test "anything that disturbs a ready bundle costs it a new quiet period" {
  var bundle = Bundle(10s)
  expect not bundle.is_ready_at(0s) and bundle.is_ready_at(10s)
  bundle.see(each(:stamped, :page_missing, :page_open, :hidden_helper, :unreadable), 11s)
  expect bundle.status is not :ready(_)

  // It may have lasted until just before the next inspection, so the time until then doesn't count.
  expect not bundle.is_ready_at(30s) and not bundle.is_ready_at(39s) and bundle.is_ready_at(40s)
}

test "the time that an inspection takes doesn't count as quiet" {
  var bundle = Bundle(10s)
  bundle.see(:finished, 0s, took: 20s)
  bundle.see(:finished, 21s, took: 20s)
  expect bundle.status is :settling and bundle.is_ready_at(41s)
}

type Pause = Int where 0 <= it <= 4

test "matches a model that looks back over every inspection" (steps: List<(Scene, Pause, Pause)>) {
  var bundle = Bundle(3s), log = List<(Scene, Int)>(), now = 0
  for (scene, first_pause, second_pause) in steps {
    for pause in [first_pause, second_pause] {
      now += pause
      bundle.see(scene, 1s * now)
      log.push((scene, now))

      // It has looked the same ever since an inspection that was at least 3 seconds ago.
      var has_lasted = false
      for start, (_, time) in log {
        if now - time >= 3 and log[start..].all(((seen, _)) => seen == scene) { has_lasted = true }
      }

      is_whole = scene is :finished | :stamped
      expect (bundle.status is :ready(_)) == (is_whole and has_lasted)
      expect (bundle.status is :delayed(_)) == not is_whole
    }
  }
}

fn verdict(began: Duration, ended: Duration, failure: Failure? = none) -> Verdict {
  Verdict { began: at(began), ended: at(ended), failure }
}

// Its quiet period ran out at 10s.
fn awaiting_verdict() -> Bundle {
  var bundle = Bundle(10s, needs_pass: true)
  for time in [0s, 10s] { bundle.see(:finished, time) }
  bundle
}

test "a pass counts from the first inspection that begins after it" {
  var bundle = awaiting_verdict()
  expect not bundle.is_ready_at(1h) and bundle.awaits_verdict()
  bundle.judge(verdict(1h, 2h))
  bundle.see(:finished, 2h - 1ms, took: 1s)
  expect bundle.awaits_confirmation() and bundle.is_ready_at(3h) and bundle.is_ready_at(4h)
}

test "a failure stands, whatever a later check says" {
  var bundle = awaiting_verdict()
  bundle.judge(verdict(10s, 11s, :killed(9)))
  expect bundle.status == :failed(:killed(9))
  bundle.judge(verdict(12s, 13s))
  bundle.see(:finished, 1h)
  expect bundle.status == :failed(:killed(9))
}

test "whatever restarts the quiet period discards a verdict, even one that comes late" {
  var bundle = awaiting_verdict()
  given = verdict(10s, 11s, each(none, some(Failure.killed(9))))
  if each(true, false) { bundle.judge(given) }
  if each(true, false) {
    bundle.disturb()
  } else {
    bundle.see(each(:stamped, :page_missing, :page_open, :hidden_helper, :unreadable), 12s)
  }

  for time in [13s, 14s, 23s, 24s] {
    bundle.judge(given)
    expect not bundle.is_ready_at(time) and bundle.status.is_settled() == (time >= 23s)
  }

  expect bundle.awaits_verdict()
}
