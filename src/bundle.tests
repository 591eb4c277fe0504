import system { FileTime }
import ./samples { at, id, two_pages, writing }

// What an inspection may come across.
type Scene = finished | stamped | page_missing | page_open | hidden_helper | unreadable

fn Bundle.see(edit self, scene: Scene, began: Duration, took: Duration = 0s) {
  var contents = two_pages(), writers = Writers {}
  match scene {
    :finished | :unreadable => {}
    :stamped => contents.parts["a"].changed = FileTime.from_seconds(1)
    :page_missing => { contents.parts.swap_remove("b") }
    :page_open => writers = writing(id(11))
    :hidden_helper => writers.gaps.push("a helper is hidden")
  }

  reading: Reading = if scene is :unreadable { :incomplete("no disk") } else { :complete(contents) }
  @observe(reading, writers, Span { began: at(began), ended: at(began + took) })
}

fn Bundle.is_ready_at(edit self, time: Duration) -> Bool {
  @see(:finished, time)
  @status is :ready(_)
}

test "a bundle is ready once a whole quiet period has passed" {
  var bundle = Bundle(10s)
  expect not bundle.is_ready_at(1h) and not bundle.is_ready_at(1h + 9_999ms)
  expect bundle.is_ready_at(1h + 10s) and bundle.is_ready_at(24h * 36_500)
}

test "anything that disturbs a ready bundle costs it a new quiet period" {
  var bundle = Bundle(10s)
  expect not bundle.is_ready_at(0s) and bundle.is_ready_at(10s)
  bundle.see(each(:stamped, :page_missing, :page_open, :hidden_helper, :unreadable), 11s)
  expect bundle.status is not :ready(_)

  // It may have lasted until just before the next inspection, so the time until then doesn't count.
  expect not bundle.is_ready_at(30s) and not bundle.is_ready_at(39s) and bundle.is_ready_at(40s)
}

test "the time that an inspection takes doesn't count as quiet" {
  var bundle = Bundle(10s)
  bundle.see(:finished, 0s, took: 20s)
  bundle.see(:finished, 21s, took: 20s)
  expect bundle.status is :settling and bundle.is_ready_at(41s)
}

type Pause = Int where 0 <= it <= 4

test "matches a model that looks back over every inspection" (steps: List<(Scene, Pause, Pause)>) {
  var bundle = Bundle(3s), log = List<(Scene, Int)>(), now = 0
  for (scene, first_pause, second_pause) in steps {
    for pause in [first_pause, second_pause] {
      now += pause
      bundle.see(scene, 1s * now)
      log.push((scene, now))

      // It has looked the same ever since an inspection that was at least 3 seconds ago.
      var has_lasted = false
      for start, (_, time) in log {
        if now - time >= 3 and log[start..].all(((seen, _)) => seen == scene) { has_lasted = true }
      }

      is_whole = scene is :finished | :stamped
      expect (bundle.status is :ready(_)) == (is_whole and has_lasted)
      expect (bundle.status is :delayed(_)) == not is_whole
    }
  }
}
