// Plays bursts and floods of events past the whole watcher.
import exec { Script }
import sim
import unix { Watch }
import ../batches { Batches, Queues, Unread }
import ../fake_scans { add_bundle }

with watcher, Backlog = journal.Journal.new(), Queues = Unread.new()

// Linux doesn't report that a file was opened, or that a helper can't be inspected.
type Reported = Action where it is not :hold(_) | :hide_helper
type Burst = List<(Name, Reported)> where it.size <= 8
type BatchSize = Size where 1 <= it <= 8

// The burst comes after the last look at three bundles that are about to be announced.
fn interrupt_announcement(burst: Burst, room: Size = 16_384) {
  var office = Office { scans: io.Folder.open_to_edit("scans") }
  for name in Name.all { office.act(name, :write) }
  while FileInfo.has_writer_in.calls.is_empty() { _ = tasks.sleep(1ms) }
  began = Clock.monotonic()
  expect not Log.lines.any(line => line.starts_with("ready"))
  for (name, action) in burst { office.act(name, action) }

  _ = tasks.sleep(lag)

  // These are the fake's own answers, before `Batches` cut them short.
  were_events_lost = Watch.read.calls.any(call => call.result is :ok(all) and all.size > room)
  for name in Name.all {
    is_finished =
      office.folders.get(name) is some(folder) and folder.has_page and folder.disturbed_at < began
    expect Log.lines.has("ready {name.name}") == (is_finished and not were_events_lost)
  }
}

test "nothing is announced against what Linux has reported" (burst: Burst, size: BatchSize) {
  sim.set_max_delay(0ms)
  with Watch = Batches { size, watchers: each(1, 128) } {
    watch_during(() => interrupt_announcement(burst))
  }
}

test "no bundle is announced whose shared queue has just dropped events" (
  burst: Burst,
  room: BatchSize,
) {
  sim.set_max_delay(0ms)
  with Watch = Batches { size: 3, room, watchers: 1 } {
    watch_during(() => interrupt_announcement(burst, room))
  }
}

test "a bundle with a queue of its own is announced, though another's has dropped events" (
  burst: Burst,
  room: BatchSize,
) {
  sim.set_max_delay(0ms)
  with Watch = Batches { size: 3, room } { watch_during(() => interrupt_announcement(burst)) }
}

// Four bundles are flooded in no time at all, so the watcher can't keep up however it tries.
const room_in_a_queue = 20

type OfficeSize = Int where 6 <= it <= 45
type Pick = Int where 0 <= it <= 44
type Trace = no_trace | brief_writer | passing_file | removed_page

// Returns the names of the four bundles that are flooded, and of one more.
fn pick_names(size: OfficeSize, picks: [Pick; 5]) -> List<Text> {
  var names = List.filled_by(size, number => "{number}")
  picks[..].map(pick => names.swap_remove(pick % names.size))
}

fn flood(bundles: [Text], files: [Text]) {
  var open = List<io.File>()
  for bundle in bundles {
    for file in files {
      open.push(io.open_to_write("scans/{bundle}/{file}", durable: false))
    }
  }

  for _ in 0..2 * room_in_a_queue {
    for file in open { file.write_at(0, "x") }
  }
}

fn leave(trace: Trace, bundle: Str) {
  match trace {
    :no_trace => {}
    :brief_writer => io.open_to_write("scans/{bundle}/a", durable: false).close()
    :passing_file => {
      io.save("scans/{bundle}/draft", "", durable: false)
      io.remove("scans/{bundle}/draft", durable: false)
    }
    :removed_page => io.remove("scans/{bundle}/a", durable: false)
  }
}

// These bundles have had their quiet period restarted since that line of the log, and no others.
fn expect_restarted(names: [Text], since: Size) {
  restarted = Log.lines[since..].filter_map(line => {
    if line.contains("quiet") or line.contains("missing") {
      line.cut(':').0.words().last().map(name => copy name)
    } else {
      none
    }
  })

  expect Set.of(restarted) == Set.of(names)
}

test "four helpers that write however fast restart no other bundle, and hide no change" (
  size: OfficeSize,
  picks: [Pick; 5],
  writes_two_files: Bool,
  trace: Trace,
) {
  set_time_limit(120s)
  sim.set_max_delay(0ms)
  names = pick_names(size, picks)
  (busy, other) = (names[..4], names[4])
  with Watch = Batches { size: 8, room: room_in_a_queue } {
    watch_during(() => {
      for number in 0..size { add_bundle("{number}") }
      _ = tasks.sleep(latest_announcement)
      since = Log.lines.size

      // README.md gives the limit: in a large office, they have to have been at work already.
      if size > 33 {
        for name in busy { leave(:brief_writer, name) }
        _ = tasks.sleep(lag)
      }

      for _ in 0..2 {
        flood(busy, if writes_two_files { ["a", "b"] } else { ["a"] })
        _ = tasks.sleep(lag)
      }

      flood(busy, ["a", "b"])
      leave(trace, other)
      _ = tasks.sleep(lag)
      expect_restarted(if trace is :no_trace { busy } else { names[..] }, since)
    })
  }
}

test "four checks with scratch files keep their verdicts, restart no bundle, and hide no change" (
  size: OfficeSize,
  picks: [Pick; 5],
  trace: Trace,
  is_trace_in_flood: Bool,
) {
  set_time_limit(120s)
  sim.set_max_delay(0ms)
  names = pick_names(size, picks)
  (busy, traced) = (names[..4], names[if is_trace_in_flood { 0 } else { 4 }])
  with Watch = Batches { size: 8, room: room_in_a_queue } {
    watch_during(
      () => {
        for number in 0..size { add_bundle("{number}") }
        while not is_ready("{size - 1}") { _ = tasks.sleep(100ms) }
        Exec.register("check", Script { steps: [:sleep(2s)] })
        for name in busy { leave(:brief_writer, name) }
        _ = tasks.sleep(latest_announcement)
        since = Log.lines.size

        flood(busy, ["s.tmp"])
        leave(trace, traced)
        _ = tasks.sleep(2s + lag)
        expect_restarted(if trace is :no_trace { [] } else { [traced] }, since)
        for name in busy {
          expect is_ready(name) == (trace is :no_trace or name != traced)
        }
      },
      Script {},
      [Pattern("*.tmp")],
    )
  }
}

test "a check that overflows its queue costs no other bundle anything" {
  set_time_limit(120s)
  sim.set_max_delay(0ms)
  turn = each(0..=10)
  name = "{10 + 4 * turn + each(0..4)}"
  with Watch = Batches { size: 8, room: room_in_a_queue } {
    watch_during(
      () => {
        for number in 10..70 { add_bundle("{number}") }
        while Exec.calls.size <= 4 * (turn + 1) { _ = tasks.sleep(10ms) }
        since = Log.lines.size
        flood([name], ["s.tmp", "t.tmp"])
        _ = tasks.sleep(lag)
        expect_restarted([name], since)
      },
      Script { steps: [:sleep(100ms)] },
      [Pattern("*.tmp")],
    )
  }
}
