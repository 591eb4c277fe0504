// Plays drawn histories of several bundles past the whole watcher, and compares its notices with
// the rules in NOTES.md. The model shares no code with the watcher.
import clock { FakeRandom }
import exec { FakeExec, FakeStreams, Script, Scripts }
import file_details
import sim
import system { Disks, FakeDisk, FakeLog }
import unix { FakeProcess, FakeWatch, Watch }
import ./batches { Batches, Queues, Unread }
import ./fake_proc { add_process, add_thread, close_file, open_file, own_pid }
import ./fake_scans { add_bundle }
import ./leases { Holders, LeasedDisk, LeasedFileInfo, LeasedFs, Leases, take_lease }

with Fs, Disk, Disks, FileInfo, FileControl = FakeDisk.new(),
  Watch = FakeWatch.new(),
  Queues = Unread.new(),
  Process = FakeProcess.new(),
  Exec, Scripts = FakeExec.new(),
  Net = FakeStreams.new(),
  Random = FakeRandom.new(),
  Log = FakeLog.new(),
  Leases = Holders.new(),
  Backlog = journal.Journal.new()

const quiet = 2s
const interval = 200ms
const helper = 10

// How far the notices may be behind the folders, which is a pause and an inspection or two.
const lag = 400ms

// A quiet period starts at an inspection and ends at one, so an announcement may lag twice.
const latest_announcement = quiet + 2 * lag

type Name = left | middle | right
type Holder = helper | outsider | reader

// Each of these is done to the bundle that has some name, if there is one. `write` makes it if not.
type Action =
  | write
  | touch  // opens the page for writing and closes it, which leaves no trace
  | read
  | hold(Holder)
  | release
  | remove_page
  | remove
  | move_to(Name)  // swaps names, if that one is taken
  | touch_and_move_to(Name)
  | move_to_and_touch(Name)
  | hide_helper  // makes some inspections incomplete

type Pause = no_time | moment | into_inspection | part_of_quiet | all_of_quiet
type History = List<(Name, Action, Pause)> where it.size <= 16

// What a viewer does in every bundle, after a step of the history. The rules take no note of it.
type Viewing = save_thumbnails | hold_lock_file | rename_lock_file | clean_up
type Viewings = List<Viewing> where 1 <= it.size <= 4

type Hold { holder: Holder, file: io.File }

// What the rules need to know of one bundle, which lists the page maps/a.
type Folder {
  number: Int,  // of its helper's descriptor, and of the cover page that tells it from the others
  disturbed_at: MonotonicTime,
  has_page: Bool = true,
  hold: Hold? = none,
}

// What every check in a run does.
table Checker    | takes: Duration | code: Int {
  passes_at_once | 0s              | 0
  passes_slowly  | 1500ms          | 0
  fails_at_once  | 0s              | 1
  fails_slowly   | 1500ms          | 1
}

type Office {
  scans: io.Folder,
  checker: Checker? = none,
  folders: Map<Name, Folder> = Map(),
  made: Int = 0,
  lock_files: List<io.File> = [],
}

fn page_of(name: Name) -> Text { "{name.name}/maps/a" }

fn Office.make(edit self, name: Name) {
  @made += 1
  @scans.make_folders("{name.name}/maps", durable: false)
  @scans.save("{name.name}/cover-{@made}", "ink", durable: false)
  @scans.save("{name.name}/pages.txt", "cover-{@made}\nmaps/a\n", durable: false)
  @folders[name] = Folder { number: @made, disturbed_at: Clock.monotonic() }
}

fn Office.act(edit self, name: Name, action: Action) {
  if action is :write and not @folders.has(name) { @make(name) }
  if not @folders.has(name) { return }
  match action {
    :write => @write(name, "ink")
    :touch => @write(name, "")
    :read => if @folders[name].has_page { _ = @scans.read(page_of(name)) }
    :hold(holder) => @hold(name, holder)
    :release => @release(name)
    :remove_page => if @folders[name].has_page {
      @release(name)
      @scans.remove(page_of(name), durable: false)
      @folders[name].has_page = false
    }
    :remove => {
      @release(name)
      @scans.remove_tree(name.name, durable: false)
      _ = @folders.swap_remove(name)
    }
    :move_to(other) => @move(name, other)
    :touch_and_move_to(other) => {
      @write(name, "")
      @move(name, other)
    }
    :move_to_and_touch(other) => {
      @move(name, other)
      @write(other, "")
    }
    :hide_helper => {
      Fs.denied = ["/proc/{helper}/task/{helper}/fd"]
      _ = tasks.sleep(lag)
      expect io.list_names("out/ready").is_empty()
      Fs.denied = []
      for _, edit folder in @folders { folder.disturbed_at = Clock.monotonic() }
    }
  }
}

fn Office.write(edit self, name: Name, ink: Str) {
  page = @scans.open_to_write(page_of(name), durable: false)
  if not ink.is_empty() { page.add(ink) }
  page.close()
  @folders[name].has_page = true
  @folders[name].disturbed_at = Clock.monotonic()
}

fn Office.hold(edit self, name: Name, holder: Holder) {
  @release(name)
  if not @folders[name].has_page { return }
  file = if holder is :reader {
    @scans.open(page_of(name))
  } else {
    @scans.open_to_write(page_of(name), durable: false)
  }

  @folders[name].hold = Hold { holder, file }
  @show_descriptor(name)
}

fn Office.release(edit self, name: Name) {
  edit folder = @folders[name]
  Hold { holder, file } = folder.hold.take() else return
  file.close()
  if holder is not :reader { folder.disturbed_at = Clock.monotonic() }
  close_file(helper, folder.number)
}

// The fake /proc has ordinary links, so this has to be done again after a rename.
fn Office.show_descriptor(self, name: Name) {
  folder = @folders.get(name) else return
  holder = folder.hold?.holder else return
  if holder is :outsider { return }
  close_file(helper, folder.number)
  flags = if holder is :reader { "0" } else { "02" }
  open_file(helper, folder.number, "scans/{name.name}/maps/a", flags)
}

fn Office.move(edit self, from: Name, to: Name) {
  if from == to { return }
  moving = @folders.swap_remove(from) else panic("it's there")
  if @folders.swap_remove(to) is some(other) {
    expect @scans.swap(from.name, to.name, durable: false)
    @folders[from] = other
  } else {
    @scans.rename(from.name, to.name, durable: false)
  }

  @folders[to] = moving
  for name in [from, to] { @show_descriptor(name) }
}

fn Office.view(edit self, viewing: Viewing) {
  for name in @folders.keys() {
    (lock, thumbnails) = ("{name.name}/.~lock.a#", "{name.name}/maps/.thumbnails")
    match viewing {
      :save_thumbnails => {
        @scans.make_folders(thumbnails, durable: false)
        @scans.save("{thumbnails}/a", "ink", durable: false)
      }
      :hold_lock_file => @lock_files.push(@scans.open_to_write(lock, durable: false))
      :rename_lock_file => if @scans.exists(lock) {
        @scans.rename(lock, "{name.name}/maps/.~lock.b#", durable: false)
      }
      :clean_up => {
        @scans.remove_tree(thumbnails, durable: false)
        @scans.remove(lock, durable: false)
      }
    }
  }
}

// Lets time pass, and checks the notices all through it, once they've had time to catch up.
fn Office.wait(self, time: Duration) {
  deadline = Clock.monotonic() + time
  _ = tasks.sleep(min(time, lag))
  while Clock.monotonic() < deadline {
    for name in Name.all { @check(name) }
    _ = tasks.sleep(100ms)
  }
}

// Reads a notice in no time, so that the watcher can't run in the middle of a check.
fn notice(shelf: Str, name: Name) -> Text? {
  Fs.files.get("out/{shelf}/{name.name}").map(text => text.utf8_lossy())
}

fn Office.check(self, name: Name) {
  (ready, waiting) = (notice("ready", name), notice("waiting", name))
  folder = @folders.get(name) else {
    expect ready is none and waiting is none
    return
  }

  settling = "it has to stay quiet for 2s\n"
  pages = "cover-{folder.number}\nmaps/a\n"
  calm = Clock.monotonic() - folder.disturbed_at
  holder = folder.hold?.holder
  if not folder.has_page {
    expect ready is none and waiting == "\"maps/a\" is missing\n"
  } else if holder == :helper {
    expect ready is none and waiting == "\"maps/a\" is open for writing by stamp (process 10)\n"
  } else if holder == :outsider {
    // Nothing reports that it was opened, so it's only found once a quiet period is over.
    is_found = waiting == "\"maps/a\" is open for writing by another program\n"
    expect ready is none and (is_found or calm < latest_announcement and waiting == settling)
  } else if calm < quiet {
    expect ready is none and waiting == settling
  } else if @checker is some(checker) {
    is_pending =
      waiting == settling and calm < latest_announcement or waiting == "it is being checked\n"
    has_verdict = if checker.code == 0 {
      ready == pages
    } else {
      waiting == "the check failed: it exited with code 1\n"
    }

    if calm < quiet + checker.takes {
      expect ready is none and is_pending
    } else if calm >= latest_announcement + checker.takes + lag {
      expect has_verdict and (ready is none) != (waiting is none)
    } else {
      expect has_verdict or is_pending
    }

    if checker.code != 0 { expect ready is none }
  } else if calm >= latest_announcement {
    expect ready == pages and waiting is none
  } else {
    expect ready == pages or waiting == settling
  }
}

fn Office.pause(self, pause: Pause) {
  match pause {
    :no_time => {}
    :moment => @wait(70ms)
    :part_of_quiet => @wait(1100ms)
    :all_of_quiet => @wait(3s + (@checker.map(checker => checker.takes + lag) else 0s))
    :into_inspection => {
      listings = Fs.list_with_stat.calls.size
      while Fs.list_with_stat.calls.size == listings { _ = tasks.sleep(2ms) }
      @wait(1ms * Sim.below(10))
    }
  }
}

// It begins with two bundles that are ready, and ends with time for any others to settle.
fn play(history: History, checker: Checker? = none, viewings: [Viewing] = []) {
  var office = Office { scans: io.Folder.open_to_edit("scans"), checker }
  for name in [Name.left, :middle] { office.act(name, :write) }
  office.pause(:all_of_quiet)
  for step, (name, action, pause) in history {
    office.act(name, action)
    if not viewings.is_empty() { office.view(viewings[step % viewings.size]) }
    office.pause(pause)
  }

  office.pause(:all_of_quiet)
}

// The watcher's events go to the log.
fn watch_during(
  scene: concurrent fn() fails io.Error,
  check_script: Script? = none,
  patterns: [Pattern] = [],
) {
  add_thread(own_pid, own_pid)
  Exec.register("scan", Script { steps: [:sleep(1h)] })
  io.make_folders("scans")
  software = Software.start("scan")
  add_process(helper, "stamp")
  Process.live_pids = [helper]

  if check_script is some(script) { Exec.register("check", script) }
  check = check_script.map(_ => Check { command: exec.any_program("check"), limit: 1m })
  config = Config { scans: "scans", quiet, interval, keeps_watching: false, check, patterns }
  var watcher = Watcher(config, software, Notices.open("out"))
  _ = tasks.cancel_when(
    () => watcher.run(line => if line is :event(event) { Log.line(system.unquoted_line(event)) }),
    () => scene() catch e { panic("the scene failed: {e}") },
  )
}

test "the notices follow the rules through any history" (history: History) {
  sim.set_max_delay(0ms)
  watch_during(() => play(history))
}

test "the notices follow the rules when the steps fall in the middle of inspections" (
  history: History,
) {
  sim.set_max_delay(2ms)
  watch_during(() => play(history))
}

test "the notices follow the rules while checks are under way" (
  history: History,
  checker: Checker,
  is_slow: Bool,
) {
  set_time_limit(120s)
  sim.set_max_delay(if is_slow { 2ms } else { 0ms })
  script = Script { steps: [:sleep(checker.takes)], code: checker.code }
  watch_during(() => play(history, checker), script)
}

test "the notices follow the rules beside a viewer whose files are ignored" (
  history: History,
  viewings: Viewings,
  checker: Checker?,
  covers_the_page: Bool,
) {
  set_time_limit(120s)
  sim.set_max_delay(0ms)
  var patterns: List<Pattern> = [Pattern(".~lock.*#"), Pattern("*thumbnails")]
  if covers_the_page { patterns.push(Pattern("maps")) }
  script = checker.map(it => Script { steps: [:sleep(it.takes)], code: it.code })
  watch_during(() => play(history, checker, viewings), script, patterns)
}

test "a bundle that's renamed twice in one inspection keeps its quiet time" {
  sim.set_max_delay(2ms)
  watch_during(() => play([
    (:left, :write, :no_time),
    (:middle, :remove_page, :into_inspection),
    (:right, :write, :into_inspection),
    (:left, :touch_and_move_to(:middle), :into_inspection),
    (:right, :touch_and_move_to(:middle), :into_inspection),
    (:left, :move_to(:right), :into_inspection),
    (:right, :touch_and_move_to(:middle), :into_inspection),
    (:middle, :touch_and_move_to(:left), :part_of_quiet),
  ]))
}

// Linux doesn't report that a file was opened, or that a helper can't be inspected.
type Reported = Action where it is not :hold(_) | :hide_helper
type Burst = List<(Name, Reported)> where it.size <= 8
type BatchSize = Size where 1 <= it <= 8

// The burst comes after the last look at three bundles that are about to be announced.
fn interrupt_announcement(burst: Burst, room: Size = 16_384) {
  var office = Office { scans: io.Folder.open_to_edit("scans") }
  for name in Name.all { office.act(name, :write) }
  while FileInfo.has_writer_in.calls.is_empty() { _ = tasks.sleep(1ms) }
  began = Clock.monotonic()
  expect not Log.lines.any(line => line.starts_with("ready"))
  for (name, action) in burst { office.act(name, action) }

  _ = tasks.sleep(lag)

  // These are the fake's own answers, before `Batches` cut them short.
  were_events_lost = Watch.read.calls.any(call => call.result is :ok(all) and all.size > room)
  for name in Name.all {
    is_finished =
      office.folders.get(name) is some(folder) and folder.has_page and folder.disturbed_at < began
    expect Log.lines.has("ready {name.name}") == (is_finished and not were_events_lost)
  }
}

test "nothing is announced against what Linux has reported" (burst: Burst, size: BatchSize) {
  sim.set_max_delay(0ms)
  with Watch = Batches { size, watchers: each(1, 128) } {
    watch_during(() => interrupt_announcement(burst))
  }
}

test "no bundle is announced whose shared queue has just dropped events" (
  burst: Burst,
  room: BatchSize,
) {
  sim.set_max_delay(0ms)
  with Watch = Batches { size: 3, room, watchers: 1 } {
    watch_during(() => interrupt_announcement(burst, room))
  }
}

test "a bundle with a queue of its own is announced, though another's has dropped events" (
  burst: Burst,
  room: BatchSize,
) {
  sim.set_max_delay(0ms)
  with Watch = Batches { size: 3, room } { watch_during(() => interrupt_announcement(burst)) }
}

// Four bundles are flooded in no time at all, so the watcher can't keep up however it tries.
const room_in_a_queue = 20

type OfficeSize = Int where 6 <= it <= 45
type Pick = Int where 0 <= it <= 44
type Trace = no_trace | brief_writer | passing_file | removed_page

// Returns the names of the four bundles that are flooded, and of one more.
fn pick_names(size: OfficeSize, picks: [Pick; 5]) -> List<Text> {
  var names = List.filled_by(size, number => "{number}")
  picks[..].map(pick => names.swap_remove(pick % names.size))
}

fn flood(bundles: [Text], files: [Text]) {
  var open = List<io.File>()
  for bundle in bundles {
    for file in files {
      open.push(io.open_to_write("scans/{bundle}/{file}", durable: false))
    }
  }

  for _ in 0..2 * room_in_a_queue {
    for file in open { file.write_at(0, "x") }
  }
}

fn leave(trace: Trace, bundle: Str) {
  match trace {
    :no_trace => {}
    :brief_writer => io.open_to_write("scans/{bundle}/a", durable: false).close()
    :passing_file => {
      io.save("scans/{bundle}/draft", "", durable: false)
      io.remove("scans/{bundle}/draft", durable: false)
    }
    :removed_page => io.remove("scans/{bundle}/a", durable: false)
  }
}

// These bundles have had their quiet period restarted since that line of the log, and no others.
fn expect_restarted(names: [Text], since: Size) {
  restarted = Log.lines[since..].filter_map(line => {
    if line.contains("quiet") or line.contains("missing") {
      line.cut(':').0.words().last().map(name => copy name)
    } else {
      none
    }
  })

  expect Set.of(restarted) == Set.of(names)
}

test "four helpers that write however fast restart no other bundle, and hide no change" (
  size: OfficeSize,
  picks: [Pick; 5],
  writes_two_files: Bool,
  trace: Trace,
) {
  set_time_limit(120s)
  sim.set_max_delay(0ms)
  names = pick_names(size, picks)
  (busy, other) = (names[..4], names[4])
  with Watch = Batches { size: 8, room: room_in_a_queue } {
    watch_during(() => {
      for number in 0..size { add_bundle("{number}") }
      _ = tasks.sleep(latest_announcement)
      since = Log.lines.size

      // README.md gives the limit: in a large office, they have to have been at work already.
      if size > 33 {
        for name in busy { leave(:brief_writer, name) }
        _ = tasks.sleep(lag)
      }

      for _ in 0..2 {
        flood(busy, if writes_two_files { ["a", "b"] } else { ["a"] })
        _ = tasks.sleep(lag)
      }

      flood(busy, ["a", "b"])
      leave(trace, other)
      _ = tasks.sleep(lag)
      expect_restarted(if trace is :no_trace { busy } else { names[..] }, since)
    })
  }
}

test "four checks with scratch files keep their verdicts, restart no bundle, and hide no change" (
  size: OfficeSize,
  picks: [Pick; 5],
  trace: Trace,
  is_trace_in_flood: Bool,
) {
  set_time_limit(120s)
  sim.set_max_delay(0ms)
  names = pick_names(size, picks)
  (busy, traced) = (names[..4], names[if is_trace_in_flood { 0 } else { 4 }])
  with Watch = Batches { size: 8, room: room_in_a_queue } {
    watch_during(
      () => {
        for number in 0..size { add_bundle("{number}") }
        while not is_ready("{size - 1}") { _ = tasks.sleep(100ms) }
        Exec.register("check", Script { steps: [:sleep(2s)] })
        for name in busy { leave(:brief_writer, name) }
        _ = tasks.sleep(latest_announcement)
        since = Log.lines.size

        flood(busy, ["s.tmp"])
        leave(trace, traced)
        _ = tasks.sleep(2s + lag)
        expect_restarted(if trace is :no_trace { [] } else { [traced] }, since)
        for name in busy {
          expect is_ready(name) == (trace is :no_trace or name != traced)
        }
      },
      Script {},
      [Pattern("*.tmp")],
    )
  }
}

test "a check that overflows its queue costs no other bundle anything" {
  set_time_limit(120s)
  sim.set_max_delay(0ms)
  turn = each(0..=10)
  name = "{10 + 4 * turn + each(0..4)}"
  with Watch = Batches { size: 8, room: room_in_a_queue } {
    watch_during(
      () => {
        for number in 10..70 { add_bundle("{number}") }
        while Exec.calls.size <= 4 * (turn + 1) { _ = tasks.sleep(10ms) }
        since = Log.lines.size
        flood([name], ["s.tmp", "t.tmp"])
        _ = tasks.sleep(lag)
        expect_restarted([name], since)
      },
      Script { steps: [:sleep(100ms)] },
      [Pattern("*.tmp")],
    )
  }
}

// NOTES.md allows leases to make another bundle's notice this much later.
const max_cost_of_leases = 2s

table Answer | time: Duration {
  at_once    | 5ms
  soon       | 200ms
  slowly     | 800ms
  not_at_all | 1h
}

type Target = list | page | both

// Each reader has a bundle to itself. One that's busy takes its leases again after it has answered.
data Reader { target: Target, answer: Answer, is_busy: Bool }
type Crowd = List<Reader> where it.size <= 8
type Milliseconds = Int where 0 <= it <= 1200

fn Reader.files(self, bundle: Str) -> List<Text> {
  match @target {
    :list => ["{bundle}/pages.txt"]
    :page => ["{bundle}/a"]
    :both => ["{bundle}/pages.txt", "{bundle}/a"]
  }
}

fn Reader.take_leases(self, bundle: Str) {
  for file in @files(bundle) { take_lease(system.any_path("scans/{file}"), @answer.time) }
}

fn is_ready(name: Str) -> Bool { io.exists("out/ready/{name}") }

// Nothing reports that a helper has opened the page, so that takes an inspection to find.
type Change = page_removed | page_opened

// Changes a bundle that has no lease, and then mends it.
fn change_and_mend(change: Change, wait: Duration) {
  _ = tasks.sleep(wait)
  changed_at = Clock.monotonic()
  match change {
    :page_removed => io.remove("scans/free/a", durable: false)
    :page_opened => open_file(helper, 3, "scans/free/a", "02")
  }

  while is_ready("free") { _ = tasks.sleep(10ms) }
  expect Clock.monotonic() - changed_at <= max_cost_of_leases

  _ = tasks.sleep(wait)
  mended_at = Clock.monotonic()
  match change {
    :page_removed => io.save("scans/free/a", "ink", durable: false)
    :page_opened => close_file(helper, 3)
  }

  while not is_ready("free") { _ = tasks.sleep(10ms) }
  expect quiet <= Clock.monotonic() - mended_at <= quiet + max_cost_of_leases
}

fn among_readers(crowd: Crowd, scene: fn() fails io.Error) {
  add_bundle("free")
  for number in 0..crowd.size { add_bundle("read-{number}") }
  _ = tasks.sleep(latest_announcement)
  for number, reader in crowd { reader.take_leases("read-{number}") }
  tasks.cancel_when(scene, () => {
    while tasks.sleep(700ms) is :woke {
      for number, reader in crowd {
        if reader.is_busy {
          reader.take_leases("read-{number}") catch e { panic("{e}") }
        }
      }
    }
  })

  for number, reader in crowd {
    name = "read-{number}"
    if reader.answer is :not_at_all {
      reason = io.read_text("out/waiting/{name}")
      expect not is_ready(name) and reader.files(name).any(file => reason.contains(file))
    } else {
      expect is_ready(name) and not Log.lines.has("withdrawn {name}")
    }
  }
}

test "leases cost other bundles two seconds at most, and only one that's kept delays its own" (
  crowd: Crowd,
  change: Change,
  wait: Milliseconds,
) {
  sim.set_max_delay(0ms)
  with FileInfo = LeasedFileInfo {}, Disk = LeasedDisk {}, Fs = LeasedFs {} {
    watch_during(() => among_readers(crowd, () => change_and_mend(change, 1ms * wait)))
  }
}

// Every inspection finds a new lease, and so waits for as long as it may.
fn among_new_readers(scene: fn() fails io.Error) {
  tasks.cancel_when(scene, () => {
    for number in 0..20 {
      {
        io.make_folders("scans/read-{number}", durable: false)
        io.save("scans/read-{number}/pages.txt", "a\n", durable: false)
        take_lease("scans/read-{number}/pages.txt", 1h)
      } catch e {
        panic("{e}")
      }

      if tasks.sleep(500ms) is not :woke { break }
    }
  })
}

test "a pass doesn't add a third wait for leases" (wait: Milliseconds) {
  sim.set_max_delay(0ms)
  with FileInfo = LeasedFileInfo {}, Disk = LeasedDisk {}, Fs = LeasedFs {} {
    watch_during(
      () => among_new_readers(() => {
        _ = tasks.sleep(1ms * wait)
        add_bundle("free")
        added_at = Clock.monotonic()
        while not is_ready("free") { _ = tasks.sleep(10ms) }
        expect quiet <= Clock.monotonic() - added_at <= quiet + max_cost_of_leases
      }),
      Script {},
    )
  }
}

test "a lease that's kept is the reason for as long as it lasts" {
  sim.set_max_delay(0ms)
  reader = Reader { target: each(Target.all), answer: :not_at_all, is_busy: false }
  with FileInfo = LeasedFileInfo {}, Disk = LeasedDisk {}, Fs = LeasedFs {} {
    watch_during(() => {
      add_bundle("one")
      _ = tasks.sleep(latest_announcement)
      reader.take_leases("one")
      _ = tasks.sleep(4 * quiet)
      file = if reader.target is :list { "pages.txt" } else { "a" }
      expect Log.lines[1..] == [
        "ready one",
        "withdrawn one",
        "waiting one: the inspection was incomplete: \"scans/one/{file}\": it's busy",
      ]
    })
  }
}

type Meanwhile = nothing | renamed | swapped | removed | written | page_removed | scans_denied

test "whatever happens to a bundle while its reader answers, its notice follows" {
  sim.set_max_delay(0ms)
  reader = Reader { target: each(Target.all), answer: :slowly, is_busy: false }
  meanwhile = each(Meanwhile.all)
  with FileInfo = LeasedFileInfo {}, Disk = LeasedDisk {}, Fs = LeasedFs {} {
    watch_during(() => {
      add_bundle("one")
      io.make_folders("scans/two")
      _ = tasks.sleep(latest_announcement)
      reader.take_leases("one")
      _ = tasks.sleep(lag)

      scans = io.Folder.open_to_edit("scans")
      match meanwhile {
        :nothing => {}
        :renamed => scans.rename("one", "three", durable: false)
        :swapped => expect scans.swap("one", "two", durable: false)
        :removed => scans.remove_tree("one", durable: false)
        :written => scans.save("one/draft", "ink", durable: false)
        :page_removed => scans.remove("one/a", durable: false)
        :scans_denied => file_details.chmod("scans", 0)
      }

      // A withdrawal doesn't wait for the reader.
      _ = tasks.sleep(100ms)
      expect is_ready("one") == (meanwhile is :nothing)

      _ = tasks.sleep(1s)
      expect io.list_names("out/ready").join(" ") == match meanwhile {
        :nothing => "one"
        :renamed => "three"
        :swapped => "two"
        :removed | :written | :page_removed | :scans_denied => ""
      }

      expect io.exists("out/waiting/one") == (meanwhile is not :nothing | :renamed | :removed)
      expect not Log.lines.any(line => line.contains("busy") or line.contains("moved"))
    })
  }
}
