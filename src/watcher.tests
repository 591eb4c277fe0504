// Plays drawn histories of several bundles past the whole watcher, and compares its notices with
// the rules in NOTES.md. The model shares no code with the watcher. The tests in watcher/ use
// this file's helpers too.
import exec { Script }
import sim
import system
import ./fake_proc { add_process, add_thread, close_file, open_file, own_pid }

with watcher, Backlog = journal.Journal.new()

const quiet = 2s
const interval = 200ms
const helper = 10

// How far the notices may be behind the folders, which is a pause and an inspection or two.
const lag = 400ms

// A quiet period starts at an inspection and ends at one, so an announcement may lag twice.
const latest_announcement = quiet + 2 * lag

type Name = left | middle | right
type Holder = helper | outsider | reader

// Each of these is done to the bundle that has some name, if there is one. `write` makes it if not.
type Action =
  | write
  | touch  // opens the page for writing and closes it, which leaves no trace
  | read
  | hold(Holder)
  | release
  | remove_page
  | remove
  | move_to(Name)  // swaps names, if that one is taken
  | touch_and_move_to(Name)
  | move_to_and_touch(Name)
  | hide_helper  // makes some inspections incomplete

type Pause = no_time | moment | into_inspection | part_of_quiet | all_of_quiet
type History = List<(Name, Action, Pause)> where it.size <= 16

// What a viewer does in every bundle, after a step of the history. The rules take no note of it.
type Viewing = save_thumbnails | hold_lock_file | rename_lock_file | clean_up
type Viewings = List<Viewing> where 1 <= it.size <= 4

type Hold { holder: Holder, file: io.File }

// What the rules need to know of one bundle, which lists the page maps/a.
type Folder {
  number: Int,  // of its helper's descriptor, and of the cover page that tells it from the others
  disturbed_at: MonotonicTime,
  has_page: Bool = true,
  hold: Hold? = none,
}

// What every check in a run does.
table Checker    | takes: Duration | code: Int {
  passes_at_once | 0s              | 0
  passes_slowly  | 1500ms          | 0
  fails_at_once  | 0s              | 1
  fails_slowly   | 1500ms          | 1
}

type Office {
  scans: io.Folder,
  checker: Checker? = none,
  folders: Map<Name, Folder> = Map(),
  made: Int = 0,
  lock_files: List<io.File> = [],
}

fn page_of(name: Name) -> Text { "{name.name}/maps/a" }

fn Office.make(edit self, name: Name) {
  @made += 1
  @scans.make_folders("{name.name}/maps", durable: false)
  @scans.save("{name.name}/cover-{@made}", "ink", durable: false)
  @scans.save("{name.name}/pages.txt", "cover-{@made}\nmaps/a\n", durable: false)
  @folders[name] = Folder { number: @made, disturbed_at: Clock.monotonic() }
}

fn Office.act(edit self, name: Name, action: Action) {
  if action is :write and not @folders.has(name) { @make(name) }
  if not @folders.has(name) { return }
  match action {
    :write => @write(name, "ink")
    :touch => @write(name, "")
    :read => if @folders[name].has_page { _ = @scans.read(page_of(name)) }
    :hold(holder) => @hold(name, holder)
    :release => @release(name)
    :remove_page => if @folders[name].has_page {
      @release(name)
      @scans.remove(page_of(name), durable: false)
      @folders[name].has_page = false
    }
    :remove => {
      @release(name)
      @scans.remove_tree(name.name, durable: false)
      _ = @folders.swap_remove(name)
    }
    :move_to(other) => @move(name, other)
    :touch_and_move_to(other) => {
      @write(name, "")
      @move(name, other)
    }
    :move_to_and_touch(other) => {
      @move(name, other)
      @write(other, "")
    }
    :hide_helper => {
      Fs.denied = ["/proc/{helper}/task/{helper}/fd"]
      _ = tasks.sleep(lag)
      expect io.list_names("out/ready").is_empty()
      Fs.denied = []
      for _, edit folder in @folders { folder.disturbed_at = Clock.monotonic() }
    }
  }
}

fn Office.write(edit self, name: Name, ink: Str) {
  page = @scans.open_to_write(page_of(name), durable: false)
  if not ink.is_empty() { page.add(ink) }
  page.close()
  @folders[name].has_page = true
  @folders[name].disturbed_at = Clock.monotonic()
}

fn Office.hold(edit self, name: Name, holder: Holder) {
  @release(name)
  if not @folders[name].has_page { return }
  file = if holder is :reader {
    @scans.open(page_of(name))
  } else {
    @scans.open_to_write(page_of(name), durable: false)
  }

  @folders[name].hold = Hold { holder, file }
  @show_descriptor(name)
}

fn Office.release(edit self, name: Name) {
  edit folder = @folders[name]
  Hold { holder, file } = folder.hold.take() else return
  file.close()
  if holder is not :reader { folder.disturbed_at = Clock.monotonic() }
  close_file(helper, folder.number)
}

// The fake /proc has ordinary links, so this has to be done again after a rename.
fn Office.show_descriptor(self, name: Name) {
  folder = @folders.get(name) else return
  holder = folder.hold?.holder else return
  if holder is :outsider { return }
  close_file(helper, folder.number)
  flags = if holder is :reader { "0" } else { "02" }
  open_file(helper, folder.number, "scans/{name.name}/maps/a", flags)
}

fn Office.move(edit self, from: Name, to: Name) {
  if from == to { return }
  moving = @folders.swap_remove(from) else panic("it's there")
  if @folders.swap_remove(to) is some(other) {
    expect @scans.swap(from.name, to.name, durable: false)
    @folders[from] = other
  } else {
    @scans.rename(from.name, to.name, durable: false)
  }

  @folders[to] = moving
  for name in [from, to] { @show_descriptor(name) }
}

fn Office.view(edit self, viewing: Viewing) {
  for name in @folders.keys() {
    (lock, thumbnails) = ("{name.name}/.~lock.a#", "{name.name}/maps/.thumbnails")
    match viewing {
      :save_thumbnails => {
        @scans.make_folders(thumbnails, durable: false)
        @scans.save("{thumbnails}/a", "ink", durable: false)
      }
      :hold_lock_file => @lock_files.push(@scans.open_to_write(lock, durable: false))
      :rename_lock_file => if @scans.exists(lock) {
        @scans.rename(lock, "{name.name}/maps/.~lock.b#", durable: false)
      }
      :clean_up => {
        @scans.remove_tree(thumbnails, durable: false)
        @scans.remove(lock, durable: false)
      }
    }
  }
}

// Lets time pass, and checks the notices all through it, once they've had time to catch up.
fn Office.wait(self, time: Duration) {
  deadline = Clock.monotonic() + time
  _ = tasks.sleep(min(time, lag))
  while Clock.monotonic() < deadline {
    for name in Name.all { @check(name) }
    _ = tasks.sleep(100ms)
  }
}

// Reads a notice in no time, so that the watcher can't run in the middle of a check.
fn notice(shelf: Str, name: Name) -> Text? {
  Fs.files.get("out/{shelf}/{name.name}").map(text => text.utf8_lossy())
}

fn Office.check(self, name: Name) {
  (ready, waiting) = (notice("ready", name), notice("waiting", name))
  folder = @folders.get(name) else {
    expect ready is none and waiting is none
    return
  }

  settling = "it has to stay quiet for 2s\n"
  pages = "cover-{folder.number}\nmaps/a\n"
  calm = Clock.monotonic() - folder.disturbed_at
  holder = folder.hold?.holder
  if not folder.has_page {
    expect ready is none and waiting == "\"maps/a\" is missing\n"
  } else if holder == :helper {
    expect ready is none and waiting == "\"maps/a\" is open for writing by stamp (process 10)\n"
  } else if holder == :outsider {
    // Nothing reports that it was opened, so it's only found once a quiet period is over.
    is_found = waiting == "\"maps/a\" is open for writing by another program\n"
    expect ready is none and (is_found or calm < latest_announcement and waiting == settling)
  } else if calm < quiet {
    expect ready is none and waiting == settling
  } else if @checker is some(checker) {
    is_pending =
      waiting == settling and calm < latest_announcement or waiting == "it is being checked\n"
    has_verdict = if checker.code == 0 {
      ready == pages
    } else {
      waiting == "the check failed: it exited with code 1\n"
    }

    if calm < quiet + checker.takes {
      expect ready is none and is_pending
    } else if calm >= latest_announcement + checker.takes + lag {
      expect has_verdict and (ready is none) != (waiting is none)
    } else {
      expect has_verdict or is_pending
    }

    if checker.code != 0 { expect ready is none }
  } else if calm >= latest_announcement {
    expect ready == pages and waiting is none
  } else {
    expect ready == pages or waiting == settling
  }
}

fn Office.pause(self, pause: Pause) {
  match pause {
    :no_time => {}
    :moment => @wait(70ms)
    :part_of_quiet => @wait(1100ms)
    :all_of_quiet => @wait(3s + (@checker.map(checker => checker.takes + lag) else 0s))
    :into_inspection => {
      listings = Fs.list_with_stat.calls.size
      while Fs.list_with_stat.calls.size == listings { _ = tasks.sleep(2ms) }
      @wait(1ms * Sim.below(10))
    }
  }
}

// It begins with two bundles that are ready, and ends with time for any others to settle.
fn play(history: History, checker: Checker? = none, viewings: [Viewing] = []) {
  var office = Office { scans: io.Folder.open_to_edit("scans"), checker }
  for name in [Name.left, :middle] { office.act(name, :write) }
  office.pause(:all_of_quiet)
  for step, (name, action, pause) in history {
    office.act(name, action)
    if not viewings.is_empty() { office.view(viewings[step % viewings.size]) }
    office.pause(pause)
  }

  office.pause(:all_of_quiet)
}

// The watcher's events go to the log.
fn watch_during(
  scene: concurrent fn() fails io.Error,
  check_script: Script? = none,
  patterns: [Pattern] = [],
) {
  add_thread(own_pid, own_pid)
  Exec.register("scan", Script { steps: [:sleep(1h)] })
  io.make_folders("scans")
  software = Software.start("scan")
  add_process(helper, "stamp")
  Process.live_pids = [helper]

  if check_script is some(script) { Exec.register("check", script) }
  check = check_script.map(_ => Check { command: exec.any_program("check"), limit: 1m })
  config = Config { scans: "scans", quiet, interval, keeps_watching: false, check, patterns }
  var watcher = Watcher(config, software, Notices.open("out"))
  _ = tasks.cancel_when(
    () => watcher.run(line => if line is :event(event) { Log.line(system.unquoted_line(event)) }),
    () => scene() catch e { panic("the scene failed: {e}") },
  )
}

fn is_ready(name: Str) -> Bool { io.exists("out/ready/{name}") }

test "the notices follow the rules through any history" (history: History) {
  sim.set_max_delay(0ms)
  watch_during(() => play(history))
}

test "the notices follow the rules when the steps fall in the middle of inspections" (
  history: History,
) {
  sim.set_max_delay(2ms)
  watch_during(() => play(history))
}

test "the notices follow the rules while checks are under way" (
  history: History,
  checker: Checker,
  is_slow: Bool,
) {
  set_time_limit(120s)
  sim.set_max_delay(if is_slow { 2ms } else { 0ms })
  script = Script { steps: [:sleep(checker.takes)], code: checker.code }
  watch_during(() => play(history, checker), script)
}

test "the notices follow the rules beside a viewer whose files are ignored" (
  history: History,
  viewings: Viewings,
  checker: Checker?,
  covers_the_page: Bool,
) {
  set_time_limit(120s)
  sim.set_max_delay(0ms)
  var patterns: List<Pattern> = [Pattern(".~lock.*#"), Pattern("*thumbnails")]
  if covers_the_page { patterns.push(Pattern("maps")) }
  script = checker.map(it => Script { steps: [:sleep(it.takes)], code: it.code })
  watch_during(() => play(history, checker, viewings), script, patterns)
}

test "a bundle that's renamed twice in one inspection keeps its quiet time" {
  sim.set_max_delay(2ms)
  watch_during(() => play([
    (:left, :write, :no_time),
    (:middle, :remove_page, :into_inspection),
    (:right, :write, :into_inspection),
    (:left, :touch_and_move_to(:middle), :into_inspection),
    (:right, :touch_and_move_to(:middle), :into_inspection),
    (:left, :move_to(:right), :into_inspection),
    (:right, :touch_and_move_to(:middle), :into_inspection),
    (:middle, :touch_and_move_to(:left), :part_of_quiet),
  ]))
}
