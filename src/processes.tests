import exec { FakeExec, Scripts }
import system { FakeDisk }
import unix { FakeProcess }
import ./fake_proc { add_process, add_thread, close_file, open_file, own_pid }

with Fs, Disk, FileInfo, FileControl = FakeDisk.new(),
  Process = FakeProcess.new(),
  Exec, Scripts = FakeExec.new()

// The scanner, 10, has started a shell, 11, which has started the helper stamp, 12.
fn start_family() {
  io.save("page", "ink")
  add_thread(own_pid, own_pid)
  add_process(10, "scanner")
  add_process(11, "sh", parent: 10)
  add_process(12, "stamp", parent: 11)
  Process.live_pids = [10, 11, 12]
}

fn stamp_has_the_page() -> Writers {
  page = io.stat("page") else panic("the page is there")
  id = FileId { device: page.device, inode: page.inode }
  Writers { files: Map.of_pairs([(id, Writer.helper("stamp", 12))]) }
}

test "a descendant's writable descriptor is found, until it's closed" {
  start_family()
  open_file(12, 3, "page", each("0100001", "02100002", "0102001"))
  expect find_writers(Set()) == stamp_has_the_page()
  close_file(12, 3)
  expect find_writers(Set()) == Writers {}
}

test "a reader isn't a writer" {
  start_family()
  open_file(12, 3, "page", each("0100000", "010000000"))
  expect find_writers(Set()) == Writers {}
}

test "a reader isn't a writer, though its descriptor was another file's a moment ago" {
  start_family()
  open_file(12, 3, "page", "0100000")
  io.save("/proc/12/task/12/fdinfo/3", "flags:\t0100001\nino:\t987654\n")
  expect find_writers(Set()) == Writers {}
}

test "a descriptor that's denied for a moment isn't a gap" {
  start_family()
  open_file(12, 3, "page", "01")
  expected = stamp_has_the_page()
  FileInfo.stat.answer_next(:failed(:denied))
  expect find_writers(Set()) == expected
}

test "a thread may have descriptors of its own" {
  start_family()
  add_thread(12, 13)
  open_file(12, 3, "page", "01", thread: 13)
  expect find_writers(Set()) == stamp_has_the_page()
}

test "a thread's own descriptors may have the same numbers as another thread's" {
  start_family()
  add_thread(12, 13)
  io.save("diary", "")
  open_file(12, 3, "diary", "0")
  open_file(12, 3, "page", "01", thread: 13)
  expect find_writers(Set()) == stamp_has_the_page()
}

type Holder = scanner | shell | stamp | second_thread | third_thread
type Number = Int where 3 <= it <= 4
type Page = Int where 0 <= it <= 2
type Descriptors = List<(Holder, Number, Page, Bool)> where it.size <= 10

table thread_of(holder: Holder) -> (Int, Int) {
  :scanner       => (10, 10)
  :shell         => (11, 11)
  :stamp         => (12, 12)
  :second_thread => (12, 13)
  :third_thread  => (12, 14)
}

test "exactly the files that some thread can write to are found" (descriptors: Descriptors) {
  start_family()
  for thread in [13, 14] { add_thread(12, thread) }
  for page in 0..=2 { io.save("page-{page}", "ink") }
  var taken = Set<(Holder, Int)>(), written = Set<FileId>()
  for (holder, number, page, is_writable) in descriptors {
    if not taken.add((holder, number)) { continue }
    (pid, thread) = thread_of(holder)
    open_file(pid, number, "page-{page}", if is_writable { "01" } else { "0" }, thread)
    if is_writable {
      written.add(FileId.of(io.stat("page-{page}") else panic("it's there")))
    }
  }

  writers = find_writers(Set())
  expect Set.of(writers.files.keys()) == written and writers.gaps.is_empty()
}

fn map_page(permissions: Str, thread: Int = 12) {
  inode = io.stat("page")?.inode else panic("the page is there")
  line = "7f00-7f10 {permissions} 00000000 fe:01 {inode}    /here/page\n"
  io.save("/proc/12/task/{thread}/maps", line)
}

fn is_page_held() -> Bool {
  find_writers(Set()).files.has(stamp_has_the_page().files.keys()[0])
}

test "a mapping only counts if writes to it reach the file" {
  start_family()
  permissions = each("rw-s", "rw-p", "r--s", "r--p")
  map_page(permissions)
  expect is_page_held() == (permissions == "rw-s")
}

test "mappings are found after the main thread has ended" {
  start_family()
  add_thread(12, 13)
  io.save("/proc/12/task/12/maps", "")
  map_page("rw-s", thread: 13)
  expect is_page_held()
}

test "a mapping's device is numbered as stat numbers it" {
  mapping = parse_mapping("0-1 rw-s 0 103:1a2b3 77   /a b (deleted)".bytes) else panic("it's valid")
  expect mapping.file == FileId { device: 0x1a2103b3, inode: 77 }
  expect mapping.path == "/a b (deleted)".bytes
}

test "strangers and their descendants aren't followed" {
  start_family()
  open_file(12, 3, "page", "01")
  expect find_writers(Set.of([Pid(10)])) == Writers {}
}

test "a helper that can't be inspected is a gap, unless it's exiting" {
  start_family()
  Fs.denied = ["/proc/12/task/12/fd"]
  expect find_writers(Set()).gaps == ["stamp (process 12) can't be inspected: access is denied"]
  io.save("/proc/12/task/12/stat", "12 (a) b) R 1 1 1 0 -1 4194308 0")
  expect find_writers(Set()) == Writers {}
}

test "a helper that's missing from /proc is a gap, unless it has gone" {
  start_family()
  io.remove_tree("/proc/12")
  expect find_writers(Set()).gaps.size == 1
  Process.live_pids = [10, 11]
  expect find_writers(Set()) == Writers {}
}

test "it's a gap if this program's own children can't be listed" {
  start_family()
  Fs.denied = ["/proc/{own_pid}/task"]
  expect find_writers(Set()).gaps
    == [`the helpers can't be listed ("/proc/4242/task": access is denied)`]
}

test "whichever call fails, the writer is found or a gap is reported" {
  start_family()
  open_file(12, 3, "page", "01")
  expected = stamp_has_the_page()
  Fs.failing_calls = [each(0..80)]
  writers = find_writers(Set())
  expect writers.files.keys() == expected.files.keys() or writers.gaps.size > 0
}

test "a helper that's orphaned during the walk is found on the next pass" {
  start_family()
  open_file(12, 3, "page", "01")
  expected = stamp_has_the_page()
  io.save("/proc/11/task/11/children", "")
  io.save("/proc/{own_pid}/task/{own_pid}/children", "10 12 ")
  Fs.read.answer_next(:ok(copy "10 ".bytes))  // This is that list before the shell let go of stamp.
  expect find_writers(Set()) == expected
}

// Each time that this program's children are read, there's a new one, which has soon gone.
type EndlessOrphans { latest: Int = 100 }

EndlessOrphans is Fs {
  forward begin,
    write,
    list,
    list_with_stat,
    stat_path,
    prefetch,
    mkdir,
    mkdir_above,
    rename,
    remove

  fn read(edit self, _at: system.At, _max_bytes: Int) -> Fs.read {
    @latest += 1
    :ok("{@latest} ".into_bytes())
  }
}

test "a walk that never catches up with the helpers is a gap" {
  add_thread(own_pid, own_pid)
  with Fs = EndlessOrphans {} {
    expect find_writers(Set()).gaps == ["new helpers kept appearing"]
  }
}

test "a file in /proc that can't be understood is a gap" {
  start_family()
  open_file(12, 3, "page", "01")
  thread: Path = "/proc/12/task/12"
  io.save(thread.inside(each("fdinfo/3", "maps", "children")) else panic("it's below"), "what?\n")
  expect find_writers(Set()).gaps.size == 1
}
