// Follows this program's descendants through /proc, and finds the files that they can write to.
//
// Processes start and end all the while. One that has ended holds nothing, so that is no gap in
// the inspection. Anything else that can't be read is one.
import exec
import file_details
import io
import system
import tasks
import unix { Process }
import ./inspection { FileId, Writer, Writers }

pub type Pid = Int where it > 0

// How often to go back for orphans that arrived during the walk, before calling it incomplete.
const max_passes = 50

// How often to try a descriptor that may be changing.
const max_attempts = 20

// Inspects this program's `children` and all that's below them, apart from those in `strangers`.
pub fn find_writers(
  strangers: Set<Pid>,
  children: fn() -> List<Pid> fails io.Error = own_children,
) -> Writers {
  var writers = Writers {}, seen = copy strangers

  // A helper whose parent ends becomes this program's child, perhaps after that list was read.
  for _ in 0..max_passes {
    // Otherwise each pass would inspect all the orphans that ended during the last, and take
    // longer, while they used up the machine's process IDs.
    reap_orphans()
    var waiting = children() catch e {
      writers.gaps.push("the helpers can't be listed ({e})")
      return writers
    }

    if waiting.all(pid => seen.has(pid)) { return writers }
    while waiting.pop() is some(pid) {
      if seen.add(pid) { waiting.append(inspect_process(pid, edit writers)) }
    }
  }

  writers.gaps.push("new helpers kept appearing")
  writers
}

fn reap_orphans() {
  while Exec.reap() is :exited(_, _) | :killed(_, _) {}
}

pub fn own_children() -> List<Pid> { children_of(Process.pid()) }

// Adds what the process is writing to, and returns its children.
fn inspect_process(pid: Pid, edit writers: Writers) -> List<Pid> {
  {
    for file in writable_files(pid) + mapped_files(pid) {
      if not writers.files.has(file) { writers.files[file] = :helper(name_of(pid), pid) }
    }

    // This comes last. A descriptor that was closed just before the look above may live on in a
    // child, and that child is then in this list.
    children_of(pid)
  } catch e {
    if Process.is_alive(pid) {
      writers.gaps.push("{name_of(pid)} (process {pid}) can't be inspected: {e.reason}")
    }

    []
  }
}

// The name is only for explanations, so a process that won't give one is still reported.
fn name_of(pid: Pid) -> Text {
  name = io.read("/proc/{pid}/comm") catch _ { return "a helper" }
  name.trim().utf8_lossy()
}

// Calls `inspect` for each thread, and passes on a failure unless that thread has ended.
fn for_each_thread(pid: Pid, inspect: fn(Path) fails io.Error) {
  for id in io.list_names("/proc/{pid}/task") {
    thread: Path = "/proc/{pid}/task/{id}"
    inspect(thread) catch e {
      if not has_ended(thread) { fail e }
    }
  }
}

// Linux denies access to a thread's descriptors as soon as it begins to exit.
fn has_ended(thread: Path) -> Bool {
  stat = io.read("{thread}/stat") catch _ { return not io.exists(thread) }
  is_exiting(stat)
}

fn is_exiting(stat: [u8]) -> Bool {
  exiting_flag = 4  // PF_EXITING, which stays set in a zombie

  // The name comes before the flags, and may itself contain spaces and parentheses.
  (_, some(fields)) = stat.cut_last(')') else return false
  fields.words().get(6) is some(word)
    and word.to_int() is some(flags)
    and (flags & exiting_flag) != 0
}

fn children_of(pid: Pid) -> List<Pid> {
  var children = List<Pid>()
  for_each_thread(pid, thread => {
    list: Path = "{thread}/children"
    for word in io.read(list).words() {
      number = word.to_int() else fail io.error(list, :invalid)
      children.push(Pid.of(number) else fail io.error(list, :invalid))
    }
  })

  children
}

// Threads nearly always share their descriptors, but nothing in /proc says whether they do.
fn writable_files(pid: Pid) -> List<FileId> {
  var files = List<FileId>()
  for_each_thread(pid, thread => {
    for descriptor in io.list_names("{thread}/fd") {
      _ = tasks.yield_now()
      if written_through(thread, descriptor) is some(file) { files.push(file) }
    }
  })

  files
}

// Returns the file that a descriptor is open for writing to, if any. Following its link takes
// several steps, and is denied if the descriptor is closed or replaced between them. So only a
// failure that lasts is passed on.
fn written_through(thread: Path, descriptor: Str) -> FileId? {
  for _ in 1..max_attempts {
    return read_descriptor(thread, descriptor) catch _ { continue }
  }

  read_descriptor(thread, descriptor)
}

fn read_descriptor(thread: Path, descriptor: Str) -> FileId? {
  info_path: Path = "{thread}/fdinfo/{descriptor}"
  info = io.read(info_path) catch io.Error { reason: :missing, .. } { return none }
  flags = field(info, "flags:")?.parse_digits(8) else fail io.error(info_path, :invalid)
  if flags & 3 is not 1 | 2 { return none }  // These are O_WRONLY and O_RDWR.

  link: Path = "{thread}/fd/{descriptor}"
  file = try file_details.metadata(link.any_links(), true)

  // The number may have been closed and reused since its flags were read. Without this test, a
  // reader of a page could pass for its writer.
  if field(info, "ino:")?.to_u64() is some(inode) and inode != u64.wrap(file.inode) { return none }
  FileId { device: file.device, inode: file.inode }
}

fn field(info: [u8], label: Str) -> [u8]? {
  line = try info.split('\n').first_where(line => line.starts_with(label))
  line[label.size..].trim()
}

// A helper can map a page into memory, close its descriptor and go on writing.
fn mapped_files(pid: Pid) -> List<FileId> {
  var maps = List<u8>()

  // All threads have the same mappings, but one that has ended shows none.
  for_each_thread(pid, thread => {
    if maps.is_empty() { maps = io.read("{thread}/maps") }
  })

  var files = List<FileId>()
  for line in maps.split('\n') {
    if line.is_empty() { continue }
    mapping = parse_mapping(line) else fail io.error("/proc/{pid}/maps", :invalid)
    if mapping.is_shared_and_writable { files.append(mapping.identities()) }
  }

  files
}

type Mapping { is_shared_and_writable: Bool, file: FileId, path: [u8] }

// Reads a line such as "7f00-7f10 rw-s 00000000 fe:01 1234    /scans/one/a".
fn parse_mapping(line: [u8]) -> Mapping? {
  [_, permissions, _, device, inode, ..] = line.words().list() else return none
  (major, some(minor)) = device.cut(':') else return none
  file = FileId {
    device: device_number(
      try u32.of(try major.parse_digits(16)),
      try u32.of(try minor.parse_digits(16)),
    ),
    inode: Int.wrap(try inode.to_u64()),
  }

  Mapping {
    is_shared_and_writable: permissions.has('w') and permissions.has('s'),
    file,
    path: line[line.find_or_end('/')..],
  }
}

// Packs the two numbers as `stat` does. Linux has 12 bits for the major one, and 20 for the minor.
fn device_number(major: u32, minor: u32) -> Int {
  (Int(major) << 8) | (Int(minor) & 0xff) | ((Int(minor) >> 8) << 20)
}

// On Btrfs and on overlays, a mapping shows another device than `stat` does, so the file is also
// looked up by its path. That can't be the only way, since the file may have been renamed.
fn Mapping.identities(self) -> List<FileId> {
  path = system.any_path(system.decode_file_name(@path))
  named = file_details.metadata(path, false) catch _ { none }
  if named is some(found) and found.inode == @file.inode {
    [@file, FileId { device: found.device, inode: found.inode }]
  } else {
    [@file]
  }
}
