// Reads the bundles in the scans folder. It never changes anything there.
import file_details
import io
import system
import tasks
import unix { Metadata, Process }
import ./ignored { Ignored, Pattern }
import ./inspection { Attributes, Contents, FileId, Found, Part, Reading, page_list }

const byte_order_mark = "\u{feff}"

const max_list_bytes = 1_048_576

// How often to look for a bundle that keeps being renamed, before calling it incomplete.
const max_attempts = 20

const owner_may_read = 0o400

// What has been read of a bundle so far.
pub type Draft {
  pub readonly checks_writers: Bool,
  ignored: Ignored,
  pages: List<Text> = [],
  is_list_too_large: Bool = false,
  parts: Map<Text, Part> = Map(),
  leased: Set<Text> = Set(),     // the files that couldn't be opened yet
  passed_over: List<Text> = [],  // the ignored paths, which a leased list may yet name
}

// Whether a folder's own times, size and links count as a sign of change. `Contents` says why not.
fn Draft.goes_by_folders(self) -> Bool { @ignored.patterns.is_empty() }

// The bundles go by the identities of their folders. One with a leased file is found incomplete,
// and has a draft to go on from.
pub data Survey {
  found: Map<FileId, Found>,
  drafts: Map<FileId, Draft> = Map(),
  problems: List<Text> = [],  // those that aren't about any one bundle
}

// Only a complete reading can lead to an announcement.
spec fn has_no_long_list(reading: Reading) -> Bool {
  if reading is :complete(contents) and contents.parts.get(page_list) is some(list) {
    if list.attributes is some(its) { its.size <= 1_048_576 } else { list.kind is :folder }
  }
}

// Reads every bundle, or `only` some. For those in `to_check`, it asks Linux whether each part is
// open for writing.
pub fn survey(
  scans: io.Folder,
  to_check: Set<FileId>,
  only: Set<FileId>? = none,
  patterns: [Pattern] = [],
) -> Survey {
  // Others decide how large the files are, so no more of one is read than a list may have.
  claim never uses Fs.read except [io.File.read_all]
  claim before io.File.read_all(_, max_bytes) { max_bytes <= 1_048_576 }
  claim if succeeds {
    every _, each in result.found { has_no_long_list(each.reading) }
  }

  var drafts = Map<FileId, Draft>()
  found = read_bundles(
    scans,
    bundle_names(scans),
    id => if only is some(wanted) { wanted.has(id) } else { true },
    (id, folder) => {
      conclude(folder, read_draft(folder, to_check.has(id), patterns), id, edit drafts)
    },
  )

  drafts.retain((id, _) => found.has(id))
  Survey { found, drafts }
}

// Tries the leased files again. The result only has the bundles that had drafts.
pub fn resume(scans: io.Folder, take earlier: Survey) -> Survey {
  claim never uses Fs.read except [io.File.read_all]
  claim before io.File.read_all(_, max_bytes) { max_bytes <= 1_048_576 }
  claim if succeeds {
    every _, each in result.found { has_no_long_list(each.reading) }
  }

  var names = Map<FileId, Text>(), drafts = take earlier.drafts
  for id, _ in drafts { names[id] = earlier.found[id].name }
  found = read_bundles(
    scans,
    names,
    id => names.has(id),
    (id, folder) => {
      var draft = drafts.swap_remove(id) else panic("each bundle is only read once")
      draft.retry(folder)
      conclude(folder, draft, id, edit drafts)
    },
  )

  drafts.retain((id, _) => found.has(id))
  Survey { found, drafts }
}

// Opens a bundle's folder, whatever it's called by now. Returns none if it isn't in the scans.
pub fn find(scans: io.Folder, id: FileId, last_name: Str) -> io.Folder? {
  open_named(scans, id, last_name) else open_named(scans, id, try bundle_names(scans).get(id))
}

fn open_named(scans: io.Folder, id: FileId, name: Str) -> io.Folder? {
  folder = scans.subfolder(name) catch e {
    if e.reason is :missing | :not_folder | :link { return none }
    fail e
  }

  if FileId.of(own_stat(folder)) == id { folder } else { none }
}

// Names a part of the bundle that's called `name`. An empty `part` is the bundle's own folder.
pub fn path_of(scans: Path, name: Str, part: Str) -> Path {
  scans.inside(if part.is_empty() { "{name}" } else { "{name}/{part}" })
    else fail io.error(scans, :invalid)
}

fn read_bundles(
  scans: io.Folder,
  first_names: Map<FileId, Text>,
  is_wanted: fn(FileId) -> Bool,
  read: fn(FileId, io.Folder) -> Reading fails io.Error,
) -> Map<FileId, Found> {
  claim if succeeds {
    every _, each in result { has_no_long_list(each.reading) }
  }

  var readings = Map<FileId, Reading>(), names = copy first_names
  names.retain((id, _) => is_wanted(id))
  _ = read_the_rest(scans, names, edit readings, read)

  // Reading many bundles takes a while. One that was renamed meanwhile would seem to have gone, and
  // would lose its state, so the names come from a later listing.
  for _ in 0..max_attempts {
    names = latest_names(scans, names)
    names.retain((id, _) => is_wanted(id))
    if read_the_rest(scans, names, edit readings, read) { break }
  }

  var bundles = Map<FileId, Found>()
  for id, name in names {
    reading =
      readings.swap_remove(id) else Reading.incomplete("its folder moved while it was being read")
    bundles[id] = Found { name, reading }
  }

  bundles
}

// Reads the bundles that haven't been read yet. Returns false if one is no longer under its name.
fn read_the_rest(
  scans: io.Folder,
  names: Map<FileId, Text>,
  edit readings: Map<FileId, Reading>,
  read: fn(FileId, io.Folder) -> Reading fails io.Error,
) -> Bool {
  claim every id, reading in readings {
    has_no_long_list(reading) or (old readings).has(id) and identical((old readings)[id], reading)
  }

  for id, name in names {
    if readings.has(id) { continue }
    if read_bundle(scans, name, id, read) is some(reading) { readings[id] = reading }
  }

  names.all((id, _) => readings.has(id))
}

// A listing can miss a folder that's renamed while it's being made. So a bundle that was there
// earlier has only gone if two listings in a row lack it.
fn latest_names(scans: io.Folder, earlier: Map<FileId, Text>) -> Map<FileId, Text> {
  var names = bundle_names(scans)
  if earlier.any((id, _) => not names.has(id)) {
    for id, name in bundle_names(scans) { names[id] = name }
  }

  names
}

fn bundle_names(scans: io.Folder) -> Map<FileId, Text> {
  var names = Map<FileId, Text>()
  for entry in scans.list() {
    if entry.stat.kind is :folder and not entry.name.starts_with(".") {
      names[FileId.of(entry.stat)] = entry.name
    }
  }

  names
}

// Returns none if the name no longer leads to the folder `id`.
fn read_bundle(
  scans: io.Folder,
  name: Str,
  id: FileId,
  read: fn(FileId, io.Folder) -> Reading fails io.Error,
) -> Reading? {
  folder = scans.subfolder(name) catch e {
    return if e.reason is :missing { none } else { :incomplete("{e}") }
  }

  {
    if FileId.of(own_stat(folder)) != id { return none }
    read(id, folder)
  } catch e {
    :incomplete("{e}")
  }
}

fn own_stat(folder: io.Folder) -> io.Stat { folder.stat() else fail folder.error("", :missing) }

fn read_draft(folder: io.Folder, checks_writers: Bool, patterns: [Pattern]) -> Draft {
  var draft = Draft { checks_writers, ignored: Ignored(patterns, []) }
  draft.read_list(folder)
  if not draft.is_list_too_large { draft.read_trees(folder, folder.list_names()) }
  draft
}

// Reads these paths and all that's below them. What's ignored isn't looked at, since it may be
// unreadable or leased.
fn Draft.read_trees(edit self, folder: io.Folder, paths: [Text]) {
  var unlisted = List<Text>()
  for path in paths { @visit(folder, path, edit unlisted) }
  while unlisted.pop() is some(subfolder) {
    for name in folder.list_names(subfolder) { @visit(folder, "{subfolder}/{name}", edit unlisted) }
  }
}

fn Draft.visit(edit self, folder: io.Folder, path: Str, edit unlisted: List<Text>) {
  _ = tasks.yield_now()
  if @ignored.has(path) {
    @passed_over.push(path)
  } else if @read_part(folder, path) == :folder {
    unlisted.push(path)
  }
}

fn Draft.retry(edit self, folder: io.Folder) {
  for path in replace(edit @leased, Set()) {
    if path == page_list {
      @read_list(folder)
      if not @pages.is_empty() { @read_trees(folder, replace(edit @passed_over, [])) }
    }

    @parts.swap_remove(path)
    _ = @read_part(folder, path)
  }
}

// Puts the draft in `drafts` if it's unfinished.
fn conclude(
  folder: io.Folder,
  take draft: Draft,
  id: FileId,
  edit drafts: Map<FileId, Draft>,
) -> Reading {
  // The size also tells of a list that's leased, or that grew just after it was read.
  if draft.is_list_too_large
      or draft.parts.get(page_list)?.attributes?.size is some(size) and size > max_list_bytes {
    return :incomplete("{page_list} is larger than {max_list_bytes} bytes")
  }

  if draft.leased.keys().min() is some(path) {
    drafts[id] = draft
    return :incomplete("{folder.error(path, :busy)}")
  }

  // The time is read after what it describes, so a change partway through still shows in it.
  modified = if draft.goes_by_folders() { some(own_stat(folder).modified) } else { none }
  Draft { parts, pages, .. } = take draft
  :complete(Contents { parts, pages, modified })
}

// Opening a leased file asks its holder to give the lease up, and would then block every task for
// up to 45 seconds. This only asks, and returns none.
fn Draft.unless_leased<T: Owned>(edit self, path: Str, open: fn() -> T fails io.Error) -> T? {
  tasks.limit_waits(0s, open) catch io.Error { reason: :busy, .. } {
    @leased.add(path)
    return none
  }
}

fn Draft.read_list(edit self, folder: io.Folder) {
  @pages = []
  {
    file = @unless_leased(page_list, () => folder.open(page_list)) else return
    @pages = parse_page_list(file.read_all(max_list_bytes))
    @ignored = Ignored(@ignored.patterns, @pages)
  } catch e {
    match e.reason {
      :missing => {}
      :too_large => @is_list_too_large = true
      else => fail e
    }
  }
}

// Returns the part's kind, or none if it has just been removed.
fn Draft.read_part(edit self, folder: io.Folder, path: Str) -> system.FileKind? {
  // This comes first, so that whatever a writer did before it let go shows in the attributes.
  has_writer = @checks_writers and @is_known_to_be_written(folder, path)
  found = try file_details.metadata_in(folder, path)
  @insist_on_access(folder, path, found) catch io.Error { reason: :missing, .. } { return none }
  has_attributes = found.kind is not :folder or @goes_by_folders()
  @parts[path] = Part {
    id: FileId { device: found.device, inode: found.inode },
    kind: found.kind,
    attributes: if has_attributes { attributes_of(found) } else { none },
    has_writer,
  }

  found.kind
}

fn attributes_of(found: Metadata) -> Attributes {
  Metadata { size, modified, changed, links, .. } = found
  Attributes { size, modified, changed, links }
}

// Linux can't tell for another user's file or on a network disk. That's no gap, since the helpers'
// descriptors are inspected either way. A leased file is asked about again when it's retried.
fn Draft.is_known_to_be_written(edit self, folder: io.Folder, path: Str) -> Bool {
  answer = @unless_leased(path, () => folder.is_open_for_writing(path)) else return false
  answer else false
}

// Fails if this is a file of this user's own that it can't read. Linux won't tell of its writers,
// and that is a gap. The mode alone doesn't settle it, since root may read the file anyway.
fn Draft.insist_on_access(edit self, folder: io.Folder, path: Str, found: Metadata) {
  if found.kind is :file and found.mode & owner_may_read == 0 and found.user == Process.user() {
    _ = @unless_leased(path, () => folder.open(path))
  }
}

// The names are only compared with those in the bundle, so a list can't lead anywhere outside it.
fn parse_page_list(list: [u8]) -> List<Text> {
  text = system.decode_file_name(list).replace("\r", "")
  text.trim_prefix(byte_order_mark).lines().filter_map(line => {
    if line.is_blank() { none } else { copy line.trim_prefix("./") }
  })
}
