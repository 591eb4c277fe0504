// Reads the bundles in the scans folder. It never changes anything there.
import file_details
import io
import system
import tasks
import ./inspection { Contents, FileId, Found, Part, Reading, page_list }

const byte_order_mark = "\u{feff}"

// How often to look for a bundle that keeps being renamed, before calling it incomplete.
const max_attempts = 20

// Opening a file waits until another program's lease on it is given up, which can take 45 seconds.
// No notice is withdrawn meanwhile, so after this long the file's bundle counts as incomplete.
const max_wait_to_open = 1s

// Returns every bundle, by the identity of its folder. For those in `to_check`, it asks Linux
// whether each part is open for writing.
pub fn survey(scans: io.Folder, to_check: Set<FileId>) -> Map<FileId, Found> {
  var readings = Map<FileId, Reading>(), names = bundle_names(scans)
  _ = read_the_rest(scans, names, to_check, edit readings)

  // Reading many bundles takes a while. One that was renamed meanwhile would seem to have gone, and
  // would lose its state, so the names come from a later listing.
  for _ in 0..max_attempts {
    names = latest_names(scans, names)
    if read_the_rest(scans, names, to_check, edit readings) { break }
  }

  var bundles = Map<FileId, Found>()
  for id, name in names {
    reading =
      readings.swap_remove(id) else Reading.incomplete("its folder moved while it was being read")
    bundles[id] = Found { name, reading }
  }

  bundles
}

// Reads the bundles that haven't been read yet. Returns false if one is no longer under its name.
fn read_the_rest(
  scans: io.Folder,
  names: Map<FileId, Text>,
  to_check: Set<FileId>,
  edit readings: Map<FileId, Reading>,
) -> Bool {
  for id, name in names {
    if readings.has(id) { continue }
    if read_bundle(scans, name, id, to_check.has(id)) is some(reading) { readings[id] = reading }
  }

  names.all((id, _) => readings.has(id))
}

// A listing can miss a folder that's renamed while it's being made. So a bundle that was there
// earlier has only gone if two listings in a row lack it.
fn latest_names(scans: io.Folder, earlier: Map<FileId, Text>) -> Map<FileId, Text> {
  var names = bundle_names(scans)
  if earlier.any((id, _) => not names.has(id)) {
    for id, name in bundle_names(scans) { names[id] = name }
  }

  names
}

fn bundle_names(scans: io.Folder) -> Map<FileId, Text> {
  var names = Map<FileId, Text>()
  for entry in scans.list() {
    if entry.stat.kind is :folder and not entry.name.starts_with(".") {
      names[FileId.of(entry.stat)] = entry.name
    }
  }

  names
}

// Returns none if the name no longer leads to the folder `id`.
fn read_bundle(scans: io.Folder, name: Str, id: FileId, checks_writers: Bool) -> Reading? {
  folder = scans.subfolder(name) catch e {
    return if e.reason is :missing { none } else { :incomplete("{e}") }
  }

  {
    if FileId.of(own_stat(folder)) != id { return none }
    :complete(read_contents(folder, checks_writers))
  } catch e {
    :incomplete("{e}")
  }
}

fn own_stat(folder: io.Folder) -> io.Stat { folder.stat() else fail folder.error("", :missing) }

// The times are read after what they describe, so a change partway through still shows in them.
fn read_contents(folder: io.Folder, checks_writers: Bool) -> Contents {
  list = tasks.limit_waits(
    max_wait_to_open,
    () => folder.read(page_list),
  ) catch io.Error { reason: :missing, .. } {
    []
  }

  parts = read_parts(folder, checks_writers)
  Contents { parts, pages: parse_page_list(list), modified: own_stat(folder).modified }
}

fn read_parts(folder: io.Folder, checks_writers: Bool) -> Map<Text, Part> {
  var parts = Map<Text, Part>(), unlisted: List<Text> = [""]
  while unlisted.pop() is some(subfolder) {
    for name in folder.list_names(subfolder) {
      path = if subfolder.is_empty() { name } else { "{subfolder}/{name}" }

      // Linux can't tell for another user's file or on a network disk. That's no gap, since the
      // helpers' descriptors are inspected either way.
      has_writer = checks_writers
        and tasks.limit_waits(max_wait_to_open, () => folder.is_open_for_writing(path)) == true
      found = file_details.metadata_in(folder, path) else continue  // It has just been removed.
      if found.kind is :folder { unlisted.push(path) }
      parts[path] = Part {
        id: FileId { device: found.device, inode: found.inode },
        kind: found.kind,
        size: found.size,
        modified: found.modified,
        changed: found.changed,
        links: found.links,
        has_writer,
      }
    }
  }

  parts
}

// The names are only compared with those in the bundle, so a list can't lead anywhere outside it.
fn parse_page_list(list: [u8]) -> List<Text> {
  text = system.decode_file_name(list).replace("\r", "")
  text.trim_prefix(byte_order_mark).lines().filter_map(line => {
    if line.is_blank() { none } else { copy line.trim_prefix("./") }
  })
}
