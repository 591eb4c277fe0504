// One folder of notices, with a record of what's in it. Only this module changes either, and its
// claims keep the two in step. So a claim elsewhere about the record is one about the files.
import io
import system

pub type Kind = ready | waiting

// `posted` has the text of each file. That's none if a file may be there, but with unknown
// contents.
pub unique type Shelf {
  pub readonly top: Path,
  pub readonly kind: Kind,
  pub readonly posted: Map<Text, Text?>,
}

pub fn Shelf.open(top: Path, kind: Kind) -> Shelf {
  claim if succeeds {
    result.top == top and result.kind == kind and any io.list_names(listed) returned names {
      listed == folder_of(top, kind) and every name in names { result.posted.has(name) }
    }
  }

  claim if succeeds {
    every _, text in result.posted { text is none }
  }

  io.make_folders(folder_of(top, kind))
  var posted = Map<Text, Text?>()
  for name in io.list_names(folder_of(top, kind)) { posted[name] = none }
  Shelf { top, kind, posted }
}

// Adds the files that are there to the record, as unknown unless they're as they were saved.
pub fn Shelf.take_stock(edit self) {
  claim never uses files except [files.read, io.make_folders]
  claim @top == old @top and @kind == old @kind

  io.make_folders(folder_of(@top, @kind), durable: false)
  for name in io.list_names(folder_of(@top, @kind)) {
    if @posted.get(name) is some(some(text)) {
      saved = system.raw_name_bytes(text)
      if (io.read(@path_of(name), max_bytes: saved.size) == saved) catch _ { false } { continue }
    }

    @posted[name] = none
  }
}

fn folder_of(top: Path, kind: Kind) -> Path {
  match kind {
    :ready => "{top}/ready"
    :waiting => "{top}/waiting"
  }
}

fn Shelf.path_of(self, name: Str) -> Path { "{folder_of(@top, @kind)}/{name}" }

pub spec fn Shelf.shows(self, name: Str, text: Str) -> Bool {
  @posted.get(name) is some(some(current)) and current == text
}

spec fn Shelf.differs_only_at(self, earlier: Shelf, name: Str) -> Bool {
  @top == earlier.top and @kind == earlier.kind and every other: Text {
    other == name or @posted.get(other) == earlier.posted.get(other)
  }
}

// Nothing here is synced, since each start clears the folder.
pub fn Shelf.save(edit self, name: Str, text: Str) {
  claim never uses files except [io.make_folders, io.save]
  claim before io.save(path, bytes, _) {
    path == (old self).path_of(name) and bytes == system.raw_name_bytes(text)
  }

  claim succeeds == (io.save returned _)
  claim if succeeds { @shows(name, text) } else { @posted.get(name) is some(none) }
  claim @differs_only_at(old self, name)

  // A save that fails may still have left a file, which would then have to be withdrawn.
  @posted[name] = none
  io.make_folders(folder_of(@top, @kind), durable: false)
  io.save(@path_of(name), system.raw_name_bytes(text), durable: false)
  @posted[name] = some(text)
}

pub fn Shelf.remove(edit self, name: Str) {
  claim never uses files except [io.remove]
  claim before io.remove(path, _) { path == (old self).path_of(name) }
  claim succeeds == (io.remove returned _)
  claim if succeeds { not @posted.has(name) } else { @posted.get(name) is some(none) }
  claim @differs_only_at(old self, name)

  @posted[name] = none
  io.remove(@path_of(name), durable: false)
  @posted.swap_remove(name)
}
