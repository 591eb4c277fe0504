// Stands in for the watches of a bundle's folders, when --ignore is given and they can't be had.
//
// With --ignore, an inspection has no times for folders, since an ignored name changes them too. So
// a temporary file that came and went is left to the watches, and failing those, to this module.
// Nothing says which name changed a folder's time, so an ignored one counts here.
import file_details
import system { FileTime }
import ./folders
import ./inspection { Contents, FileId }

pub type FolderTimes { scans: Path, by_bundle: Map<FileId, List<FileTime?>> = Map() }

pub fn FolderTimes.new(scans: Path) -> FolderTimes { FolderTimes { scans } }

pub fn FolderTimes.keep_only(edit self, bundles: Set<FileId>) {
  @by_bundle.retain((id, _) => bundles.has(id))
}

// Records the times of a bundle's folders, and returns whether they differ from its last record.
pub fn FolderTimes.record(edit self, id: FileId, name: Str, contents: Contents) -> Bool {
  times = @read(name, contents)
  have_changed = @by_bundle.get(id) is some(earlier) and earlier != times
  @by_bundle[id] = times
  have_changed
}

// Drops any record of a bundle whose folders now have their watches, and returns whether their
// times have changed. Those are read after the watches were placed, so no moment goes uncovered.
pub fn FolderTimes.hand_over(edit self, id: FileId, name: Str, contents: Contents) -> Bool {
  earlier = @by_bundle.swap_remove(id) else return false
  earlier != @read(name, contents)
}

fn FolderTimes.read(self, name: Str, contents: Contents) -> List<FileTime?> {
  var times: List<FileTime?> = [@time_of(name, "")]
  for path, part in contents.parts {
    if part.kind is :folder { times.push(@time_of(name, path)) }
  }

  times
}

// Returns none if it can't be read, which then counts as a change. A rename of the bundle's own
// folder isn't one, but sets its `changed`.
fn FolderTimes.time_of(self, name: Str, folder: Str) -> FileTime? {
  found = try (file_details.metadata(folders.path_of(@scans, name, folder), false) catch _ { none })
  if folder.is_empty() { found.modified } else { found.changed }
}
