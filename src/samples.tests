// Findings that tests make up, with no disk behind them.
import system { FileTime }
import ./inspection { Attributes, Contents, FileId, Part, Writer, Writers }

pub fn id(inode: Int) -> FileId { FileId { device: 1, inode } }

pub fn file(inode: Int, changed: FileTime = FileTime.from_seconds(0)) -> Part {
  attributes = Attributes { size: 100, modified: FileTime.from_seconds(0), changed }
  Part { id: id(inode), kind: :file, attributes }
}

// A finished bundle. Its page list is inode 10, and its pages "a" and "b" are 11 and 12.
pub fn two_pages() -> Contents {
  var parts = Map<Text, Part>()
  parts["pages.txt"] = file(10)
  parts["a"] = file(11)
  parts["b"] = file(12)
  Contents { parts, pages: ["a", "b"], modified: FileTime.from_seconds(0) }
}

pub fn writing(file_id: FileId) -> Writers {
  Writers { files: Map.of_pairs([(file_id, Writer.helper("stamp", 7))]) }
}

// The time that's this long after some fixed start.
pub fn at(time: Duration) -> MonotonicTime { MonotonicTime.distant_past() + time }
