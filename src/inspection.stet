// What one inspection finds, and which of those findings delay a bundle.
import system { FileKind, FileTime, Stat }

// The file in a bundle that names its pages.
pub const page_list = "pages.txt"

// Identifies a file or a folder, whatever it's renamed to.
pub data FileId { device: Int, inode: Int }

pub fn FileId.of(stat: Stat) -> FileId { FileId { device: stat.device, inode: stat.inode } }

// What changes when a file or a folder does. There's no time of last access, since reading a bundle
// mustn't count as changing it.
pub data Attributes {
  size: Int,
  modified: FileTime,
  changed: FileTime,  // Unlike `modified`, a program can't set this back.
  links: Int = 1,     // how many names it has, in any folder
}

// Anything below a bundle's folder that isn't ignored, whether or not it's a listed page.
pub data Part {
  id: FileId,
  kind: FileKind,
  attributes: Attributes?,
  has_writer: Bool = false,  // Linux was asked, and said that some program has it open for writing.
} where attributes is not none or kind is :folder

// Two of these are equal if nothing happened to the bundle in between. With --ignore, there's no
// `modified` and its subfolders have no attributes, since an ignored name changes those as any
// other does. The watches tell the two apart, and folder_times.stet stands in where there are none.
pub data Contents {
  parts: Map<Text, Part>,  // by their paths in the bundle
  pages: List<Text>,       // the paths in the page list
  // When a name in the folder last came or went, which reveals a short-lived temporary file.
  modified: FileTime?,
}

pub type Reading = complete(Contents) | incomplete(reason: Text)

// A bundle, under the name that it has now.
pub data Found { name: Text, reading: Reading }

pub type Writer = helper(name: Text, pid: Int) | unidentified

// The files that are open for writing, with one writer for each. `gaps` says what couldn't be
// inspected, and any of those processes might be writing to any bundle.
pub data Writers { files: Map<FileId, Writer> = Map(), gaps: List<Text> = [] }

pub type Delay =
  | incomplete(reason: Text)
  | no_page_list
  | no_pages
  | missing(page: Text)
  | not_a_file(page: Text)
  | open(part: Text, writer: Writer)

pub spec fn has_every_page(contents: Contents) -> Bool {
  contents.pages.size > 0 and every page in contents.pages {
    contents.parts.get(page) is some(part) and part.kind is :file
  }
}

pub spec fn has_no_writer(contents: Contents, writers: Writers) -> Bool {
  every _, part in contents.parts { not writers.files.has(part.id) and not part.has_writer }
}

// The inspection was complete, and found every listed page and no writer.
pub spec fn is_clear(reading: Reading, writers: Writers) -> Bool {
  reading is :complete(contents)
    and writers.gaps.size == 0
    and has_every_page(contents)
    and has_no_writer(contents, writers)
}

// The inspection really found what this reason says.
pub spec fn is_founded(delay: Delay, reading: Reading, writers: Writers) -> Bool {
  if delay is :incomplete(why) {
    writers.gaps.has(why) or reading is :incomplete(reason) and reason == why
  } else {
    reading is :complete(contents)
      and (is_page_fault(delay, contents) or is_open_part(delay, contents, writers))
  }
}

spec fn is_page_fault(delay: Delay, contents: Contents) -> Bool {
  match delay {
    :no_page_list => not contents.parts.has(page_list)
    :no_pages => contents.parts.has(page_list) and contents.pages.size == 0
    :missing(page) => contents.pages.has(page) and not contents.parts.has(page)
    :not_a_file(page) => {
      contents.pages.has(page) and contents.parts.get(page) is some(part) and part.kind is not :file
    }
    :incomplete(_) | :open(_, _) => false
  }
}

spec fn is_open_part(delay: Delay, contents: Contents, writers: Writers) -> Bool {
  delay is :open(path, writer)
    and contents.parts.get(path) is some(part)
    and (writers.files.get(part.id) == writer or part.has_writer and writer is :unidentified)
}

// Returns all the reasons why a bundle's quiet period can't run.
pub fn delays(reading: Reading, writers: Writers) -> List<Delay> {
  claim result.is_empty() == is_clear(reading, writers)
  claim every delay in result { is_founded(delay, reading, writers) }

  gaps = writers.gaps.map(gap => Delay.incomplete(gap))
  match reading {
    :complete(contents) => page_delays(contents) + writer_delays(contents, writers) + gaps
    :incomplete(reason) => gaps + [Delay.incomplete(reason)]
  }
}

fn page_delays(contents: Contents) -> List<Delay> {
  claim result.is_empty() == has_every_page(contents)
  claim every delay in result { is_page_fault(delay, contents) }

  if contents.pages.is_empty() {
    return [if contents.parts.has(page_list) { :no_pages } else { :no_page_list }]
  }

  var found = List<Delay>()
  for page in contents.pages {
    match contents.parts.get(page) {
      some(part) => if part.kind is not :file { found.push(:not_a_file(page)) }
      none => found.push(:missing(page))
    }
  }

  found
}

fn writer_delays(contents: Contents, writers: Writers) -> List<Delay> {
  claim result.is_empty() == has_no_writer(contents, writers)
  claim every delay in result { is_open_part(delay, contents, writers) }

  var found = List<Delay>()
  for path, part in contents.parts {
    if writers.files.get(part.id) is some(writer) {
      found.push(:open(path, writer))
    } else if part.has_writer {
      found.push(:open(path, :unidentified))
    }
  }

  found
}

pub fn Delay.explain(self) -> Text {
  match self {
    :incomplete(reason) => "the inspection was incomplete: {reason}"
    :no_page_list => "there is no {page_list}"
    :no_pages => "{page_list} lists no pages"
    :missing(page) => "\"{page}\" is missing"
    :not_a_file(page) => "\"{page}\" isn't a regular file"
    :open(part, :helper(name, pid)) => "\"{part}\" is open for writing by {name} (process {pid})"
    :open(part, :unidentified) => "\"{part}\" is open for writing by another program"
  }
}
