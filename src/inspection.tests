import ./samples { file, id, two_pages, writing }

fn reasons(contents: Contents, writers: Writers = Writers {}) -> List<Text> {
  delays(:complete(contents), writers).map(delay => delay.explain())
}

test "nothing delays a finished bundle" { expect reasons(two_pages()).is_empty() }

test "each page that's missing or isn't a file is named" {
  var contents = two_pages()
  contents.parts.swap_remove("a")
  contents.parts["b"].kind = :link
  expect reasons(contents) == [`"a" is missing`, `"b" isn't a regular file`]
}

test "a bundle needs a list with a page on it" {
  var contents = Contents { ..two_pages(), pages: [] }
  expect reasons(contents) == ["pages.txt lists no pages"]
  contents.parts.swap_remove("pages.txt")
  expect reasons(contents) == ["there is no pages.txt"]
}

test "a writer delays the bundle, whether it has a page, the list or a temporary file" {
  var contents = two_pages()
  contents.parts[".a.tmp"] = file(13)
  (inode, path) = each((10, "pages.txt"), (11, "a"), (13, ".a.tmp"))
  expect reasons(contents, writing(id(inode)))
    == ["\"{path}\" is open for writing by stamp (process 7)"]
}

test "a writer of a file outside the bundle doesn't delay it" {
  other = each(id(99), FileId { device: 2, inode: 11 })
  expect reasons(two_pages(), writing(other)).is_empty()
}

test "an incomplete inspection delays even a bundle that looks finished" {
  expect reasons(two_pages(), Writers { gaps: ["why"] }) == ["the inspection was incomplete: why"]
  expect delays(:incomplete("why"), Writers {}) == [Delay.incomplete("why")]
}
