fn ignoring(patterns: [Str], pages: [Text] = []) -> Ignored {
  Ignored(patterns.map(text => Pattern(text)), pages)
}

test "a pattern has to match the whole name, in the same case" {
  ignored = ignoring(["Thumbs.db", ".~lock.*#"])
  expect ignored.has(each("Thumbs.db", ".~lock.site#", ".~lock.#", ".~lock.#a#"))
  expect not ignored.has(each("thumbs.db", "Thumbs.db.old", "old.Thumbs.db", ".~lock.site"))
}

test "a star stands for any run of characters in one name, and nothing else is special" {
  expect ignoring(["*thumbnails"]).has(each("thumbnails", ".thumbnails", "é\nthumbnails"))
  expect not ignoring(["a*b"]).has("a/b")
  (pattern, lookalike) = each(("note?", "note1"), ("[ab]", "a"), (`{a,b}`, "a"), (`\a`, "a"))
  expect ignoring([pattern]).has(pattern) and not ignoring([pattern]).has(lookalike)
}

test "a name is ignored at any depth, with all that's below it" {
  expect ignoring(["*.tmp"]).has(each("plans/old/a.tmp", "a.tmp/large/1.png"))
}

test "the list, its pages and their folders are never ignored" {
  ignored = ignoring(["*"], ["plans/old/site", "front", "plans.a"])
  expect not ignored.has(each("pages.txt", "front", "plans", "plans/old", "plans/old/site"))
  expect ignored.has(each("plan", "plans/pages.txt", "plans/old/site2", "plans/new", "fronts"))
}

test "the deepest page that a list can hold is no trouble" {
  ignored = ignoring(["a"], ["a/".repeat(524_287) + "a"])
  expect not ignored.has("a/a") and ignored.has("a/b")
}

// These sort on both sides of a slash, and some mean more in other programs' patterns.
table Symbol | text: Str {
  star       | "*"
  letter     | "a"
  dot        | "."
  question   | "?"
  backslash  | "\\"
  wide       | "é"
}

type Word = List<Symbol> where 1 <= it.size <= 5
type Words = List<Word> where 1 <= it.size <= 3

fn spell(word: [Symbol]) -> Text { word.map(symbol => symbol.text).join("") }

fn path_of(names: [Word]) -> Text { names.map(name => spell(name)).join("/") }

// README.md's words, tried in every way.
fn fits(pattern: [Symbol], name: [Symbol]) -> Bool {
  match pattern.first() {
    none => name.is_empty()
    some(:star) => {
      fits(pattern[1..], name) or not name.is_empty() and fits(pattern, name[1..])
    }
    some(symbol) => name.first() == symbol and fits(pattern[1..], name[1..])
  }
}

test "patterns match as a slow model says" (pattern: Word, name: Word) {
  expect ignoring([spell(pattern)]).has(spell(name)) == fits(pattern, name)
}

test "paths are ignored as a slow model says" (
  patterns: Words,
  pages: List<Words>,
  others: List<Words>,
) {
  ignored = Ignored(patterns.map(word => Pattern(spell(word))), pages.map(page => path_of(page)))
  for names in pages + others {
    for depth in 1..=names.size {
      path = names[..depth]
      is_covered = path.any(name => patterns.any(pattern => fits(pattern, name)))
      leads_to_a_page = pages.any(page => page.first_items(depth) == path)
      expect ignored.has(path_of(path)) == (is_covered and not leads_to_a_page)
    }
  }
}
