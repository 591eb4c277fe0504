// Which of the things in a bundle --ignore leaves out.
import glob
import ./inspection { page_list }

// Matches a whole name. Only `*` is special.
pub type Pattern { wildcard: Text }

// No name is empty or has a slash, so such a pattern would be a mistake.
pub fn is_pattern(text: Str) -> Bool { not text.is_empty() and not text.has('/') }

pub fn Pattern.new(text: Str) -> Pattern {
  Pattern { wildcard: text.replace("\\", "\\\\").replace("?", "\\?") }
}

fn Pattern.matches(self, name: Str) -> Bool { glob.matches_wildcard(@wildcard, name) }

// What's ignored in one bundle. That's never its list, a listed page or a folder that leads to one,
// or it could be announced while a page is missing or half written.
pub type Ignored {
  pub readonly patterns: List<Pattern>,
  // The listed pages that the patterns cover, in order and each with a slash after it. A set of all
  // their folders could take the square of the list's size.
  spared: List<Text>,
}

pub fn Ignored.new(patterns: [Pattern], pages: [Text]) -> Ignored {
  claim result.patterns.size == patterns.size
  claim every page in pages { not result.has(page) }

  covered = pages.filter_map(page => if covers(patterns, page) { "{page}/" } else { none })
  Ignored { patterns, spared: covered.sorted() }
}

// Takes a path in the bundle.
pub fn Ignored.has(self, path: Str) -> Bool {
  claim if @patterns.is_empty() or path == page_list { not result }

  covers(@patterns, path) and path != page_list and not @spares("{path}/")
}

fn Ignored.spares(self, prefix: Str) -> Bool {
  @spared.get(@spared.partition_point(page => page < prefix)) is some(next)
    and next.starts_with(prefix)
}

// Whether the last name in the path, or that of a folder before it, matches a pattern.
fn covers(patterns: [Pattern], path: Str) -> Bool {
  patterns.any(pattern => path.split('/').any(name => pattern.matches(name)))
}
