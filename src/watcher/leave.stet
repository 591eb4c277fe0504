// A check's leave to start.
//
// With --ignore, a check may keep scratch files in its bundle. Their events could fill a queue that
// other bundles share, and cost those their quiet time. So such a check waits in the lineup until
// the watcher has tried to give its bundle a queue of its own. Without --ignore no leave is needed,
// since a check's first write to its bundle is the end of it.
part of watcher

fn checks_need_leave(patterns: [Pattern]) -> Bool { not patterns.is_empty() }

// Sets apart the bundles that are likely to be written to, by helpers or by checks, and gives those
// checks leave. This is done whenever the watcher listens. Returns whether the line of checks has
// moved on meanwhile, so that it's worth doing again.
fn make_way_for_writers(edit activity: Activity) -> Bool {
  if not Checks.needs_leave() {
    activity.set_apart(checked: [])
    return false
  }

  first = Checks.first_in_line(checked_apart)
  activity.set_apart(checked: first)
  Checks.give_leave(first)
  Checks.first_in_line(checked_apart) != first
}
