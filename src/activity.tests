import file_details
import sim
import system { Disks, FakeDisk }
import unix { FakeWatch, FileControl, Watch }
import ./batches { Batches, Queues, Unread }
import ./fake_scans { add_bundle }
import ./folders
import ./inboxes { batches_in_a_full_queue }

with Fs, Disk, Disks, FileInfo, FileControl = FakeDisk.new(),
  Watch = FakeWatch.new(),
  Queues = Unread.new()

type Sighting { id: FileId, name: Text, contents: Contents }

fn inspect(name: Str, patterns: [Pattern] = []) -> Sighting {
  for id, found in folders.survey(
    io.Folder.open_to_read("scans"),
    Set(),
    patterns: patterns,
  ).found {
    if found.name == name and found.reading is :complete(contents) {
      return Sighting { id, name, contents }
    }
  }

  panic("the bundle is there")
}

fn Activity.follow(edit self, seen: Sighting) -> Bool { @watch(seen.id, seen.name, seen.contents) }

// Touches the page of the bundle that has this name now, and returns who's charged with that.
fn Activity.hear_touch(edit self, name: Str) -> List<FileId> {
  io.open_to_write("scans/{name}/maps/a").close()
  @wait(1s).touched.keys()
}

type Use = write | remove | move_out | move_in | read

test "whatever is done to a page is a touch, except for reading it" {
  add_bundle("one", ["maps/a"])
  one = inspect("one")
  io.save("elsewhere", "ink")
  page = io.open_to_write("scans/one/maps/a")
  var activity = Activity("scans")
  expect activity.follow(one)
  use = each(Use.all)
  match use {
    :write => page.add("more")
    :remove => io.remove("scans/one/maps/a")
    :move_out => io.rename("scans/one/maps/a", "elsewhere")
    :move_in => io.rename("elsewhere", "scans/one/maps/a")
    :read => _ = io.read("scans/one/maps/a")
  }

  expect activity.wait(1s).touched.has(one.id) == (use is not :read)
  page.close()
}

type Deed = begin_file | make_folder | make_link | chmod | set_times | remove | take_away | look
type Place = top | maps | page | spare | spare_in_maps
type Deeds = List<(Deed, Place)> where it.size <= 8

table path_of(place: Place) -> Path {
  :top           => "scans/one"
  :maps          => "scans/one/maps"
  :page          => "scans/one/maps/a"
  :spare         => "scans/one/spare"
  :spare_in_maps => "scans/one/maps/spare"
}

// A file that it begins is left open, in `held`.
fn attempt(deed: Deed, place: Place, edit held: List<io.File>) {
  path = path_of(place)
  match deed {
    :begin_file => held.push(io.create_new(path, replacing: none))
    :make_folder => io.make_folders(path)
    :make_link => file_details.make_symlink("nowhere", path)
    :chmod => file_details.chmod(path, 0o750)
    :set_times => {
      time = system.FileTime.from_seconds(Clock.now().seconds())
      file_details.set_times(path, time, time)
    }
    :remove => if place is not :top { io.remove(path) }
    :take_away => if place is not :top { io.rename(path, "taken-{Clock.now().seconds()}") }
    :look => _ = io.read(path)
  }
}

test "the watches hear of a change to the parts exactly when an inspection finds one" (
  deeds: Deeds,
) {
  add_bundle("one", ["maps/a"])
  var held = List<io.File>(), earlier = inspect("one")
  for (deed, place) in deeds {
    var activity = Activity("scans")
    expect activity.follow(earlier)
    _ = tasks.sleep(1s)
    attempt(deed, place, edit held) catch _ {}  // What can't be done changes nothing.
    later = inspect("one")

    // The folder's own time is left to the inspections, since its event is the same as a chmod's.
    expect activity.wait(1s).touched.has(earlier.id)
      == (later.contents.parts != earlier.contents.parts)
    earlier = later
  }
}

table Ignoring | pattern: Str {
  the_spares   | "spare"
  a_page       | "a"
  its_folder   | "maps"
  everything   | "*"
}

test "whatever is ignored, the watches hear of a change to the rest, and of no other" (
  deeds: Deeds,
  ignoring: Ignoring,
) {
  add_bundle("one", ["maps/a"])
  patterns = [Pattern(ignoring.pattern)]
  var held = List<io.File>()
  for (deed, place) in deeds {
    var activity = Activity("scans", patterns)
    earlier = inspect("one", patterns)
    expect activity.follow(earlier)
    _ = tasks.sleep(1s)
    is_done = {
      attempt(deed, place, edit held)
      true
    } catch _ {
      false
    }

    is_changed = inspect("one", patterns).contents != earlier.contents

    // Only the watches tell of a subfolder's own mode and times.
    is_folder_changed = is_done
      and deed is :chmod | :set_times
      and io.stat_no_follow(path_of(place)) is some(stat)
      and earlier.contents.parts.any(
        (_, part) => part.id == FileId.of(stat) and part.kind is :folder
      )
    expect activity.wait(1s).touched.has(earlier.id) == (is_changed or is_folder_changed)
  }
}

test "a name that came and went is heard of, unless it's ignored" {
  add_bundle("one", ["maps/a"])
  patterns = [Pattern("*.tmp")]
  var activity = Activity("scans", patterns)
  expect activity.follow(inspect("one", patterns))
  (first, second) = (each("a.tmp", "draft"), each("maps/b.tmp", "maps/draft"))
  folder = io.Folder.open_to_edit("scans/one")
  folder.open_to_write(first).close()
  folder.rename(first, second)
  folder.remove(second)
  expect activity.wait(1s).touched.is_empty() == (first == "a.tmp" and second == "maps/b.tmp")
}

test "a page's other name is no cover for its writer, even if every name is ignored" {
  add_bundle("one", ["maps/a"])
  file_details.make_hard_link("scans/one/maps/a", "scans/one/alias")
  var activity = Activity("scans", [Pattern("*")])
  one = inspect("one", [Pattern("*")])
  expect activity.follow(one)
  io.open_to_write("scans/one/alias").close()
  expect activity.wait(1s).touched.keys() == [one.id]
}

test "the patterns still apply after events were lost" {
  add_bundle("one", ["maps/a"])
  io.remove("scans/one/pages.txt")  // A listed page is never ignored.
  var activity = Activity("scans", [Pattern("a")])
  one = inspect("one", [Pattern("a")])
  expect activity.follow(one)
  Watch.read.answer_next(:failed(:other))
  expect activity.wait(1s).touched.keys() == [one.id]
  expect activity.follow(one) and activity.hear_touch("one").is_empty()
}

type Alias = outside | in_left | in_right
type Aliases = List<Alias> where 1 <= it.size <= 4

table name_of(alias: Alias) -> Path {
  :outside  => "elsewhere"
  :in_left  => "scans/left/shared"
  :in_right => "scans/right/maps/shared"
}

test "a touch counts for each bundle that has the file, by any name" (
  aliases: Aliases,
  used: Size,
) {
  for name in ["left", "right"] { add_bundle(name, ["maps/a"]) }
  io.save("original", "ink")
  for alias in Set.of(aliases) { file_details.make_hard_link("original", name_of(alias)) }
  io.remove("original")
  (left, right) = (inspect("left"), inspect("right"))
  var activity = Activity("scans")
  for kept in [Set.of([left.id, right.id]), Set.of([left.id]), Set()] {
    expect activity.follow(left) and activity.follow(right)
    activity.keep_only(kept)
    io.open_to_write(name_of(aliases[used % aliases.size])).close()
    touched = activity.wait(1s).touched
    expect touched.has(left.id) == (aliases.has(:in_left) and kept.has(left.id))
    expect touched.has(right.id) == (aliases.has(:in_right) and kept.has(right.id))
  }

  expect Fs.watch_count_() == 0
}

fn swap_names() {
  scans = io.Folder.open_to_edit("scans") catch e { panic("the folder is there: {e}") }
  expect FileControl.swap_in(scans.handle, "one", scans.handle, "two") is :done
}

// Swaps two bundles' names as a watch is added. Turn 0 is just before the first watch, turn 1 just
// after it, and so on.
type Swapper { turns_left: Int }

Swapper is Watch {
  forward open, add_tree, remove, read, close

  fn add(edit self, watcher: unix.Watcher, path: Path) -> Watch.add {
    if @turns_left == 0 { swap_names() }
    added = Watch.add(watcher, path)
    if @turns_left == 1 { swap_names() }
    @turns_left -= 2
    added
  }
}

test "whenever names are swapped, no watch is left on the wrong bundle" {
  for name in ["one", "two"] { add_bundle(name, ["maps/a"]) }
  one = inspect("one")
  var activity = Activity("scans")
  with Watch = Swapper { turns_left: each(0..4) } { expect not activity.follow(one) }
  expect activity.hear_touch("one").is_empty() and not activity.follow(one)
  expect activity.follow(Sighting { ..one, name: "two" }) and Fs.watch_count_() == 2
  expect activity.hear_touch("two") == [one.id]
}

test "a bundle that has gone can't be watched, and that's no cause for a warning" {
  add_bundle("one", ["maps/a"])
  one = inspect("one")
  io.remove_tree("scans/one")
  var activity = Activity("scans")
  expect not activity.follow(one) and activity.take_warning() is none
}

test "a bundle that isn't kept gives up its watches" {
  for name in ["one", "two"] { add_bundle(name, ["maps/a"]) }
  (one, two) = (inspect("one"), inspect("two"))
  var activity = Activity("scans")
  expect activity.follow(one) and activity.follow(two)
  activity.keep_only(Set.of([two.id]))
  expect Fs.watch_count_() == 2
  expect activity.hear_touch("one").is_empty() and activity.hear_touch("two") == [two.id]
}

test "a bundle is watched after all, once there's room" {
  add_bundle("one", ["maps/a"])
  one = inspect("one")
  var activity = Activity("scans")
  Fs.max_watches = each(0, 1)
  expect activity.follow(one) and activity.take_warning() is not none
  expect activity.follow(one) and activity.take_warning() is none
  Fs.max_watches = none
  expect activity.follow(one) and activity.hear_touch("one") == [one.id]
}

test "the watches start again after their events couldn't be read" {
  add_bundle("one", ["maps/a"])
  one = inspect("one")
  var activity = Activity("scans")
  expect activity.follow(one)
  Watch.read.answer_next(:failed(:other))
  expect activity.wait(1s) == Heard { touched: Set.of([one.id]) }
  expect activity.follow(one) and activity.hear_touch("one") == [one.id]
}

test "an ignored name is no touch if only a linked file lacks its watch" {
  add_bundle("one", ["maps/a"])
  file_details.make_hard_link("scans/one/maps/a", "elsewhere")
  var activity = Activity("scans", [Pattern("*.tmp")])
  Fs.max_watches = 2
  one = inspect("one", [Pattern("*.tmp")])
  expect activity.follow(one) and activity.take_warning() is not none
  _ = tasks.sleep(1s)
  io.open_to_write("scans/one/lock.tmp").close()
  expect activity.follow(one) and activity.wait(1s).touched.is_empty()
}

// Follows more bundles than there are inboxes.
fn crowd(edit activity: Activity) -> List<Sighting> {
  for number in 0..60 { io.make_folders("scans/{number}/maps", durable: false) }
  var all = List<Sighting>()
  for id, found in folders.survey(io.Folder.open_to_read("scans"), Set()).found {
    :complete(contents) = found.reading else panic("it can be read")
    all.push(Sighting { id, name: found.name, contents })
  }

  for seen in all { expect activity.follow(seen) }
  all
}

fn Activity.shares_inbox(self, id: FileId) -> Bool {
  inbox = @inboxes.holding(id) else panic("it's watched")
  inbox.bundles.size > 1
}

type Mishap = no_mishap | renamed | no_watches_left | no_inboxes_left

test "whether or not a bundle can be set apart, no touch is lost and none is made up" {
  sim.set_max_delay(0ms)
  var activity = Activity("scans")
  mishap = each(Mishap.all)
  with Watch = Batches { size: 8, watchers: if mishap is :no_inboxes_left { 20 } else { 128 } } {
    all = crowd(edit activity)
    (evicted, checked, touched) = (all[0], all[30], all[each(0, 30, 47)])
    is_touched_first = each(true, false)
    if is_touched_first {
      io.save("scans/{touched.name}/maps/a", "ink", durable: false)
    }

    if mishap is :no_watches_left { Fs.max_watches = 121 }
    if mishap is :renamed {
      io.rename("scans/{checked.name}", "scans/new", durable: false)
    }

    activity.set_apart([checked.id])
    if mishap is :renamed {
      io.rename("scans/new", "scans/{checked.name}", durable: false)
    }

    if mishap is :no_mishap and not is_touched_first {
      expect not activity.shares_inbox(checked.id) and activity.shares_inbox(evicted.id)
      expect Fs.watch_count_() == 120
    }

    if not is_touched_first {
      io.save("scans/{touched.name}/maps/a", "ink", durable: false)
    }

    heard = activity.wait(1s, batches_in_a_full_queue)
    expect heard.touched.keys() == [touched.id]
    expect heard.moved.all(id => id == checked.id and mishap is :renamed)
  }
}

test "a touched bundle gives up its watches at once, and is told of later" {
  sim.set_max_delay(0ms)
  for name in ["one", "two"] { add_bundle(name, ["maps/a"]) }
  (one, two) = (inspect("one"), inspect("two"))
  var activity = Activity("scans")
  expect activity.follow(one) and activity.follow(two)
  io.open_to_write("scans/one/maps/a").close()
  activity.gather()
  expect Fs.watch_count_() == 2

  expect activity.follow(one) and Fs.watch_count_() == 4
  began = Clock.monotonic()
  expect activity.wait(1h).touched.keys() == [one.id] and Clock.monotonic() - began < 5ms
}
