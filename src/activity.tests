import system { Disks, FakeDisk, FakeLog }
import unix { FakeWatch, FileControl }
import ./folders

with Fs, Disk, Disks, FileInfo, FileControl = FakeDisk.new(),
  Watch = FakeWatch.new(),
  Log = FakeLog.new()

type Sighting { id: FileId, name: Text, contents: Contents }

// Makes a bundle with a subfolder, and returns what an inspection finds of it.
fn new_bundle(name: Str) -> Sighting {
  io.make_folders("scans/{name}/maps")
  io.save("scans/{name}/maps/a", "ink")
  for id, found in folders.survey(io.Folder.open_to_read("scans"), Set()) {
    if found.name == name and found.reading is :complete(contents) {
      return Sighting { id, name, contents }
    }
  }

  panic("the bundle is there")
}

fn Activity.follow(edit self, seen: Sighting) -> Bool { @watch(seen.id, seen.name, seen.contents) }

// Touches the page of the bundle that has this name now, and returns who's charged with that.
fn Activity.hear_touch(edit self, name: Str) -> List<FileId> {
  io.open_to_write("scans/{name}/maps/a").close()
  @wait(1s).touched.keys()
}

type Use = write | remove | move_out | move_in | read

test "whatever is done to a page is a touch, except for reading it" {
  one = new_bundle("one")
  io.save("elsewhere", "ink")
  page = io.open_to_write("scans/one/maps/a")
  var activity = Activity("scans")
  expect activity.follow(one)
  use = each(Use.all)
  match use {
    :write => page.add("more")
    :remove => io.remove("scans/one/maps/a")
    :move_out => io.rename("scans/one/maps/a", "elsewhere")
    :move_in => io.rename("elsewhere", "scans/one/maps/a")
    :read => _ = io.read("scans/one/maps/a")
  }

  expect activity.wait(1s).touched.has(one.id) == (use is not :read)
  page.close()
}

fn swap_names() {
  scans = io.Folder.open_to_edit("scans") catch e { panic("the folder is there: {e}") }
  expect FileControl.swap_in(scans.handle, "one", scans.handle, "two") is :done
}

// Swaps two bundles' names as a watch is added. Turn 0 is just before the first watch, turn 1 just
// after it, and so on.
type Swapper { turns_left: Int }

Swapper is Watch {
  forward open, add_tree, remove, read, close

  fn add(edit self, watcher: unix.Watcher, path: Path) -> Watch.add {
    if @turns_left == 0 { swap_names() }
    added = Watch.add(watcher, path)
    if @turns_left == 1 { swap_names() }
    @turns_left -= 2
    added
  }
}

test "whenever names are swapped, no watch is left on the wrong bundle" {
  one = new_bundle("one")
  _ = new_bundle("two")
  var activity = Activity("scans")
  with Watch = Swapper { turns_left: each(0..4) } { expect not activity.follow(one) }
  expect activity.hear_touch("one").is_empty() and not activity.follow(one)
  expect activity.follow(Sighting { ..one, name: "two" })
  expect activity.hear_touch("two") == [one.id] and Fs.watch_count_() == 2
}

test "a bundle that has gone can't be watched, and that's no cause for a warning" {
  one = new_bundle("one")
  io.remove_tree("scans/one")
  var activity = Activity("scans")
  expect not activity.follow(one) and Log.lines.is_empty()
}

test "a bundle that isn't kept gives up its watches" {
  (one, two) = (new_bundle("one"), new_bundle("two"))
  var activity = Activity("scans")
  expect activity.follow(one) and activity.follow(two)
  activity.keep_only(Set.of([two.id]))
  expect Fs.watch_count_() == 2
  expect activity.hear_touch("one").is_empty() and activity.hear_touch("two") == [two.id]
}

test "a bundle is watched after all, once there's room" {
  one = new_bundle("one")
  var activity = Activity("scans")
  Fs.max_watches = each(0, 1)
  expect activity.follow(one) and activity.follow(one) and Log.lines.size == 1
  Fs.max_watches = none
  expect activity.follow(one) and activity.hear_touch("one") == [one.id]
}

test "the watches start again after their events couldn't be read" {
  one = new_bundle("one")
  var activity = Activity("scans")
  expect activity.follow(one)
  Watch.read.answer_next(:failed(:other))
  expect activity.wait(1s) == Heard {}
  expect activity.follow(one) and activity.hear_touch("one") == [one.id]
}
