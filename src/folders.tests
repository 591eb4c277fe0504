import sim
import system { FakeDisk }
import tasks
import ./inspection { Delay, Writers, delays }
import ./fake_leases { Holders, LeasedDisk, LeasedFileInfo, Leases, take_lease }

fn disk_with_a_bundle() -> FakeDisk {
  var disk = FakeDisk.new()
  disk.files["scans/one/pages.txt"] = "a\nmaps/b\n".bytes
  disk.files["scans/one/a"] = "first".bytes
  disk.files["scans/one/maps/b"] = "second".bytes
  disk
}

with Fs, Disk, FileInfo, FileControl = disk_with_a_bundle()

fn look() -> Map<FileId, Found> { survey(io.Folder.open_to_read("scans"), Set()).found }

fn reading_of(name: Str) -> Reading {
  found = look().values().first_where(found => found.name == name) else panic("no such bundle")
  found.reading
}

fn reasons(name: Str) -> List<Text> {
  delays(reading_of(name), Writers {}).map(delay => delay.explain())
}

test "only visible folders are bundles" {
  Fs.files["scans/loose"] = []
  Fs.files["scans/.staging/pages.txt"] = []
  file_details.make_symlink("one", "scans/link")
  expect look().values().map(found => copy found.name) == ["one"]
}

test "pages are found in subfolders too" {
  expect reasons("one").is_empty()
  io.remove("scans/one/maps/b")
  expect reasons("one") == [`"maps/b" is missing`]
}

test "a list may come from Windows or from find" {
  expect parse_page_list("\u{feff}a\r\n\r\n./b c\r\n  \nd".bytes) == ["a", "b c", "d"]
  expect parse_page_list([]).is_empty()
}

test "a carriage return is ignored even if no line feed follows it" {
  expect parse_page_list("a\r\r\nb\r".bytes) == ["a", "b"]
}

test "neither a path nor a link makes a file outside the bundle one of its pages" {
  Fs.files["scans/outside"] = []
  file_details.make_symlink("../outside", "scans/one/link")
  io.save("scans/one/pages.txt", "../outside\nlink\n")
  expect reasons("one") == [`"../outside" is missing`, `"link" isn't a regular file`]
}

test "a bundle that can't be read doesn't affect the others" {
  Fs.files["scans/two/pages.txt"] = "pages.txt".bytes
  Fs.denied = [each("scans/one/maps", "scans/one/pages.txt", "scans/one/a")]
  expect reading_of("one") is :incomplete(_) and reasons("two").is_empty()
}

test "a bundle looks the same after it's read or renamed" {
  before = look()
  _ = tasks.sleep(1s)
  _ = io.read("scans/one/a")
  io.rename("scans/one", "scans/two")
  expect look().keys() == before.keys() and reading_of("two") == before.values()[0].reading
}

test "a page that keeps its size and its time has still changed" {
  before = reading_of("one")
  modified = io.stat("scans/one/a")?.modified else panic("the page is there")
  _ = tasks.sleep(1s)
  io.open_to_write("scans/one/a").write_at(0, "FIRST")
  file_details.set_times("scans/one/a", modified, modified)
  expect reading_of("one") != before
}

test "a temporary file that came and went is a change" {
  before = reading_of("one")
  _ = tasks.sleep(1s)
  io.save("scans/one/scratch", "")
  io.remove("scans/one/scratch")
  expect reading_of("one") != before
}

test "a bundle has only gone if two listings in a row lack it" {
  scans = io.Folder.open_to_read("scans")
  earlier = bundle_names(scans)
  io.rename("scans/one", "scans/two")
  Fs.list_with_stat.answer_next(:ok([]))
  expect latest_names(scans, earlier).values() == ["two"] and Fs.list_with_stat.calls.size == 3

  io.remove_tree("scans/two")
  expect latest_names(scans, earlier).is_empty()
}

test "wherever in a survey two bundles swap names, each is read as itself" {
  Fs.files["scans/two/pages.txt"] = []
  _page = io.open_to_write("scans/one/a")
  to_check = Set.of(look().keys())
  before = survey(io.Folder.open_to_read("scans"), to_check).found
  operation = each(1..=40)
  (exit_code, swapped) = sim.pause_at_file_operation(
    operation,
    1m,
    () => sim.process(() => {
      Survey { found: during, .. } = survey(io.Folder.open_to_read("scans"), to_check) catch _ {
        return 1
      }

      expect during.size == 2 and during.all((id, found) => found.reading == before[id].reading)
      0
    }),
    _ => io.Folder.open_to_edit("scans").swap("one", "two") catch _ { false },
  )

  expect exit_code == 0 and swapped != false
  if operation == 40 { expect swapped is none }  // So no operation was left out.
}

test "wherever in a survey a list passes the limit, it's read as it was or not used at all" {
  before = reading_of("one")
  operation = each(1..=25)
  (exit_code, grown) = sim.pause_at_file_operation(
    operation,
    1m,
    () => sim.process(() => {
      during = reading_of("one") catch _ { return 1 }
      expect during == before or during == too_large()
      0
    }),
    _ => io.open_to_write("scans/one/pages.txt").resize(1_048_577) catch e { panic("{e}") },
  )

  expect exit_code == 0 and (grown is none or reading_of("one") == too_large())
  if operation == 25 { expect grown is none }  // So no operation was left out.
}

fn too_large() -> Reading { :incomplete("pages.txt is larger than 1048576 bytes") }

test "a list that's too large is reported as that, even while it's leased" {
  io.open_to_write("scans/one/pages.txt").resize(1_048_577)
  with Leases = Holders.new(), Disk = LeasedDisk {} {
    take_lease("scans/one/pages.txt", 1h)
    expect reading_of("one") == too_large()
  }
}

test "whichever call fails, a bundle is read as it is or reported as incomplete" {
  _page = io.open_to_write("scans/one/maps/b")
  scans = io.Folder.open_to_read("scans")
  to_check = Set.of(look().keys())
  expected = survey(scans, to_check).found
  call = each(0..40)
  Fs.failing_calls = [call]

  // If this fails, the watcher delays every bundle.
  Survey { found, .. } = survey(scans, to_check) catch _ { return }
  expect found.keys() == expected.keys()
  expect found == expected or found.values()[0].reading is :incomplete(_)
  if call == 39 { expect found == expected and not Fs.failing_calls.is_empty() }  // It made fewer.
}

// Renames the only bundle just after each of the first few listings, so that its name is stale.
type Restless { renames_left: Int }

Restless is Fs {
  forward begin, read, write, list, stat_path, prefetch, mkdir, mkdir_above, rename, remove

  fn list_with_stat(edit self, at: system.At) -> Fs.list_with_stat {
    listed = Fs.list_with_stat(at)
    if @renames_left > 0 {
      @renames_left -= 1
      {
        io.rename("scans/{io.list_names("scans")[0]}", "scans/name-{@renames_left}")
      } catch e {
        panic("the rename failed: {e}")
      }
    }

    listed
  }
}

test "a bundle that's renamed again and again is still read, unless that never stops" {
  before = look()
  renames = each(2, 10, 1000)
  with Fs = Restless { renames_left: renames } {
    during = look()
    expect during.keys() == before.keys()
    found = during.values()[0]
    if renames == 1000 {
      expect found.reading == :incomplete("its folder moved while it was being read")
    } else {
      expect found == Found { name: "name-0", reading: before.values()[0].reading }
    }
  }
}

// This also asks Linux about the writers.
fn survey_ignoring(pattern: Str) -> Survey {
  scans = io.Folder.open_to_read("scans")
  survey(scans, Set.of(bundle_names(scans).keys()), patterns: [Pattern(pattern)])
}

fn reading_without(pattern: Str) -> Reading { survey_ignoring(pattern).found.values()[0].reading }

test "a bundle looks the same whatever is ignored in it, even if that's open or can't be read" {
  before = reading_without("*.tmp")
  expect delays(before, Writers {}).is_empty()
  _ = tasks.sleep(1s)
  folder = each("scans/one", "scans/one/maps")
  place = io.Folder.open_to_edit(system.any_path(folder))
  _lock = place.open_to_write("lock.tmp")
  place.make_folders("small.tmp/large")
  place.save("small.tmp/large/a.png", "ink")
  place.make_folders("private.tmp")
  Fs.denied = ["{folder}/private.tmp"]
  expect reading_without("*.tmp") == before

  place.rename("small.tmp", "small")
  expect reading_without("*.tmp") != before
}

test "a listed page counts, whatever the patterns say" {
  pattern = each("*", "b", "maps")
  expect delays(reading_without(pattern), Writers {}).is_empty()
  page = io.open_to_write("scans/one/maps/b")
  expect delays(reading_without(pattern), Writers {}) == [Delay.open("maps/b", :unidentified)]
  page.close()
  io.remove("scans/one/maps/b")
  expect delays(reading_without(pattern), Writers {}) == [Delay.missing("maps/b")]
}

test "a listed page isn't ignored because the list was leased when the folder was read" {
  io.save("scans/one/maps/Thumbs.db", "")
  before = survey_ignoring("*").found
  with Leases = Holders.new(), Disk = LeasedDisk {} {
    take_lease("scans/one/pages.txt", 100ms)
    waiting = survey_ignoring("*")
    expect waiting.drafts.size == 1
    _ = tasks.sleep(1s)
    expect resume(io.Folder.open_to_read("scans"), waiting).found == before
  }
}

test "a lease on an ignored file isn't waited for" {
  before = reading_without("Thumbs.db")
  io.save("scans/one/Thumbs.db", "")
  with Leases = Holders.new(), FileInfo = LeasedFileInfo {} {
    take_lease("scans/one/Thumbs.db", 1h)
    expect reading_without("Thumbs.db") == before
  }
}
