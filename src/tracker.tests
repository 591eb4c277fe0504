import ./samples { at, id, two_pages }

// Each folder is a finished bundle, given as its inode and its name.
fn Tracker.see(edit self, time: Duration, folders: [(Int, Str)]) {
  var found = Map<FileId, Found>()
  for (inode, name) in folders {
    found[id(inode)] = Found { name, reading: :complete(two_pages()) }
  }

  @update(found, Writers {}, Span { began: at(time), ended: at(time) })
}

fn Tracker.ready_names(self) -> List<Text> {
  @bundles.values().filter(each => each.bundle.status is :ready(_)).map(each => copy each.name)
}

test "a renamed bundle keeps its quiet time, and a new one under its old name has none" {
  var tracker = Tracker(10s)
  tracker.see(0s, [(1, "scan")])
  tracker.see(5s, [(1, "permit"), (2, "scan")])
  tracker.see(10s, [(1, "permit"), (2, "scan")])
  expect tracker.ready_names() == ["permit"]
  tracker.see(11s, [(1, "scan"), (2, "permit")])
  expect tracker.ready_names() == ["scan"]
}

test "a bundle that leaves and comes back starts again" {
  var tracker = Tracker(10s)
  tracker.see(0s, [(1, "permit")])
  tracker.see(5s, [])
  expect tracker.bundles.is_empty()
  tracker.see(10s, [(1, "permit")])
  expect tracker.ready_names().is_empty()
}

test "an unreadable scans folder delays every bundle" {
  var tracker = Tracker(10s)
  for time in [0s, 10s] { tracker.see(time, [(1, "permit")]) }
  span = Span { began: at(11s), ended: at(11s) }
  tracker.update(tracker.all_unreadable("no disk"), Writers {}, span)
  expect tracker.bundles[id(1)].bundle.status == :delayed([:incomplete("no disk")])
}

test "a touch costs its own bundle a quiet period, and no other" {
  var tracker = Tracker(10s)
  for time in [0s, 10s] { tracker.see(time, [(1, "permit"), (2, "license")]) }
  expect tracker.disturb(id(1)) and not tracker.disturb(id(1)) and not tracker.disturb(id(3))
  for time in [11s, 20s] { tracker.see(time, [(1, "permit"), (2, "license")]) }
  expect tracker.ready_names() == ["license"]
  tracker.see(21s, [(1, "permit"), (2, "license")])
  expect tracker.ready_names() == ["permit", "license"]
}
