// Times the whole watcher among readers that hold leases.
import exec { Script }
import file_details
import sim
import system
import ../fake_leases { Holders, LeasedDisk, LeasedFileInfo, LeasedFs, Leases, take_lease }
import ../fake_proc { close_file, open_file }
import ../fake_scans { add_bundle }

with watcher, Backlog = journal.Journal.new(), Leases = Holders.new()

// NOTES.md allows leases to make another bundle's notice this much later.
const max_cost_of_leases = 2s

table Answer | time: Duration {
  at_once    | 5ms
  soon       | 200ms
  slowly     | 800ms
  not_at_all | 1h
}

type Target = list | page | both

// Each reader has a bundle to itself. One that's busy takes its leases again after it has answered.
data Reader { target: Target, answer: Answer, is_busy: Bool }
type Crowd = List<Reader> where it.size <= 8
type Milliseconds = Int where 0 <= it <= 1200

fn Reader.files(self, bundle: Str) -> List<Text> {
  match @target {
    :list => ["{bundle}/pages.txt"]
    :page => ["{bundle}/a"]
    :both => ["{bundle}/pages.txt", "{bundle}/a"]
  }
}

fn Reader.take_leases(self, bundle: Str) {
  for file in @files(bundle) { take_lease(system.any_path("scans/{file}"), @answer.time) }
}

// Nothing reports that a helper has opened the page, so that takes an inspection to find.
type Change = page_removed | page_opened

// Changes a bundle that has no lease, and then mends it.
fn change_and_mend(change: Change, wait: Duration) {
  _ = tasks.sleep(wait)
  changed_at = Clock.monotonic()
  match change {
    :page_removed => io.remove("scans/free/a", durable: false)
    :page_opened => open_file(helper, 3, "scans/free/a", "02")
  }

  while is_ready("free") { _ = tasks.sleep(10ms) }
  expect Clock.monotonic() - changed_at <= max_cost_of_leases

  _ = tasks.sleep(wait)
  mended_at = Clock.monotonic()
  match change {
    :page_removed => io.save("scans/free/a", "ink", durable: false)
    :page_opened => close_file(helper, 3)
  }

  while not is_ready("free") { _ = tasks.sleep(10ms) }
  expect quiet <= Clock.monotonic() - mended_at <= quiet + max_cost_of_leases
}

fn among_readers(crowd: Crowd, scene: fn() fails io.Error) {
  add_bundle("free")
  for number in 0..crowd.size { add_bundle("read-{number}") }
  _ = tasks.sleep(latest_announcement)
  for number, reader in crowd { reader.take_leases("read-{number}") }
  tasks.cancel_when(scene, () => {
    while tasks.sleep(700ms) is :woke {
      for number, reader in crowd {
        if reader.is_busy {
          reader.take_leases("read-{number}") catch e { panic("{e}") }
        }
      }
    }
  })

  for number, reader in crowd {
    name = "read-{number}"
    if reader.answer is :not_at_all {
      reason = io.read_text("out/waiting/{name}")
      expect not is_ready(name) and reader.files(name).any(file => reason.contains(file))
    } else {
      expect is_ready(name) and not Log.lines.has("withdrawn {name}")
    }
  }
}

test "leases cost other bundles two seconds at most, and only one that's kept delays its own" (
  crowd: Crowd,
  change: Change,
  wait: Milliseconds,
) {
  sim.set_max_delay(0ms)
  with Fs = LeasedFs {}, Disk = LeasedDisk {}, FileInfo = LeasedFileInfo {} {
    watch_during(() => among_readers(crowd, () => change_and_mend(change, 1ms * wait)))
  }
}

// Every inspection finds a new lease, and so waits for as long as it may.
fn among_new_readers(scene: fn() fails io.Error) {
  tasks.cancel_when(scene, () => {
    for number in 0..20 {
      {
        io.make_folders("scans/read-{number}", durable: false)
        io.save("scans/read-{number}/pages.txt", "a\n", durable: false)
        take_lease("scans/read-{number}/pages.txt", 1h)
      } catch e {
        panic("{e}")
      }

      if tasks.sleep(500ms) is not :woke { break }
    }
  })
}

test "a pass doesn't add a third wait for leases" (wait: Milliseconds) {
  sim.set_max_delay(0ms)
  with Fs = LeasedFs {}, Disk = LeasedDisk {}, FileInfo = LeasedFileInfo {} {
    watch_during(
      () => among_new_readers(() => {
        _ = tasks.sleep(1ms * wait)
        add_bundle("free")
        added_at = Clock.monotonic()
        while not is_ready("free") { _ = tasks.sleep(10ms) }
        expect quiet <= Clock.monotonic() - added_at <= quiet + max_cost_of_leases
      }),
      Script {},
    )
  }
}

test "a lease that's kept is the reason for as long as it lasts" {
  sim.set_max_delay(0ms)
  reader = Reader { target: each(Target.all), answer: :not_at_all, is_busy: false }
  with Fs = LeasedFs {}, Disk = LeasedDisk {}, FileInfo = LeasedFileInfo {} {
    watch_during(() => {
      add_bundle("one")
      _ = tasks.sleep(latest_announcement)
      reader.take_leases("one")
      _ = tasks.sleep(4 * quiet)
      file = if reader.target is :list { "pages.txt" } else { "a" }
      expect Log.lines[1..] == [
        "ready one",
        "withdrawn one",
        "waiting one: the inspection was incomplete: \"scans/one/{file}\": it's busy",
      ]
    })
  }
}

type Meanwhile = nothing | renamed | swapped | removed | written | page_removed | scans_denied

test "whatever happens to a bundle while its reader answers, its notice follows" {
  sim.set_max_delay(0ms)
  reader = Reader { target: each(Target.all), answer: :slowly, is_busy: false }
  meanwhile = each(Meanwhile.all)
  with Fs = LeasedFs {}, Disk = LeasedDisk {}, FileInfo = LeasedFileInfo {} {
    watch_during(() => {
      add_bundle("one")
      io.make_folders("scans/two")
      _ = tasks.sleep(latest_announcement)
      reader.take_leases("one")
      _ = tasks.sleep(lag)

      scans = io.Folder.open_to_edit("scans")
      match meanwhile {
        :nothing => {}
        :renamed => scans.rename("one", "three", durable: false)
        :swapped => expect scans.swap("one", "two", durable: false)
        :removed => scans.remove_tree("one", durable: false)
        :written => scans.save("one/draft", "ink", durable: false)
        :page_removed => scans.remove("one/a", durable: false)
        :scans_denied => file_details.chmod("scans", 0)
      }

      // A withdrawal doesn't wait for the reader.
      _ = tasks.sleep(100ms)
      expect is_ready("one") == (meanwhile is :nothing)

      _ = tasks.sleep(1s)
      expect io.list_names("out/ready").join(" ") == match meanwhile {
        :nothing => "one"
        :renamed => "three"
        :swapped => "two"
        :removed | :written | :page_removed | :scans_denied => ""
      }

      expect io.exists("out/waiting/one") == (meanwhile is not :nothing | :renamed | :removed)
      expect not Log.lines.any(line => line.contains("busy") or line.contains("moved"))
    })
  }
}
