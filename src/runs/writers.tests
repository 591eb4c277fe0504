// Writers and incomplete inspections hold a bundle back.
import exec { Script }
import file_details
import io
import system
import tasks
import unix { Process }
import ../fake_proc { add_process, close_file, open_file }
import ../main { beside_main, prepare, prepare_unfinished, printed, ready_after, run_main }
import ../watcher

with watcher

test "a bundle is announced after its last helper, and withdrawn when it changes" {
  prepare_unfinished()
  beside_main(() => {
    expect ready_after(30s).is_empty() and io.read_text("out/waiting/one") == "\"b\" is missing\n"

    io.save("scans/one/b", "ink")
    add_process(10, "stamp")
    expect ready_after(8s).is_empty()
    open_file(10, 3, "scans/one/b", "02")
    expect ready_after(30s).is_empty() and io.read_text("out/waiting/one").contains("stamp")

    close_file(10, 3)
    open_file(10, 4, "scans/one/b", "0")
    expect ready_after(9s).is_empty() and ready_after(2s) == ["one"]

    io.save("scans/one/a", "straighter ink")
    expect ready_after(1s).is_empty() and ready_after(11s) == ["one"]
  })
}

test "a writer that isn't a helper is noticed before the notice would go out" {
  prepare()
  beside_main(() => {
    page = io.open_to_write("scans/one/b")
    expect ready_after(9s).is_empty() and FileInfo.has_writer_in never called
    expect ready_after(1m).is_empty()
    expect printed().last() == `waiting one: "b" is open for writing by another program`
    expect printed().size == 2

    page.close()
    expect ready_after(9s).is_empty() and ready_after(2s) == ["one"]
  })
}

type Mode = Int where 0 <= it <= 0o777
type Owner = this_user | this_user_as_root | another_user

test "this user's own file is never announced while it's written, or while that can't be told" (
  mode: Mode,
  owner: Owner,
  is_written: Bool,
) {
  prepare(scan: Script {})
  io.make_folders("scans/one/maps")
  name = each("b", "pages.txt", "maps/unlisted")
  path = system.any_path("scans/one/{name}")
  file = io.open_to_write(path)
  _writer = if is_written {
    some(file)
  } else {
    file.close()
    none
  }

  file_details.chmod(path, mode)
  if owner is :another_user { file_details.chown(path, 7, none) }
  Fs.ignores_modes = owner is :this_user_as_root
  is_unreadable = owner is :this_user and mode & 0o400 == 0
  exit_code = tasks.limit_waits(1m, () => run_main())
  if is_unreadable {
    reason = "the inspection was incomplete: \"scans/one/{name}\": access is denied"
    expect exit_code == 1
      and printed().filter(line => line.contains("one")) == ["waiting one: {reason}"]
  } else if not is_written {
    expect exit_code == 0 and printed().last() == "ready one"
  } else if owner is not :another_user {
    expect exit_code == 1 and not printed().has("ready one")
  }
}

test "an incomplete inspection withdraws the notice, and restarts the quiet period" {
  prepare()
  Process.live_pids = [10]
  beside_main(() => {
    add_process(10, "stamp")
    expect ready_after(11s) == ["one"]
    Fs.denied = [each("/proc/10/task/10/fd", "scans/one/a", "scans")]
    expect ready_after(1s).is_empty() and io.read_text("out/waiting/one").contains("incomplete")
    Fs.denied = []
    expect ready_after(9s).is_empty() and ready_after(2s) == ["one"]
  })
}
