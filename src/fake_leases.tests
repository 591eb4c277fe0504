// The fake disk has no leases, so these providers add them. As on Linux, opening a leased file asks
// its holder to give the lease up, and blocks every task until then, or until the time limit.
import io
import sim
import system { At, FileAccess, OpenFile, OpenMode }
import tasks

data Lease { answers_in: Duration, asked_at: MonotonicTime? = none }

pub type Holders { by_inode: Map<Int, Lease> = Map() }

pub shared port Leases = Holders { grant, ask }

pub fn Holders.new() -> Holders { Holders {} }

// A file that's still leased keeps the holder that it has.
pub fn Holders.grant(edit self, inode: Int, answers_in: Duration, now: MonotonicTime) {
  if @by_inode.get(inode) is some(Lease { answers_in: time, asked_at: some(asked) })
      and now - asked < time {
    return
  }

  @by_inode[inode] = Lease { answers_in }
}

// Returns how much longer the lease will be kept.
pub fn Holders.ask(edit self, inode: Int, now: MonotonicTime) -> Duration {
  edit lease = @by_inode.get(inode) else return 0s
  asked_at = lease.asked_at else now
  lease.asked_at = asked_at
  max(lease.answers_in - (now - asked_at), 0s)
}

pub fn take_lease(path: Path, answers_in: Duration) {
  inode = io.stat(path)?.inode else panic("the file is there")
  Leases.grant(inode, answers_in, Clock.monotonic())
}

fn is_given_up_in_time(at: At) -> Bool {
  :ok(stat) = Fs.stat_path(at) else return true
  left = Leases.ask(stat.inode, Clock.monotonic())
  patience = min(tasks.deadline_left(), 1m)
  if min(left, patience) > 0s { sim.block_core(min(left, patience)) }
  left <= patience
}

pub data LeasedFs {}
pub data LeasedDisk {}
pub data LeasedFileInfo {}

pub LeasedFs is Fs {
  forward begin,
    write,
    list,
    list_with_stat,
    stat_path,
    prefetch,
    mkdir,
    mkdir_above,
    rename,
    remove

  fn read(self, at: At, max_bytes: Int) -> Fs.read {
    if is_given_up_in_time(at) { Fs.read(at, max_bytes) } else { :failed(:busy) }
  }
}

pub LeasedDisk is Disk {
  forward open_like, open_to_change, open_above, save_target, draft, draft_in_turn, draft_like
  forward create_to_replace, publish, copy_range, read_at, read_at_yielding, write_at, sync
  forward sync_yielding, resize, reserve, truncate_and_reopen, size, stat_file, lock, is_locked
  forward sync_parent, unlink, keep_open, free_space, close, real_path

  fn open(self, at: At, mode: OpenMode, access: FileAccess) -> Disk.open {
    if is_given_up_in_time(at) { Disk.open(at, mode, access) } else { :failed(:busy) }
  }
}

pub LeasedFileInfo is FileInfo {
  forward stat, stat_of, id_of, open_parent, read_folder, read_names, read_link_in, disk_space
  forward get_attribute, read_attributes, check_access, real_path_of, take_cause, forget_causes
  forward are_new_files_private

  fn has_writer_in(self, folder: OpenFile, name: [u8]) -> FileInfo.has_writer_in {
    if is_given_up_in_time(folder.entry(name)) {
      FileInfo.has_writer_in(folder, name)
    } else {
      :failed(:busy)
    }
  }
}
