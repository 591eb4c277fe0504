// Listens for writers between inspections. One may open and close a page in that time, and leave
// no trace in its size or its times.
//
// The inspections find every other change by themselves. So events that were lost are no gap, and
// the program carries on if the folder can't be watched.
import file_watch { TreeWatch }
import io
import system
import tasks
import unix
import ./inspection { FileId }

pub type Activity { scans: Path, watch: TreeWatch? = none, has_warned: Bool = false }

pub fn Activity.new(scans: Path) -> Activity { Activity { scans } }

// Waits for at most `time`, and returns the folders of the bundles that were touched.
pub fn Activity.wait(edit self, time: Duration) -> List<FileId> {
  if @watch is none { @start() }
  edit watch = @watch else {
    _ = tasks.sleep(time)
    return []
  }

  changes = tasks.limit_waits(time, () => watch.next()) catch _ {
    @watch = none  // The folder was replaced, or there are too many to watch. `start` says which.
    _ = tasks.sleep(time)
    return []
  }

  Set.of((changes else []).filter_map(touched_bundle)).filter_map(name => {
    // If this fails, so will the next inspection.
    stat = try (io.stat_no_follow("{@scans}/{name}") catch _ { none })
    FileId { device: stat.device, inode: stat.inode }
  })
}

fn Activity.start(edit self) {
  @watch = file_watch.watch_tree(@scans, []) catch e {
    if not @has_warned and not tasks.is_canceled() {
      Log.line("finished-scan: brief writers may go unnoticed, as the scans can't be watched: {e}")
      @has_warned = true
    }

    return
  }
}

// A change that `was_listed` only means that its folder was renamed or moved in.
fn touched_bundle(change: unix.Change) -> Text? {
  is_touch = change.kind is :written | :closed_after_write | :removed | :moved_away | :moved_here
  if change.was_listed or not is_touch { return none }
  (folder, some(_)) = change.name.cut('/') else return none
  system.decode_file_name(folder)
}
