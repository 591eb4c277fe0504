# Notes
README.md explains the words that are used here.

## Rules that must always hold
1. A bundle is never announced while a listed page is missing, or while a known writer holds any
   part of it open, whatever that part has been renamed to.
2. A bundle is only announced after a whole quiet period. A change, a writer, an incomplete
   inspection or a loss of events from its queue starts that period again, and withdraws its notice.
3. With `--check`, a bundle is announced only if a check passed that began after its latest quiet
   period had run out, and nothing has restarted that period since.
4. A bundle that has settled, and passed any check, is announced. Every other one comes with the
   reason why not.
5. Somebody who only reads a bundle never delays it, except by keeping a lease. Leases on other
   bundles, however many, never make a notice's withdrawal or its issue more than two seconds later.
6. A bundle whose list is over the limit is never announced, and never keeps another from being
   announced or withdrawn.
7. A check that hangs, crashes or prints without end never delays a withdrawal, and delays another
   bundle's notice only by taking one of the four places.
8. Within the limit that README.md gives, writing in one bundle never restarts another's quiet
   period, and no real change is missed because of it.
9. `--ignore` never applies to pages.txt, a listed page or a folder that leads to one. What it does
   apply to never delays a bundle or withdraws its notice, unless Linux drops events or the bundle
   can't be watched. Rule 2 comes first there, since a helper's temporary file would look the same.
10. SIGTERM, SIGINT, SIGHUP and SIGQUIT leave no notice behind, and no check running, whether or not
    the output is read.

## Other rules
### Bundles and their lists
- Only folders directly in the scans folder are bundles. Links, and names that begin with a dot,
  are ignored there.
- A listed page has to be a regular file in the bundle, or in one of its subfolders. It may be
  empty, so listing a marker file that the last helper makes will hold the bundle until then.
- In pages.txt, blank lines, carriage returns, a byte-order mark and a leading `./` are ignored.
  Other spaces are part of a name. A bundle with no list, or an empty one, is never ready.
- When a settled bundle is moved or renamed, its notice is withdrawn at once, even if that says that
  it's being checked or has failed. The next inspection doesn't wait for `--every`, and posts the
  notice under its new name. A bundle that keeps being renamed all through an inspection may have to
  start its quiet period again.
- A bundle loses its notice and its state once an inspection finds it removed or moved away.

### Changes
- A hard link to a part is still that part, even under an ignored name. Making or removing the link
  is a change, and a writer that uses it delays the bundle.
- If an ignored folder has a listed page below it, all else in that folder is still ignored.
- A folder's new time is a change, but with `--ignore`, the watches take the place of that time. So
  a temporary file that another machine makes and removes on a network disk is then missed. A plain
  `touch` of a bundle's own folder is then no change, but `touch -m` is one, since Linux reports it
  as a write.
- A bundle that can't be watched isn't held back. A writer that comes and goes between two
  inspections is then missed unless it changes a size or a time, and a change during an inspection
  is only found by the next.
- A bundle with more than 16,384 folders and hard-linked files can overflow its queue of events just
  by changing or being checked, since each watch that's removed makes an event.
- If Linux has fewer queues to give than the program would use, the bundles share those it has.

### Writers and readers
- A known writer is a helper, even an orphaned one, with a writable descriptor or a shared, writable
  mapping. Any other program is one too if Linux can tell, which it can for this user's files on a
  local disk. That's asked once the quiet period is over, by taking a lease for an instant, during
  which a nonblocking `open` for writing fails. A read-only mapping that was made through a writable
  descriptor is only found in that way.
- A writer of a file that has been deleted, moved out of the bundle or given an ignored name doesn't
  delay it.
- A helper that can't be inspected, such as one that runs as another user, delays every bundle.
- A folder that can't be read makes only its own bundle's inspections incomplete. So does a part
  that's this user's own file, and whose mode doesn't let this user read it, and the reason names
  it. Another user's needn't be readable.
- A reader has 900 ms to answer Linux's request for its write lease, since it takes two inspections
  to announce a bundle. Meanwhile that bundle's notice stays as it is, unless a change is reported.
  After that the lease counts as kept, and so does one that's always taken again between two tries.
- A lease on the list is found by every inspection. One on a page is found once the quiet period is
  over, and Linux is then asked about that bundle's writers for as long as it's kept.

### Checks
- Among the checks that fell due in one inspection, the bundle that has been quiet for longest goes
  first.
- The inspection that confirms a pass doesn't wait for `--every`, or for leases on other bundles. A
  failure is posted at once.
- A check that can't be inspected delays no bundle, and one that holds a page open for writing
  counts as "another program".
- A process that has left its check's process group, as by `setsid` or `timeout`, is killed with the
  rest. One that can't be killed, as under sudo, counts as a helper from then on.
- In a check's output, only a line feed ends a line, Unicode's spaces are trimmed too, and a byte
  that isn't UTF-8 counts as one character.
- A check gets this program's environment, and can't read from the terminal.

### The notices and the run
- The notices folder has to be new, empty or from an earlier run. It can't overlap the scans folder,
  and only one run uses it at a time.
- If the file finished-scan.lock is removed from that folder, or the whole folder is, a run puts it
  back after its next inspection, and before it changes a notice. Any file in ready/ or waiting/
  that it didn't save is then withdrawn, as at a start. If another run has taken the empty folder
  meanwhile, the first logs that, and leaves the folder alone until that run has ended.
- A notice that can't be saved or removed is logged, and tried again after each inspection. One
  that somebody deletes isn't put back until the bundle's state changes.
- The scanning program runs on if this one crashes.
- Output that nobody reads never holds up a notice. Beyond 100,000 waiting lines, the rest are
  counted and skipped. After a signal, its reader has ten seconds before the program ends anyway.
