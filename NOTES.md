# Notes

## Rules that must always hold
1. A bundle is never announced while a listed page is missing.
2. A bundle is never announced while a known writer holds any part of it open, whatever that part
   has been renamed to. What's ignored isn't a part, even if it once was.
3. A bundle is only announced after a whole quiet period. A change, a writer or an incomplete
   inspection starts that period again.
4. A change to an announced bundle withdraws its notice.
5. Somebody who only reads a bundle never delays it, except by keeping a lease, which makes that
   bundle's inspection incomplete.
6. A bundle that has settled, and passed any check, is announced. Every other one comes with the
   reason why not.
7. Leases on other bundles, however many, never make a notice's withdrawal or its issue more than
   two seconds later.
8. A bundle whose list is over the limit is never announced, and never keeps another from being
   announced or withdrawn.
9. SIGQUIT, like SIGTERM, SIGINT and SIGHUP, leaves no notice behind, and no check running, whether
   or not the output is read.
10. With `--check`, a bundle is announced only if a check passed that began after its latest quiet
    period had run out, and nothing has restarted that period since.
11. A check that hangs, crashes or prints without end never delays a withdrawal, and delays another
    bundle's notice only by taking one of the four places.
12. A viewer's ignored files never delay a bundle or withdraw its notice, unless Linux drops events.
    Rules 1 to 4 come first, in the two ways that rules 14 and 15 give.
13. Without `--ignore`, nothing in a bundle is ignored, and a folder's new time is a change.
14. `--ignore` never applies to pages.txt, a listed page or a folder that leads to one.
15. In a bundle that can't be watched, making, renaming or removing an ignored name is a change,
    since a folder's new time may as well be the trace of a helper's temporary file.
16. Within the limit that README.md gives, writing in one bundle never restarts another's quiet
    period, and no real change is missed because of it.

## Other rules
- An incomplete inspection withdraws a notice that's already out.
- Renaming a bundle's folder is no change. The bundle keeps its quiet time.
- A bundle that can't be watched, as when Linux runs out of watches, isn't held back, and the
  problem is logged. A writer that comes and goes between two inspections is then missed unless it
  changes a size or a time, and a change during an inspection is only found by the next.
- For now, a helper that crashes doesn't hold its bundle back. Its files are closed, so the bundle
  settles with whatever it wrote, and only a check can tell.
- A bundle's pages.txt lists its pages, and the scanning software has to write it.
- The default quiet period is 10 seconds. A longer pause between two helpers can't be told from the
  end of the work, so unless it fails a check, the bundle is announced and then withdrawn.
- Only folders directly in the scans folder are bundles. Links, and names that begin with a dot,
  are ignored there.
- A bundle's parts are everything below its folder, listed or not, that isn't ignored. A viewer that
  saves a thumbnail or a lock file under any other name has changed the bundle, and so has a `chmod`
  of a page, a new hard link to it, or a backup that resets its times.
- A hard link to a part is still that part, even under an ignored name. Making or removing the link
  is a change, and a writer that uses it delays the bundle.
- If an ignored folder has a listed page below it, all else in that folder is still ignored.
- With `--ignore`, only the watches tell of a temporary file that came and went, so one that another
  machine makes on a network disk is missed. A plain `touch` of a bundle's own folder is then no
  change, but `touch -m` is one, since Linux reports it as a write.
- When Linux drops events, every bundle in that queue starts again, and loses any verdict.
- A listed page has to be a regular file in the bundle, or in one of its subfolders. It may be
  empty, so listing a marker file that the last helper makes will hold the bundle until then.
- In pages.txt, blank lines, carriage returns, a byte-order mark and a leading `./` are ignored.
  Other spaces are part of a name. A bundle with no list, or an empty one, is never ready.
- A known writer is a descendant, even an orphaned one, with a writable descriptor or a shared,
  writable mapping. Any other program is one too if Linux can tell, which it can for this user's
  files on a local disk. That's asked once the quiet period is over, by taking a lease for an
  instant, during which a nonblocking `open` for writing fails.
- A part that's this user's own file, and whose mode doesn't let this user read it, makes every
  inspection of its bundle incomplete, and the reason names it. Another user's needn't be readable.
- A read-only mapping that was made through a writable descriptor is a writer only where Linux says
  so, and so not for another user's file or on a network disk.
- A reader has 900 ms to answer Linux's request for its write lease, since it takes two inspections
  to announce a bundle. Meanwhile that bundle's notice stays as it is, unless a change is reported.
  After that the lease counts as kept, and so does one that's always taken again between two tries.
- A lease on the list is found by every inspection. One on a page is found once the quiet period is
  over, and Linux is then asked about that bundle's writers for as long as it's kept.
- A writer of a file that has been deleted, moved out of the bundle or given an ignored name doesn't
  delay it.
- A helper that can't be inspected, such as one that runs as another user, delays every bundle. A
  folder that can't be read only delays its own.
- A bundle loses its notice and its state once an inspection finds it removed or moved away.
- When a settled bundle is moved or renamed, its notice is withdrawn at once, even if that says that
  it's being checked or has failed. The next inspection doesn't wait for `--every`, and posts the
  notice under its new name.
- A bundle with more than 16,384 folders and hard-linked files can overflow its queue of events just
  by changing or being checked, since each watch that's removed makes an event.
- If Linux has fewer queues to give than the program would use, the bundles share those it has.
- A bundle that keeps being renamed all through an inspection may have to start its quiet period
  again.
- The notices folder has to be new, empty or from an earlier run. It can't overlap the scans folder,
  and only one run uses it at a time.
- If the file finished-scan.lock is removed from that folder, or the whole folder is, a run puts it
  back after its next inspection, and before it changes a notice. Any file in ready/ or waiting/
  that it didn't save is then withdrawn, as at a start. If another run has taken the empty folder
  meanwhile, the first logs that, and leaves the folder alone until that run has ended.
- A notice that can't be saved or removed is logged, and tried again after each inspection. One
  that somebody deletes isn't put back until the bundle's state changes.
- The scanning program shares this program's input and output, and runs on if this one crashes.
- Output that nobody reads never holds up a notice. Beyond 100,000 waiting lines, the rest are
  counted and skipped. After a signal, its reader has ten seconds before the program ends anyway.
- Checks start in the order in which they fell due. Among those that fell due in one inspection, the
  bundle that has been quiet for longest goes first.
- A bundle that passes is inspected once more before it's announced. That doesn't wait for
  `--every`, or for leases on other bundles. A failure is posted at once.
- A check isn't a helper, so one that can't be inspected delays no bundle, and one that holds a page
  open for writing counts as "another program". But a process that can't be killed with its check,
  as under sudo, counts as a helper from then on.
- A process that has left its check's process group, as by `setsid` or `timeout`, is killed with the
  rest.
- In a check's output, only a line feed ends a line, Unicode's spaces are trimmed too, and a byte
  that isn't UTF-8 counts as one character.
- A check gets this program's environment, and can't read from the terminal.
