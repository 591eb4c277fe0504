# Finished With the Scan

Runs a scanning program, follows it and all its helpers, and announces each bundle of pages once
they have finished writing it. It needs Linux, with /proc.

A bundle is a folder in the scans folder, with a file pages.txt that names one page on each line.
It has settled when every listed page is there, nothing in it is open for writing, and it has stayed
that way, unchanged, for a quiet period. It's then ready, unless `--check` gives it a test to pass.
Files that `--ignore` names don't count.

That pages.txt may have at most 1,048,576 bytes, counting blank lines and all else that's ignored.
A larger one isn't used, and its bundle waits until it's short enough. Other files have no limit,
including a pages.txt in a subfolder.

## Running it
Build it with `stet release -o out/finished-scan`. In this example, the scanner writes a page and
exits, and leaves behind a helper that takes two seconds to stamp it.

    mkdir -p scans/permit-17
    out/finished-scan --scans scans --notices notices --quiet 1s sh -c '
      cd scans/permit-17
      echo front.txt > pages.txt
      echo scanned > front.txt
      (sleep 2; echo approved) >> front.txt &'

It prints something like this, perhaps after a line about what wasn't written yet:

    the scanning program exited with code 0
    waiting permit-17: "front.txt" is open for writing by sh (process 4711)
    waiting permit-17: it has to stay quiet for 1s
    ready permit-17

Clerks and their programs look in the notices folder, and skip names that begin with a dot.

| File | Meaning |
|-|-|
| notices/ready/NAME | The bundle is ready, and these are its pages. A later change removes this file |
| notices/waiting/NAME | It isn't, and these are the reasons |

| Option | Default | Meaning |
|-|-|-|
| `--quiet` | 10s | The quiet period. Make it longer than any pause between two helpers |
| `--every` | 500ms | The pause between inspections. One of 100,000 pages takes about a second, so move old bundles away. A helper with 200 threads and 200 descriptors adds over half a second |
| `--keep-watching` | | Go on until stopped, even after the software has ended |
| `--check` | | A shell command that a settled bundle has to pass. It can only be given once. See below |
| `--check-limit` | 60s | How long a check may run before it's killed, and has failed |
| `--ignore` | | A pattern for names in a bundle that don't count. It may be repeated. See below |

Without `--keep-watching`, it exits once the software has ended and nothing is left to settle or
to check, and the notices stay. If its output hasn't been read by then, it goes on watching until it
has. The exit code is 0 if every bundle is ready at the end, 1 if one isn't or there was trouble
with the folders, 2 if it couldn't start, and 3 if the scanning program failed.

SIGTERM, SIGINT, SIGHUP or SIGQUIT withdraws all the notices, kills the checks, sends SIGTERM to the
scanning program, and then ends this one by that signal. After any other fatal signal, a crash or a
power failure, notices stay until the next start, so have a service manager restart it. Every start
withdraws the old notices, and each bundle then has to settle, and be checked, again.

## Ignoring the files that viewers leave
A viewer that saves a lock file or thumbnails beside the pages has changed the bundle, and its
notice is withdrawn. To prevent that, name those files. Here and below, `true` stands for your
scanning program.

    out/finished-scan --scans scans --notices notices --quiet 1s \
      --ignore Thumbs.db --ignore '.~lock.*#' true

A file, link or folder at any depth in a bundle is ignored if its whole name matches a pattern, and
so is everything below such a folder. `*` stands for any run of characters, even an empty one or a
leading dot. Every other character stands for itself, and case matters. A pattern can't be empty or
have a `/`, and the name of a bundle's own folder isn't matched.

Anybody may create, change, remove or hold open what's ignored, and it needn't be readable. But a
rename from an ignored name to an ordinary one, or the other way, is a change.

**pages.txt, the pages that it lists and the folders that lead to them are never ignored,** whatever
the patterns say. An ignored name that comes or goes also still counts in a bundle that can't be
watched, which is logged. And a flood of writes has the limit that's given under Heavy writing.

## Checking each bundle
A helper that's killed halfway through a page, or that pauses for longer than the quiet period,
leaves a bundle that looks finished. A check can tell by the contents. This one looks for an
approval mark on each listed page, and passes the bundle from the first example:

    out/finished-scan --scans scans --notices notices --quiet 1s --check '
      byte_order_mark=$(printf "\357\273\277")
      tr -d "\r" < pages.txt | sed "1s/^$byte_order_mark//" |
        while IFS= read -r page || [ -n "$page" ]; do
          [ -f "./$page" ] || continue  # Every page is there by now, so this line is blank.
          grep -q approved "./$page" || { echo "$page has no approval mark"; exit 1; }
        done' true

Once a bundle has settled, `/bin/sh -c COMMAND` runs in its folder, with empty input. Four checks
run at once, and the bundle that has waited longest goes next. Meanwhile its reason is `it is being
checked`. Exit code 0 is a pass, and the bundle is announced if it's still settled. Otherwise its
reason is `the check failed: ` and the first of these that applies:
- `it couldn't be started`, and the cause is logged
- `it took longer than 60s`
- `it was killed by signal 9`
- the last nonblank line of its output and errors, trimmed and cut to 200 characters
- `it exited with code 3`

A verdict stands, even through a rename, until the bundle's quiet period restarts. That also kills a
check that's under way, as does removing the bundle or moving it away. To have a bundle checked
again, touch one of its pages. Whatever a check has left running is killed when it ends.

**A check may only write to its bundle under an ignored name.** One that writes anything else there,
even a temporary file or a core dump, has changed the bundle like any other writer. It's killed, and
runs again after another quiet period. If it always does so, the bundle is never announced, and the
run doesn't end by itself.

## Heavy writing
Linux reports what's done to the bundles through queues, and drops events once 16,384 are waiting in
one (fs.inotify.max_queued_events). The bundles in that queue then start their quiet period again,
and that's logged, once in a run. The program uses up to 33 queues, of the 128 that Linux allows a
user by default.

With up to 33 bundles, each has a queue of its own, so no writing in one can hold up another. With
more, so do the eight that changed last, and with `--ignore`, each that's being checked. So four
helpers and four checks can write however fast, each in its own bundle. There are two limits:
- **A helper's first burst in a bundle that shares a queue.** Linux merges the writes to one open
  file, so one such burst is harmless. If two begin at once in the same queue, or one goes to
  several files, the program has to notice before the queue is full. That takes a few milliseconds,
  which is normally soon enough, but it may not be on a busy machine or among 10,000 bundles.
- **A check's own verdict.** It's safe at any speed if the check writes one scratch file at a time
  and keeps it open, as `dd` or `base64 > s.tmp` does, or if its files are in an ignored subfolder.
  Writes that go to several files in turn, or that each reopen the file, aren't merged. The program
  reads about half a million such events a second in all. A check that outruns it runs again, and if
  it always does, its bundle is never announced.

## What's proved
The program learns about a bundle in two ways. It inspects it again and again, and in between, Linux
reports when it's touched or moved. The proofs cover what the program makes of that, for any number
of bundles. That it finds every writer and every change is only tested, and NOTES.md says which it
can miss. If Linux drops events, that counts as a touch of every bundle in that queue.

**When a bundle is ready**
- It counts as ready only if its latest inspection was complete, and found a list with at least one
  page, every listed page, and no writer on any part of it. While an inspection waits for a reader
  to give up its lease (a kind of lock) on one of the bundle's files, the one before still counts.
- Every inspection within the last quiet period found the same, with the same contents. So a change
  or an incomplete inspection ends a bundle's readiness.
- It has settled once inspections have found it that way for a quiet period, unless it was touched
  meanwhile, or moved before it could be watched. Without a check, it then counts as ready.
- The quiet period runs from the end of one inspection to the beginning of another.
- A bundle that fails an inspection has at least one reason, and that inspection really found each
  of them. Whether it lists every fault is only tested.

**Checks**
- With a check, a bundle is only announced if it passed one that began after its latest quiet period
  had run out. Every inspection found the same contents, from a quiet period before that check until
  after it had ended.
- A touch, a change or an incomplete inspection discards the verdict. Nothing else replaces it while
  the bundle is there, and a pass makes it ready at the first inspection that begins afterward and
  finds it unchanged.
- A check only passes if it exited with code 0.
- The bundles that are queued for a check are just those that have settled and have no verdict.
- The line that's kept from a check's output has at most 200 characters. That a flood of output
  doesn't fill the memory is only tested.

**Ignored names**
- No pattern can make pages.txt or a listed page count as ignored, and without patterns nothing
  does. That the right bundle's list is used for this is only tested.

**Long lists**
- An inspection that finds a pages.txt of more than 1,048,576 bytes is never complete for that
  bundle, and no read of a bundle's file asks for more than that. That a list within the limit is
  used, and that other bundles go on, is only tested.

**Whose quiet time it is**
- Each inspection carries on the state of the same folder, whatever it's called now. Only a folder
  that the last inspection didn't find starts afresh, and none gets another's quiet time.
- A reported touch ends that bundle's readiness and its quiet time, and changes no other bundle.
- A reported move leaves a bundle's quiet time alone. If it has settled, it's due no notice of
  either kind until the next inspection has found its new name.

**What clerks see**
- A file is only saved in ready/ under the name of a bundle that's ready, and in waiting/ under the
  name of one that isn't. Bringing the notices up to date never removes one that's still due. Both
  hold even if the disk fails.
- After they've been brought up to date, every ready bundle has its file in ready/, every other one
  has its file in waiting/, and there are no other notices, unless a save, a removal or taking the
  folder's lock again failed. A save that fails doesn't stop a withdrawal. A name that two bundles
  seem to share is only announced if both are ready. A settled bundle that has just moved has
  neither file.
- Clearing the notices leaves none, unless a removal or taking the lock again failed.
- A run that finds that another has taken the folder saves and removes nothing there. Noticing that
  the lock file has gone, and putting it back, is only tested.
- No other code in the program writes a file, apart from making the notices' folders and lock. The
  scanning program and the checks aren't covered.

The proofs about notices go as far as the calls that save and remove files. They take it that a call
which succeeds has done its job, and that nobody else changes the notices folder.

That inspections are taken in the order of their times is checked on every call.

## What's only tested
- That `--quiet`, `--check` and the other options are passed on as they were given, and that a
  second `--check` is refused.
- What the inspections and watches report: finding the helpers and their writers, telling readers
  from writers, reading the bundles and their lists, knowing a folder after a rename, and telling
  which bundle was touched or moved. So the rule that readers don't delay a bundle is only tested.
- Matching the patterns, sparing a listed page's folders, and leaving what's ignored out of the
  inspections and the events. So the rules that a viewer's ignored files disturb no bundle, and that
  nothing has changed without `--ignore`, are only tested.
- How long leases can hold up a notice, and that every wait for one ends before the next inspection.
- Running the checks: that each runs in the right folder and its verdict goes to that bundle, their
  order, the four places, the time limit, killing them, telling them from helpers, and choosing the
  last line. So the rule that a check which hangs, crashes or floods delays no other notice is only
  tested.
- That the queued events are read before an announcement, and that lost ones count as touches.
- Which bundles share a queue of events, and that none is missed when a bundle changes queues. So
  the rule that heavy writing holds up no other bundle is only tested.
- That a part which can't be read makes its inspection incomplete.
- That the watching goes on until the output has been read.
- That the notices are brought up to date after each inspection, each verdict and each touch or
  move of a settled bundle, and cleared at the start and on a signal.
- What the notices say, including a ready one's list of pages, and their file paths.
- The printed lines and the exit codes.

The tests in src/ use a fake disk and a fake /proc. src/watcher.tests plays drawn histories of
writes, holds, reads, renames, swaps and removals past the whole watcher, and compares its notices
with the rules, with and without checks and viewers. It also times them among drawn crowds of
readers with leases, and floods drawn offices with writes. The scripts in test/ need Python 3, and
use real daemons, threads, mappings, leases, renames, checks, viewers, floods, unread pipes and
several helpers at once.

The notices are always a little behind. Linux doesn't report here that a page was opened, so a
helper can reopen one after an inspection has looked at it. Any other change, or a rename, can come
just after the events were last read. The notice then goes out or stays up, and is withdrawn by the
end of the next inspection. NOTES.md has the finer rules.
