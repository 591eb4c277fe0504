# Finished With the Scan

Scanning software writes an application's pages, and then passes them through helpers that
straighten them or add an approval mark. This program keeps clerks from collecting the pages too
soon. It runs the scanning program, and posts a notice for each bundle of pages that's finished. For
every other bundle, it says what the delay is. It needs Linux, with /proc.

## How it decides
A **bundle** is a folder in the scans folder. The scanning software has to give it a **list**, which
is a file pages.txt that names one page on each line. Everything below the bundle's folder is a
**part** of it, listed or not, unless `--ignore` names it.

A **helper** is the scanning program or any process that descends from it. A **writer** is a
process, helper or not, that has a part open for writing. One that only reads doesn't delay the
bundle.

The program learns about the bundles in two ways. It makes an **inspection** again and again, in
which it looks at the helpers' open files and at every bundle. An inspection is **incomplete** if it
couldn't see all that it needed to. The program also has **watches** on a bundle's folders, through
which Linux reports **events** as they happen. A bundle is **touched** when Linux reports that a
part was made, written, renamed or removed, that its mode or times were set, or that a writer closed
it, even without writing. Renaming the bundle's own folder is a **move**, and not a touch.

A bundle has **settled** when every listed page is there, it has no known writer, and it has stayed
that way for a **quiet period**. A change, a touch or an incomplete inspection starts that period
again. A settled bundle is **ready**, and is announced, unless `--check` gives it a test to pass
first.

A **lease** is a kind of lock that a reader, such as a file server, can take on a file. Nobody else
can open the file until the reader gives the lease up. If it keeps the lease when it's asked for it,
that bundle's inspection is incomplete.

The list may have at most 1,048,576 bytes, counting blank lines. A larger one isn't used, and its
bundle waits until it's short enough. Other files have no limit, including a pages.txt in a
subfolder.

## Running it
Build it with `stet release -o out/finished-scan`. The options come first, and then the scanning
program with its arguments. In this example that program is a shell, which writes a page and exits,
and leaves behind a helper that takes two seconds to stamp it.

    mkdir -p scans/permit-17
    out/finished-scan --scans scans --notices notices --quiet 1s sh -c '
      cd scans/permit-17
      echo front.txt > pages.txt
      echo scanned > front.txt
      (sleep 2; echo approved) >> front.txt &'

It prints something like this, perhaps after a line about what wasn't written yet:

    the scanning program exited with code 0
    waiting permit-17: "front.txt" is open for writing by sh (process 4711)
    waiting permit-17: it has to stay quiet for 1s
    ready permit-17

Clerks and their programs look in the notices folder, and skip names that begin with a dot.

| File | Meaning |
|-|-|
| notices/ready/NAME | The bundle is ready, and these are its pages. A later change removes this file. |
| notices/waiting/NAME | The bundle isn't ready, and these are the reasons. |

| Option | Default | Meaning |
|-|-|-|
| `--scans` | | This folder has the bundles. It has to be given. |
| `--notices` | | The notices go in this folder. It has to be given. |
| `--quiet` | 10s | This is the quiet period. Make it longer than any pause between two helpers. |
| `--every` | 500ms | This is the pause between inspections. |
| `--keep-watching` | | The program goes on until it's stopped, even after the software has ended. |
| `--check` | | A settled bundle has to pass this shell command. It can only be given once. |
| `--check-limit` | 60s | A check that runs for longer than this is killed, and has failed. |
| `--ignore` | | Names in a bundle that match this pattern don't count. It may be repeated. |

An inspection of 100,000 pages takes about a second, so move old bundles away. A helper with 200
threads and 200 descriptors adds over half a second.

Without `--keep-watching`, the program exits once the software has ended and nothing is left to
settle or to check, and the notices stay. If its output hasn't been read by then, it goes on
watching until it has. The exit code is 0 if every bundle is ready at the end, 1 if one isn't or
there was trouble with the folders, 2 if it couldn't start, and 3 if the scanning program failed.

SIGTERM, SIGINT, SIGHUP or SIGQUIT withdraws all the notices, kills the checks, sends SIGTERM to the
scanning program, and then ends this one by that signal. After any other fatal signal, a crash or a
power failure, notices stay until the next start, so have a service manager restart it. Every start
withdraws the old notices, and each bundle then has to settle, and be checked, again.

## What to beware of
- **Every start deletes all the files in ready/ and waiting/,** even a clerk's own. So does stopping
  the program with one of those four signals. Keep nothing else there.
- **A pattern for `--ignore` mustn't match a helper's working copies.** With `--ignore '*.tmp'`, a
  bundle can be announced while a helper is still writing front.tmp to replace a page.
- **Without root's powers, another user's page has no known writers but the helpers.** If a separate
  service writes such pages, their bundle can be announced while one is still open.
- **The scanning program gets only descriptors 0 to 2,** which are this program's input, output and
  errors. So an argument such as `<(make-job)` doesn't work.
- **The scanning program shares this program's process group.** A script that ends with `kill 0`
  stops this program too, which withdraws all the notices.
- **Notices stay while the program is suspended,** as by Ctrl-Z, even if their bundles change.
- **Running out of watches is logged as a full disk.** If the log says that a bundle can't be
  watched because the disk is full, raise fs.inotify.max_user_watches.
- **The notices are always a little behind.** Linux doesn't report here that a page was opened, so a
  helper can reopen one after an inspection has looked at it. Any other change, or a rename, can
  come just after the events were last read. The notice then goes out or stays up, and is withdrawn
  by the end of the next inspection.

NOTES.md has the finer rules.

## Ignoring the files that viewers leave
A viewer that saves a lock file or thumbnails beside the pages has changed the bundle, and its
notice is withdrawn. To prevent that, name those files. Here and below, `true` stands for your
scanning program.

    out/finished-scan --scans scans --notices notices --quiet 1s \
      --ignore Thumbs.db --ignore '.~lock.*#' true

A file, link or folder at any depth in a bundle is ignored if its whole name matches a pattern, and
so is everything below such a folder. `*` stands for any run of characters, even an empty one or a
leading dot. Every other character stands for itself, and case matters. A pattern can't be empty or
have a `/`, and the name of a bundle's own folder isn't matched.

Anybody may create, change, remove or hold open what's ignored, and it needn't be readable. But a
rename from an ignored name to an ordinary one, or the other way, is a change.

**pages.txt, the pages that it lists and the folders that lead to them are never ignored,** whatever
the patterns say. An ignored name that comes or goes also still counts in a bundle that can't be
watched, which is logged. And a flood of writes has the limit that's given under Heavy writing.

## Checking each bundle
A helper that's killed halfway through a page, or that pauses for longer than the quiet period,
leaves a bundle that looks finished. A check can tell by the contents. This one looks for an
approval mark on each listed page, and passes the bundle from the first example:

    out/finished-scan --scans scans --notices notices --quiet 1s --check '
      byte_order_mark=$(printf "\357\273\277")
      tr -d "\r" < pages.txt | sed "1s/^$byte_order_mark//" |
        while IFS= read -r page || [ -n "$page" ]; do
          [ -f "./$page" ] || continue  # Every page is there by now, so this line is blank.
          grep -q approved "./$page" || { echo "$page has no approval mark"; exit 1; }
        done' true

Once a bundle has settled, `/bin/sh -c COMMAND` runs in its folder, with empty input. Four checks
run at once, and the bundle that has waited longest goes next. Meanwhile its reason is `it is being
checked`. Exit code 0 is a pass, and the bundle is announced if it's still settled. Otherwise its
reason is `the check failed: ` and the first of these that applies:
- It's `it couldn't be started` if the check never ran, and the cause is logged.
- It's `it took longer than 60s`, or whatever the limit is.
- It's `it was killed by signal 9`, or by whichever signal it was.
- It's the last nonblank line of the check's output and errors, trimmed and cut to 200 characters.
- It's `it exited with code 3`, or with whichever code it was.

That pass or failure is the bundle's **verdict**. It stands, even through a rename, until the
bundle's quiet period restarts. A restart also kills a check that's under way, as does removing the
bundle or moving it away. To have a bundle checked again, run `touch` on one of its pages. Whatever
a check has left running is killed when it ends.

**A check may only write to its bundle under an ignored name.** One that writes anything else there,
even a temporary file or a core dump, has changed the bundle like any other writer. It's killed, and
runs again after another quiet period. If it always does so, the bundle is never announced, and the
run doesn't end by itself.

## Heavy writing
Linux reports what's done to the bundles through queues, and drops events once 16,384 are waiting in
one (fs.inotify.max_queued_events). The bundles in that queue then start their quiet period again,
and that's logged, once in a run. The program uses up to 33 queues, of the 128 that Linux allows a
user by default.

With up to 33 bundles, each has a queue of its own, so no writing in one can hold up another. With
more, so do the eight that changed last, and with `--ignore`, each that's being checked. So four
helpers and four checks can write however fast, each in its own bundle. There are two limits:
- **A helper's first burst can overflow a queue that its bundle shares.** Linux merges the writes to
  one open file, so one such burst is harmless. If two begin at once in the same queue, or one goes
  to several files, the program has to notice before the queue is full. That takes a few
  milliseconds, which is normally soon enough, but it may not be on a busy machine or among 10,000
  bundles.
- **A check can lose its own verdict.** It's safe at any speed if it writes one scratch file at a
  time and keeps it open, as `dd` or `base64 > s.tmp` does, or if its files are in an ignored
  subfolder. Writes that go to several files in turn, or that each reopen the file, aren't merged.
  The program reads about half a million such events a second in all. A check that outruns it runs
  again, and if it always does, its bundle is never announced.

## What's proved
The proofs cover what the program makes of its inspections and events, for any number of bundles.
That it finds every writer and every change is only tested, and NOTES.md says which it can miss.

**When a bundle is ready**
- It counts as ready only if its latest inspection was complete, and found a list with at least one
  page, every listed page, and no writer on any part of it. While an inspection waits for a reader
  to give up its lease on one of the bundle's files, the one before still counts.
- Every inspection within the last quiet period found the same, with the same contents. So a change
  or an incomplete inspection ends a bundle's readiness.
- It has settled once inspections have found it that way for a quiet period, unless it was touched
  meanwhile, or moved before it could be watched. Without a check, it then counts as ready.
- The quiet period runs from the end of one inspection to the beginning of another.
- A bundle that fails an inspection has at least one reason, and that inspection really found each
  of them. Whether it lists every fault is only tested.

**Checks**
- With a check, a bundle is only announced if it passed one that began after its latest quiet period
  had run out. Every inspection found the same contents, from a quiet period before that check until
  after it had ended.
- A touch, a change or an incomplete inspection discards the verdict. Nothing else replaces it while
  the bundle is there, and a pass makes it ready at the first inspection that begins afterward and
  finds it unchanged.
- A check only passes if it exited with code 0.
- The bundles that are queued for a check are just those that have settled and have no verdict.
- The line that's kept from a check's output has at most 200 characters. That a flood of output
  doesn't fill the memory is only tested.

**Ignored names**
- No pattern can make pages.txt or a listed page count as ignored, and without patterns nothing
  does. That the right bundle's list is used for this is only tested.

**Long lists**
- An inspection that finds a pages.txt of more than 1,048,576 bytes is never complete for that
  bundle, and no read of a bundle's file asks for more than that. That a list within the limit is
  used, and that other bundles go on, is only tested.

**Whose quiet time it is**
- Each inspection carries on the state of the same folder, whatever it's called now. Only a folder
  that the last inspection didn't find starts afresh, and none gets another's quiet time.
- A reported touch ends that bundle's readiness and its quiet time, and changes no other bundle.
- A reported move leaves a bundle's quiet time alone. If it has settled, it's due no notice of
  either kind until the next inspection has found its new name.

**What clerks see**
- A file is only saved in ready/ under the name of a bundle that's ready, and in waiting/ under the
  name of one that isn't. Bringing the notices up to date never removes one that's still due. Both
  hold even if the disk fails.
- After they've been brought up to date, every ready bundle has its file in ready/, every other one
  has its file in waiting/, and there are no other notices, unless a save, a removal or taking the
  folder's lock again failed. A save that fails doesn't stop a withdrawal. A name that two bundles
  seem to share is only announced if both are ready. A settled bundle that has just moved has
  neither file.
- Clearing the notices leaves none, unless a removal or taking the lock again failed.
- A run that finds that another has taken the folder saves and removes nothing there. Noticing that
  the lock file has gone, and putting it back, is only tested.
- No other code in the program writes a file, apart from making the notices' folders and lock. The
  scanning program and the checks aren't covered.

The proofs about notices go as far as the calls that save and remove files. They take it that a call
which succeeds has done its job, and that nobody else changes the notices folder.

That inspections are taken in the order of their times is checked on every call.

## What's only tested
- The options are passed on as they were given, and a second `--check` is refused.
- The inspections and watches report the truth. They find the helpers and their writers, tell
  readers from writers, read the bundles and their lists, know a folder after a rename, and tell
  which bundle was touched or moved. So the rule that readers don't delay a bundle is only tested.
- The patterns match the right names, a listed page's folders are spared, and what's ignored is left
  out of the inspections and the events. So the rules that a viewer's ignored files disturb no
  bundle, and that every part counts without `--ignore`, are only tested.
- Leases hold up another bundle's notice for at most two seconds, and every wait for one ends before
  the next inspection.
- Each check runs in the right folder, and its verdict goes to that bundle. Checks run in order and
  four at a time, are killed when they should be, and aren't taken for helpers, and the right line
  of their output is shown. So the rule that a check which hangs, crashes or floods delays no other
  notice is only tested.
- The queued events are read before an announcement, and dropped ones count as a touch of every
  bundle in their queue.
- Bundles share the queues of events as described above, and no event is missed when one changes
  queues. So the rule that heavy writing holds up no other bundle is only tested.
- A part that can't be read makes its inspection incomplete.
- The watching goes on until the output has been read.
- The notices are brought up to date after each inspection, each verdict and each touch or move of a
  settled bundle, and are cleared at the start and on a signal.
- The notices have the right paths and the right text, including a ready one's list of pages.
- The printed lines and the exit codes are right, and the examples on this page run as shown.

## Working on it
A change has to pass `stet prove --thorough`, and then `stet test --thorough --scripts`. Begin with
src/main.stet, which starts a run, and src/watcher.stet, whose loop has its steps in src/watcher/.
The rules for one bundle are in src/bundle.stet. Each file says at its top what it's for.

The tests in src/ use a fake disk and a fake /proc. Those in src/runs/ run the whole program, with a
file for each subject. src/watcher.tests plays random histories of writes, holds, reads, renames,
swaps and removals past the watcher, and compares its notices with the rules. The tests in
src/watcher/ time it among readers with leases, and flood it with events. The scripts in test/ need
Python 3, and try the built program with real processes, leases, signals and pipes.
