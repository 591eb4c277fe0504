# Reviews

## 2027-01-07, of fb3cb8e

### What was tried
I read the code, and ran the built program on a local disk. These all went right: odd patterns and
names; ignored files that were held open, deleted or saved through O_TMPFILE; a list that's a link
or a pipe; folders reached through links; one bundle inside another; the program watching itself;
the longest durations; a storm of orphans; checks that kill or stop themselves or print 20 MB; a
restart during a check; and 10,000 bundles, which took 5 seconds, or 22 with `--check true`.
I didn't try a network disk, or running out of Linux's watches.

### Bugs, worst first

**1. Checks that write large scratch files under an ignored name keep every bundle from being
announced, and the run never ends.**

    for n in 1 2 3 4; do mkdir -p scans/$n; echo a > scans/$n/pages.txt; echo ink > scans/$n/a; done
    finished-scan --scans scans --notices notices --quiet 1s --ignore '*.tmp' \
      --check 'dd if=/dev/zero of=s.tmp bs=512 count=200000' true

- Right: four ready notices and exit code 0. The ticket says that changing what's ignored doesn't
  discard a verdict, "so a check may keep its scratch files under such a name". With the scratch
  file outside the bundle, or in an ignored subfolder, the run takes 1.5 seconds.
- Seen, in five runs out of five on four cores: each bundle goes back and forth between `it is being
  checked` and `it has to stay quiet for 1s`. After 15 seconds and 36 checks, none was ready, and
  nothing was logged. A fifth bundle that was already ready lost its notice, and didn't get it back.
- It also happens with the default timing and an everyday command. There were 1,001 small bundles,
  and four of twenty 25 MB pages. The check was
  `while read p; do base64 "$p" > s.tmp || exit; done < pages.txt; rm s.tmp`. After three minutes,
  none of the 1,005 had been announced. With `s.tmp` outside the bundle, all were in 27 seconds.
- Rule 12 excuses a viewer's delay when Linux drops events, which may be what happens here. But
  these are the program's own checks, used as README.md allows, and the delay has no end.

**2. Once the notices folder has been emptied during a run, the next start refuses it, and leaves a
wrong notice up.**

Start with a finished bundle `one`, and wait until it's ready. Run `rm -r notices/*`, touch a page,
and let the run announce it again and end. Then remove a listed page, and start the program again.

- Right: it starts, and withdraws the old notice. All that's in the folder is from an earlier run,
  which NOTES.md allows, and README.md says that every start withdraws the old notices.
- Seen: exit code 2 with `"notices" has other files in it, so it can't hold the notices`, and
  notices/ready/one stays though a page is missing. The first run had logged nothing, and exited 0.

**3. README.md's sample check fails a good bundle whose list has a byte-order mark.**

Run that check on a page `a` that says `approved`, with `printf '\357\273\277a\r\n' > pages.txt`.

- Right: ready, as it is without the mark. NOTES.md says that the mark is ignored, and the sample
  says that it looks at each listed page.
- Seen: `the check failed: a has no approval mark`, with the invisible mark before the `a`. A line
  that has only a space, which the program takes as blank, fails it too.

### Known gaps, for the owner to decide
README.md or NOTES.md names each of these. I saw each happen, and each could hurt.

- **A page that another user owns can be announced while it's open for writing,** unless the writer
  is a helper or this program has root's powers. Nothing is logged. It would matter if a separate
  service, with its own user, wrote the pages.
- **A helper that's killed halfway through a page** leaves a bundle that's announced, with exit code
  0, unless a check catches it. One that pauses for longer than the quiet period has its bundle
  announced before the approval mark is on it.
- **After SIGKILL, the notices stay,** even once a page has been removed.
- **A large helper slows every withdrawal.** With one of 300 threads and 2,000 descriptors, a notice
  stayed up for 6.6 seconds after its page was removed.
- **One helper that can't be inspected** withdraws all the notices for as long as it runs.
- **When Linux drops events,** every bundle starts again, and nothing says why.
- **A check that makes a temporary file in its bundle runs again without end,** and no reason or log
  line says so. So does one that hard-links a page to an ignored name.
- **In a bundle that can't be watched,** an ignored Thumbs.db still withdraws the notice. This is
  the second open question in NOTES.md.

## 2027-01-07, a second review, of 69a58aa

### What was tried
I read the code, and ran the built program where the review above hadn't. These all went right:
every byte in a bundle's name; pipes, sockets and looping links in a bundle; the largest times and
sizes; helpers that churn through threads, programs and mappings, or hold odd descriptors; `nohup`,
closed streams and an ignored SIGCHLD; a terminal's hangup, Ctrl-C and Ctrl-\; a stalled terminal,
socket or pipe during a run; two runs on the same scans; 90,000 kept leases; 1,000 checks beside a
large helper or the longest list; and thousands of checks in one run, with no leak. I stood in for
running out of watches by making that call fail with ENOSPC, and bundles went by their folders' times
as NOTES.md says. I didn't try a network disk or a full one.

### Bugs, worst first

**1. Two helpers that write in small blocks keep a finished bundle waiting until they stop.** This
needs neither `--ignore` nor `--check`, and has the default timing.

    for n in one x y; do mkdir -p scans/$n; echo a > scans/$n/pages.txt; echo ink > scans/$n/a; done
    head -c 25000000 /dev/urandom > raw
    finished-scan --scans scans --notices notices sh -c 'for n in x y; do
      (for i in $(seq 40); do dd if=raw of=scans/$n/a status=none; sleep 1; done) & done; wait'

- Right: `one` is ready after about 10 seconds, since nothing touches it (rule 6). It is with just
  one such helper, or with blocks of 4 KB or more in place of dd's 512 bytes.
- Seen, in four runs out of four: it was ready after 51 to 56 seconds, once the helpers had ended.
  All that time its reason was `it has to stay quiet for 10s`, and nothing was logged. In a like
  run, a bundle that was already ready lost its notice.
- This may be the same fault as the first bug above, and NOTES.md does allow a restart when Linux
  drops events. But here it's the scanning software doing its ordinary job, for as long as it works.

**2. If the output isn't being read when the work is done, the program stays up without watching,
and SIGTERM then leaves every notice behind.**

Make 1,500 finished bundles called permit-N. Run with `--quiet 200ms --every 50ms true`, into a pipe
that's open but isn't read, as with a pager. Once they're all ready, remove a listed page from
permit-5, and then send SIGTERM.

- Right: no notice is left. Rule 9 and README.md say so of SIGTERM without exception, and NOTES.md
  says that output which nobody reads never holds up a notice. Both hold with `--keep-watching`.
- Seen: ready/permit-5 stayed while the program was still running. SIGTERM took 10 seconds, printed
  a dump of its tasks, and ended it by that signal with all the ready notices still there.

**3. A page of this user's own that it can't read is announced while it's open for writing.**

In a finished bundle, have a program that isn't a helper hold a page open for appending, and
`chmod 200` that page. Run without root's powers.

- Right: it waits, as it does with mode 644. NOTES.md says that such a writer is known "for this
  user's files on a local disk", and an inspection that can't tell is incomplete.
- Seen: `ready one` and exit code 0, with nothing logged. Such a mode will be rare.

**4. Minor: with `--ignore`, `touch -m` on a bundle's own folder withdraws its notice.**

    finished-scan --scans scans --notices notices --quiet 200ms --every 50ms --ignore Thumbs.db \
      sh -c 'sleep 1; touch -m scans/one; sleep 1'

- Right: the notice stays, as it does for a plain `touch`. NOTES.md says that with `--ignore`,
  "Setting the time of a bundle's own folder is no change".
- Seen: `withdrawn one`, and a new quiet period.

**5. Minor: running out of watches is logged as a full disk.**

Make `inotify_add_watch` fail with ENOSPC, which is Linux's answer at its limit. I used seccomp.

- Right: a message that names the limit on watches. It's the only warning in the run.
- Seen: `a bundle can't be watched: "scans/one": the disk is full`, with 80 GB free.

### More for the owner to decide
I saw each of these happen. Each may be deliberate, and each could hurt.

- **A second `--check` replaces the first without a word.** With `--check 'grep -q approved a'
  --check 'test -s a'`, a bundle with no approval mark was announced, with exit code 0. `--ignore`
  may be repeated, so an operator could well expect both to count.
- **Every start deletes all the files in notices/ready/,** even a clerk's todo.txt, and names that
  begin with a dot, such as .htaccess. A subfolder with anything in it, such as ready/done/, makes
  the start fail with exit code 2.
- **A helper's working copy isn't seen if a pattern matches it.** With `--ignore '*.tmp'`, a helper
  held a.tmp open and then renamed it over page `a`. Meanwhile the bundle was announced with the
  unstamped page. That follows the ticket, but README.md doesn't warn of it.
- **While the program is suspended, its notices stay,** even once a page has been removed.
- **The scanning program only gets descriptors 0 to 2.** So an argument such as `<(make-job)` fails
  with "No such file or directory", though the same command works by itself.
- **A scanning script that ends with `trap 'kill 0' EXIT` stops this program too,** which withdraws
  the notices of all the bundles that it has just finished.
