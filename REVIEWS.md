# Reviews

## 2027-01-07, of fb3cb8e

### What was tried
I read the code, and ran the built program on a local disk. These all went right: odd patterns and
names; ignored files that were held open, deleted or saved through O_TMPFILE; a list that's a link
or a pipe; folders reached through links; one bundle inside another; the program watching itself;
the longest durations; a storm of orphans; checks that kill or stop themselves or print 20 MB; a
restart during a check; and 10,000 bundles, which took 5 seconds, or 22 with `--check true`.
I didn't try a network disk, or running out of Linux's watches.

### Bugs, worst first

**1. Checks that write large scratch files under an ignored name keep every bundle from being
announced, and the run never ends.**

    for n in 1 2 3 4; do mkdir -p scans/$n; echo a > scans/$n/pages.txt; echo ink > scans/$n/a; done
    finished-scan --scans scans --notices notices --quiet 1s --ignore '*.tmp' \
      --check 'dd if=/dev/zero of=s.tmp bs=512 count=200000' true

- Right: four ready notices and exit code 0. The ticket says that changing what's ignored doesn't
  discard a verdict, "so a check may keep its scratch files under such a name". With the scratch
  file outside the bundle, or in an ignored subfolder, the run takes 1.5 seconds.
- Seen, in five runs out of five on four cores: each bundle goes back and forth between `it is being
  checked` and `it has to stay quiet for 1s`. After 15 seconds and 36 checks, none was ready, and
  nothing was logged. A fifth bundle that was already ready lost its notice, and didn't get it back.
- It also happens with the default timing and an everyday command. There were 1,001 small bundles,
  and four of twenty 25 MB pages. The check was
  `while read p; do base64 "$p" > s.tmp || exit; done < pages.txt; rm s.tmp`. After three minutes,
  none of the 1,005 had been announced. With `s.tmp` outside the bundle, all were in 27 seconds.
- Rule 12 excuses a viewer's delay when Linux drops events, which may be what happens here. But
  these are the program's own checks, used as README.md allows, and the delay has no end.

**2. Once the notices folder has been emptied during a run, the next start refuses it, and leaves a
wrong notice up.**

Start with a finished bundle `one`, and wait until it's ready. Run `rm -r notices/*`, touch a page,
and let the run announce it again and end. Then remove a listed page, and start the program again.

- Right: it starts, and withdraws the old notice. All that's in the folder is from an earlier run,
  which NOTES.md allows, and README.md says that every start withdraws the old notices.
- Seen: exit code 2 with `"notices" has other files in it, so it can't hold the notices`, and
  notices/ready/one stays though a page is missing. The first run had logged nothing, and exited 0.

**3. README.md's sample check fails a good bundle whose list has a byte-order mark.**

Run that check on a page `a` that says `approved`, with `printf '\357\273\277a\r\n' > pages.txt`.

- Right: ready, as it is without the mark. NOTES.md says that the mark is ignored, and the sample
  says that it looks at each listed page.
- Seen: `the check failed: a has no approval mark`, with the invisible mark before the `a`. A line
  that has only a space, which the program takes as blank, fails it too.

### Known gaps, for the owner to decide
README.md or NOTES.md names each of these. I saw each happen, and each could hurt.

- **A page that another user owns can be announced while it's open for writing,** unless the writer
  is a helper or this program has root's powers. Nothing is logged. It would matter if a separate
  service, with its own user, wrote the pages.
- **A helper that's killed halfway through a page** leaves a bundle that's announced, with exit code
  0, unless a check catches it. One that pauses for longer than the quiet period has its bundle
  announced before the approval mark is on it.
- **After SIGKILL, the notices stay,** even once a page has been removed.
- **A large helper slows every withdrawal.** With one of 300 threads and 2,000 descriptors, a notice
  stayed up for 6.6 seconds after its page was removed.
- **One helper that can't be inspected** withdraws all the notices for as long as it runs.
- **When Linux drops events,** every bundle starts again, and nothing says why.
- **A check that makes a temporary file in its bundle runs again without end,** and no reason or log
  line says so. So does one that hard-links a page to an ignored name.
- **In a bundle that can't be watched,** an ignored Thumbs.db still withdraws the notice. This is
  the second open question in NOTES.md.
