# Notes

## Open questions
- **How are a bundle's pages listed?** The spec doesn't say. Here a bundle is a folder, and its
  pages.txt names one page on each line. The scanning software has to write that file.
- **How long is the quiet period?** Here it's 10 seconds unless the operator says otherwise. A longer
  pause between two helpers can't be told from the end of the work, so the bundle is announced and
  then withdrawn.
- **Should a helper that crashes hold its bundle back?** Here it doesn't. Its files are closed, so
  the bundle settles with whatever it wrote.
- **Does an incomplete inspection withdraw a notice that's already out?** Here it does, since the
  quiet period starts again.
- **Is renaming a bundle's folder a change?** Here it isn't. The bundle keeps its quiet time, and
  its notice moves to the new name.

## Rules that must always hold
1. A bundle is never announced while a listed page is missing.
2. A bundle is never announced while a known writer holds any part of it open, whatever that part
   has been renamed to.
3. A bundle is only announced after a whole quiet period. A change, a writer or an incomplete
   inspection starts that period again.
4. A change to an announced bundle withdraws its notice.
5. Somebody who only reads a bundle never delays it.
6. A bundle that has settled is announced, and every other one comes with the reason why not.
