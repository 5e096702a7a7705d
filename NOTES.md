# Notes

## Open questions
SPEC.md leaves these open. Each has the answer that the program gives today.

1. **What does a bulletin look like?** No sample was given, so the format in README.md is our own.
2. **Which file is "later"?** The one in the later dated folder, whenever it arrived. Nothing reliably orders several senders' files within a day, so a replacement or a cancellation also counts against a notice of the same day.
3. **Does "for good" have to outlast the cancellation's file?** Nothing is saved: the tree is the record. Deleting or rewriting a file takes nothing back while the program runs, but a new run knows only what is then in the tree. So archive the oldest folders first.
4. **Can two senders use the same identifier?** We assume not, and that none is used again. One identifier is one notice.

## Rules that must always hold
1. I'm never told to chase a notice until the clock is strictly past its estimated end.
2. I'm never told to chase a notice that a later file replaces or cancels.
3. A cancelled notice stays closed, whatever arrives afterwards.
4. Every notice that has lapsed with nothing to take its place is on my list, with when it lapsed and the file that last mentioned it.
5. Every replacement link points at a notice that the program has read.
6. The order in which the files arrive doesn't change what is overdue.
7. A bulletin that can't be read is shown to me, and doesn't stop the others from being read.
