# Notes

## Open questions about the spec
- **Does punctuation count?** Here it doesn't, and nor do chapter headings. Many serial sites count both, so their figure will be higher, and the reserve errs on the safe side.
- **What makes an installment finished, or published?** The spec doesn't say. Here a chapter is published once it's in a folder named `published`, and finished once it's long enough and isn't in `drafts`. Folders survive the renaming and splitting that a list of chapter names wouldn't.
- **Is a rewritten scene fresh?** Here it's revision if it still resembles the scene that it replaced, and otherwise it's a cut and fresh writing.

## Rules that must always hold
1. Moving, splitting or renaming my chapters adds nothing to my fresh count.
2. Putting back text that I deleted adds nothing to my fresh count.
3. Each day's additions minus its removals are exactly the change in my manuscript's length.
4. What I really wrote is counted once, even if the watcher was off, was killed or lost power.
5. The reserve never promises a day that my finished, unpublished chapters can't fill.
6. The program never changes my manuscript.
