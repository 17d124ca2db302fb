# Notes

## Open questions
None.

## Rules that must always hold
1. Moving my text, or splitting, joining or renaming my chapters, adds nothing to my fresh count, whichever half of a move is saved first, and whatever else is in the same save.
2. Putting back text that I deleted adds nothing to my fresh count. And if I only add whole words and have never deleted any, nothing is restored, wherever I type and however often it's saved.
3. Each day's additions minus its removals are exactly the change in my manuscript's length.
4. What I really wrote is counted once, however often I copy it and whichever copies I delete, and even if the watcher was off, was killed or lost power.
5. The reserve never promises a day that my finished, unpublished chapters can't fill. It never counts a chapter that's mostly text which readers have had, or which it has already promised.
6. The program never changes my manuscript, and a watcher never writes into a manuscript's folder other than the one that it began with.
7. Saving my revision under a new name gives the Fresh and Revised that saving it under the old name would.
8. The schedule never releases a chapter twice or out of order. It never passes one that's unfinished or missing, or any place where nothing is published or finished. README.md says when an unfinished part counts.
9. On each day that the schedule lists, readers get at least what I owe them on that day, in whole finished chapters. So it never lists more days than the reserve has from the same day.

## Other rules
"Words" here includes Chinese characters.

**Counting**
- Kana and bopomofo count as Chinese characters do. Any other run of letters or digits is one word, as are `don't`, `well-known` and `3.14`, so Thai is undercounted.
- A change of case, punctuation or line breaks alone counts as nothing. Any of Unicode's line breaks ends a line, and any line may begin with a byte order mark.
- A heading is a Markdown `# ` line, or a line of at most 60 characters that begins like `第十二章` or `Chapter ` and isn't a sentence with a full stop. Such a line is one whatever follows if `Chapter ` or `CHAPTER ` has digits or a Roman numeral after it, and then a full stop. Those may be full-width, and the numeral may be in small letters. If an earlier release counted its words, they're cut, once.
- But a line that has a word straight after `第十二章`, and also has `，` or `,`, is prose. `、` is no comma. If an earlier release left it out, its words may be fresh, once.
- Deleting what you wrote today is a cut, and doesn't lower the fresh count.

**Moves and restoring**
- Text that's pasted elsewhere within an hour of being cut is moved, and its cut is withdrawn, even from the day before. Later, or back in the same place, it's restored, and the cut stands.
- Whole lines of four words or more that only change places add nothing fresh, revised or cut, whatever else is written in that save.
- Ten words in a row are recognized for ever. But amid new writing, fewer than 20 that only repeat the manuscript are a stock phrase, and are fresh.
- A passage's earlier wording, from before words were added to it, is a copy unless some of those older words have since been deleted. A short line's earlier wording may be fresh.
- Two insertions that are close together in one save revise the words between them. But those were never deleted, so they can't be restored.
- A shorter line is recognized for an hour after its cut, and after that if it's put back in its place or added by itself, whatever was deleted with it or written in its place.
- The text can't tell a pasted line from one that was typed again. So a line of four words or more is fresh until the same line is deleted from a place where it stood before. It's moved if that's within the hour after it was added, and while it still stands. That holds in any chapter, and whether it's deleted alone or with other text.
- A sentence within a paragraph is moved that way too, if it was pasted by itself or is deleted by itself. Either may correct the day before.
- Three words or fewer are recognized only by themselves, after their cut is saved, and then within the hour or in their old place. They do move along with a longer neighbor, or in a count that only moves words.

**Copies**
- A copy of text that's in the manuscript counts as moved in, and deleting either one as moved out. Deleting it from all its places in one count cuts it once.
- A new file with just the same words as another chapter is all moved in, and the other figures are what they'd be without it. That holds whether the chapter is copied before or after it's counted, and whichever file is deleted.
- Writing that's first counted in several places is fresh, or revised, in one of them and moved in at the rest. Deleting it is moved out until the last place goes, and that's a cut.
- Such writing is the same text if 20 words in a row are, or ten that are all that was written at one of them. A shorter line or a stock phrase is fresh at each.
- Where the places' files have different days, fresh words go to the earliest, and a revision to the one where it was made. A copy of a whole file counts for no earlier day than its chapter.
- For an hour, any four words or more of such writing, or of a copied file, are moved out of one place while another stands. After that it takes a passage, or the whole file.
- Deleting either of two files with the same words is deleting the newer. So it corrects only the pastes that were made after the copy.
- A file that's renamed isn't a new file, even if it has a copy. Nor is a new file a copy in a count that only moves words.
- A file that's copied over an older copy of itself has its new words moved in. The wording that only the older copy still had is cut.
- Up to 30 new words inside a copied passage are a revision in place of nothing, until the original is deleted. Whole lines that are written in several places at once are fresh.
- Keeping a copy or a backup of a chapter doesn't change what's fresh or revised in either file. But old wording that the copy still has may be moved out, and then the new is a revision in place of nothing. That holds wherever the four words on one side of the change are in the copy too.
- A file with just the words that a chapter had before this count is its backup, and is counted first. That takes a third of the chapter left in runs of five words, and little pasted in from other chapters. Otherwise it's a rename.

**Versions**
- A new file is a version of a chapter if it has over half of that chapter's words, in runs of five, and the same count leaves the chapter as it was or deletes it. If several qualify and it doesn't join them, it's the one with the most words kept, and then the first by name.
- Rule 7 holds whether the old file is kept or deleted later. If that goes in the same count, Cut is the same too. Moved is whatever balances the day.
- A new file is no version if it has just the words of a chapter, before or after the count, or of a file that was once deleted. Nor is it in a count that only moves words.
- What a version replaces is counted at once, and the kept file is all moved in. What it leaves out is moved out, and is cut when the old file loses it. For an hour, what was replaced isn't cut again. After that it is, as with any backup.
- Several versions of one chapter can come in one count, and what they share is counted once.
- Rule 1 outranks rule 7. If another chapter has all of a version, or most of it and more than its own chapter has, the changes that stand there too are moved in.
- For an hour, deleting either the version or the old file is deleting a copy, so it corrects no earlier paste.
- Words that were deleted before a version was saved can be reworded in that count. After it, their place is in the old file, if that's kept.
- If a chapter has over half of a deleted file's words, in runs of five, no more is cut than revising the file into that chapter would replace or cut. The rest is moved out, however old the backup is.
- If several chapters have most of a deleted file, the least loss holds. The one that has the most is compared amid the manuscript, and each of the others alone. A chapter that has several deleted files, each under a quarter of its length, is compared with each only near that one's text.

**Joins**
- Chapters can be joined into a new file or into one of their own, and edited in the same count. Fresh, Revised and Cut are what the same edits would give without the join.
- A file joins chapters if it has two or more in a row: its own, any whose files are deleted, emptied or given other text in that count, and, if the file is new or was empty, any that are left as they were. Those that are kept count as versions do, a chapter at a time.
- A chapter is found by having over half of its words there, in runs of five. One that's shorter or more changed is looked for beside its neighbors by number, and needs half of its words or ten of them. Between both neighbors it needs none, so what's written there may revise it.
- A scene that's pasted into the middle of a chapter is no join.
- New lines where two chapters meet go to the earlier, unless they revise more in the later.
- The words that came unchanged from other files are moved in and out.
- The place of words that were deleted earlier goes along with its chapter, so they can still be reworded or put back there. But a place where two chapters now meet can only be reworded in the join's own count.

**Revision**
- New words in the place of old ones are revision, up to the number replaced at that spot. The rest are fresh, and so is an insertion that replaces nothing. The deletion may be saved up to an hour earlier. Either may take several saves, and the chapter may be renamed in between.
- A scene that's moved within the hour, in either order, has its unchanged words moved and its changed words revised, wherever in it they are. Changes that are close together are one spot.
- If its paste is saved first, it needs 20 unchanged words, or they have to be two thirds of the lines that were deleted and over half of what was added there. Until the original is deleted, the words near its changes may show as fresh, unless the paste is a version.
- Text that shares no ten words in a row with a cut is still that cut, touched up, if both are under 40 words, and it keeps two thirds of the old words and they're over half of its own. Under ten words, that holds only within one chapter and one save.
- Where more than 30 words were removed, a third of the shorter text has to be three-word phrases from the other, or it's a cut and fresh writing.

**The schedule**
- A number in a name can be of any length, and its leading zeros are ignored.
- Chinese numerals take in 两, 廿, 卅, ○, the traditional forms and the formal ones such as 壹, with units up to 万. A last digit is always ones, so 第一百一章 is 101, as in the old novels.
- Of two lists of numbers that begin alike, the one that ends first comes first.
- "By name" is by the whole name, folders included, in Unicode's order. The page lists the unnumbered chapters that way too.
- Today is the day that `show` prints, so it's the later day while that stays open.
- Release days are in small letters with no spaces, and `all` can't be part of a list.
- A day's own amount is any number that `--daily` would take, larger or smaller than that. A new list of days replaces the amounts, and `all` clears them. Repeats are ignored, but a day can't have two amounts, or be named both with and without one.
- Amounts are compared by value, so `sat=90,sat=090` is a repeat. One that equals `--daily` is still the day's own, and stays when `--daily` changes.
- A place that has both copies and a draft or a short file waits for the first draft or short file that stops it, even if a copy comes before that.
- A draft has a finished file's name only if they're spelled the same, in case and ending too.
- A `--from` whose schedule would run past the year 9999 is a wrong option.
- The schedule prints a control character in a name as �, so that each chapter has one line.

**Saves**
- Constant autosaves put off a count by a minute at most. The watcher also looks once a minute unprompted.
- A save counts for the day of its file's time, so writing done while the watcher was off isn't put on today. A time that's yet to come is today. Deletions, renames and files whose time is before the last counted save go with the latest such save, or else with today. So does all of a count that only moves words.
- A rename or a backup counts for no later day than the next words under its old name. A chapter that's deleted goes on the day of its version.
- If the date steps back by one, the later day stays open. If it steps back further, as when a wrong clock is put right, the day begins again at nothing, and the page lists both of its rows.
- A chapter stays as it was last counted while it can't be read, isn't UTF-8, or is open for writing and was written in the last minute. Counting won't begin with such a chapter, which would later look fresh.
- Symbolic links inside the manuscript aren't followed.
- A damaged history is refused, and left as it is, unless only its end is lost. One that's deleted while the watcher runs is written again, even if a count has since begun a new one.
- The watcher ends if the folder is moved or removed, its path comes to lead to another folder, its history can't be written, or its lock was deleted and another run now has one.
