# Reviews

## 2027-01-09, at 2d4d76b
I ran the built program, at times with its clock shifted. I tried amounts at their limits, some 20 ways of naming files, headings, names and text that aren't UTF-8, links, one manuscript inside another, a history cut short, and folders moved under the watcher. About 4,000 random sessions over several days gave no panic. In some 20,000 more I compared the figures with what was really typed. I also timed splitting, joining, renumbering and replacing a name in a million characters. I found no bug in the amounts, or in stopping at a place of copies.

### Bugs
Both use this book. It has 300 chapters and 1,097,747 characters, and a tenth of its lines are short ones that recur, as dialogue does. Run this in an empty folder, and then `words-today count .`:

```python
import random
r = random.Random(0)
def line():
    if r.random() < .1: return r.choice(["“好。”\n", "他点了点头。\n", "“为什么？”\n"])
    return "林晚" * (r.random() < .3) + "".join(chr(0x4E00 + r.randrange(3000)) for _ in range(50)) + "。\n"
for n in range(1, 301): open(f"{n}.md", "w").write("".join(line() for _ in range(80)))
```

**1. Joining chapters, with edits in the same count, takes minutes and gigabytes.**

    cat $(seq -f %g.md 300) | sed s/林晚/苏晴/ > all.txt; rm *.md; words-today count .

- Right: a few seconds. README.md gives 1 to 6 s for changing all of a book five times the size. With the edits counted first, the same join takes 0.5 s and 150 MB.
- Seen: 121 s and 8.6 GB. Twice the book costs four times as much: 75 chapters take 7 s and 0.6 GB, and 150 take 33 s and 2.3 GB. I didn't run 1,500, which at that rate wouldn't fit in memory. With just one name changed in each chapter, 300 take 34 s and 2.6 GB.

**2. Joining chapters makes their short lines fresh, if anything is written in the same count.**

    (echo 渡口; cat $(seq -f %g.md 300)) > all.txt; rm *.md; words-today count .

- Right: Fresh 2, for the title. Moving text adds nothing, "whatever else is in the same save" (rule 1), and NOTES.md says that the shortest lines "move along with a longer neighbor". No line here has changed its neighbors.
- Seen: Fresh 40. Bug 1's command gives Fresh 437 and Cut 437, where the same edits in place give 0 and 0.
- A small case, with the lines of src/story.tests and T for `“为什么？”`: count `1.md` = a, T and `2.md` = T, b. Replace both by `all.txt` = a, T, T, b, d. Fresh is 37, and d has 34.

### For the owner to decide
I saw each of these. README.md or NOTES.md allows for most of them, but they could hurt.

What readers get:
- **Should an unfinished second part stop the schedule?** With `1.md`, `drafts/1-2.md` and `2.md`, chapter 2 goes out without a word about the draft. So too if `1-2.md` is too short.
- **Should the schedule warn when it goes by name?** `第1章 上`, `中` and `下` go out as 上, 下, 中, and `（一）`, `（二）` and `（三）` as 一, 三, 二. `Book I/` and `Book II/`, or `上卷/` and `下卷/`, are one volume, so their chapters alternate. `番外1.md` goes out between chapters 1 and 2.
- **Should missing numbers be noticed across folders?** With `published/2026/1.md`, `published/2026/2.md` and `4.md`, chapter 4 goes out, and then the schedule is "waiting for chapter 3". `卷二/5.md` follows `卷一/2.md`.
- **Which of two versions should go out?** A trimmed `1-v2.md` loses to the longer `1.md`, and after a full rewrite both go out.
- **Should `schedule` and `show` say that a chapter couldn't be read?** Once `2.md` is cut to a tenth and saved as GB18030, `count` warns, but they still promise it at its old length.

The figures:
- **Should a file that was empty, or is renumbered, be able to be a version?** Make an empty `1-v2.md`, count, and paste in a 1,000-character chapter with a change every eleven or so. Fresh is 1,013, and it's 13 if the empty file wasn't counted. In the book above, renumbering the chapters in the count that replaces the name gives Fresh 455 and Cut 455.
- **Should autosaves change what's fresh after a large cut?** I cut 2,500 English words and put 300 others from the same document in their place. One save gave Fresh 300, and a save every ten words gave 230.
- **Should a history that's cut short be reported?** If its first frame is whole, it's taken for a torn write, though NOTES.md says that a damaged one is refused. Mine lost two days' rows, whose 400 words became today's, and its release days. `count` said nothing, and wrote over it.
- **Should a day's rows be added up after a wrong clock?** Write 800, save once with the clock five days ahead, and put it right. Today then shows Fresh 0, and the page's recent days show 800.
- **Should a second paste hide a cut?** Cut two paragraphs of 50, count, and paste the first in two places. Cut is 0, though the second is gone.

## 2027-01-09, at 9cbba2d
I ran the built program where the review above didn't, at times with its clock shifted. Its two bugs aren't fixed yet.

These were right: the options in odd places, twelve settings of `TZ`, deleting and undoing a few characters at a time, beginning a chapter from a copy of the last, and `.words-today` as a link. Going back to an earlier save added nothing fresh in 5,994 of 6,000 random sessions, and at most 9 words in the rest. Nothing panicked or took minutes. I timed some 30 changes to a whole book, most at two million characters, as well as 20 folders of backups, filler that repeats one phrase, and 1,900 autosaves. The slowest was catching up on 300 days in six million characters, at 34 s. I didn't try a full disk, or files that the user may not read.

### Bugs
**1. A watcher whose path comes to lead to another manuscript destroys that one's history.**

    mkdir one two
    echo '天快黑的时候，林晚才走到渡口。' > one/1.md
    words-today count two --daily 70 --release-days mon,sat=8000
    echo 'The ferry had gone.' > two/1.md; words-today count two
    ln -s one current; timeout 70 words-today watch current &
    sleep 4; ln -sfn two current; wait; words-today show two

- Right: still `Fresh 4 of 70`, and 8,000 owed on Saturdays. Nobody deleted that history. The watcher could stay with `one`, or end, as NOTES.md says it does when its folder is moved.
- Seen: `Fresh 0 of 4,000`, Revised 4 and Cut 9, with no warning. Within a minute the watcher wrote `one`'s history over `two`'s, whose days and options are gone for good. It counted the difference between the two books as the day's work.
- It needs no link. Watch `w/novel`, and run `mv w w.old; mv x w`, where `x/novel` has a history of its own.

**2. Typing in the middle of a chapter, with autosave, counts new words as restored.** Start with `1.md` = `她在茶棚里坐了一夜，听着雨点打在油布上。`. Type a line above it in three counted saves: `他叫醒了船夫`, then `，又把钱递给`, and then `船夫`.

- Right: Fresh 13 and Restored 0, as in one save. Nothing was ever deleted, and rule 4 says that what I wrote is counted.
- Seen: Fresh 11 and Restored 2, by `count` and under `watch`.
- It adds up to far more than README.md's "a few words". Typing the GPL's first 1,000 words there, two to a save, gives Fresh 898 and Restored 106. For 3,000 characters of Chinese messages, typed between two paragraphs:

  | Characters in a save | 1 | 2 | 1 to 4 | 1 to 10 | 5 to 15 |
  |-|-|-|-|-|-|
  | Fresh | 692 | 2,566 | 2,714 | 2,961 | 3,000 |

  Typed at the end of the file, each gives 3,000.

**3. Reordering paragraphs and replacing a name, in one count, makes the name fresh.** With the lines of src/story.tests, count `1.md` = 林晚 + b, c, 林晚 + d. Change it to c, 苏晴 + b, 苏晴 + d.

- Right: Fresh 0, Revised 4 and Cut 0, as when the two changes are counted apart, in either order. NOTES.md says that a moved scene's changed words are revised, "wherever in it they are".
- Seen: Fresh 2, Revised 2 and Cut 2. Doing so throughout 30 chapters of the book above, without its short lines, gives Fresh 112.

**4. Joining files that begin with a byte order mark makes a heading fresh.** Some Windows editors write one.

    printf '\357\273\277# 第一章 渡口\n天快黑的时候，林晚才走到渡口。\n' > 1.md
    printf '\357\273\277# 第二章 茶棚夜雨\n她在茶棚里坐了一夜。\n' > 2.md
    words-today count .; cat 2.md >> 1.md; rm 2.md; words-today count .

- Right: Fresh 0 and a length of 22, as without the marks. Text was only moved (rule 1), and headings aren't counted.
- Seen: Fresh 7, and a length of 29.

### For the owner to decide
I saw each of these. NOTES.md allows for them, but they could hurt.

- **Should converting to traditional characters be fresh?** Converting 3,746 characters changed 1,275 of them, one for one, and gave Fresh 312 and Cut 312. At that rate, converting 50,000 meets a day's goal.
- **Should a short line's earlier wording be restorable?** Put `后来` before the line `他把伞留在了船上。`, count, delete the line, and count. Two hours later, paste the first wording into another chapter. Its 8 characters are fresh, and without the `后来` they're restored.
- **Should prose that begins like a heading be counted?** `第三章写完，她哭了……` counts as nothing. So does the wrapped line `Chapter 3 of the old logbook was missing, and nobody`, and joining it to `knew why.` gives Fresh 10, though only a line break changed.
