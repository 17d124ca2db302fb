#!/usr/bin/env python3
# Runs the built program, $PROGRAM, on a serial of six million characters. It runs in an empty folder.
import itertools
import os
import random
import shutil
import subprocess
import time

CHAPTERS, PARAGRAPHS, PARAGRAPH_SIZE = 1500, 40, 100
CHAPTER_SIZE = PARAGRAPHS * PARAGRAPH_SIZE

# It's about noon in this zone, so the day can't change during the test.
os.environ["TZ"] = f"TEST{time.gmtime().tm_hour - 12}"

# Characters are about as unevenly used as in real prose.
rng = random.Random(1)
characters = [chr(0x4E00 + n) for n in range(4000)]
weights = list(itertools.accumulate(1 / (n + 3) for n in range(4000)))


def paragraph():
    text = "林晚" + "".join(rng.choices(characters, cum_weights=weights, k=PARAGRAPH_SIZE - 2))
    return "，".join(text[at : at + 10] for at in range(0, PARAGRAPH_SIZE, 10)) + "。\n"


def chapter():
    return [paragraph() for _ in range(PARAGRAPHS)]


def save(name, paragraphs):
    with open(f"book/{name}.txt", "w", encoding="utf-8") as file:
        file.write("".join(paragraphs))


def count(step, *lines):
    run(["count", "book"], step, *lines)


def run(arguments, step, *lines):
    start = time.monotonic()
    printed = subprocess.check_output([os.environ["PROGRAM"], *arguments], text=True)
    print(f"{step}: {time.monotonic() - start:.1f} s")
    for line in lines:
        assert line in printed, f"{step}: expected {line!r} in\n{printed}"


os.mkdir("book")
book = [chapter() for _ in range(CHAPTERS)]
for number, paragraphs in enumerate(book):
    save(number, paragraphs)
count("the first look", "Fresh     0 ", "= 6,000,000", "1,500 finished")
run(
    ["schedule", "book", "--from", "2027-02-01"],
    "its schedule",
    "2027-02-10  4,000  9.txt\n2027-02-11  4,000  10.txt\n",
    "2031-03-11  4,000  1499.txt\nRuns out  2031-03-12, 4,000 short, waiting for chapter 1500\n",
)

# A week takes seven chapters, so the last two are a Monday's and a Wednesday's.
run(
    ["count", "book", "--release-days", "mon=1,wed,fri,sat=8000,sun=8000"],
    "giving days their own amounts",
    "Fresh     0 of 4,000\n",
)
run(
    ["schedule", "book", "--from", "2027-02-01"],
    "a schedule with those",
    "2027-02-05  4,000  2.txt\n2027-02-06  4,000  3.txt\n2027-02-06  4,000  4.txt\n",
    "2031-03-12  4,000  1499.txt\nRuns out  2031-03-14, 4,000 short, waiting for chapter 1500\n",
)

book[-1] += book[3][10:20] + chapter()
del book[3][10:20]
save(3, book[3])
save(CHAPTERS - 1, book[-1])
fresh = f"Fresh     {CHAPTER_SIZE:,} "
count("a move and new writing", fresh, "Moved     1,000 in, 1,000 out")

for number in reversed(range(CHAPTERS)):
    os.rename(f"book/{number}.txt", f"book/{number + 1}.txt")
count("renumbering every chapter", fresh, "Moved     1,000 in, 1,000 out")

for number, paragraphs in enumerate(book):
    book[number] = [text.replace("林晚", "苏晴", 1) for text in paragraphs]
    save(number + 1, book[number])
count("renaming the heroine", fresh, "Revised   120,080 in place of 120,080", "Cut       0")

for number in range(CHAPTERS):
    os.remove(f"book/{number + 1}.txt")
count("deleting everything", fresh, "Cut       6,004,000")

whole = [text for paragraphs in book for text in paragraphs]
save("whole", whole)
count("pasting it all into one file", fresh, "Cut       0", "= 6,004,000")

whole = whole[30:-30] + whole[:30] + whole[-30:] + [paragraph()]
save("whole", whole)
count("a move within that file", f"Fresh     {CHAPTER_SIZE + PARAGRAPH_SIZE:,} ", "Cut       0")

refrain = ["他点了点头。\n"] * 50_000
save("refrain", refrain)
count("one line, written over and over", "Cut       0")
os.remove("book/refrain.txt")
count("deleting that", "Cut       250,000")

# A new book is revised, copied and thrown away.
shutil.rmtree("book")
os.mkdir("book")
for number, paragraphs in enumerate(book):
    save(number, paragraphs)
count("another first look", "Fresh     0 ")

for number, paragraphs in enumerate(book):
    revised = [text.replace("苏晴", "林晚", 1) for text in paragraphs]
    save(number, revised)
    save(f"copy of {number}", revised[number % 2 :])
revision = ["Fresh     0 ", "Revised   120,080 in place of 120,080", "Cut       0"]
count("revising every chapter, and copying all or most of it", *revision)

for number in range(CHAPTERS):
    os.remove(f"book/copy of {number}.txt")
count("deleting the copies", *revision)

# Each chapter is saved under a new name with a word changed, and then the old files are deleted.
shutil.rmtree("book")
os.makedirs("book/published")
for number, paragraphs in enumerate(book):
    save(number, paragraphs)
count("a third first look", "Fresh     0 ")

book = [[text.replace("苏晴", "林晚", 1) for text in paragraphs] for paragraphs in book]
save("0 v2", book[0])
reserve = "1,500 finished installments of 6,004,000"
count("one new version", "Fresh     0 ", "Revised   80 in place of 80", reserve)

for number in range(1, CHAPTERS):
    save(f"{number} v2", book[number])
count("a new version of every chapter", *revision, reserve)

# The history is begun again, so that they're old backups.
shutil.rmtree("book/.words-today")
for number in range(CHAPTERS // 2):
    os.rename(f"book/{number} v2.txt", f"book/published/{number}.txt")
count("a first look with half of it published", "750 finished installments of 3,005,000")

os.remove("book/0.txt")
count("deleting one old version", "Cut       80\n")

for number in range(1, CHAPTERS):
    os.remove(f"book/{number}.txt")
count("deleting the rest", "Fresh     0 ", "Cut       120,080\n")
