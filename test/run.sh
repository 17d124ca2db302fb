#!/bin/sh
# Tests the built program, $PROGRAM, with real files, inotify and signals. It runs in an empty folder.
set -eu

# It's about noon in this zone, so the day can't change during the test.
TZ="TEST$(($(date -u +%-H) - 12))"
export TZ

# Waits up to 20 seconds for `show` to print a line.
expect_line() {
  for _ in $(seq 200); do
    if "$PROGRAM" show book > out 2>&1 && grep -qF -- "$1" out; then return; fi
    sleep 0.1
  done
  echo "expected '$1', but got: $(cat out log)"
  exit 1
}

start_watcher() {
  "$PROGRAM" watch book --settle 200ms --daily 20 --installment 10 >> log 2>&1 &
  watcher=$!
}

opening='天快黑的时候，林晚才走到渡口。'
scene='船夫已经收了桨，蹲在岸边抽烟，说今晚风大。'
english='The ferry had gone, and nobody could say when it would come back.'

mkdir book
printf '%s\n' "$opening" "$scene" > book/1.md
start_watcher
trap 'kill $watcher 2> /dev/null || true' EXIT
expect_line 'Reserve   1 day, from 1 finished installment of 31 in all'

# A new folder is watched too.
mkdir book/two
echo "$english" > book/two/2.md
expect_line 'Fresh     13 of 20'

# One editor saves by a rename, and another appends.
echo "$opening" > book/.1.md.tmp
mv book/.1.md.tmp book/1.md
expect_line 'Cut       18'
echo "$scene" >> book/two/2.md
expect_line 'Moved     18 in, 18 out'
expect_line 'Cut       0'

# A file that's emptied and still open isn't a cut, however slow the editor is.
exec 3> book/1.md
echo 'Rain.' > book/3.md
expect_line 'Fresh     14 of 20'
grep -qxF 'Cut       0' out
echo "$opening" >&3
exec 3>&-

# A change that keeps the file's size and time is noticed.
touch -r book/3.md stamp
echo 'Snow.' > book/3.md
touch -r stamp book/3.md
expect_line 'Revised   1 in place of 1'

mkdir book/published
mv book/1.md book/published/
mv book/two book/three
expect_line 'from 1 finished installment of 31 in all'

# The watcher puts its history back if that's removed.
rm -r book/.words-today
echo 'Wind.' >> book/3.md
expect_line 'Fresh     15 of 20'

# What's done while it's down is caught up on.
kill -KILL $watcher
wait $watcher || true
echo 'At last it came.' >> book/3.md
start_watcher
expect_line 'Fresh     19 of 20'
expect_line 'Length    31 + 38 added - 19 removed = 50'

# `show` has a count before the watcher has finished writing it, which is when it prints its line.
for _ in $(seq 200); do
  if grep -qF 'fresh 19,' log; then break; fi
  sleep 0.1
done
grep -qF 'fresh 19,' log

# Moving the whole folder ends the watcher, and isn't a cut.
mv book moved
status=0
wait $watcher || status=$?
trap - EXIT
test $status = 1
grep -qF 'folder was moved or removed' log
mv moved book
"$PROGRAM" count book | grep -qxF 'Cut       0'
grep -qF 'Fresh <b>19</b>' book/.words-today/today.html

# So does pointing a watched link at another book, whose history is left alone.
mkdir other
"$PROGRAM" count other --daily 70 > /dev/null
cp -R other other.before
ln -s book current
"$PROGRAM" watch current --settle 200ms > log 2>&1 &
watcher=$!
trap 'kill $watcher 2> /dev/null || true' EXIT
while kill -0 $watcher && ! grep -qF 'fresh 19,' log; do sleep 0.1; done
ln -sfn other current
echo 'Dusk.' >> book/3.md  # This saves waiting a minute for its next look.
status=0
wait $watcher || status=$?
trap - EXIT
test $status = 1
grep -qF 'folder was moved or removed' log
diff -r other other.before
