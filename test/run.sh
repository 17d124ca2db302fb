#!/bin/sh
# Tests the built program, $PROGRAM, on real files. It runs in an empty folder.
set -eu

expect_line() {
  grep -qxF -- "$1" out || { echo "expected '$1', but got: $(cat out)"; exit 1; }
}

mkdir book
echo '天快黑的时候，林晚才走到渡口。' > book/1.md
"$PROGRAM" count book > out
echo 'The ferry had gone.' >> book/1.md
"$PROGRAM" count book > out
expect_line 'Fresh     4 of 4,000'
expect_line 'Length    13 + 4 added - 0 removed = 17'
