#!/bin/sh
# Tests the output and exit codes of the built program, $PROGRAM. It runs in an empty folder.
set -eu

# Runs a command, saves what it prints in the files out and err, and checks its exit code.
expect_exit() {
  expected_code=$1
  shift
  code=0
  "$@" > out 2> err || code=$?
  if [ "$code" != "$expected_code" ]; then
    echo "$*: expected exit code $expected_code, but got $code: $(cat err)"
    exit 1
  fi
}

expect_text() {
  grep -qF -- "$2" "$1" || { echo "expected '$2' in $1, but got: $(cat "$1")"; exit 1; }
}

cat > photos.csv <<END
name,width,height,orientation,mark_x,mark_y,mark_width,mark_height,box_width,box_height
harbor.jpg,4000,3000,1,2900,1200,600,500,200,200
ann.jpg,4000,3000,8,1000,200,800,900,600,200
END

expect_exit 0 "$PROGRAM" crops photos.csv
diff - out <<END
name,crop,flip,turn,size,lost_percent
harbor.jpg,3000x3000+1000+0,no,0,200x200,0.00
ann.jpg,1000x3000+2850+0,no,270,600x200,0.00
END

expect_exit 0 "$PROGRAM" stale photos.csv
diff - out <<END
name,size,old_crop,old_lost_percent,new_crop,new_lost_percent
ann.jpg,600x200,1000x3000+150+0,100.00,1000x3000+2850+0,0.00
END

# The whole round, with a pipe in place of DONE.
expect_exit 0 "$PROGRAM" batch photos.csv --limit 1 --gains-only
diff - out <<END
row,name,crop,flip,turn,size
2,ann.jpg,1000x3000+2850+0,no,270,600x200
END

"$PROGRAM" batch photos.csv | "$PROGRAM" record photos.csv - > new.csv
expect_exit 0 "$PROGRAM" stale new.csv
echo name,size,old_crop,old_lost_percent,new_crop,new_lost_percent | diff - out

# A mark that's moved after pinning is noticed.
"$PROGRAM" pin new.csv | sed 's/,2900,1200,/,0,1200,/' > moved.csv
expect_exit 0 "$PROGRAM" stale moved.csv
diff - out <<END
name,size,old_crop,old_lost_percent,new_crop,new_lost_percent
harbor.jpg,200x200,3000x3000+1000+0,100.00,3000x3000+0+0,0.00
END

expect_exit 1 "$PROGRAM" record photos.csv - < /dev/null
expect_text err "DONE: there's no column row"

expect_exit 2 "$PROGRAM" record - - < photos.csv
expect_text err "can't both be -"

expect_exit 1 "$PROGRAM" crops - < /dev/null
expect_text err "there's no column name"

expect_exit 2 "$PROGRAM" crops missing
expect_text err 'no such file or folder'

# Every write to /dev/full fails, as on a full disk.
if [ -w /dev/full ]; then
  expect_exit 3 sh -c '"$PROGRAM" stale photos.csv > /dev/full'
  expect_text err 'the output is incomplete'
  expect_exit 3 sh -c '"$PROGRAM" batch photos.csv | "$PROGRAM" record photos.csv - > /dev/full'
  expect_exit 3 sh -c '"$PROGRAM" pin photos.csv > /dev/full'
fi

expect_exit 0 "$PROGRAM" --help
expect_text out usage
