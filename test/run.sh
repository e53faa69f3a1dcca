#!/bin/sh
# Tests the output and exit codes of the built program, $PROGRAM. It runs in an empty folder.
set -eu

# Runs a command, saves what it prints in the files out and err, and checks its exit code.
expect_exit() {
  expected_code=$1
  shift
  code=0
  "$@" > out 2> err || code=$?
  if [ "$code" != "$expected_code" ]; then
    echo "$*: expected exit code $expected_code, but got $code: $(cat err)"
    exit 1
  fi
}

expect_text() {
  grep -qF -- "$2" "$1" || { echo "expected '$2' in $1, but got: $(cat "$1")"; exit 1; }
}

mkdir -p 'site/Level 2' 'site/Level 3'
echo three > 'site/Level 3/plan.pdf'
mkfifo 'site/Level 3/pipe'
ln -s .. 'site/Level 3/loop'
expect_exit 0 "$PROGRAM" inventory site monday
expect_text out 'Recorded 5 entries.'

mv 'site/Level 3' 'site/Level 2'
expect_exit 0 "$PROGRAM" report site monday
expect_text out '1 drag since'
expect_text out 'folder "Level 3" -> "Level 2/Level 3" (3 files)'

drag=$(awk '/likely accidental/ { print $1 }' out)
echo new > 'site/Level 2/Level 3/added.txt'
expect_exit 0 "$PROGRAM" undo site monday "$drag" --dry-run
expect_text out 'would move "Level 2/Level 3" -> "Level 3"'
test ! -e 'site/Level 3'
expect_exit 0 "$PROGRAM" undo site monday "$drag"
expect_text 'site/Level 3/added.txt' new

# A merge moves pipes, links and names that aren't UTF-8, and follows no link that's in its way.
odd=$(printf 'caf\351.txt')
mv 'site/Level 3' 'site/Level 2'
mkdir outside 'site/Level 3' 'site/Level 2/Level 3/Photos'
ln -s ../../outside 'site/Level 3/Photos'
echo slab > 'site/Level 2/Level 3/Photos/slab.jpg'
echo dragged > "site/Level 2/Level 3/$odd"
echo recreated > "site/Level 3/$odd"
expect_exit 0 "$PROGRAM" undo site monday "$drag"
test -p 'site/Level 3/pipe'
test -L 'site/Level 3/loop'
test ! -e 'site/Level 2/Level 3'
test ! -e outside/slab.jpg
expect_text 'site/Level 3/Photos (put back)/slab.jpg' slab
expect_text "site/Level 3/$odd" recreated
expect_text "site/Level 3/${odd%.txt} (put back).txt" dragged

# A folder that has taken its deleted folder's name steps aside while that's made again.
mkdir -p nest/Photos/Photos
echo slab > nest/Photos/Photos/slab.jpg
expect_exit 0 "$PROGRAM" inventory nest nest.inventory
mv nest/Photos/Photos nest/inner
rmdir nest/Photos
mv nest/inner nest/Photos
expect_exit 0 "$PROGRAM" report nest nest.inventory
expect_exit 0 "$PROGRAM" undo nest nest.inventory "$(awk 'NR == 3 { print $1 }' out)"
expect_text nest/Photos/Photos/slab.jpg slab
test "$(ls nest)" = Photos

# These need a disk that keeps birth times.
if [ "$(stat -c %W site)" != 0 ]; then
  expect_exit 1 "$PROGRAM" report 'site/Level 2' monday
  expect_text err 'above or below'
  expect_exit 1 "$PROGRAM" report . monday
  expect_text err 'above or below'

  # On ext4, the new top gets the deleted one's inode number.
  mkdir mount
  echo plan > mount/plan.pdf
  expect_exit 0 "$PROGRAM" inventory mount mount.inventory
  rm mount/plan.pdf
  expect_exit 0 "$PROGRAM" report mount mount.inventory
  sleep 0.1
  rmdir mount
  mkdir mount
  expect_exit 1 "$PROGRAM" report mount mount.inventory
  expect_text err 'of another tree'

  # On ext4, the new file gets the deleted one's inode number.
  mkdir -p reuse/a reuse/b
  echo old > reuse/a/notes
  expect_exit 0 "$PROGRAM" inventory reuse reuse.inventory
  sleep 0.1
  rm reuse/a/notes
  echo new > reuse/b/notes
  expect_exit 0 "$PROGRAM" report reuse reuse.inventory
  expect_text out 'No drags'
fi

# A copy goes back, though a file that was redrawn since may have the original's inode number.
mkdir -p copied/a copied/b
echo old > copied/a/notes
expect_exit 0 "$PROGRAM" inventory copied copied.inventory
cp -p copied/a/notes copied/b
rm copied/a/notes
expect_exit 0 "$PROGRAM" report copied copied.inventory
echo redrawn > copied/a/notes
expect_exit 0 "$PROGRAM" undo copied copied.inventory "$(awk 'NR == 3 { print $1 }' out)"
expect_text 'copied/a/notes (put back)' old

expect_exit 1 "$PROGRAM" inventory missing tuesday
expect_text err 'no such file or folder'

expect_exit 0 "$PROGRAM" --help
expect_text out usage
