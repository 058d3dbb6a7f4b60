#!/bin/sh
# Tests the output and exit codes of the built program, $PROGRAM. It runs in an empty folder.
set -eu

# Runs a command, saves what it prints in the files out and err, and checks its exit code.
expect_exit() {
  expected_code=$1
  shift
  code=0
  "$@" > out 2> err || code=$?
  if [ "$code" != "$expected_code" ]; then
    echo "$*: expected exit code $expected_code, but got $code: $(cat err)"
    exit 1
  fi
}

expect_text() {
  grep -qF -- "$2" "$1" || { echo "expected '$2' in $1, but got: $(cat "$1")"; exit 1; }
}

mkdir -p game/public game/private/9
echo '2027-01-09 private/9' > game/reveals.txt
echo heron > game/private/9/answer
expect_exit 0 "$PROGRAM" game --on 2027-01-07

# A pipe would hang a survey that opened it.
mkfifo game/public/pipe
expect_exit 3 "$PROGRAM" game --on 2027-01-07
expect_text out "public/pipe: it's a pipe"
rm game/public/pipe

mkdir elsewhere
ln -s ../../elsewhere game/public/out
expect_exit 3 "$PROGRAM" game --on 2027-01-07
expect_text out 'public/out: it leads outside the campaign folder'
rm game/public/out

ln -s "$(pwd -P)/game/private" "game/public/$(printf 'caf\351')"
expect_exit 1 "$PROGRAM" game --on 2027-01-07
expect_text out 'same file: public/caf\xe9/9/answer'
expect_exit 0 "$PROGRAM" game --on 2027-01-09

# The campaign's schedule has to be a file that's inside it. The user can name one elsewhere.
mv game/reveals.txt elsewhere/
mkfifo game/reveals.txt
expect_exit 2 timeout 20 "$PROGRAM" game --on 2027-01-09
rm game/reveals.txt
ln -s ../elsewhere/reveals.txt game/reveals.txt
expect_exit 2 "$PROGRAM" game --on 2027-01-09
expect_text err 'access is denied'
expect_exit 1 "$PROGRAM" game --on 2027-01-07 --reveals elsewhere/reveals.txt
cat elsewhere/reveals.txt | expect_exit 1 "$PROGRAM" game --on 2027-01-07 --reveals /dev/stdin
mv elsewhere/reveals.txt game/dates.txt
ln -sf dates.txt game/reveals.txt
expect_exit 1 "$PROGRAM" game --on 2027-01-07

# The same goes for its approvals, which sha256sum can write. It needn't have any.
mkdir -p shown/public shown/private/9
echo '2027-01-09 private/9' > shown/reveals.txt
echo wing | tee shown/private/9/art > shown/public/art
sha256sum shown/public/art > elsewhere/approved.txt
mkfifo shown/approved.txt
expect_exit 2 timeout 20 "$PROGRAM" shown --on 2027-01-07
rm shown/approved.txt
ln -s ../elsewhere/approved.txt shown/approved.txt
expect_exit 2 "$PROGRAM" shown --on 2027-01-07
expect_text err 'access is denied'
expect_exit 0 "$PROGRAM" shown --on 2027-01-07 --approved elsewhere/approved.txt
sha256sum shown/public/art | expect_exit 0 "$PROGRAM" shown --on 2027-01-07 --approved /dev/stdin
ln -sf ok.txt shown/approved.txt
expect_exit 1 "$PROGRAM" shown --on 2027-01-07
mv elsewhere/approved.txt shown/ok.txt
expect_exit 0 "$PROGRAM" shown --on 2027-01-07
expect_text out 'shown/public/art: 1 public file, 1 secret file'

# A report that's lost isn't a clear one.
expect_exit 2 sh -c '"$0" game --on 2027-01-09 > /dev/full' "$PROGRAM"

expect_exit 0 "$PROGRAM" --help
expect_text out usage
