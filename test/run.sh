#!/bin/sh
# Tests the output and exit codes of the built program, $PROGRAM. It runs in an empty folder.
set -eu

# Runs a command, saves what it prints in the files out and err, and checks its exit code.
expect_exit() {
  expected_code=$1
  shift
  code=0
  "$@" > out 2> err || code=$?
  if [ "$code" != "$expected_code" ]; then
    echo "$*: expected exit code $expected_code, but got $code: $(cat err)"
    exit 1
  fi
}

expect_text() {
  grep -qF -- "$2" "$1" || { echo "expected '$2' in $1, but got: $(cat "$1")"; exit 1; }
}

cp "$(dirname "$0")"/../example/*.json .
expect_exit 0 "$PROGRAM" check squad.json roster.json
expect_exit 0 "$PROGRAM" list squad.json roster.json
expect_text out 'Ann mon-day Bob wed-day Cy fri-day'

# The time can come from the shell as README.md shows, and may stand before the files.
expect_exit 0 "$PROGRAM" list squad.json roster.json --now "$(date -u +%Y-%m-%dT%H:%M:%SZ)"
expect_exit 1 "$PROGRAM" apply --now 2027-02-03T12:00:00Z squad.json roster.json Dee fri-night Gus wed-day
expect_text err 'wed-day has already started'
cp roster.json copy.json
expect_exit 0 "$PROGRAM" apply --now 2027-02-03T11:59:59Z squad.json copy.json Dee fri-night Gus wed-day

# A listed trade can be pasted into a shell, however odd its names are.
for file in squad.json roster.json; do
  sed "s/Dee/Dée O'Neil/g; s/fri-night/-late \$x/g" $file > odd-$file
done
expect_exit 0 "$PROGRAM" list odd-squad.json odd-roster.json
eval "set -- $(head -n 1 out)"
expect_exit 0 "$PROGRAM" apply odd-squad.json odd-roster.json "$@"
expect_text out 'Gus gives up wed-day and takes -late $x'
expect_exit 1 "$PROGRAM" apply odd-squad.json odd-roster.json "$@"

# A trade that's applied through a link changes the file that it leads to, and not its permissions.
cp roster.json target.json
chmod 640 target.json
ln -s target.json link.json
expect_exit 0 "$PROGRAM" apply squad.json link.json Dee fri-night Gus wed-day
expect_exit 0 test -L link.json
ls -l target.json > mode
expect_text mode '-rw-r-----'
tr -d ' \n' < target.json > traded
expect_text traded '"crew":["Dee","Bob","Eli"]'
expect_text traded '"crew":["Gus","Fay"]'

# If the answer can't be printed, the trade has still been made.
cp roster.json copy.json
expect_exit 101 sh -c '"$PROGRAM" apply squad.json copy.json Dee fri-night Gus wed-day > /dev/full'
expect_exit 0 "$PROGRAM" list squad.json copy.json
expect_exit 0 test "$(grep -v '^ ' out)" = 'Ann mon-day Bob wed-day Cy fri-day'

expect_exit 2 "$PROGRAM" list squad.json missing
expect_text err 'no such file or folder'

expect_exit 0 "$PROGRAM" --help
expect_text out usage
