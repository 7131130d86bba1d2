#!/bin/sh
# Gives `apply-plan` its files through pipes, and changes the squad while it waits for its plan.
set -eu

example=$(dirname "$0")/../example
swap='Dee fri-night Gus wed-day'
mkfifo pipe

# Takes an edit of the squad, for sed, and the reason for which the swap must then be refused.
expect_refusal_after() {
  cp "$example"/*.json .
  "$PROGRAM" apply-plan squad.json roster.json pipe > out 2>&1 &
  exec 3> pipe  # This waits until the command has opened its end.
  echo '# The plan has begun to arrive.' >&3
  sed "$1" "$example"/squad.json > squad.json
  echo "$swap" >&3
  exec 3>&-

  code=0
  wait $! || code=$?
  if [ "$code $(cat out)" != "1 swaps: plan refused: in the roster it would leave, $2" ]; then
    echo "expected a refusal because $2, but got exit code $code: $(cat out)"
    exit 1
  fi

  cmp roster.json "$example"/roster.json
}

expect_refusal_after 's/"Gus": \["driver"\]/"Gus": []/' 'fri-night lacks its required mix'
expect_refusal_after 's/11h/40h/' 'Dee has too little rest between mon-day and wed-day'
expect_refusal_after 's/"car": \["driver"/&, "driver"/' 'fri-night lacks its required mix'

# A squad on a pipe can only be read once.
echo "$swap" > plan.txt
cat "$example"/squad.json | "$PROGRAM" apply-plan /dev/stdin roster.json plan.txt | grep -q '^Applied:'
