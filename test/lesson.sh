#!/bin/sh
# Has the built program, PROGRAM, check a very long lesson, whose stories are the longest allowed
# and whose root is nearly the largest.
set -e

problem='1000 squares less 1000 roots = 999 999/1000 squares and 1000 roots'
yes "$(printf '%0150d' 0): $problem" | head -n 100000 > lesson.txt

refuses() {
  status=0
  "$PROGRAM" --lesson lesson.txt --puzzle "$1" > out 2> errors || status=$?
  [ "$status" = 1 ] && [ ! -s out ] && [ "$(cat errors)" = "$2" ] && return
  echo "expected status 1 and \"$2\", but got $status and \"$(head -n 3 errors)\""
  exit 1
}

refuses 100001 "restore-and-balance: there's no puzzle 100001, as the lesson's last is 100000"

printf '1 root = 1%0100000d dirhams\n' 0 >> lesson.txt
refuses 1 "line 100001: too large: a term's number is over 1000"
