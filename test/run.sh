#!/bin/sh
# Runs the built program, $PROGRAM, on the files in example/.
set -eu

example="$(dirname "$0")/../example"

# Takes the baseline and the second dump.
preview() {
  "$PROGRAM" preview --register "$example/register.txt" --baseline "$1" \
    --first "$example/first.txt" --second "$2"
}

# Takes a pattern for the message, and then the command.
expect_refusal() {
  pattern=$1
  shift
  code=0
  "$@" > out 2> err || code=$?
  test "$code" = 2
  test ! -s out
  grep -q "$pattern" err
}

two_customers_get_mail() {
  preview "$example/baseline.txt" "$example/second.txt" > out
  grep '^To:' out > recipients
  diff - recipients <<END
To: Acme Corp <noc@acme.example>
To: Birch Net <peering@birch.example>
END
}

a_pipe_is_read_like_a_file() {
  preview "$example/baseline.txt" "$example/second.txt" > out
  cat "$example/baseline.txt" | preview /dev/stdin "$example/second.txt" > piped
  diff out piped
}

a_pipe_that_stops_inside_a_community_is_refused() {
  head -c 78 "$example/baseline.txt" |
    expect_refusal "line 2: the file ends partway" preview /dev/stdin "$example/second.txt"
}

a_bad_community_is_refused_with_its_line() {
  echo '192.0.2.0/24 | 64500 | 64500:1:4294967296' | cat "$example/second.txt" - > bad.txt
  expect_refusal "line 7: .*64500:1:4294967296.* isn't a community" \
    preview "$example/baseline.txt" bad.txt
}

help_shows_the_usage() {
  "$PROGRAM" --help | grep -q usage
}

two_customers_get_mail
a_pipe_is_read_like_a_file
a_pipe_that_stops_inside_a_community_is_refused
a_bad_community_is_refused_with_its_line
help_shows_the_usage
