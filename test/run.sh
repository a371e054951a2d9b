#!/bin/sh
# Runs the built program, $PROGRAM, on the files in example/.
set -eu

cp "$(dirname "$0")"/../example/*.txt .

"$PROGRAM" preview --register register.txt --baseline baseline.txt \
  --first first.txt --second second.txt > out
grep '^To:' out > recipients
diff - recipients <<END
To: Acme Corp <noc@acme.example>
To: Birch Net <peering@birch.example>
END

# A pipe whose writer stopped partway through a line, here in a community, isn't a whole dump.
code=0
head -c 78 baseline.txt | "$PROGRAM" preview --register register.txt --baseline /dev/stdin \
  --first first.txt --second second.txt > piped 2> err || code=$?
test "$code" = 2
test ! -s piped
grep -q "line 2: the file ends partway" err

cat baseline.txt | "$PROGRAM" preview --register register.txt --baseline /dev/stdin \
  --first first.txt --second second.txt > piped
diff out piped

echo '192.0.2.0/24 | 64500 | 64500:1:4294967296' >> second.txt
code=0
"$PROGRAM" preview --register register.txt --baseline baseline.txt \
  --first first.txt --second second.txt > out 2> err || code=$?
test "$code" = 2
test ! -s out
grep -q "line 7: .*64500:1:4294967296.* isn't a community" err

"$PROGRAM" --help | grep -q usage
