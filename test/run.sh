#!/bin/sh
# Runs the built program, $PROGRAM, and then the script that it edited. It starts in an empty folder.
set -eu

cat > intake.py <<'END'
import csv, sys
for row in csv.reader(sys.stdin):
    print(row[1], row[-1])
END
cp intake.py original
chmod +x intake.py

"$PROGRAM" --old date,name,net --new date,branch,name,net,currency --out new intake.py > report
grep -qx '2 rewritten, 0 to look at' report
test "$(echo 2027-01-04,Leeds,Ann,12.50,GBP | python3 new/intake.py)" = 'Ann 12.50'
test -x new/intake.py

# A link to the original is never written through. One that leads out of the folder is denied.
mkdir hard symbolic
ln intake.py hard/intake.py
ln -s ../intake.py symbolic/intake.py
for case in hard:2 symbolic:3; do
  code=0
  "$PROGRAM" --old a,b --new b,a --out "${case%:*}" intake.py 2> message || code=$?
  test "$code" = "${case#*:}"
  cmp intake.py original
done
