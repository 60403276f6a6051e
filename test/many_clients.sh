#!/bin/sh
# Runs the built program, $PROGRAM, on a loop that hands a folder's entries to 2,000 importers.
set -eu

python3 - <<'END'
def script(position_for_7):
    lines = ["import csv, glob; client_of = lambda path: int(path[6:])", "def load(path): return list(csv.reader(open(path)))"]
    for n in range(2000):
        lines += [
            f"def import{n}(path):",
            f"    print(open(path).readline())",
            f"    for row in load(path): print(row[{position_for_7 if n == 7 else 1}])",
        ]
    lines += ["for path in sorted(glob.glob('inbox/*')):"]
    lines += [f"    if client_of(path) == {n}: import{n}(path)" for n in range(2000)]
    return "\n".join(lines)

open("inbox.py", "w").write(script(1))
open("expected", "w").write(script(2))
END

code=0
"$PROGRAM" --old a,b --new a,x,b --out edited inbox.py 2> list || code=$?
test "$code" = 2
test "$(grep -c '(read at inbox.py:2, from ' list)" = 2000
test ! -e edited

code=0
"$PROGRAM" --old a,b --new a,x,b --input 'import7(' --out edited inbox.py > report || code=$?
test "$code" = 1
grep -qx '1 rewritten, 1 to look at' report
cmp edited/inbox.py expected
