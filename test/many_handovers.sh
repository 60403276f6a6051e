#!/bin/sh
# Runs the built program, $PROGRAM, on 2,000 each of library calls, unused positions and uncalled helpers.
set -eu

python3 - <<'END_OF_PYTHON'
lines = ["import csv, legacy, sys", "USED = 0; notes = []"]
lines += [f"UNUSED{n} = {n}" for n in range(2000)]
lines += ["for row in csv.reader(open(sys.argv[1])):"]
for n in range(2000):
    lines += ["    notes.append(row[USED])", f"    legacy.post{n}(notes, sys.argv[{1 + n % 2}])"]
for n in range(2000):
    lines += [f"def total{n}(rows):", "    for row in rows: print(row[1])"]

columns = ",".join(f"c{n}" for n in range(2000))
for name, text in {"post.py": "\n".join(lines), "old": columns, "new": f"x,{columns}"}.items():
    open(name, "w").write(text)
END_OF_PYTHON

code=0
"$PROGRAM" --old "$(cat old)" --new "$(cat new)" post.py > report || code=$?
test "$code" = 1
test "$(grep -c 'argv\[1\]): uses the client' report)" = 1000
test "$(grep -c "isn't used, but may be" report)" = 2000
test "$(grep -c 'nothing in these scripts calls' report)" = 2000
grep -qx '1 rewritten, 5000 to look at' report
