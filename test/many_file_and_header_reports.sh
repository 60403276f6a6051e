#!/bin/sh
# Runs the built program, $PROGRAM, on 1,000 each of overwrites, trimmed lines, wrong readers, uses of the header and
# edits inside edits, and a file of 1,000 columns that are all renamed.
set -eu

python3 - <<'END'
lines = ["import csv, os", "def pick(row, _): return row", "f = open('acme.tsv')"]
for n in range(1000):
    lines += [
        f"os.replace('tmp{n}', 'acme.tsv'); os.replace('acme.tsv', 'done{n}')",
        f"csv.reader(f, delimiter=';')",
        f"header = f.readline().strip().split('\\t')",
        f"pick(header, header[0])[{n}]",
    ]

columns = "\t".join(f"c{n}" for n in range(1000))
renames = " ".join(f"--rename c{n}=C{n}" for n in range(1000))
files = {"post.py": "\n".join(lines), "old": columns, "new": f"x\t{columns.upper()}", "renames": renames}
for name, text in files.items():
    open(name, "w").write(text)
END

code=0
"$PROGRAM" --old "$(cat old)" --new "$(cat new)" $(cat renames) post.py > report || code=$?
test "$code" = 1
test "$(grep -c "'acme.tsv'): uses the client" report)" = 1000
test "$(grep -c 'splits at ";"' report)" = 1000
test "$(grep -c 'trimming the line loses "x"' report)" = 1000
test "$(grep -c 'uses the header' report)" = 2000
test "$(grep -c -F -e '-> pick(header, header[1])[' report)" = 1000
grep -qx '2000 rewritten, 5000 to look at' report
