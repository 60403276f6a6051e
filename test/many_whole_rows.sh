#!/bin/sh
# Runs the built program, $PROGRAM, with --whole-rows on 1,000 each of its uses, and a file of 200 columns.
set -eu

python3 - <<'END'
def script(row, each, width):
    lines = ["import csv, sys", "out, back = csv.writer(sys.stdout), csv.writer(open('acme.csv', 'a'))"]
    for n in range(1000):
        lines += [
            f"def handle{n}(row, rows, width):",
            f"    if len(row) == {width} and len(row) == width:",
            f"        out.writerow({row})",
            f"        out.writerows({each})",
            f"        back.writerow(row)",
            f"    for at, cell in enumerate(row): print(at, cell)",
            f"    return [float(cell) for cell in ({row})][{n % 200}]",
        ]
    lines += ["rows = list(csv.reader(open('acme.csv'))); width = len(rows[0])", "for row in rows:"]
    lines += [f"    print(handle{n}(row, rows, width))" for n in range(1000)]
    return "\n".join(lines)

columns = [f"c{n}" for n in range(200)]
expected = script("row[0:1] + row[2:201]", "(r[0:1] + r[2:201] for r in rows)", 201)
files = {
    "post.py": script("row", "rows", 200).replace("(row)][", "row]["),
    "expected": expected,
    "old": ",".join(columns),
    "new": ",".join([columns[0], "x", *columns[1:]]),
}
for name, text in files.items():
    open(name, "w").write(text)
END

code=0
"$PROGRAM" --old "$(cat old)" --new "$(cat new)" --whole-rows --out edited post.py > report || code=$?
test "$code" = 1
grep -qx '4000 rewritten, 2001 to look at' report
cmp edited/post.py expected
