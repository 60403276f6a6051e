#!/bin/sh
# Runs the built program, $PROGRAM, on a script of 30,000 lines and a file of 2,000 columns.
set -eu

python3 - <<'END'
def script(shift):
    lines = ["import csv, sys", "def get(cells, at): return cells[at].strip()"]
    for n in range(2000):
        at = n + shift
        lines += [
            f"AT{n} = {at}",
            f"def handle{n}(row):",
            f"    first = get(row, AT{n})",
            f"    if row[{at}]:",
            f"        return row[{at}:{at + 1}] + [first]",
            f"    tagged = ['tag'] + row",
            f"    return tagged[{at + 1}]",
        ]
    lines += ["total, kept = 0, []", "for row in csv.reader(sys.stdin):"]
    for n in range(2000):
        lines += [
            f"    value{n} = handle{n}(row)",
            f"    if value{n}:",
            f"        total = total + float(row[{n - 2000 - shift}])",
            f"        kept.append(value{n})",
            f"    try:",
            f"        print(kept, total)",
            f"    except OSError:",
            f"        pass",
        ]
    return "\n".join(lines)

columns = ",".join(f"c{n}" for n in range(2000))
renames = " ".join(f"--rename c{n}=C{n}" for n in range(2000))
files = {"big.py": script(0), "expected": script(1), "old": columns, "new": f"x,{columns},y", "renames": renames}
for name, text in files.items():
    open(name, "w").write(text)
END

"$PROGRAM" --old "$(cat old)" --new "$(cat new)" --out edited big.py > report
grep -qx '10000 rewritten, 0 to look at' report
cmp edited/big.py expected

# It gives the same if every column has been renamed too.
"$PROGRAM" --old "$(cat old)" --new "$(tr c C < new)" $(cat renames) --out renamed big.py > renamed_report
cmp renamed_report report
cmp renamed/big.py expected
