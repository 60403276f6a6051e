# Reviews
Bugs 1, 2, 5 and 7 below have since been mended, and so has most of the gap about the header after `--rename`.

## 2027-01-09, after `--rename`
I ran about 250 hand-written scripts through the built program, and had Python run each one before and after. Most had two changes of layout, with and without `--whole-rows`. They covered f-strings, slices, joins, unpackings, enums, classes, shared numbers, raw lines, several tables and renames. I also tried links and `..` in `--out`, a script that's cut short or piped in, 900 `elif`s and a dict of 20,000 entries.

I found four bugs. Each gives a wrong result with exit code 0 and "0 to look at". None is in `--rename`, and no original script was overwritten.

### Bug 1: a stripped tab-separated line reads the wrong column
    for line in open("acme.tsv"):
        row = line.strip().split("\t")
        print(row[-1])

Run it with `--old $'date\tname\tnet\tvat' --new $'date\tname\tnet\tvat\tnote'`. The old line is `5 Jan\tAnn\t100\t20`, and the new one is `5 Jan\tAnn\t100\t20\t`, since its note is empty.

- **Right:** the script still prints the VAT, 20, or it's reported (NOTES.md's rules 1 and 4). The line has all of the header's columns, so no limit covers it. It's the script's `strip()` that takes the last tab off.
- **Seen:** `row[-1] -> row[-2] ("vat")`. The edited script prints the net, 100.

It also happens in these ways:
- With an empty new first column, `row[2]` becomes `row[3]`, and reads the VAT for the net.
- `csv.reader((l.rstrip() for l in f), delimiter="\t")` goes wrong like the script above.
- With `--whole-rows`, `if len(row) == 4` becomes `== 5`, and every line with an empty note is skipped.

### Bug 2: a row that csv.reader leaves in one cell isn't followed or reported
    import csv
    for row in csv.reader(open("acme.csv")):
        print(row[0].split(";")[2])

Run it with `--old 'date;name;net;vat' --new 'date;name;vat'`. The old line is `5 Jan;Ann;100;20`, and the new one is `5 Jan;Ann;20`. The reader splits at commas, so `row[0]` is the whole line, and the script works on the old file.

- **Right:** it's reported, since it uses the removed column "net" (rules 2 and 4).
- **Seen:** "0 rewritten, 0 to look at". The script printed the net, 100, and now prints the VAT, 20.

An added column is missed too. With `--new 'vat;net;name;date'`, `row[0]` becomes `row[3]`, which raises IndexError. A comma file that's read with `delimiter="\t"` and then split is missed in the same way.

### Bug 3: two clients' files of the same name are taken for one
    import csv, os
    os.chdir("acme")
    for row in csv.reader(open("export.csv")): print(row[2])
    os.chdir("../birch")
    for row in csv.reader(open("export.csv")): print(row[2])

Run it with `--old date,name,net,vat --new date,branch,name,net,vat`. Only Acme's file has changed, and Birch's has `6 Jan,Bob,500,99`.

- **Right:** it lists two tables and stops, and Birch's position never changes (rule 7). These are two reading places, so "one reading place is one layout" doesn't cover it.
- **Seen:** it takes `"export.csv"` as the client's file, and both become `row[3]`. Birch's line prints its VAT, 99, in place of its net, 500. `--input s.py:3` is refused, so there's no way to choose one.

### Bug 4: `replace("\r\n", "")` is taken to remove the line's ending
    for line in open("acme.csv"):
        row = line.replace("\r\n", "").split(",")
        print(row[1] == "Ann")

Run it with `--old date,name,net,vat --new date,net,vat,name`. The old line is `5 Jan,Ann,100,20`, and the new one is `5 Jan,100,20,Ann`. Python's `open` has already turned CR LF into `\n`, so the ending stays on the last cell.

- **Right:** it's rewritten and also reported, as NOTES.md says for a line that may still have its ending.
- **Seen:** `row[1] -> row[3] ("name")`, with no report. The script printed True, and now prints False.

`removesuffix("\r\n")` is missed too, and so is `replace("\n", " ")`, which leaves a space on the last cell.

### Known gaps, for the owner to decide
README.md or NOTES.md names each of these. I tried them, and all but the last exit with 0.

- **The header after `--rename`** (the open question in NOTES.md). With `name=customer`, `if row[1].upper() == "NAME": continue` no longer skips the header, which is then taken for data. With `--whole-rows`, `"{name}".format(**dict(zip(header, row)))` raises KeyError. A header that's written out has the new name.
- **A path that's spelled another way can lose data.** With `--whole-rows`, a script that reads `"acme.csv"` and writes its rows back to `"./acme.csv"` now deletes the new column from the client's file. Its next read gives the VAT for the net.
- **A lone table.** If the client's lines are split by `line.split(",", 3)` or `line.rsplit(",")`, and a table of rates is read by `csv.reader`, the rates' positions are rewritten and the client's aren't. Only the name at the top of the report shows it.
- **One reading place.** After `t = {x: list(csv.reader(open(x + ".csv"))) for x in ("acme", "rates")}`, the rows of `t["rates"]` are rewritten too.
- **A copy of the client's file.** After `shutil.copy("acme.csv", "w.csv")`, `--input acme` leaves the copy's positions stale.
- **A total line.** In `if row[0] == "TOTAL": print(row[1])`, the 1 becomes 2, even if that line hasn't changed.
- **Unseen code.** `legacy.drop_first(row)` is reported, but a `row[1]` after it is rewritten as if nothing had shifted.

I don't count these as bugs:
- `f"{row[2]=}"` prints its new position as its label.
- A number that's both a position and compared by `is` is rewritten.
- After `ls[0] = "t,x,1,2"` in the file's list of lines, that line is taken to have the new columns.
- With 25 lines of `row = row + row`, the program was killed after 20 s, probably for lack of memory. No real script does that.

## 2027-01-09, a second look
I looked where the review above didn't: scripts that rewrite the client's file, `--row`, runs in which no table is found, long lists of paths, and methods that Python calls by itself. Python ran about 100 hand-written scripts before and after. The program hasn't changed since that review, so its four bugs are still open.

These turned up nothing:
- 250 generated scripts of f-strings, in four encodings, with LF or CR LF.
- Headers with a byte order mark, an empty name or bytes that aren't UTF-8.
- 800 scripts that share a helper, which took 1 s.
- 168 modules of Python's library, given as scripts. None crashed. The slowest, of 6,400 lines, took 36 s.

I found eight more bugs, numbered on from those above. Each exits with 0 and "0 to look at". Unless it says otherwise, run it with `--old date,name,net,vat --new date,branch,name,net,vat,currency`. The old line is `5 Jan,Ann,100,20`, and the new one is `5 Jan,Leeds,Ann,100,20,GBP`.

### Bug 5: a script that tidies the client's file now deletes its new columns
    import csv, os
    with open("tidy.tmp", "w") as out:
        for row in csv.reader(open("acme.csv")):
            csv.writer(out).writerow([row[0].strip()] + row[1:])
    os.replace("tidy.tmp", "acme.csv")
    for row in csv.reader(open("acme.csv")): print(row[2])

- **Right:** the write is reported, as it is when the script uses `open("acme.csv", "w")`, or else the last line still prints the net, 100 (rules 1 and 4). The path is spelled the same each time, so no limit covers it.
- **Seen:** `row[1:] -> row[2:5]` and `row[2] -> row[3]`, with or without `--whole-rows`. The edited script **deletes the branch and the currency from the client's file**, and then prints the VAT, 20, for the net. The unedited script would have kept those columns.

The columns are also lost, unreported, through `Path("acme.csv").write_text(…)` of such slices, and through `fileinput.input("acme.csv", inplace=True)` with an unpacking whose targets are printed.

### Bug 6: `--row` misses a row that's copied, or appended to in an earlier loop
Run both with `--row row`. `sheets` is a library outside the run, whose `load` returns a list of lists.

    import sheets
    rows = sheets.load("acme.csv")
    for row in rows: print(row[1])
    row = list(rows[-1])
    print(row[2])

- **Right:** `row[2]` becomes `row[3]`, or it's reported. I've said that `row` holds whole rows (rule 4).
- **Seen:** only `row[1]` is rewritten, so the last line prints the name for the net. `row = [c.strip() for c in cells]` is missed too, and that's the form of openpyxl's usual `[c.value for c in cells]`.

The second script:

    import sheets
    rows = sheets.load("acme.csv")
    for row in rows:
        row.append(float(row[2]) + float(row[3]))
    for row in rows:
        print(row[-1])

- **Right:** `row[-1]` is left and reported. NOTES.md says that a row that's appended to anywhere is only rewritten where it's counted from the start.
- **Seen:** `row[-1] -> row[-2] ("vat")`. The script printed the total, 120.0, and now prints `GBP`.

### Bug 7: a run that finds no table can still say that all is well
    import sheets
    rates = dict(l.strip().split("\t") for l in open("rates.txt"))
    for row in sheets.load("acme.csv"):
        print(row[2])

- **Right:** "no rows were found in this script", or some other report (rule 4). No table was taken as the client's, so nothing was checked.
- **Seen:** the whole output is "0 rewritten, 0 to look at". The script now prints the name for the net.

These give the same output:
- The same rates, with the client's lines split by `line.strip().split(",", 3)`.
- A script that only reads the file by `re.match(r"[^,]*,[^,]*,([^,]*)", line).group(1)` (rule 8), or by `subprocess.run(["cut", "-d,", "-f3", "acme.csv"])` (rule 10).
- A script that splits at tabs, if the headers are typed with commas, or their tabs are pasted as spaces.

### Bug 8: a loop over 17 or more paths forgets those after the 16th
    import csv
    from pathlib import Path
    D = Path(".")
    FILES = {
        "c0": D / "c0.csv",
        # and so on, to "c15"
        "acme": D / "acme.csv",
    }
    for row in csv.reader(open(FILES["acme"])):
        print(row[1])
    for path in FILES.values():
        for row in csv.reader(open(path)):
            print(row[2])

Run it with `--input acme.csv`.

- **Right:** the last `row[2]` is reported (rule 4). It is if there's one client fewer, or if the paths are plain strings.
- **Seen:** only `row[1]` is rewritten, and the loop prints Acme's name for its net. With just the loop, the list of tables stops at 16, and `--input acme` "matches no table".

### Bug 9: text that's trimmed from a line's end is no longer trimmed from its column
    for line in open("acme.csv"):
        row = line.rstrip("%\n").split(",")
        print(row[3])

Here the VAT is `20%` in both files.

- **Right:** it's rewritten and also reported, since the VAT is no longer last (rule 4).
- **Seen:** `row[3] -> row[4] ("vat")`. The script printed `20`, and now prints `20%`.

`line.strip().removeprefix("INV-")` goes wrong in the same way when there's a new first column. Unlike bugs 1 and 4, no separator or line ending is involved.

### Bug 10: a position in a class's attribute is missed, or the wrong one is edited
    import csv
    class Column:
        def __init__(self, at): self.at = at
        def __get__(self, entry, owner): return entry.row[self.at]
    class Entry:
        net = Column(2)
        def __init__(self, row): self.row = row
    for row in csv.reader(open("acme.csv")):
        print(Entry(row).net)

- **Right:** the 2 becomes 3, or the use is reported (rule 4).
- **Seen:** "0 rewritten". The script prints the name for the net.

The second script:

    import csv
    from operator import itemgetter
    NET = 1
    class Acme:
        NET = 2
        net = itemgetter(NET)
    for row in csv.reader(open("acme.csv")): print(Acme.net(row))

- **Right:** the class's 2 becomes 3, and the 1 stays (rules 1 and 5).
- **Seen:** `1 -> 2 ("name")`, and the 2 stays. The script prints the name for the net.

### Bug 11: `--input` can't choose a table whose line begins another's
Have a script read `open(os.path.join('.', name))` by `csv.reader` at line 3, where `name` is `'acme.csv'`, and again at line 30, where it's `'rates.csv'`. Give the client's whole line from the list: `--input "os.path.join('.', name) at s.py:3"`.

- **Right:** some `--input` chooses just the first, and the rates' positions never change (rule 7). README.md's closing parenthesis is no help, since these lines have none.
- **Seen:** it matches `s.py:30` too, as any part of it would, and the rates' `row[1]` becomes `row[2]`. Only the two names at the top of the report show it.

### Bug 12: two raw uses of the client's file aren't reported
Both break rule 8, in a script that also reads the file by `csv.reader`.

- `f.seek(len("date,name,net,vat\n"))` skips the old header. In the new file it lands inside the header, and the edited script raises IndexError.
- After `opener = gzip.open if path.endswith(".gz") else open`, the lines of `opener(path, "rt")` are taken apart by `rsplit(",", 2)[-2]`. That gave the net, and now gives the VAT.

### More known gaps, for the owner to decide
README.md or NOTES.md names each of these, and each exits with 0.

- **Imports go by file name.** With `from birch.cols import NET` in the script and acme/cols.py in the run, the number in acme/cols.py is rewritten, though the script never imports that file. The report only says `cols.py:1`.
- **Every line has the header's columns,** and that includes the empty piece at the end of `f.read().split("\n")`. With a new first column, the guard `if not row[0]: continue` becomes `row[1]`, and raises IndexError on any file that ends in a newline. README.md only warns of title and total lines.
- **`sys.argv[1]` is one file in every script.** Two clients' scripts in one run are both rewritten, and the top of the report has just one name.
