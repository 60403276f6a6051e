# Reviews

## 2027-01-09, after `--rename`
I ran about 250 hand-written scripts through the built program, and had Python run each one before and after. Most had two changes of layout, with and without `--whole-rows`. They covered f-strings, slices, joins, unpackings, enums, classes, shared numbers, raw lines, several tables and renames. I also tried links and `..` in `--out`, a script that's cut short or piped in, 900 `elif`s and a dict of 20,000 entries.

I found four bugs. Each gives a wrong result with exit code 0 and "0 to look at". None is in `--rename`, and no original script was overwritten.

### Bug 1: a stripped tab-separated line reads the wrong column
    for line in open("acme.tsv"):
        row = line.strip().split("\t")
        print(row[-1])

Run it with `--old $'date\tname\tnet\tvat' --new $'date\tname\tnet\tvat\tnote'`. The old line is `5 Jan\tAnn\t100\t20`, and the new one is `5 Jan\tAnn\t100\t20\t`, since its note is empty.

- **Right:** the script still prints the VAT, 20, or it's reported (NOTES.md's rules 1 and 4). The line has all of the header's columns, so no limit covers it. It's the script's `strip()` that takes the last tab off.
- **Seen:** `row[-1] -> row[-2] ("vat")`. The edited script prints the net, 100.

It also happens in these ways:
- With an empty new first column, `row[2]` becomes `row[3]`, and reads the VAT for the net.
- `csv.reader((l.rstrip() for l in f), delimiter="\t")` goes wrong like the script above.
- With `--whole-rows`, `if len(row) == 4` becomes `== 5`, and every line with an empty note is skipped.

### Bug 2: a row that csv.reader leaves in one cell isn't followed or reported
    import csv
    for row in csv.reader(open("acme.csv")):
        print(row[0].split(";")[2])

Run it with `--old 'date;name;net;vat' --new 'date;name;vat'`. The old line is `5 Jan;Ann;100;20`, and the new one is `5 Jan;Ann;20`. The reader splits at commas, so `row[0]` is the whole line, and the script works on the old file.

- **Right:** it's reported, since it uses the removed column "net" (rules 2 and 4).
- **Seen:** "0 rewritten, 0 to look at". The script printed the net, 100, and now prints the VAT, 20.

An added column is missed too. With `--new 'vat;net;name;date'`, `row[0]` becomes `row[3]`, which raises IndexError. A comma file that's read with `delimiter="\t"` and then split is missed in the same way.

### Bug 3: two clients' files of the same name are taken for one
    import csv, os
    os.chdir("acme")
    for row in csv.reader(open("export.csv")): print(row[2])
    os.chdir("../birch")
    for row in csv.reader(open("export.csv")): print(row[2])

Run it with `--old date,name,net,vat --new date,branch,name,net,vat`. Only Acme's file has changed, and Birch's has `6 Jan,Bob,500,99`.

- **Right:** it lists two tables and stops, and Birch's position never changes (rule 7). These are two reading places, so "one reading place is one layout" doesn't cover it.
- **Seen:** it takes `"export.csv"` as the client's file, and both become `row[3]`. Birch's line prints its VAT, 99, in place of its net, 500. `--input s.py:3` is refused, so there's no way to choose one.

### Bug 4: `replace("\r\n", "")` is taken to remove the line's ending
    for line in open("acme.csv"):
        row = line.replace("\r\n", "").split(",")
        print(row[1] == "Ann")

Run it with `--old date,name,net,vat --new date,net,vat,name`. The old line is `5 Jan,Ann,100,20`, and the new one is `5 Jan,100,20,Ann`. Python's `open` has already turned CR LF into `\n`, so the ending stays on the last cell.

- **Right:** it's rewritten and also reported, as NOTES.md says for a line that may still have its ending.
- **Seen:** `row[1] -> row[3] ("name")`, with no report. The script printed True, and now prints False.

`removesuffix("\r\n")` is missed too, and so is `replace("\n", " ")`, which leaves a space on the last cell.

### Known gaps, for the owner to decide
README.md or NOTES.md names each of these. I tried them, and all but the last exit with 0.

- **The header after `--rename`** (the open question in NOTES.md). With `name=customer`, `if row[1].upper() == "NAME": continue` no longer skips the header, which is then taken for data. With `--whole-rows`, `"{name}".format(**dict(zip(header, row)))` raises KeyError. A header that's written out has the new name.
- **A path that's spelled another way can lose data.** With `--whole-rows`, a script that reads `"acme.csv"` and writes its rows back to `"./acme.csv"` now deletes the new column from the client's file. Its next read gives the VAT for the net.
- **A lone table.** If the client's lines are split by `line.split(",", 3)` or `line.rsplit(",")`, and a table of rates is read by `csv.reader`, the rates' positions are rewritten and the client's aren't. Only the name at the top of the report shows it.
- **One reading place.** After `t = {x: list(csv.reader(open(x + ".csv"))) for x in ("acme", "rates")}`, the rows of `t["rates"]` are rewritten too.
- **A copy of the client's file.** After `shutil.copy("acme.csv", "w.csv")`, `--input acme` leaves the copy's positions stale.
- **A total line.** In `if row[0] == "TOTAL": print(row[1])`, the 1 becomes 2, even if that line hasn't changed.
- **Unseen code.** `legacy.drop_first(row)` is reported, but a `row[1]` after it is rewritten as if nothing had shifted.

I don't count these as bugs:
- `f"{row[2]=}"` prints its new position as its label.
- A number that's both a position and compared by `is` is rewritten.
- After `ls[0] = "t,x,1,2"` in the file's list of lines, that line is taken to have the new columns.
- With 25 lines of `row = row + row`, the program was killed after 20 s, probably for lack of memory. No real script does that.
