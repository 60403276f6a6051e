# Column Number Updater
When a client's file gains, loses, renames or reorders columns, `renumber` rewrites the positions, slices and unpackings in the Python scripts that read it, and lists the uses that need a person's attention. It never runs the scripts.

## Building and running
Build it with `stet build`, which needs Python 3.11 or later and a C compiler. That writes tmp/main, and the folder tmp/main.foreign, which has to stay beside it.

    $ cat sample/intake.py
    import csv, sys

    def amount(row):
        return float(row[-2])

    for row in csv.reader(sys.stdin):
        if len(row) != 5:
            continue
        date, name, *_ = row
        print(date, name, amount(row), ",".join(row[2:]))

    $ tmp/main --old date,name,memo,net,vat --new date,branch,name,memo,net,vat,currency --out tmp/new sample/intake.py
    Taken as the client's file:
      sys.stdin

    Rewritten:
      intake.py:4: row[-2] -> row[-3] ("net")
      intake.py:9: date, name, *_ -> date, _, name, *_ ("date", "name", "memo", "net", "vat")
      intake.py:10: row[2:] -> row[3:6] ("memo", "net", "vat")

    Needs attention:
      intake.py:7: len(row): was 5, and is now 7

    3 rewritten, 1 to look at

Give it the scripts and the helper modules that they import together, since a helper is edited to suit the callers that it can see.

| Option | Meaning |
|-|-|
| `--old LINE`, `--new LINE` | The header lines, separated by commas, semicolons, tabs or bars. A header that has two or more of those kinds outside quotes is refused, so put quotes around the names that hold one, as in `--old '"Net, EUR";"Tax, EUR"'`. |
| `--rename OLD=NEW` | The column that the old header calls OLD is the one that the new header calls NEW. It can be repeated, in any order. See below. |
| `--out FOLDER` | Where to save the scripts, under their own file names. Without it, only the report is printed. |
| `--input TEXT` | If the scripts read several tables, it lists them and stops. Give part of the client's line in that list. It can be repeated. |
| `--row NAME` | A variable or parameter that holds whole rows from a source that isn't followed, such as a spreadsheet library. It can be repeated. |
| `--whole-rows` | Give rows that are used whole their old columns, and rewrite checks of their length. See below. |

It exits with 0 if nothing needs attention, 1 if something does, 2 for bad input, and 3 if its output couldn't be written.

## Renamed columns
A column with a new name counts as one removed and one added, unless you give `--rename`. Then indexes, slices, unpackings and `--whole-rows` follow it as if it had only moved, and the report lists it by its old name.

    $ tmp/main --old date,name,memo,net,vat --new date,branch,name,memo,amount,vat,currency --rename net=amount sample/intake.py
    Taken as the client's file:
      sys.stdin

    Rewritten:
      intake.py:4: row[-2] -> row[-3] ("net")
      intake.py:9: date, name, *_ -> date, _, name, *_ ("date", "name", "memo", "net", "vat")
      intake.py:10: row[2:] -> row[3:6] ("memo", "net", "vat")

    Needs attention:
      intake.py:7: len(row): was 5, and is now 7

    3 rewritten, 1 to look at

The text is split at its first `=`, and spaces around each name are ignored. OLD has to be in the old header exactly once and not in the new one, and NEW the other way around. Neither may be empty, and no two renames may share a name. Anything else is bad input.

**Names in the scripts aren't changed, and the file's header row now has the new one.** So these are reported, even if no column has moved:

- A string that equals the old name in any case, as in `record["net"]` or `"NET"`, unless the new header has that string.
- A string that spells the whole old header.
- A `namedtuple` or `make_dataclass` that takes its fields from the header.
- Each use of the header row that reads a renamed cell, alone or with others, as `zip(header, row)` does. It's still rewritten. A row is taken for the header if it's taken alone from the start of the client's rows or lines: by `next` or `readline`, at position 0, or as an unpacking's first target. Skipping it, its length and its other cells aren't reported for this.

## Whole rows
Without `--whole-rows`, a use of a whole row or its length is only reported. With it, a use that only reads the row's cells is given slices that hold the old columns, in their old order.

    $ cat sample/post.py
    import collections, csv, sys

    Entry = collections.namedtuple("Entry", "date name net vat")
    out = csv.writer(sys.stdout)
    rows = list(csv.reader(open("acme.csv")))
    for row in rows:
        if len(row) == 4:
            print(Entry(*row).name, row[2])
    out.writerows(rows)

    $ tmp/main --old date,name,net,vat --new date,branch,name,net,vat,currency --whole-rows sample/post.py
    Taken as the client's file:
      "acme.csv"

    Rewritten:
      post.py:7: 4 -> 6 (the row's length)
      post.py:8: row -> (row[0:1] + row[2:5]) ("date", "name", "net", "vat")
      post.py:8: row[2] -> row[3] ("net")
      post.py:9: rows -> (r[0:1] + r[2:5] for r in rows) ("date", "name", "net", "vat")

    4 rewritten, 0 to look at

**Files that the scripts write keep the old layout, so the new columns don't reach them.** The same goes for what they print or put in a database.

- **One row** is rewritten where it's spread with `*`, looped over, compared or formatted, or given to the standard library to print, log, join, write, insert, make a record of or pair with names. So is the header, a copy, and a row with cells joined on. The variable keeps the new layout.
- **A list or reader of rows** is rewritten where it goes to `writerows`, `executemany` or `starmap`, or to `map` with one of those standard functions.
- **A number that's compared with a whole row's length** becomes the new number of columns, if it was the old one and nothing else needs it. Comparing two whole rows' lengths needs no edit.

These are left, and reported as they are without the option:

- A row that holds a removed or repeated column, or that's shifted in place or appended to.
- A row that's searched for a position or numbered, as by `index` or `enumerate`.
- A row that goes to outside code other than by `*`, or to anything that may change or keep it.
- A use that also serves another table's rows.
- A row that's written back to the client's file.
- A row that needs a sum of slices but isn't a name, such as `next(reader)`, or is one that `--row` names.
- Any other use of all the rows together, such as `sorted(rows)` or `json.dump(rows, file)`, and any other use of a length.

## Which file is the client's
A lone table is taken as the client's, and named at the top of the report. **Check that name.** If the client's rows come from something that isn't followed, such as a spreadsheet library, the lone table may be a lookup table, and its positions would be rewritten by mistake. If so, discard the edited scripts and run it again with `--row NAME --input "the name NAME"`, where NAME is the variable that holds the client's rows.

If no table is found and nothing else is reported, every script is reported as having no rows, since nothing was checked.

If the scripts read several tables, `renumber` lists them and stops, until `--input` says which are the client's. The others' rows are left alone.

Where a path comes from a loop and isn't one of some fixed names (a folder's entries, a run of arguments, a name built in the loop), each place that reads it as a table is a table of its own. A shared reading helper counts once for each place that calls it. If there are two or more, each is listed with its place:

    glob.glob("inbox/*.csv") at inbox.py:8 (read at inbox.py:3)
    glob.glob("inbox/*.csv") at inbox.py:8 (read at inbox.py:6)

`--input "inbox.py:3)"` chooses the first, and without the parenthesis it would match line 30 too.

One opening of a file is one table. If a dataclass or a `NamedTuple` holds the path, it's listed by the field that's opened, as in `self.path at export.py:7`. Two such objects for two files are two tables.

If the client's file is opened again and its lines are used in a way that isn't followed, as for a control total or a check of the header, that's reported. The path may be kept in a variable, or written out again in any script of the run: as the same text in either kind of quotes, the same argument, or an expression in the same words, such as `args.export`.

A call is also reported if it gives the client's path, alone or in a list, tuple or dict, to code that's neither in the scripts nor in Python's standard library. So is one that starts another program (`subprocess`, `os.system`, `os.popen`) with the path among its arguments or built into its command, or that reads the file by `linecache`. Printing or logging the path isn't reported, and nor is moving or copying the file elsewhere by the standard library.

**A call that replaces the client's file is reported,** since what it saves may now have just the old columns. That's one that moves or copies something onto it (`os.replace`, `shutil.copy`, `Path.rename`), writes its whole text (`write_text`), or edits it in place (`fileinput`'s `inplace`). A write through an open file is reported where it's written. The script is still edited, so **look before you run it.**

## What it follows
Rows start at `csv.reader`, or where a file's line is split. Whatever `csv.reader` is given, such as `args.file` or a download, counts as a file. They're followed through slices, `+`, copies, unpacking, lists, tuples, dicts, functions, generators, classes, imports and the usual builtins, such as `sorted` and `itemgetter`. So are positions, so `NET = 3` is rewritten where it's defined.

It reports removed columns, positions that are worked out at run time, uses of a whole row or its length, rows whose columns are shifted in place, lines that are altered before they're parsed, a reader whose separator is neither header's, a column that gains or loses the line's ending, a line of tabs that's trimmed where another column is now first or last, and rows that go to code that it can't see. In a function that nothing calls, it reports each index, slice or unpacking of an argument or of its items.

Where a named number is a position in the client's rows, its neighbors are checked: the other whole numbers in the same dict, or that have names in the same class, function or top level of a script. One is reported if it's no table's position, nothing reads it by its name or key, and it no longer reaches the column that it did. It's left as written.

    cols.py:6: 3: isn't used, but may be the position of "vat"

Python's ast turns the scripts into steps (src/lowering), in a sandbox. The rest is Stet: src/flow.stet finds where rows go, src/plan.stet decides each edit, and src/draft.stet checks that the uses of one piece of text agree.

## Limits
Each of these can give a wrong result with nothing reported.

- **One reading place is one layout.** Every file that passes through it is taken to have the same columns. In a loop over clients, `row[NET[client]]` has every client's number rewritten. So does a second script that reads another client's file as `sys.argv[1]`, so leave such a script out of the run.
- **A lone table is the client's,** even if it's only a lookup table. Check the name at the top of the report.
- **A path that's spelled another way isn't recognized,** such as `"./acme.csv"` or `os.path.abspath(path)` for `"acme.csv"`. Its raw uses, the library calls that it goes to and the calls that replace it aren't reported, and with `--whole-rows`, rows that are written to it get the old layout. Nor is a program that gets the path indirectly, as from a file or from `os.environ`.
- **A separator that's worked out at run time is taken to be right,** as when it comes from `csv.Sniffer`, a setting or `**options`. Only one that's written out, or is the reader's default, is checked against the headers.
- **Every line has the header's columns.** Uses of title and total lines, as in `if row[0] == "TOTAL": row[1]`, are rewritten like any row's. **Check them by hand.**
- **A loop over all the rows doesn't tell the header from the others.** After `--rename`, one that merely passes the header's cell on, as by printing or writing it, gives the new name. Nor is a header that's picked out in another way, as by `if number == 0` inside the loop, told apart. **Check those by hand.**
- **Unseen code doesn't rearrange a row.** A call that gives it a row is reported, but the row's other uses are rewritten as if its columns had stayed in place.

## What's proved
The proofs cover what's done with a use of a row once it has been found and its row's columns are known. **Finding the uses, and what each row holds, is only tested,** so exit code 0 doesn't prove that a script is right. A reader's separator and a trimmed tab are looked for, but it isn't proved that a script splits each line into the header's columns. REVIEWS.md has wrong results that are still open.

Edits:

- A rewritten index reaches a column of the same name as before, counted from the same end. An index of a whole row is moved if each header has its column's name once, unless another use needs its number as it is. One that can't be moved is left and reported.
- A slice or an unpacking is either written in a form that passed the checks below, or left and reported. The columns that are worked out for a starred target, such as `*rest`, are those that Python gives it. They may include new ones.
- A use of a removed column is left and reported, if it's an index, a slice with known bounds, or an unpacking's target that the script uses.
- With `--whole-rows`, a row or a list of rows is only given slices that passed the checks below, and gets none if it holds a removed column.
- With `--whole-rows`, a length check is only edited if all of its numbers were the old number of columns. Each becomes the new number.
- An edited script has every edit that its uses ask for, and every other byte is kept. A number or a helper gets no edit if a use was found to need it as it is.
- Identical headers leave the scripts unchanged, byte for byte.

Renames:

- They're accepted if they meet the rules under Renamed columns, and refused otherwise.
- In the rules above, a renamed column is followed to the column that you named for it. No other column is taken as renamed.

Input and output:

- A header is only accepted if it has at most one kind of separator outside its quotes.
- If the tables that were found would have different lines in the list, the program stops unless you give `--input`. Then only those that it matches, or that `--row` names, are chosen. Rows only get the new layout if the place that reads them reads a chosen table and no other that was found.
- Every use that's found to need attention is in the printed report and gives exit code 1, unless the output can't be written.
- If the headers differ, a run only has nothing to report if a table was taken as the client's. It may be the wrong one, so check its name.
- Without `--out`, no script is saved. With it, each path is first checked not to be one of the scripts that you gave. A link that's made between that check and the save isn't covered.

**Checked on every run:** a moved slice gives the same column names in the same order, a whole row's slices give its old column names in their old order, each plain target of a rearranged unpacking gets the column that it had, a script's edits don't overlap, and an edited script still compiles. If one fails, the program stops before it saves anything.

**Only tested:**

- Reading the options, the scripts and the headers' names, and splitting a rename into its two names.
- Finding the rows and their uses, where each is in its script, and that each goes through the rules above.
- Which columns a row holds at each use, including a starred target's later uses, and which row a cell came from when two are joined.
- Which of an unpacking's targets are used, which numbers also mean something else, which positions a Python slice covers, and that `+` joins a row's slices.
- Telling tables apart. Two files that would have the same line in the list are taken for one.
- Finding everything else that needs attention: uses that aren't followed, positions that are worked out at run time, stale unused positions, line endings, trimmed lines, a reader's separator, the client's path where it's written out again, goes to other code or is written over, a renamed column's old name, and the header row and its uses.
- That a slice or an unpacking isn't reported needlessly, that the report lists every edit as it's saved, and its wording.
- For `--whole-rows`: which uses only read a row, which comparisons are length checks, that each is either rewritten or reported, what's numbered or written back, and that no other use sees a row differently.

Beside the examples in the tests, test/same_results.py has Python run 3,300 generated scripts before and after, and compares the columns that each statement reads. They have helpers in a second script and uses of raw lines. Half have a second table, and a third have odd spacing and comments, which have to stay. For statements that only do what's followed, it requires exactly the right reports. For tangled ones, such as a row that's shifted in place, it only requires that nothing changes unreported, and that a fifth of the scripts have theirs edited with no report. Another 600 scripts are judged the same way with columns renamed.

test/row_routes.py does the same in real folders, for about 900 small programs that use classes, imports, decorators, settings, templates and other sources of lines. test/file_handling.py does it for 900 more, which write over the client's file, trim its lines, give a reader its separator or use a renamed header.

test/whole_rows.py runs 6,000 statements that use whole rows, before and after `--whole-rows`, and again after a second change of layout. One that isn't reported has to give what it did, and one that is has to give either that or what it gives without the option. Another 1,200 are run with columns renamed.
