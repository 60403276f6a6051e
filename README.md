# Column Number Updater
When a client's file gains, loses or reorders columns, `renumber` rewrites the positions, slices and unpackings in the Python scripts that read it, and lists the uses that need a person's attention. It never runs the scripts.

## Building and running
Build it with `stet build`, which needs Python 3.11 or later and a C compiler. That writes tmp/main, and the folder tmp/main.foreign, which has to stay beside it.

    $ cat sample/intake.py
    import csv, sys

    def amount(row):
        return float(row[-2])

    for row in csv.reader(sys.stdin):
        if len(row) != 5:
            continue
        date, name, *_ = row
        print(date, name, amount(row), ",".join(row[2:]))

    $ tmp/main --old date,name,memo,net,vat --new date,branch,name,memo,net,vat,currency --out tmp/new sample/intake.py
    Taken as the client's file:
      sys.stdin

    Rewritten:
      intake.py:4: row[-2] -> row[-3] ("net")
      intake.py:9: date, name, *_ -> date, _, name, *_ ("date", "name", "memo", "net", "vat")
      intake.py:10: row[2:] -> row[3:6] ("memo", "net", "vat")

    Needs attention:
      intake.py:7: len(row): was 5, and is now 7

    3 rewritten, 1 to look at

Give it the scripts and the helper modules that they import together, since a helper is edited to suit the callers that it can see.

| Option | Meaning |
|-|-|
| `--old LINE`, `--new LINE` | The header lines, separated by commas, semicolons, tabs or bars. |
| `--out FOLDER` | Where to save the scripts, under their own file names. Without it, only the report is printed. |
| `--input TEXT` | If the scripts read several tables, it lists them and stops. Give part of the client's line in that list. It can be repeated. |
| `--row NAME` | A variable or parameter that holds whole rows from a source that isn't followed, such as a spreadsheet library. It can be repeated. |

It exits with 0 if nothing needs attention, 1 if something does, 2 for bad input, and 3 if its output couldn't be written.

## Which file is the client's
A lone table is taken as the client's, and named at the top of the report. **Check that name.** If the client's rows come from something that isn't followed, such as a spreadsheet library, the lone table may be a lookup table, and its positions would be rewritten by mistake. If so, discard the edited scripts and run it again with `--row NAME --input "the name NAME"`, where NAME is the variable that holds the client's rows.

If the scripts read several tables, `renumber` lists them and stops, until `--input` says which are the client's. The others' rows are left alone.

Where a path comes from a loop and isn't one of some fixed names (a folder's entries, a run of arguments, a name built in the loop), each place that reads it as a table is a table of its own. A shared reading helper counts once for each place that calls it. If there are two or more, each is listed with its place:

    glob.glob("inbox/*.csv") at inbox.py:8 (read at inbox.py:3)
    glob.glob("inbox/*.csv") at inbox.py:8 (read at inbox.py:6)

`--input "inbox.py:3)"` chooses the first, and without the parenthesis it would match line 30 too. Every file that passes through one reading place is taken to have the same columns.

If the client's file is opened again and its lines are used in a way that isn't followed, as for a control total or a check of the header, that's reported. The path may be kept in a variable, or written out again in any script of the run: as the same text in either kind of quotes, the same argument, or an expression in the same words, such as `args.export`. A path that's spelled another way, such as `"./acme.csv"` for `"acme.csv"`, isn't recognized.

## What it follows
Rows start at `csv.reader`, or where a file's line is split. They're followed through slices, `+`, copies, unpacking, lists, tuples, dicts, functions, generators, classes, imports and the usual builtins, such as `sorted` and `itemgetter`. So are positions, so `NET = 3` is rewritten where it's defined.

It reports removed columns, positions that are worked out at run time, uses of a whole row or its length, rows whose columns are shifted in place, and rows that go to code that it can't see. It assumes that every row has all of its header's columns, and that unseen code doesn't rearrange a row.

Python's ast turns the scripts into steps (src/lowering), in a sandbox. The rest is Stet: src/flow.stet finds where rows go, and src/plan.stet decides each edit.

## What's proved
- Given a row's layout, a new index reaches a column of the same name as the old one did, and counts from the same end. In a whole row, every name that each header has once is followed.
- An index or a slice that reaches a column which the new layout lacks is given no new position.
- Identical headers return the scripts unchanged, byte for byte.
- Applying edits keeps every byte outside them.
- Without `--out`, no script is saved.

**Checked on every run:** a moved slice gives the same column names in the same order, each plain target of a rearranged unpacking gets the column that it had, and an edited script still compiles.

**Only tested:** finding the rows and their uses, which layout each use sees, which positions a Python slice covers, telling tables apart, recognizing a path that's written out again, the text of each edit, that a use which can't be moved is reported, reading the headers, and saving without overwriting an original. Beside the examples in the tests, test/same_results.py has Python run 3,000 generated scripts before and after, and compares the columns that they read.
