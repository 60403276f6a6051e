# Notes

## Rules that must always hold
1. Every access that's rewritten reaches the same named column as before, or for a renamed column the one that I named for it, even if it counts from the end.
2. A use of a removed column is always reported, and never pointed at another column.
3. Identical headers leave my scripts unchanged, byte for byte.
4. If a use of the client's rows would behave differently and isn't rewritten, I'm told about it.
5. Nothing changes but positions, and with `--whole-rows` the whole rows and lengths that are listed. My comments, spacing and encoding stay, and so do numbers that mean something else.
6. My original scripts are never overwritten.
7. When my scripts read tables in several places that may be different files, nothing is rewritten until I've said which is the client's, and the others' positions never change.
8. A use of the client's lines that isn't followed is reported, whether its path is kept in a variable or written out again.
9. A position that goes stale beside the ones that I use is reported, and never changed on a guess.
10. If the client's path goes to another program, or to code outside my scripts and the standard library, I'm told.
11. A whole-row use that's rewritten gets the same cells in the same order as before, and no other use sees the row differently because of it.
12. A rewritten length check gives a full row of the new file the answer that it gave a full row of the old one.
13. No column is taken as renamed unless I've said so.
14. If an edited script may write over the client's file, by the path that it's read by, I'm told.
15. When the headers differ, exit code 0 means that a table was taken as the client's.
16. Each listed edit shows the text that's saved.

## Other rules
- A use of a removed column is left as written, and reported. Until a person mends it, it reads whichever column has taken that place.
- Names are compared exactly, apart from spaces around them. Headers with the same names and separator are identical, and then the scripts aren't looked at.
- A column whose name is repeated in either header is reported wherever it's used.
- A slice gives the same columns as before, so an open one such as `row[2:]` doesn't take in a new column. If its columns are no longer side by side, it becomes a sum of slices, and the first has its spacing and comments. A row that `--row` names may be an array, whose `+` adds, so there it's reported instead.
- A slice that has a constant for a bound, or a comment, parentheses or a spaced minus sign among its bounds, only has its numbers changed. If it needs another form, it's reported.
- A slice or a starred target that holds a removed column is left and reported, and so is each later use of it.
- New columns get `_` in an unpacking, or `_unused` if the script reads `_`. A target for a removed column is dropped only if no script reads it, and it's starred or its name starts with `_`.
- An unpacking that needs a change is left and reported if it has comments or parentheses among its targets, as `(a), = row` does, or if their order matters.
- A number or a helper that serves uses with different needs is left as it is, and the uses that need a change are reported.
- A position counts as worked out at run time if the dict, list, object or module that holds it goes to unseen code, as in `COLUMNS.update(settings)`.
- A number is named by an assignment or as a parameter's default, and one such as `self.vat = 3` belongs to both its method and its class. Importing a name isn't reading it, and nor is using a whole dict or class. Neighbors aren't checked if the position itself is worked out at run time, as in `row[NET - 1]`, since that use is reported. They are for an enum's `row[Col.NET.value]`.
- A row that's appended to anywhere is only rewritten where it's counted from the start. One that's shifted in place anywhere isn't rewritten at all.
- What's put in an object's attribute counts as given to unseen code if a setter may run, or if its class has a base that isn't in the scripts (other than `object`, `ABC`, `Generic` and `Protocol`).
- If a table's lines are put together by the script, or pass through code that isn't followed before they're parsed, its rows are reported and not rewritten.
- If a reader of the client's file splits at a separator that's neither header's, it's reported, and its rows' uses are left and reported. A dialect that's Python's or is written out in the scripts counts. If the new header has one column, only the old one's separator fits, and if both have one, any does.
- A separator counts as worked out at run time if it may be one of several, or is taken from a dict, object or module that goes to unseen code.
- If a line may still have its ending when it's split, and another column is now the last, a use of either column is rewritten and also reported. So is a join or a copy of that row. A cell that goes straight to `strip()`, `rstrip()`, `int`, `float` or `Decimal` isn't reported.
- If trimming may take the new file's separator off an end of a line, as `strip()` does a tab, and another column is now at that end, the row's uses are rewritten and the split is reported, once for each such end. Trimming the file's whole text counts, and so does trimming the header's line. A renamed column isn't another one.
- An f-string that has another of several lines inside it isn't rewritten, and the rows that it names are reported.
- A string that equals a removed column's name is reported, and so is a change of separator.
- Files are told apart by where their paths are made, and `sys.argv[1]` counts as the same file in every script.
- A path comes from a loop if it's made inside a `for`, a `while` or a comprehension, or in a function that's called from one, by itself, or by `map` or the like. So do `fileinput`'s paths, unless it's given one literal or argument. A setting that's only looked up in a loop, such as `args.export`, doesn't come from it.
- In a function that nothing calls, an index, slice or unpacking of an argument is reported, and so is one of its items, however many loops deep. What's picked out of an item, as `row[0]` is in `row[0][:4]`, or looked up by a string, isn't taken for a row.
- A helper that goes to unseen code counts as called at each place where it's handed over. If that gives a wrapper, as a decorator or `partial` does, it's the calls of the wrapper that count.
- One pick from a folder's entries, such as `sorted(paths)[-1]`, is one file. Two picks count as a loop.
- Two paths that one line makes, as `from settings import ACME, BIRCH` does, are also listed by the places that read them.
- A field's path counts as the one that its object was given, so a field that's only ever given one path is one table, however often it's opened. If an object keeps the field's default, the table is listed by that default. Objects that share one reading place are listed with the calls that made them, and if just some are chosen, the rows are reported and not rewritten.
- Reading places are counted for each path, so two loops with one place each are listed by their paths alone. Places that would look alike in the list are numbered, as in `(read at a.py:3, 1 of 2)`.
- When paths are compared by their words, spacing and quotes don't count, and nor does a `Path(…)` or `str(…)` around one. A loop's path goes by the words that make its list. A path that one helper builds is the same only if the helper is given the same things.
- The client's path counts as handed over if it's in a set, a dict's key or an object, or if what it was taken from is, as with `sys.argv[1:]` or `args`. So does storing it in outside code, as in `legacy.SOURCE = path`, and giving both it and outside code to `partial`, `Thread`, `pool.submit` or the like.
- A call that replaces the client's file is reported whether or not its script is edited. Making a link or a download at its path counts. So does opening it for writing, if no use of the open file is reported. Deleting it doesn't.
- Where unseen code loads the client's rows, as for `--row`, whatever that code is given counts as their path when it's written over. There an outside call counts as a write if its name starts with `save`, `write` or `to_`, and the path comes first.
- Code whose source can't be told counts as outside when it's called with the path. That's so for a name that's never defined, and for the argument of a function that nothing calls. `tqdm` is outside code too.
- If only some of a path's tables are chosen, a use of its lines that isn't followed is reported, unless it's inside a branch, a loop, a function or a script that only reads the ones left out.
- If the calls of a shared reading helper only differ more than four calls away, and just some of them are chosen, its rows are reported and not rewritten.
- Imports are matched to scripts by file name, and two scripts with the same name are refused. A script that's named `__init__.py` or like a standard module may or may not be the one that's meant, so what passes through it is reported if it needs a change.
- A piece of code is listed and counted once, on one line, however many of its numbers change. An edit inside another is listed too, and the outer one shows both.
- A script that isn't valid Python 3 is saved unchanged, and reported.
- A saved script has its original's permissions, and replaces any other file of that name in the output folder.

With `--whole-rows`:
- Each run of neighboring columns is one slice with both bounds, and a moved slice's rules for parentheses, sums and the line's ending apply. A row that can't become a sum is reported as a use of the whole row.
- The saved scripts work as input at the next change of layout.
- `in`, `count`, `extend`, `sorted`, `any`, `sum`, `set` and the like count as looping over a row. An exception, an `assert`'s message, a `match`, a set's item and a dict's key may keep the row, so they're reported.
- The rows of one call, comparison or `zip` are all rewritten, or none is. `row in seen` is only rewritten if `seen` is a list or a tuple with none of the client's whole rows.
- A cell that's joined on is listed as `""` if the joined row has a name of its own.
- A row is left if slicing it could fail or lose something: if it may be `None` where it's compared or printed, if it's a generator or a `map` that has been given a name, or if one of its cells may be assigned before the use has finished. So is `f"{row=}"`, which prints its own code.
- The results of a rewritten loop, such as `[float(c) for c in row]`, have the old layout, so their positions stay. If those are worked out at run time, or also serve a row with the new layout, the loop is left and reported instead.
- Numbering includes pairing a row with `range` or `count`, a `for` that adds 1 to a counter on every pass or until it's left, and giving the cells to `csv.DictReader` as names. A loop is also left if its results are numbered or searched.
- A row counts as written back if anything that's made from it is. If the client's file is filled by way of another file, a buffer or standard output, every row that's written or printed is left.
- A length is followed through names and helpers, and is reported if any one use of it isn't a check that's been mended. A chain such as `2 < len(row) <= 4` is left whole. The length of a slice or a joined row isn't a whole row's.

With `--rename`:
- A string that equals a renamed column's old name is left and reported, as a removed column's is. So is one that only differs from it in case, unless the new header has that very string, and one that spells the whole old header, with its separator.
- A call of `namedtuple` or `make_dataclass` that's given the client's row, or part of one, is reported, since a field may get the new name. `--whole-rows` still rewrites the row.
- A use of the header that reads a renamed cell is reported, unless it's already reported for something else or is part of such a call. Copies and joins of the header are the header too. A slice or a starred target that holds the cell is reported where it's taken, and its later uses aren't.
- A row that `next`, `readline`, `pop(0)` or `popleft` takes counts as the header even if one was taken before it, as in a `while` loop that takes every row that way. So does the first of a list that's filtered or filled by `append`. The first of rows that are sorted, reversed, grouped or sliced from further on doesn't.
