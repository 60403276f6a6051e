# Notes

## Rules that must always hold
README.md's limits list the known exceptions.

1. Every access that's rewritten reaches the same named column as before, or for a renamed column the one that I named for it, even if it counts from the end.
2. A use of a removed column is always reported, and never pointed at another column.
3. Identical headers leave my scripts unchanged, byte for byte.
4. If a use of the client's rows would behave differently and isn't rewritten, I'm told about it.
5. Nothing changes but positions, and with `--whole-rows` the whole rows and lengths that are listed. My comments, spacing and encoding stay, and so do numbers that mean something else.
6. My original scripts are never overwritten.
7. When my scripts read tables in several places that may be different files, nothing is rewritten until I've said which is the client's, and the others' positions never change.
8. A use of the client's lines that isn't followed is reported, whether its path is kept in a variable or written out again.
9. A position that goes stale beside the ones that I use is reported, and never changed on a guess.
10. If the client's path goes to another program, or to code outside my scripts and the standard library, I'm told.
11. A whole-row use that's rewritten gets the same cells in the same order as before, and no other use sees the row differently because of it.
12. A rewritten length check gives a full row of the new file the answer that it gave a full row of the old one.
13. No column is taken as renamed unless I've said so.
14. If an edited script may write over the client's file, by the path that it's read by, I'm told.
15. When the headers differ, exit code 0 means that a table was taken as the client's.
16. Each listed edit shows the text that's saved.

## Other rules

### Headers and scripts
- Names are compared exactly, apart from spaces around them. Headers with the same names and separator are identical, and then the scripts aren't looked at.
- A use of a removed or repeated column is left as written, and reported. Until a person mends it, it reads whichever column has taken that place. A string that equals a removed column's name is reported too.
- Two scripts with the same name are refused. A script that's named `__init__.py` or like a standard module may or may not be the one that an import means, so what passes through it is reported if it needs a change.
- A script that isn't valid Python 3 is saved unchanged, and reported.
- A script that picks by position is reported if no rows are found in it. If no table is found and nothing else is reported, every script is.
- A saved script has its original's permissions, and replaces any other file of that name in the output folder.
- A piece of code is listed and counted once, on one line, however many of its numbers change. An edit inside another is listed too, and the outer one shows both.

### Positions, slices and unpackings
- A number or a helper that serves uses with different needs is left as it is, and the uses that need a change are reported.
- A position that's worked out at run time is reported. A position or a separator counts as that if the dict, list, object or module that holds it goes to unseen code, as in `COLUMNS.update(settings)`.
- A slice gives the same columns as before, so an open one such as `row[2:]` doesn't take in a new column. If its columns are no longer side by side, it becomes a sum of slices, and the first has its spacing and comments.
- A sum repeats its row, so it's only written for a name, and not for one that `--row` names, which may be an array whose `+` adds. A slice that has a constant for a bound, or a comment, parentheses or a spaced minus sign among its bounds, only has its numbers changed. A slice that needs another form is reported.
- A slice or a starred target that holds a removed column is left and reported, and so is each later use of it.
- New columns get `_` in an unpacking, or `_unused` if the script reads `_`. A target for a removed column is dropped only if no script reads it, and it's starred or its name starts with `_`.
- An unpacking that needs a change is left and reported if it has comments or parentheses among its targets, as `(a), = row` does, or if their order matters.
- A row that's appended to anywhere is only rewritten where it's counted from the start. One that's shifted in place anywhere is reported, and isn't rewritten at all.
- A named position's neighbors are the other whole numbers in its dict, or with names in the same class, function or top level of a script. One is reported if it's no table's position, nothing reads it by its name or key, and it no longer reaches the column that it did.
- A number is named by an assignment or as a parameter's default, and one such as `self.vat = 3` belongs to both its method and its class. Importing a name isn't reading it, and nor is using a whole dict or class. Neighbors aren't checked for a position that's worked out, as in `row[NET - 1]`, but are for an enum's `row[Col.NET.value]`.

### Code that isn't followed
- A row that goes to unseen code is reported. What's put in an object's attribute counts as that if a setter may run, or if its class has a base that isn't in the scripts (other than `object`, `ABC`, `Generic` and `Protocol`).
- In a function that nothing calls, an index, slice or unpacking of an argument is reported, and so is one of its items, however many loops deep. What's picked out of an item, as `row[0]` is in `row[0][:4]`, or looked up by a string, isn't taken for a row.
- A helper that goes to unseen code counts as called at each place where it's handed over. If that gives a wrapper, as a decorator or `partial` does, it's the calls of the wrapper that count.
- An f-string that has another of several lines inside it isn't rewritten, and the rows that it names are reported.

### Lines and separators
- Whatever `csv.reader` is given, such as `args.file` or a download, counts as a file. If its lines are put together by the script, or pass through code that isn't followed, its rows are reported and not rewritten.
- A change of separator is reported. So is a reader of the client's file that splits at neither header's, and its rows' uses are left and reported. If the new header has one column, only the old one's separator fits, and if both have one, any does.
- A reader's separator is checked if it's the default, is written out, or is in a dialect that's Python's or is written out. One that may be one of several counts as worked out at run time.
- If a line may still have its ending when it's split, and another column is now the last, a use of either column is rewritten and also reported. So is a join or a copy of that row. A cell that goes straight to `strip()`, `rstrip()`, `int`, `float` or `Decimal` isn't reported.
- If trimming may take the new file's separator off an end of a line, as `strip()` does a tab, and another column is now at that end, the row's uses are rewritten and the split is reported, once for each such end. Trimming the file's whole text counts, and so does trimming the header's line. A renamed column isn't another one.

### Telling tables apart
- Files are told apart by where their paths are made, and one opening is one table. Two files that would have the same line in the list are taken for one.
- If a path comes from a loop and isn't one of some fixed names, each place that reads it is a table of its own. A shared reading helper counts once for each place that calls it.
- A path comes from a loop if it's made inside a `for`, a `while` or a comprehension, or in a function that's called from one, by itself, or by `map` or the like. So do `fileinput`'s paths, unless it's given one literal or argument, and two picks from a folder's entries. One pick, such as `sorted(paths)[-1]`, doesn't, and nor does a setting that's only looked up in a loop, such as `args.export`.
- If such a path has several reading places, each is listed with its own, as in `(read at a.py:3)`. So are two paths that one line makes, as `from settings import ACME, BIRCH` does. Places that would look alike are numbered, as in `(read at a.py:3, 1 of 2)`.
- A path in a dataclass or a `NamedTuple` is listed by the field that's opened, or by its default if the object keeps that. It counts as the path that its object was given, so one path is one table however often it's opened, and two are two. Objects that share one reading place are listed with the calls that made them.
- If just some of a reading place's tables are chosen, its rows are reported and not rewritten. That's so for objects that share one, and for a helper whose calls only differ more than four calls away.
- If just some of a path's tables are chosen, a use of its lines that isn't followed is reported, unless it's inside a branch, a loop, a function or a script that only reads the ones left out.

### The client's path
- The path is recognized in any script of the run as the same text, the same argument, or an expression in the same words. Spacing and quotes don't count, and nor does a `Path(…)` or `str(…)` around it. A loop's path goes by the words that make its list. A path that one helper builds is the same only if the helper is given the same things.
- It counts as handed over alone, in a collection, a dict's key or an object, built into a program's command, or if what it was taken from is, as with `sys.argv[1:]` or `args`. So does storing it in outside code, as in `legacy.SOURCE = path`, and giving both it and outside code to `partial`, `Thread`, `pool.submit` or the like.
- `linecache` and `tqdm` count as outside code. So does code whose source can't be told, such as a name that's never defined, or the argument of a function that nothing calls. Printing or logging the path isn't reported, and nor is moving, copying or deleting the file by the standard library.
- A call that replaces the client's file is reported whether or not its script is edited, and doesn't stop the edits. That's one that moves or copies something onto it, makes a link or a download at its path, writes its whole text, or edits it in place. A write through an open file is reported where it's written, or at the opening if no use of that file is reported.
- Where unseen code loads the client's rows, as for `--row`, whatever that code is given counts as their path when it's written over. There an outside call counts as a write if its name starts with `save`, `write` or `to_`, and the path comes first.

### With `--whole-rows`
- A row is rewritten where it's spread with `*`, looped over, compared or formatted, or given to the standard library to print, log, join, write, insert, make a record of or pair with names. `in`, `count`, `extend`, `sorted`, `any`, `sum`, `set` and the like count as loops. The header, a copy and a row with cells joined on are rewritten too, and the variable keeps the new layout.
- A list or reader of rows is rewritten where it goes to `writerows`, `executemany` or `starmap`, or to `map` with one of those standard functions. Any other use of them all, such as `sorted(rows)` or `json.dump(rows, file)`, is left and reported.
- Each run of neighboring columns is one slice with both bounds, and a moved slice's rules for parentheses, sums and the line's ending apply. A cell that's joined on is listed as `""` if the joined row has a name of its own. The saved scripts work as input at the next change of layout.
- A number that's compared with a whole row's length becomes the new number of columns, if it was the old one and nothing else needs it. Two whole rows' lengths are compared with no edit. A length is followed through names and helpers, and is reported if it has any other use. A chain such as `2 < len(row) <= 4` is left whole, and the length of a slice or a joined row isn't a whole row's.
- The rows of one call, comparison or `zip` are all rewritten, or none is. `row in seen` is only rewritten if `seen` is a list or a tuple with none of the client's whole rows.
- The results of a rewritten loop, such as `[float(c) for c in row]`, have the old layout, so their positions stay. If those are worked out at run time, or also serve a row with the new layout, the loop is left and reported instead.

A row is left, and reported as it is without the option, in these cases:
- It holds a removed or repeated column, is shifted in place or appended to, needs a sum that can't be written, or shares its use with another table's rows.
- It goes to outside code other than by `*`, or to anything that may change or keep it, such as an exception, an `assert`'s message, a `match`, a set's item or a dict's key.
- Slicing it could fail or lose something: it may be `None` where it's compared or printed, it's a generator or a `map` that has been given a name, one of its cells may be assigned before the use has finished, or it's in `f"{row=}"`, which prints its own code.
- It or a loop's results are searched for a position or numbered, as by `index` or `enumerate`. That includes pairing it with `range` or `count`, a `for` that adds 1 to a counter on every pass or until it's left, and giving its cells to `csv.DictReader` as names.
- It, or anything that's made from it, is written back to the client's file. If that file is filled by way of another file, a buffer or standard output, every row that's written or printed is left. A link, or a move that's made indirectly, as through `partial`, is only reported.

### With `--rename`
- The option is split at its first `=`, and spaces around each name are ignored. Renames may come in any order, and a bad one is bad input.
- What depends on an old name is reported, even if no column has moved. That's a string that equals the name in any case, unless the new header has that very string, and one that spells the whole old header, with its separator. It's also a call of `namedtuple` or `make_dataclass` that's given the client's row or part of one, which `--whole-rows` still rewrites.
- A use of the header that reads a renamed cell, alone or with others, is rewritten and also reported, unless it's already reported for something else or is part of such a call. A slice or a starred target that holds the cell is reported where it's taken, and its later uses aren't. Skipping the header, its length and its other cells aren't reported.
- A row counts as the header if it's taken alone from the start of the client's rows or lines, at position 0 or as an unpacking's first target. The start of a list that's filtered or filled by `append` counts, but not that of rows that are sorted, reversed, grouped or sliced from further on. Copies and joins of the header are the header too.
- A row that `next`, `readline`, `pop(0)` or `popleft` takes counts as the header even if one was taken before it. So a `while` loop that takes its rows that way counts as taking the header.
