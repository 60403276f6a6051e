import ./test_helpers { grown, unfollowed, updated_script }
import ./update { Hints }

const start = """
  import csv, fileinput, functools, os, shutil
  X = 'acme.csv'; row = next(csv.reader(open(X)))
  csv.writer(open('tmp', 'w')).writerow(row)

  """

// Whether a call is reported as an overwrite, and whether it holds back the row that went to tmp.
fn answers(call: Str) -> (Bool, Bool) {
  result = updated_script(grown, "{start}{call}", Hints { whole_rows: true })
  (result.contains("! {call}: {unfollowed}"), not result.contains("row[0:1] + row[2:6]"))
}

test answers {
  "os.replace('tmp', X)"                    => (true, true)
  "os.link('tmp', X)"                       => (true, false)
  "functools.partial(os.replace, 'tmp')(X)" => (true, false)
  "os.renames('tmp', new=X)"                => (true, false)
  "shutil.move('tmp', X, shutil.copy)"      => (true, false)
  "fileinput.input(X, inplace=True)"        => (true, true)
  "fileinput.input(X, True)"                => (true, false)
  "fileinput.input(X, inplace=False)"       => (false, true)
  "fileinput.input('notes', inplace=True)"  => (false, true)
  "os.replace(X, 'tmp')"                    => (false, false)
}
