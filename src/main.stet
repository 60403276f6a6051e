// renumber --old LINE --new LINE [--out FOLDER] SCRIPT...
//
// Reads the scripts, saves the edited ones in another folder, and prints the report.
import cli
import file_details
import io
import ./header { Header }
import ./renames
import ./report
import ./steps { Script }
import ./update { Hints }

// Rewrites the column positions in Python scripts, after a file's columns have changed.
data Options {
  scripts: Scripts,
  before: Text,           // the file's old header line
  after: Text,            // its new header line
  renamed: List<Text>,    // the column that was called OLD is now called NEW
  out: cli.File?,         // save the scripts in this folder. Without it, only the report is printed
  inputs: List<Text>,     // which file is the client's, if the scripts read several
  row_names: List<Text>,  // a name that holds whole rows which come from code that isn't followed
  whole_rows: Bool,       // give rows that are used whole their old columns, and mend length checks
}

type Scripts = List<cli.File> where it.size > 0

Options is cli.Cli {
  scripts as "SCRIPT",
  before as "--old LINE",
  after as "--new LINE",
  renamed as "--rename OLD=NEW",
  out as "-o --out FOLDER",
  inputs as "--input TEXT",
  row_names as "--row NAME",
  whole_rows as "--whole-rows"
}

type Failure = bad_input(Text) | write_failed(Text)

fn read_header(option: Str, line: Str) -> Header {
  header.parse(line) catch problem { fail Failure.bad_input("{option}: {problem.message()}") }
}

fn read_scripts(files: [cli.File]) -> List<Script> {
  claim if succeeds { result.size == files.size }

  var scripts = List<Script>()
  for file in files {
    source = io.read(file.path()) catch e { fail Failure.bad_input("{e}") }
    name = file.text().split('/').last() else panic("a split has at least one part")
    if scripts.any(script => script.name == name) {
      fail Failure.bad_input("two scripts are named {name}, so give them in separate runs")
    }

    scripts.push(Script { name, source })
  }

  scripts
}

fn destination(folder: Path, script: Script) -> Path { "{folder}/{script.name}" }

spec fn is_known_apart(path: Path, original: Path) -> Bool {
  io.is_same_file(path, original) returned false
}

// A script that was edited in place would be shifted again by a second run.
fn refuse_overwriting(folder: Path, scripts: [Script], originals: [cli.File]) {
  claim if succeeds {
    every script in scripts {
      every original in originals { is_known_apart(destination(folder, script), original.path()) }
    }
  }

  for script in scripts {
    for original in originals {
      is_original = io.is_same_file(destination(folder, script), original.path()) catch e {
        fail Failure.write_failed("{e}")
      }

      if is_original {
        fail Failure.bad_input("--out would overwrite {original.text()}")
      }
    }
  }
}

fn save(folder: Path, scripts: [Script], originals: [cli.File]) {
  // Nothing is saved at a path that hasn't been found to be apart from every original.
  claim before io.save(target, _, _) {
    every original in originals { is_known_apart(target, original.path()) }
  }

  claim before io.save(target, saved, _) {
    any script in scripts {
      target == destination(folder, script) and saved == script.source
    }
  }

  claim if succeeds {
    every script in scripts {
      io.save(destination(folder, script), script.source, _) returned _
    }
  }

  refuse_overwriting(folder, scripts, originals)
  {
    io.make_folders(folder)
    for at, script in scripts {
      path = destination(folder, script)
      io.save(path, script.source)
      file_details.chmod(path, file_details.metadata_of(io.open(originals[at].path())).mode & 0o777)
    }
  } catch e {
    fail Failure.write_failed("{e}")
  }
}

// Returns whether anything needs attention.
fn run(options: Options) -> Bool {
  // Without --out, no script is saved.
  claim if options.out is none { io.save never called }

  // The outcome is what's saved and printed, and it alone says whether anything needs attention.
  claim if succeeds {
    last update.run returned made
      and io.printed() == report.text(made).bytes
      and result == (made.concerns.size > 0)
      and (options.out is none or (last save(_, saved, _) returned _ and saved == made.scripts))
  }

  // Where the headers differ, all is only well if a table was taken as the client's.
  claim if succeeds and not result {
    last update.run(_, from, to, _) returned made
      and (from == to or not made.client_files.is_empty())
  }

  // The renames that are followed are the user's, and were checked against these headers.
  claim before update.run(_, from, to, hints) {
    last renames.parse(texts, checked_from, checked_to) returned checked
      and texts == options.renamed
      and (checked_from, checked_to) == (from, to)
      and hints.renames == checked
  }

  claim before save(_, _, originals) { identical(originals, options.scripts) }
  claim never uses io.save except [save]

  before = read_header("--old", options.before)
  after = read_header("--new", options.after)
  renamed = renames.parse(options.renamed, before, after) catch refusal {
    fail Failure.bad_input("--rename: {refusal.message()}")
  }

  scripts = read_scripts(options.scripts)
  hints = Hints {
    inputs: options.inputs,
    row_names: options.row_names,
    whole_rows: options.whole_rows,
    renames: renamed,
  }

  outcome = update.run(scripts, before, after, hints) catch problem {
    fail Failure.bad_input(report.input_problem(problem))
  }

  if options.out is some(folder) { save(folder.path(), outcome.scripts, options.scripts) }
  io.write_stdout(report.text(outcome)) catch e {
    fail Failure.write_failed("the report is incomplete: {e}")
  }

  not outcome.concerns.is_empty()
}

fn main() -> u8 {
  claim if run returned true { result == 1 }

  options = cli.read<Options>("renumber") catch e { return cli.report(e) }
  needs_attention = run(options) catch failure {
    (code, message) = match failure {
      :bad_input(message) => (u8(2), message)
      :write_failed(message) => (u8(3), message)
    }

    io.print_error("renumber: {message}")
    return code
  }

  if needs_attention { 1 } else { 0 }
}
