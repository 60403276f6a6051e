// Words the outcome for the user.
import printf
import ./inputs
import ./remarks { Remark }
import ./update { Outcome }

pub fn text(outcome: Outcome) -> Text {
  // Every concern is in the report.
  claim every remark in outcome.concerns { result.contains(entry(located(outcome, remark))) }

  var report = section("Taken as the client's file:", outcome.client_files)
  report.add(section("Rewritten:", outcome.changes.map(remark => located(outcome, remark))))
  report.add(section("Needs attention:", outcome.concerns.map(remark => located(outcome, remark))))
  report.add("{outcome.changes.size} rewritten, {outcome.concerns.size} to look at\n")
  report
}

fn section(title: Str, lines: [Text]) -> Text {
  claim every line in lines { result.contains(entry(line)) }

  if lines.is_empty() { return "" }
  var text = "{title}\n"
  for at, line in lines {
    invariant every done in lines[..at] { text.contains(entry(done)) }

    text.add(entry(line))
  }

  text + "\n"
}

fn entry(line: Str) -> Text { "  {printf.replace_control_chars(line)}\n" }

fn located(outcome: Outcome, remark: Remark) -> Text {
  claim result.ends_with(remark.text)

  "{outcome.scripts[remark.script].name}:{remark.line}: {remark.text}"
}

pub fn input_problem(problem: inputs.Problem) -> Text {
  (message, found) = match problem {
    :several(found) =>
      (Text("the scripts read several tables. Give --input part of the client's line below"), found)
    :no_match(wanted, found) => ("--input {wanted} matches no table that the scripts read", found)
  }

  ([message] + found.map(description => "  {description}")).join("\n")
}
