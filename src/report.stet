// Words the outcome for the user.
import printf
import ./inputs
import ./update { Outcome, Remark }

pub fn text(outcome: Outcome) -> Text {
  lines = section("Taken as the client's file:", outcome.client_files)
    + section("Rewritten:", outcome.changes.map(remark => located(outcome, remark)))
    + section("Needs attention:", outcome.concerns.map(remark => located(outcome, remark)))

  summary = "{outcome.changes.size} rewritten, {outcome.concerns.size} to look at\n"
  lines.map(line => "{printf.replace_control_chars(line)}\n").join("") + summary
}

fn section(title: Str, entries: [Text]) -> List<Text> {
  if entries.is_empty() { return [] }
  [Text(title)] + entries.map(entry => "  {entry}") + [""]
}

fn located(outcome: Outcome, remark: Remark) -> Text {
  "{outcome.scripts[remark.script].name}:{remark.line}: {remark.text}"
}

pub fn input_problem(problem: inputs.Problem) -> Text {
  (message, found) = match problem {
    :several(found) =>
      (Text("the scripts read several tables. Give --input part of the client's line below"), found)
    :no_match(wanted, found) => ("--input {wanted} matches no table that the scripts read", found)
  }

  ([message] + found.map(description => "  {description}")).join("\n")
}
