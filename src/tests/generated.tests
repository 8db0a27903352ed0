// The command on generated files, compared with the plain model.
import server/scenarios { CommandResult }
import ../main { expect_run, run_on }
import ../model
import ../office { Office }

fn expect_to_match_model(rule: model.Rule, case: model.Case) {
  ran = run_on(case.rules_text(rule), case.records_text(), "--today {model.text(case.today.date)}")
  expect ran.stdout.cut_text("As of").0 == "A: {case.verdict(rule)}\n" + case.reasoning("R", rule)
}

test "a verdict matches the model's" (rule: model.Rule, case: model.Case) with scenarios {
  expect_to_match_model(rule, case)
}

// Most generated cases have a hold, which hides what the rule came to.
test "a verdict with no holds matches the model's" (rule: model.Rule, case: model.Case)
    with scenarios {
  expect_to_match_model(rule, model.Case { ..case, holds: [:absent, :absent] })
}

// Few generated rules have an earlier-of clause deep inside another.
test "the marks in nested earlier-of clauses match the model's" (
  branches: [model.Rule; 4],
  case: model.Case,
) with scenarios {
  [a, b, c, d] = branches
  inner = model.Rule.earlier(b, c, none)
  middle: model.Rule =
    each(inner, :cutoff(:years(1, inner)), :later(d, inner, none), :earlier(d, inner, none))
  expect_to_match_model(:earlier(middle, a, inner), case)
}

fn expect_whole_report(office: Office, seed: u32, is_brief: Bool) {
  files = office.files(seed)
  options = "--today {model.text(office.today.date)}{if is_brief { " --brief" } else { "" }}"
  expect_run(files.rules.contents(), files.records.contents(), options, CommandResult {
    stdout: office.report(files.rules, is_brief),
    stderr: office.warnings(files.rules),
  })
}

test "the whole report matches the model's, however the files are laid out" (
  office: Office,
  seed: u32,
  is_brief: Bool,
) with scenarios {
  expect_whole_report(office, seed, is_brief)
}

// A scope puts many records on hold, which hides their dates.
test "the whole report matches the model's, with no scopes" (
  office: Office,
  seed: u32,
  is_brief: Bool,
) with scenarios {
  expect_whole_report(Office { ..office, scopes: [] }, seed, is_brief)
}
