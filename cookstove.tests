const example_project: Str = embed "example/project.json"
const example_survey: Str = embed "example/survey.json"

test "a caller can preview a survey, save the ledger and print one buyer's settled statement" {
  example = json.decode_strict<Project>(example_project)
  survey = json.decode_strict<Survey>(example_survey)
  revision = example.revise(survey, Ledger.new())
  expect report_text(Report.new(example, survey, revision, saved: none)).contains("PREVIEW")

  saved = decode_ledger(encode_ledger(revision.ledger))
  settled = Report.new(example, survey, example.revise(survey, saved), saved)
  text = statement_text(settled, settled.statements[1])
  expect text.contains("Refund to date: 1,053.00 USD")
  expect not text.contains("PREVIEW") and not text.contains("Alder Air")
}
