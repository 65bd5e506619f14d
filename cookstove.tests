const example_project: Str = embed "example/project.json"
const example_survey: Str = embed "example/survey.json"

test "a caller can preview a survey, save the ledger and print one buyer's settled statement" {
  example = json.decode_strict<Project>(example_project)
  survey = json.decode_strict<Survey>(example_survey)
  revision = example.revise(survey, Ledger.new())
  expect report_text(Report.new(example, survey, revision, saved: none)).contains("PREVIEW")

  saved = decode_ledger(encode_ledger(revision.ledger))
  settled = Report.new(example, survey, example.revise(survey, saved), saved)
  text = statement_text(settled, settled.statements[1])
  expect text.contains("Refund to date: 1,053.00 USD")
  expect not text.contains("PREVIEW") and not text.contains("Alder Air")
}

test "a caller can preview a settlement's notice, and have it and its statements once it's saved" {
  example = json.decode_strict<Project>(example_project)
  survey = json.decode_strict<Survey>(example_survey)
  planned = Settlement.preview(example, survey, Ledger.new()) else panic("it's the first")
  expect notice_text(Notice.new(planned)).contains("PREVIEW")
  expect past_statement_text(planned, planned.statement_for("Birch Bank")).contains("PREVIEW")

  saved = decode_ledger(encode_ledger(example.revise(survey, Ledger.new()).ledger))
  expect Settlement.preview(example, survey, saved) is none
  expect history_text(history(saved)).contains("1,053.00 USD")

  first = Settlement.recorded(saved, 1)
  text = buyer_notice_text(BuyerNotice.new(first, "Birch Bank"))
  expect text.contains("Refund to pay: 1,053.00 USD") and not text.contains("PREVIEW")
  expect first.statement_for("Birch Bank").settled
}
