// What the tests in command/ share. They run the real main on a simulated machine.
import server/scenarios { CommandResult, read_file, run_command, write_file }
import ./ledger { Sale }
import ./samples { issue, sale }

pub const example_project: Str = embed "../example/project.json"
pub const example_survey: Str = embed "../example/survey.json"
const later_survey: Str = `{"name": "Later", "usage_by_age": [0.78, 0.6, 0.5, 0.3]}`
pub const example_report: Str = embed "../example/report.txt"

// The example, as it was settled by a release that didn't record the currency.
pub const ledger_without_currency: Str = embed "../test/ledger_without_currency.json"

pub fn run_on_books(command: Str) -> CommandResult { run_command("{command} --ledger books") }

// What a command prints about the ledger, when nothing goes wrong.
pub fn output_of(command: Str) -> Text {
  result = run_on_books(command)
  expect (result.exit_code, result.stderr) == (0, "")
  result.stdout
}

pub fn refused(message: Str) -> CommandResult {
  CommandResult { exit_code: 1, stderr: "cookstove: {message}\n" }
}

// The machine has the example as "project" and "survey", and a lower survey as "later".
pub fn with_tool(scene: fn()) {
  files = [("project", example_project), ("survey", example_survey), ("later", later_survey)]
  scenarios.run(main, autostart: false, files: files.map(x => (x.0, x.1.bytes)), scene)
}

// It also has an empty ledger, "books".
pub fn with_ledger(scene: fn()) {
  with_tool(() => {
    expect run_command("init --ledger books") == CommandResult {}
    scene()
  })
}

// Writes the next year's project as "two" and its survey as "march". "more" has one more sale.
pub fn write_year_two() {
  var project = json.decode_strict<Project>(example_project)
  project.issues.push(issue(2025, 4500, reserve: 225))
  project.future_years = [2026]
  project.sales.push(Sale { ..sale("E-1", 2025, 3000, [2026]), buyer: "Elm Energy", price: 6.50 })
  write_file("two", json.encode(project))
  project.sales.push(Sale { ..sale("F-1", 2025, 100), buyer: "Fir Freight", price: 6.50 })
  write_file("more", json.encode(project))
  write_file("march", `{"name": "March 2026", "usage_by_age": [0.76, 0.6, 0.48, 0.35, 0.25]}`)
}

// The example is settled, and year two is ready to be.
pub fn with_year_one(scene: fn()) {
  with_ledger(() => {
    write_year_two()
    _ = output_of("settle project survey")
    scene()
  })
}

pub fn with_year_two(scene: fn()) {
  with_year_one(() => {
    _ = output_of("settle two march")
    scene()
  })
}

pub fn write_in_kes() { write_file("changed", example_project.replace("USD", "KES")) }

pub const not_usd = `the ledger's currency is "USD", but the project's is "KES"`

pub fn write_files(project: Project, survey: Survey) {
  write_file("project", json.encode(project))
  write_file("survey", json.encode(survey))
}

// Settles a project, after a survey that finds these percents of its stoves in use.
pub fn settle_project(project: Project, percents: [Int] = [50, 50, 50, 50]) -> CommandResult {
  write_files(project, samples.survey(percents))
  run_on_books("settle project survey")
}

pub fn expect_books_unchanged(scene: fn()) {
  saved = read_file("books")
  scene()
  expect read_file("books") == saved
}

// However the project and the survey in `files` are run, they're refused and nothing is saved.
pub fn expect_refused(files: Str, message: Str) {
  for command in ["preview {files}", "preview {files} --changes", "settle {files}"] {
    expect_books_unchanged(() => { expect run_on_books(command) == refused(message) })
  }
}

pub const mark = "PREVIEW: not settled, so figures and serial numbers may change"

// Puts the mark after the two lines of the heading.
pub fn marked(settled: Str) -> Text {
  var lines = settled.lines().map(line => "{line}\n")
  lines.insert(2, "{mark}\n")
  lines.join("")
}

// The lines of the buyers' statements, without their padding.
pub fn statement_lines(result: CommandResult) -> List<Text> {
  lines = result.stdout.lines().map(line => line.words().list().join(" "))
  start = lines.find_where(line => line.starts_with("Statement for")) else return []
  lines[start..].filter(line => not line.is_empty())
}

// How each sale is covered, leaving out which stock its serial numbers came from.
pub fn cover_lines(result: CommandResult) -> List<Text> {
  var lines = List<Text>(), id = ""
  for line in statement_lines(result) {
    if line.strip_prefix("Sale ") is some(rest) { id = rest.cut(':').0 }
    if line.cut(' ').0 is "replaced" | "promised" | "refunded" {
      lines.push("{id} {line.cut(',').0}")
    }
  }

  lines
}

// What settling year two changes.
pub const second_notice: Str = """
  Lakeside Clean Cooking
  Changes in settlement 2, after the survey: March 2026

  Stock
    issued    4,500  for 2025, with 225 in the reserve
    canceled    329  2025-004172 to 2025-004500
  Total refund to pay: 1,012.00 USD

  Notice for Alder Air
    Sale A-1
      now void  71  2022-002696 to 2022-002766
      now void  11  2024-005224 to 2024-005234
      refunded  82  697.00 USD
    Sale A-2
      replaced  333  2025-000001 to 2025-000333, from unsold stock
      replaced  145  2025-003334 to 2025-003478, from unsold stock
      now void  114  2023-003698 to 2023-003811
      now void   17  2024-005574 to 2024-005590
      now void   14  2024-005877 to 2024-005890
      promised    0  from the issue for 2025, was 333
    Refund to pay: 697.00 USD

  Notice for Birch Bank
    Sale B-1
      now void  35  2022-004349 to 2022-004383
      refunded  35  315.00 USD
    Refund to pay: 315.00 USD

  Notice for Cedar Foods
    Sale C-1
      now void     38  2023-006034 to 2023-006071
      still owed  367  was 329
    Refund to pay: 0.00 USD

  Notice for Dune Travel
    Sale D-1
      replaced  235  2025-003479 to 2025-003713, from unsold stock
      now void  235  2024-004766 to 2024-005000
    Refund to pay: 0.00 USD

  Notice for Elm Energy
    Sale E-1
      bought  3,000  2025-000334 to 2025-003333
    Refund to pay: 0.00 USD

  """
