// These tests run the real main on a simulated machine.
import time { Year }
import server/scenarios { CommandResult, read_file, run_command, write_file }
import ./ledger { Sale }
import ./samples { issue, sale, small_project, small_sale }
import ./stoves { Name }

pub const example_project: Str = embed "../example/project.json"
pub const example_survey: Str = embed "../example/survey.json"
const later_survey: Str = `{"name": "Later", "usage_by_age": [0.78, 0.6, 0.5, 0.3]}`
pub const example_report: Str = embed "../example/report.txt"

// The example, as it was settled by a release that didn't record the currency.
pub const ledger_without_currency: Str = embed "../test/ledger_without_currency.json"

// The example, and then year two, as they were settled by a release that didn't number them.
const ledger_without_numbers: Str = embed "../test/ledger_without_numbers.json"

// This was settled by a release that took any name, and didn't give stock to the earliest sale.
const ledger_with_pasted_names: Str = embed "../test/ledger_with_pasted_names.json"

pub fn run_on_books(command: Str) -> CommandResult { run_command("{command} --ledger books") }

// What a command prints about the ledger, when nothing goes wrong.
pub fn output_of(command: Str) -> Text {
  result = run_on_books(command)
  expect (result.exit_code, result.stderr) == (0, "")
  result.stdout
}

pub fn refused(message: Str) -> CommandResult {
  CommandResult { exit_code: 1, stderr: "cookstove: {message}\n" }
}

// The machine has the example as "project" and "survey", and a lower survey as "later".
pub fn with_tool(scene: fn()) {
  files = [("project", example_project), ("survey", example_survey), ("later", later_survey)]
  scenarios.run(main, autostart: false, files: files.map(x => (x.0, x.1.bytes)), scene)
}

// It also has an empty ledger, "books".
pub fn with_ledger(scene: fn()) {
  with_tool(() => {
    expect run_command("init --ledger books") == CommandResult {}
    scene()
  })
}

// Writes the next year's project as "two" and its survey as "march". "more" has one more sale.
fn write_year_two() {
  var project = json.decode_strict<Project>(example_project)
  project.issues.push(issue(2025, 4500, reserve: 225))
  project.future_years = [2026]
  project.sales.push(Sale { ..sale("E-1", 2025, 3000, [2026]), buyer: "Elm Energy", price: 6.50 })
  write_file("two", json.encode(project))
  project.sales.push(Sale { ..sale("F-1", 2025, 100), buyer: "Fir Freight", price: 6.50 })
  write_file("more", json.encode(project))
  write_file("march", `{"name": "March 2026", "usage_by_age": [0.76, 0.6, 0.48, 0.35, 0.25]}`)
}

// The example is settled, and year two is ready to be.
pub fn with_year_one(scene: fn()) {
  with_ledger(() => {
    write_year_two()
    _ = output_of("settle project survey")
    scene()
  })
}

pub fn with_year_two(scene: fn()) {
  with_year_one(() => {
    _ = output_of("settle two march")
    scene()
  })
}

pub fn write_files(project: Project, survey: Survey) {
  write_file("project", json.encode(project))
  write_file("survey", json.encode(survey))
}

// Settles a project, after a survey that finds these percents of its stoves in use.
pub fn settle_project(project: Project, percents: [Int] = [50, 50, 50, 50]) -> CommandResult {
  write_files(project, samples.survey(percents))
  run_on_books("settle project survey")
}

pub fn expect_books_unchanged(scene: fn()) {
  saved = read_file("books")
  scene()
  expect read_file("books") == saved
}

// However the project and the survey in `files` are run, they're refused and nothing is saved.
pub fn expect_refused(files: Str, message: Str) {
  for command in ["preview {files}", "preview {files} --changes", "settle {files}"] {
    expect_books_unchanged(() => { expect run_on_books(command) == refused(message) })
  }
}

pub const mark = "PREVIEW: not settled, so figures and serial numbers may change"

// Puts the mark after the two lines of the heading.
pub fn marked(settled: Str) -> Text {
  var lines = settled.lines().map(line => "{line}\n")
  lines.insert(2, "{mark}\n")
  lines.join("")
}

// The lines of the buyers' statements, without their padding.
pub fn statement_lines(result: CommandResult) -> List<Text> {
  lines = result.stdout.lines().map(line => line.words().list().join(" "))
  start = lines.find_where(line => line.starts_with("Statement for")) else return []
  lines[start..].filter(line => not line.is_empty())
}

// How each sale is covered, leaving out which stock its serial numbers came from.
pub fn cover_lines(result: CommandResult) -> List<Text> {
  var lines = List<Text>(), id = ""
  for line in statement_lines(result) {
    if line.strip_prefix("Sale ") is some(rest) { id = rest.cut(':').0 }
    if line.cut(' ').0 is "replaced" | "promised" | "refunded" {
      lines.push("{id} {line.cut(',').0}")
    }
  }

  lines
}

pub fn preview_with(original: Str, changed: Str) -> CommandResult {
  write_file("changed", example_project.replace(original, changed))
  run_command("preview changed survey")
}

test "a mistake in the input is named, and nothing is printed" with scenarios {
  with_tool(() => {
    expect preview_with(`"credits": 3000`, `"credits": 5000`)
      == refused("sale A-1 is refused: 2022 has only 4,540 credits left")
    expect preview_with(`"credits": 3000`, `"credits": 2.5`)
      == refused(`changed: "sales[0].credits": must be a whole number`)
    expect preview_with(`"reserve": 240`, `"reserve": 5000`)
      == refused(`changed: "issues[0]": the reserve is more than the credits`)
    expect preview_with("if_not_replaced", "if_not_replace") == refused(
      `changed: "sales[3]": line 24: if_not_replace isn't allowed here. `
        + "Did you mean if_not_replaced?"
    )
    expect preview_with("8.50", "8.505")
      == refused(`changed: "sales[0].price": must have at most 2 digits after the point`)
    expect preview_with("(1 - leakage)", "(1 - leak)")
      == refused("the formula fails for batch north in 2022: leak has no value")
    expect preview_with("[2025]", "[2026]")
      == refused("the survey has no usage for age 4, which batch north is in 2026")
    expect run_command("preview project missing")
      == CommandResult { exit_code: 2, stderr: "cookstove: \"missing\": no such file or folder\n" }
  })
}

test "a batch's misspelled parameter is refused, and doesn't fall back on the project's"
    with scenarios {
  with_tool(() => {
    expect preview_with(`"wood_saved": 2.4`, `"wood_savd": 2.4`) == refused(
      "batch south sets wood_savd, which isn't in the formula or the project's parameters"
    )
  })
}

test "whichever key of the input is misspelled, the run is refused" with scenarios {
  with_tool(() => {
    (file, text) = each(("project", example_project), ("survey", example_survey))
    var unnoticed = List<Text>()
    for end in 0..text.size {
      if not text[end..].starts_with(`":`) { continue }
      write_file(file, "{text[..end]}x{text[end..]}")
      if run_command("preview project survey").exit_code != 1 {
        unnoticed.push(text[..end].last_bytes(40))
      }
    }

    expect unnoticed == []
  })
}

pub fn write_in_kes() { write_file("changed", example_project.replace("USD", "KES")) }

const not_usd = `the ledger's currency is "USD", but the project's is "KES"`

test "a settled project can't change its currency" with scenarios {
  with_ledger(() => {
    _ = output_of("settle project survey")
    write_in_kes()
    expect_refused("changed survey", not_usd)
  })
}

test "a ledger with no currency still opens, and takes that of its next settlement" with scenarios {
  with_tool(() => {
    write_file("books", ledger_without_currency)
    expect run_on_books("settle project survey") == CommandResult { stdout: example_report }
    write_in_kes()
    expect_refused("changed survey", not_usd)
  })
}

test "all that an older ledger holds is its first settlement" with scenarios {
  with_tool(() => {
    write_year_two()
    write_file("books", ledger_without_numbers)
    expect output_of("history") == """
      Settlement  Survey        Canceled  Voided  Replaced        Refund
               1  not recorded     1,019   2,204     1,603  2,065.00 USD

      """

    expect not output_of("preview two march").contains(mark)
    _ = output_of("settle two march")
    expect read_file("books") == ledger_without_numbers

    first = output_of("notice 1")
    _ = output_of("settle more march")
    expect output_of("notice 1") == first
    expect output_of("history").lines()[1..] == [
      "         1  not recorded     1,019   2,204     1,603  2,065.00 USD",
      "         2  March 2026           0       0         0      0.00 USD",
    ]
  })
}

test "a ledger with no currency has to be settled once, which needs no new number" with scenarios {
  with_tool(() => {
    write_file("books", ledger_without_currency)
    expect run_on_books("history")
      == refused("the ledger has no currency yet, so settle once first")
    _ = output_of("settle project survey")
    expect output_of("history").lines()[1..]
      == ["         1  not recorded       690   1,669       890  1,053.00 USD"]
  })
}

test "an older ledger's statement has the currency that a later settlement recorded"
    with scenarios {
  with_tool(() => {
    write_year_two()
    write_file("books", ledger_without_currency)
    command = "statement 1 --buyer 'Birch Bank'"
    expect run_on_books(each(command, "notice 1"))
      == refused("the ledger has no currency yet, so settle once first")

    _ = output_of("settle two march")
    lines = output_of(command).lines().map(line => "{line}")
    expect lines[..3] == ["not recorded", "Totals to date, after the survey: not recorded", ""]
    expect lines.last() == "  Refund to date: 1,053.00 USD"
  })
}

pub const second_notice: Str = """
  Lakeside Clean Cooking
  Changes in settlement 2, after the survey: March 2026

  Stock
    issued    4,500  for 2025, with 225 in the reserve
    canceled    329  2025-004172 to 2025-004500
  Total refund to pay: 1,012.00 USD

  Notice for Alder Air
    Sale A-1
      now void  71  2022-002696 to 2022-002766
      now void  11  2024-005224 to 2024-005234
      refunded  82  697.00 USD
    Sale A-2
      replaced  333  2025-000001 to 2025-000333, from unsold stock
      replaced  145  2025-003334 to 2025-003478, from unsold stock
      now void  114  2023-003698 to 2023-003811
      now void   17  2024-005574 to 2024-005590
      now void   14  2024-005877 to 2024-005890
      promised    0  from the issue for 2025, was 333
    Refund to pay: 697.00 USD

  Notice for Birch Bank
    Sale B-1
      now void  35  2022-004349 to 2022-004383
      refunded  35  315.00 USD
    Refund to pay: 315.00 USD

  Notice for Cedar Foods
    Sale C-1
      now void     38  2023-006034 to 2023-006071
      still owed  367  was 329
    Refund to pay: 0.00 USD

  Notice for Dune Travel
    Sale D-1
      replaced  235  2025-003479 to 2025-003713, from unsold stock
      now void  235  2024-004766 to 2024-005000
    Refund to pay: 0.00 USD

  Notice for Elm Energy
    Sale E-1
      bought  3,000  2025-000334 to 2025-003333
    Refund to pay: 0.00 USD

  """

// Writes the example as "changed", with something else in place of its formula's first factor.
fn write_formula(factor: Str) {
  changed = example_project.replace("min(usage, 0.9)", factor)
  write_file("changed", changed.replace(`"leakage": 0.05`, `"leakage": 0.05, "x1": 1`))
}

test "a decimal comma in the formula is refused, and voids nothing" with scenarios {
  with_year_one(() => {
    (factor, column) =
      each(("min(usage, 0,9)", 13), ("min(usage, 1,000)", 13), ("min(0.9,0.95,usage)", 8))
    write_formula(factor)
    expect_refused(
      "changed survey",
      "the formula can't be read: use a decimal point, or put a space after the comma, "
        + "on line 1, column {column}",
    )
  })
}

test "a comma in the formula needs no space after it if it can't be a decimal one" with scenarios {
  with_year_one(() => {
    write_formula(
      each("min(usage,0.9)", "min(0.9,usage)", "min(0.9, 0.95, usage)", "min(usage, x1,0.9)")
    )
    expect_books_unchanged(() => { expect output_of("settle changed survey") == example_report })
  })
}

fn sale_to(buyer: Str, id: Str, accepts: [Year] = []) -> Sale {
  Sale { ..small_sale(id, accepts), buyer: Name(buyer) }
}

// Writes a project with sale A to Alder Air, and B to this buyer. A is tried both as a new sale
// and as an old one.
fn write_second_buyer(buyer: Str, percent: Int = 50) {
  first = sale_to("Alder Air", "A")
  if each(false, true) {
    expect settle_project(small_project([], [first]), [percent]).exit_code == 0
  }

  write_files(small_project([], [first, sale_to(buyer, "B")]), samples.survey([percent]))
}

const looks_like_a = "differs from sale A's only in case, spaces or invisible characters"

test "a name that looks like an earlier buyer's is refused" with scenarios {
  with_ledger(() => {
    buyer = each("Alder  Air", "AlderAir", "alder\u{a0}air", "Alder Air\u{200b}")
    write_second_buyer(buyer)
    expect_refused("project survey", "sale B is refused: its buyer's name {looks_like_a}")
  })
}

test "a name that a statement can't print is refused" with scenarios {
  with_ledger(() => {
    (buyer, reason) = each(
      ("Noor\u{200f}", "has U+200F, which a statement can't print"),
      ("Alder\tAir", "{looks_like_a}, and has U+0009, which a statement can't print"),
    )
    write_second_buyer(buyer)
    expect_refused("project survey", "sale B is refused: its buyer's name {reason}")
  })
}

test "an earlier buyer may be spelled in another case, and a new one with a joiner" with scenarios {
  with_ledger(() => {
    (buyer, statements) = each((" alder AIR ", 1), ("Mehr\u{200c}ab", 2))

    // With a usage of 0.5, settling A alone would leave too little to sell to B.
    write_second_buyer(buyer, percent: 100)
    output = output_of("settle project survey")
    expect (output.count("Statement for"), output.count("  Sale ")) == (statements, 2)
  })
}

test "an older ledger with names that are now refused stays as it was, and its buyers may buy again"
    with scenarios {
  with_tool(() => {
    write_file("books", ledger_with_pasted_names)
    expect output_of("notice 1") == """
      Test
      Changes in settlement 1, after the survey: test

      Stock
        issued  300  for 2022, with 0 in the reserve
        issued  100  for 2023, with 50 in the reserve
      Total refund to pay: 0.00 USD

      Notice for Alder Air
        Sale A
          bought    100  2022-000001 to 2022-000100
          now void   50  2022-000051 to 2022-000100
          promised   50  from the issue for 2024, was 0
        Refund to pay: 0.00 USD

      Notice for Alder  Air
        Sale B
          bought    100  2022-000101 to 2022-000200
          replaced   50  2023-000001 to 2023-000050, from the reserve
          now void   50  2022-000151 to 2022-000200
        Refund to pay: 0.00 USD

      Notice for Noor\u{fffd}
        Sale C
          bought    100  2022-000201 to 2022-000300
          replaced   50  2023-000051 to 2023-000100, from unsold stock
          now void   50  2022-000251 to 2022-000300
        Refund to pay: 0.00 USD

      """

    sales: List<Sale> = [
      sale_to("Alder Air", "A", [2023, 2024]),
      sale_to("Alder  Air", "B", [2023, 2024]),
      sale_to("Noor\u{200f}", "C", [2023]),
    ]
    issues = [issue(2023, 100, reserve: 50)]
    expect settle_project(small_project(issues, sales, [2024])).exit_code == 0
    expect ledger_file.decode(read_file("books") else "")
      == ledger_file.decode(ledger_with_pasted_names)

    more = sales.map(sold => Sale { ..sold, id: "{sold.id}-2", year: 2024, credits: 10 })
    result = settle_project(small_project(issues + [issue(2024, 150)], sales + more))
    expect cover_lines(result)[0] == "A replaced 50 2024-000001 to 2024-000050"
    expect (result.stdout.count("Statement for"), result.stdout.count("  Sale ")) == (3, 6)
  })
}
