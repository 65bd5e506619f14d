// The mistakes in a project or a survey that are refused, and what each message says.
import json
import server/scenarios { CommandResult, run_command, write_file }
import ../ledger { Sale }
import ../main {
  example_project, example_report, example_survey, expect_books_unchanged, expect_refused, not_usd,
  output_of, refused, settle_project, with_ledger, with_tool, with_year_one, write_files,
  write_in_kes,
}
import ../project { Project }
import ../samples { sale, sale_to, small_project }

pub fn preview_with(original: Str, changed: Str) -> CommandResult {
  write_file("changed", example_project.replace(original, changed))
  run_command("preview changed survey")
}

test "a mistake in the input is named, and nothing is printed" with scenarios {
  with_tool(() => {
    expect preview_with(`"credits": 3000`, `"credits": 5000`)
      == refused("sale A-1 is refused: 2022 has only 4,540 credits left")
    expect preview_with(`"credits": 3000`, `"credits": 2.5`)
      == refused(`changed: "sales[0].credits": must be a whole number`)
    expect preview_with(`"reserve": 240`, `"reserve": 5000`)
      == refused(`changed: "issues[0]": the reserve is more than the credits`)
    expect preview_with("if_not_replaced", "if_not_replace") == refused(
      `changed: "sales[3]": line 24: if_not_replace isn't allowed here. `
        + "Did you mean if_not_replaced?"
    )
    expect preview_with("8.50", "8.505")
      == refused(`changed: "sales[0].price": must have at most 2 digits after the point`)
    expect preview_with("(1 - leakage)", "(1 - leak)")
      == refused("the formula fails for batch north in 2022: leak has no value")
    expect preview_with("[2025]", "[2026]")
      == refused("the survey has no usage for age 4, which batch north is in 2026")
    expect run_command("preview project missing")
      == CommandResult { exit_code: 2, stderr: "cookstove: \"missing\": no such file or folder\n" }
  })
}

test "a batch's misspelled parameter is refused, and doesn't fall back on the project's"
    with scenarios {
  with_tool(() => {
    expect preview_with(`"wood_saved": 2.4`, `"wood_savd": 2.4`) == refused(
      "batch south sets wood_savd, which isn't in the formula or the project's parameters"
    )
  })
}

test "whichever key of the input is misspelled, the run is refused" with scenarios {
  with_tool(() => {
    (file, text) = each(("project", example_project), ("survey", example_survey))
    var unnoticed = List<Text>()
    for end in 0..text.size {
      if not text[end..].starts_with(`":`) { continue }
      write_file(file, "{text[..end]}x{text[end..]}")
      if run_command("preview project survey").exit_code != 1 {
        unnoticed.push(text[..end].last_bytes(40))
      }
    }

    expect unnoticed == []
  })
}

test "a settled project can't change its currency" with scenarios {
  with_ledger(() => {
    _ = output_of("settle project survey")
    write_in_kes()
    expect_refused("changed survey", not_usd)
  })
}

// Writes the example as "changed", with something else in place of its formula's first factor.
fn write_formula(factor: Str) {
  changed = example_project.replace("min(usage, 0.9)", factor)
  write_file("changed", changed.replace(`"leakage": 0.05`, `"leakage": 0.05, "x1": 1`))
}

test "a decimal comma in the formula is refused, and voids nothing" with scenarios {
  with_year_one(() => {
    (factor, column) =
      each(("min(usage, 0,9)", 13), ("min(usage, 1,000)", 13), ("min(0.9,0.95,usage)", 8))
    write_formula(factor)
    expect_refused(
      "changed survey",
      "the formula can't be read: use a decimal point, or put a space after the comma, "
        + "on line 1, column {column}",
    )
  })
}

test "a comma in the formula needs no space after it if it can't be a decimal one" with scenarios {
  with_year_one(() => {
    write_formula(
      each("min(usage,0.9)", "min(0.9,usage)", "min(0.9, 0.95, usage)", "min(usage, x1,0.9)")
    )
    expect_books_unchanged(() => { expect output_of("settle changed survey") == example_report })
  })
}

// Writes a project with sale A to Alder Air, and B to this buyer. A is tried both as a new sale
// and as an old one.
fn write_second_buyer(buyer: Str, percent: Int = 50) {
  first = sale_to("Alder Air", "A")
  if each(false, true) {
    expect settle_project(small_project([], [first]), [percent]).exit_code == 0
  }

  write_files(small_project([], [first, sale_to(buyer, "B")]), samples.survey([percent]))
}

const looks_like_a = "differs from sale A's only in case, spaces or invisible characters"

test "a name that looks like an earlier buyer's is refused" with scenarios {
  with_ledger(() => {
    buyer = each("Alder  Air", "AlderAir", "alder\u{a0}air", "Alder Air\u{200b}")
    write_second_buyer(buyer)
    expect_refused("project survey", "sale B is refused: its buyer's name {looks_like_a}")
  })
}

test "a name that a statement can't print is refused" with scenarios {
  with_ledger(() => {
    (buyer, reason) = each(
      ("Noor\u{200f}", "has U+200F, which a statement can't print"),
      ("Alder\tAir", "{looks_like_a}, and has U+0009, which a statement can't print"),
    )
    write_second_buyer(buyer)
    expect_refused("project survey", "sale B is refused: its buyer's name {reason}")
  })
}

test "an earlier buyer may be spelled in another case, and a new one with a joiner" with scenarios {
  with_ledger(() => {
    (buyer, statements) = each((" alder AIR ", 1), ("Mehr\u{200c}ab", 2))

    // With a usage of 0.5, settling A alone would leave too little to sell to B.
    write_second_buyer(buyer, percent: 100)
    output = output_of("settle project survey")
    expect (output.count("Statement for"), output.count("  Sale ")) == (statements, 2)
  })
}

fn example() -> Project { json.decode_strict<Project>(example_project) }

fn expect_project_refused(project: Project, message: Str) {
  write_file("changed", json.encode(project))
  expect_refused("changed survey", message)
}

// Once the example is settled, there's nothing left for this sale.
const too_late = Sale { ..sale("E-1", 2024, 1), buyer: "Elm Energy" }
const sold_out = "sale E-1 is refused: 2024 has only 0 credits left"

fn changed_sale(id: Str) -> Text {
  "the ledger's sale {id} is missing or changed in the project"
}

test "a project's mistakes are named one at a time, in a fixed order" with scenarios {
  with_year_one(() => {
    var project = Project { ..example(), currency: "KES", future_years: [2024, 2025] }
    project.issues[0].credits = 4781
    project.sales[1].price = 8
    project.sales.push(Sale { ..too_late, buyer: "AlderAir" })
    project.stoves.formula = "2"
    expect_project_refused(project, not_usd)

    project.currency = "USD"
    expect_project_refused(
      project,
      "the ledger's issue for 2022 is missing or changed in the project",
    )

    project.issues = example().issues
    expect_project_refused(
      project,
      "sale E-1 is refused: its buyer's name differs from sale A-1's only in case, spaces or "
        + "invisible characters",
    )

    project.sales[5] = too_late
    expect_project_refused(project, changed_sale("B-1"))

    project.sales[1].price = 9
    expect_project_refused(project, sold_out)

    project.sales = example().sales
    expect_project_refused(project, "2024 is issued, so it can't be a future year")

    project.future_years = [2025]
    expect_project_refused(
      project,
      "the formula doesn't mention usage, so no survey could change it",
    )
  })
}

test "the first bad sale in the project's list is named, and only then one that's left out"
    with scenarios {
  with_year_one(() => {
    [a1, b1, a2, c1, d1] = example().sales else panic("it has five sales")
    (sales, message): (List<Sale>, Text) = each(
      ([too_late, a1, Sale { ..b1, price: 8 }, a2, c1, d1], sold_out),
      ([a1, a2, c1, d1, too_late], sold_out),
      ([a1, a2, c1, Sale { ..d1, price: 8 }], changed_sale("D-1")),
      ([a1, a2, c1], changed_sale("D-1")),
    )
    expect_project_refused(Project { ..example(), sales }, message)
  })
}
