// What holds of the output, whichever command prints it.
import server/scenarios { read_file, run_command, start_command, write_file }
import ../main {
  example_project, example_report, example_survey, ledger_without_currency, marked, output_of,
  refused, with_tool, with_year_one,
}

test "a name can't forge a line of a statement" with scenarios {
  with_tool(() => {
    forged = `Cedar\nRefund to date: 9`
    write_file("changed", example_project.replace("Cedar Foods", forged))
    expect run_command("preview changed survey")
      == refused("sale C-1 is refused: its buyer's name has U+000A, which a statement can't print")

    // An older ledger may have such a name already.
    write_file("books", ledger_without_currency.replace("Cedar Foods", forged))
    expect output_of("preview changed survey").lines().size == example_report.lines().size
  })
}

test "no other text from the input can forge a line of a statement" with scenarios {
  with_tool(() => {
    word = each("Lakeside", "USD", "C-1", "Household")
    forged = word + `\nRefund to date: 9`
    write_file("project", example_project.replace(word, forged))
    write_file("survey", example_survey.replace(word, forged))
    expect run_command("preview project survey").stdout.lines().size
      == marked(example_report).lines().size
  })
}

test "no name can forge a line of the history, a notice or a past statement" with scenarios {
  with_year_one(() => {
    word = each("Lakeside", "USD", "B-1", "Cedar", "Household")
    commands = ["history", "notice 1", "statement 1 --buyer 'Birch Bank'"]
    sizes = commands.map(command => output_of(command).lines().size)
    write_file("books", (read_file("books") else "").replace(word, word + `\nRefund to pay: 9`))
    expect commands.map(command => output_of(command).lines().size) == sizes
  })
}

fn unspaced(text: Str) -> Text { text.words().list().join("") }

const birch_notice = """
  \{"number": 1, "project": "Lakeside Clean Cooking", "survey": "Household visits, March 2025",
   "currency": "USD", "settled": true, "buyer": "Birch Bank", "refund": 1053.00,
   "sales": [\{"id": "B-1", "given": [\{"year": 2022, "first": 3001, "last": 4500, "how": "bought"}],
     "voided": [\{"year": 2022, "first": 4384, "last": 4500}], "promises": [], "refunded": 117,
     "refund": 1053.00}]}
  """

const birch_statement = """
  \{"buyer": "Birch Bank", "currency": "USD", "settled": true, "refund": 1053.00,
   "sales": [\{"id": "B-1", "year": 2022, "bought": 1500, "confirmed": 1383, "replaced": 0,
     "promised": 0, "refunded": 117, "owed": 0, "refund": 1053.00,
     "serials": [\{"year": 2022, "first": 3001, "last": 4383, "status": "confirmed"},
       \{"year": 2022, "first": 4384, "last": 4500, "status": "void"}], "promises": []}]}
  """

test "a buyer's notice and statement have just these keys in JSON, in this order" with scenarios {
  with_year_one(() => {
    expect unspaced(output_of("notice 1 --buyer 'Birch Bank' --json")) == unspaced(birch_notice)
    expect unspaced(output_of("statement 1 --buyer 'Birch Bank' --json"))
      == unspaced(birch_statement)
  })
}

test "a reader that goes away ends the tool with 141" with scenarios {
  with_tool(() => {
    process = start_command("preview project survey")
    process.close_output()
    expect process.wait_for_exit(1m) == 141
  })
}
