// What holds of the output, whichever command prints it.
import server/scenarios { read_file, run_command, start_command, write_file }
import ../main {
  example_project, example_report, example_survey, ledger_without_currency, marked, output_of,
  refused, with_tool, with_year_one,
}

test "a name can't forge a line of a statement" with scenarios {
  with_tool(() => {
    forged = `Cedar\nRefund to date: 9`
    write_file("changed", example_project.replace("Cedar Foods", forged))
    expect run_command("preview changed survey")
      == refused("sale C-1 is refused: its buyer's name has U+000A, which a statement can't print")

    // An older ledger may have such a name already.
    write_file("books", ledger_without_currency.replace("Cedar Foods", forged))
    expect output_of("preview changed survey").lines().size == example_report.lines().size
  })
}

test "no other text from the input can forge a line of a statement" with scenarios {
  with_tool(() => {
    word = each("Lakeside", "USD", "C-1", "Household")
    forged = word + `\nRefund to date: 9`
    write_file("project", example_project.replace(word, forged))
    write_file("survey", example_survey.replace(word, forged))
    expect run_command("preview project survey").stdout.lines().size
      == marked(example_report).lines().size
  })
}

test "no name can forge a line of the history, a notice or a past statement" with scenarios {
  with_year_one(() => {
    word = each("Lakeside", "USD", "B-1", "Cedar", "Household")
    commands = ["history", "notice 1", "statement 1 --buyer 'Birch Bank'"]
    sizes = commands.map(command => output_of(command).lines().size)
    write_file("books", (read_file("books") else "").replace(word, word + `\nRefund to pay: 9`))
    expect commands.map(command => output_of(command).lines().size) == sizes
  })
}

test "a reader that goes away ends the tool with 141" with scenarios {
  with_tool(() => {
    process = start_command("preview project survey")
    process.close_output()
    expect process.wait_for_exit(1m) == 141
  })
}
