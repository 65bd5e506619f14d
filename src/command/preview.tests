// The preview command: what it prints, and when that has the mark.
import json
import server/scenarios { CommandResult, read_file, run_command, write_file }
import ../histories { history }
import ../main {
  example_project, example_report, expect_books_unchanged, expect_refused, ledger_without_currency,
  mark, marked, output_of, refused, run_on_books, second_notice, with_ledger, with_tool,
  with_year_one, write_files,
}
import ../report { Report }
import ../samples { project_of }
import ../statement { Statement }

test "a preview of the example prints its report, with the mark" with scenarios {
  with_tool(() => {
    expect run_command("preview project survey") == CommandResult { stdout: marked(example_report) }

    report = json.decode_strict<Report>(run_command("preview project survey --json").stdout)
    expect report.years.map(year => year.supported) == [4149, 5082, 5890]
    expect (report.cover.owed, report.cover.refund) == (329, 1053)
  })
}

test "a buyer's own statement says nothing of the others" with scenarios {
  with_tool(() => {
    expect run_command("preview project survey --buyer 'birch bank'").stdout == """
      Lakeside Clean Cooking
      Totals to date, after the survey: Household visits, March 2025
      PREVIEW: not settled, so figures and serial numbers may change

      Statement for Birch Bank
        Sale B-1: 1,500 bought, of 2022
          confirmed  1,383  2022-003001 to 2022-004383
          refunded     117  1,053.00 USD
          now void          2022-004384 to 2022-004500
        Refund to date: 1,053.00 USD

      """

    printed = run_command("preview project survey --buyer 'Birch Bank' --json").stdout
    told = json.decode_strict<Statement>(printed)
    expect "{told.buyer} {told.refund} {told.currency}" == "Birch Bank 1053.00 USD"
    expect run_command("preview project survey --buyer Elm") == refused("nothing was sold to Elm")
  })
}

test "a later survey builds on the saved ledger, and its preview saves nothing" with scenarios {
  with_ledger(() => {
    _ = output_of("settle project survey")
    saved = read_file("books")
    previewed = run_on_books("preview project later")
    expect read_file("books") == saved

    // 2024 loses 130 of its 5,890, so 7 of the 300 that replaced Alder Air's credits are voided.
    expect previewed.stdout.contains("now void          2024-005884 to 2024-005890")
    settled = run_on_books("settle project later")
    expect CommandResult { ..settled, stdout: marked(settled.stdout) } == previewed
    expect read_file("books") != saved
  })
}

// Tries the whole report and one buyer's statement, each as text and as JSON.
fn expect_preview(options: Str, settled: Bool) {
  command = "preview project survey {options}"
  alone = "{command} --buyer 'Birch Bank'"
  for printed in [run_command(command).stdout, run_command(alone).stdout] {
    expect printed.lines()[2] == if settled { "" } else { mark }
    expect printed.count("PREVIEW") == if settled { 0 } else { 1 }
  }

  for printed in [run_command("{command} --json").stdout, run_command("{alone} --json").stdout] {
    expect json.parse(printed).at("settled").bool() == settled
  }
}

test "a preview is marked until it has been settled" with scenarios {
  with_ledger(() => {
    expect_preview("", settled: false)
    expect_preview("--ledger books", settled: false)

    output = output_of("settle project survey --json")
    expect json.parse(output).at("settled").bool()
    expect_preview("--ledger books", settled: true)
    expect output_of("preview project survey") == example_report
  })
}

test "a preview isn't marked if settling would only record the currency" with scenarios {
  with_tool(() => {
    write_file("books", ledger_without_currency)
    expect_preview("--ledger books", settled: true)
    expect read_file("books") == ledger_without_currency
  })
}

test "a preview with no ledger is marked, even if there's nothing to settle" with scenarios {
  with_ledger(() => {
    write_file("project", json.encode(project_of([], [])))
    expect run_command("preview project survey").stdout.contains(mark)
    expect not output_of("preview project survey").contains(mark)
  })
}

test "a buyer's statement is marked if settling would change only another's" with scenarios {
  with_ledger(() => {
    _ = output_of("settle project survey")
    command = "preview project survey --ledger books --buyer 'Birch Bank'"
    settled = run_command(command).stdout
    write_file("project", example_project.replace(`"future_years": [2025]`, `"future_years": []`))
    expect run_command(command).stdout == marked(settled)
    expect_preview("--ledger books", settled: false)
  })
}

test "over a project's life, a preview is marked just when settling changes the file" (seed: u64)
    with scenarios {
  with_ledger(() => {
    // This records the currency, so that any later change to the file is some other one.
    write_file("project", json.encode(project_of([], [])))
    _ = output_of("settle project survey")
    for step in history(seed) {
      write_files(step.project, step.survey)
      saved = read_file("books")
      previewed = output_of("preview project survey")
      settled = output_of("settle project survey")
      expect not settled.contains(mark)
      expect previewed == if read_file("books") == saved { settled } else { marked(settled) }
      expect output_of("preview project survey") == settled
    }
  })
}

test "a preview of the changes is the notice with the mark, and saves nothing" with scenarios {
  with_year_one(() => {
    command = "preview two march --changes"
    expect_books_unchanged(() => {
      expect output_of(command) == marked(second_notice)
      expect not json.parse(output_of("{command} --json")).at("settled").bool()
      expect run_on_books("{command} --buyer Fir")
        == refused("nothing was sold to Fir up to settlement 2")
    })

    write_file("changed", example_project.replace("Dune Travel", "Elm"))
    expect_refused("changed march", "the ledger's sale D-1 is missing or changed in the project")
  })
}

test "the changes can be previewed with no ledger, or on one with no currency" with scenarios {
  with_year_one(() => {
    expect run_command("preview project survey --changes").stdout == marked(output_of("notice 1"))

    write_file("books", ledger_without_currency)
    expect output_of("preview project survey --changes") == "Settling would change nothing\n"
    expect output_of("preview two march --changes") == marked(second_notice)
  })
}

test "over a project's life, the previewed changes are what settling then records" (seed: u64)
    with scenarios {
  with_ledger(() => {
    var number = 0
    for step in history(seed) {
      write_files(step.project, step.survey)
      alone = step.project.sales.last().map(one => "--buyer '{one.buyer}'") else ""
      forms: List<Text> = ["", alone, "--json", "{alone} --json"]
      previews = forms.map(form => output_of("preview project survey --changes {form}"))
      _ = output_of("settle project survey")
      if step.revision.ledger.has_same_credits_and_terms(step.before) {
        expect previews[0] == "Settling would change nothing\n"
        continue
      }

      number += 1
      notices = forms.map(form => output_of("notice {number} {form}"))
      expect previews[..2] == notices[..2].map(text => marked(text))
      for at in 2..4 {
        expect not notices[at].contains(`"settled": false`)
        expect previews[at] == notices[at].replace(`"settled": true`, `"settled": false`)
      }
    }
  })
}
