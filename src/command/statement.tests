// The statement command.
import server/scenarios
import ../histories { history }
import ../main { output_of, refused, run_on_books, with_ledger, with_year_two, write_files }
import ../project { Project }
import ../stoves { Survey }

test "a statement can be printed again as it stood" with scenarios {
  with_year_two(() => {
    expect output_of("statement 1 --buyer 'birch bank'") == """
      Lakeside Clean Cooking
      Totals to date, after the survey: Household visits, March 2025

      Statement for Birch Bank
        Sale B-1: 1,500 bought, of 2022
          confirmed  1,383  2022-003001 to 2022-004383
          refunded     117  1,053.00 USD
          now void          2022-004384 to 2022-004500
        Refund to date: 1,053.00 USD

      """

    expect output_of("statement 2 --buyer 'birch bank'") == """
      Lakeside Clean Cooking
      Totals to date, after the survey: March 2026

      Statement for Birch Bank
        Sale B-1: 1,500 bought, of 2022
          confirmed  1,348  2022-003001 to 2022-004348
          refunded     152  1,368.00 USD
          now void          2022-004349 to 2022-004500
        Refund to date: 1,368.00 USD

      """

    expect run_on_books("statement 1 --buyer 'Elm Energy'")
      == refused("nothing was sold to Elm Energy up to settlement 1")
    expect run_on_books("statement 3 --buyer 'Elm Energy'")
      == refused("there's no settlement 3: there are 2 settlements")
  })
}

test "over a project's life, a statement is what a preview printed straight afterwards" (seed: u64)
    with scenarios {
  with_ledger(() => {
    var previews = Map<Text, Text>(), number = 0
    for index, step in history(seed) {
      write_files(
        Project { ..step.project, name: "Project {index}" },
        Survey { ..step.survey, name: "Survey {index}" },
      )
      _ = output_of("settle project survey")
      if step.revision.ledger.has_same_credits_and_terms(step.before) { continue }

      number += 1
      buyer = step.project.sales.last()?.buyer else continue
      for options in ["--buyer '{buyer}'", "--buyer '{buyer}' --json"] {
        previews["statement {number} {options}"] = output_of("preview project survey {options}")
      }
    }

    for command, previewed in previews { expect output_of(command) == previewed }
  })
}
