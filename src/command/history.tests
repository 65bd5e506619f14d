// The history command.
import json
import server/scenarios { run_command }
import ../main { output_of, with_ledger, with_year_two }
import ../settlement { Summary }

test "the history lists each settlement's totals" with scenarios {
  with_year_two(() => {
    expect output_of("history") == """
      Settlement  Survey                        Canceled  Voided  Replaced        Refund
               1  Household visits, March 2025       690   1,669       890  1,053.00 USD
               2  March 2026                         329     535       713  1,012.00 USD

      """

    expect json.decode_strict<List<Summary>>(output_of("history --json"))[1..] == [
      Summary {
        number: 2,
        survey: "March 2026",
        currency: "USD",
        canceled: 329,
        voided: 535,
        replaced: 713,
        refund: 1012,
      },
    ]
  })
}

test "an empty ledger has no history, and a missing one isn't taken for it" with scenarios {
  with_ledger(() => {
    expect output_of("history") == "No settlements yet\n"
    expect output_of("history --json") == "[]\n"
    expect run_command("history --ledger boks").exit_code == 2
  })
}
