// The notice command.
import json
import server/scenarios
import ../ledger { Sale }
import ../main {
  output_of, refused, run_on_books, second_notice, settle_project, with_ledger, with_year_one,
  with_year_two,
}
import ../notice { BuyerNotice, Notice }
import ../printed
import ../samples { small_project, small_sale }

test "a notice says what its settlement changed" with scenarios {
  with_year_two(() => {
    expect output_of("notice 2") == second_notice
    expect printed.whole_notice(json.decode_strict<Notice>(output_of("notice 2 --json")))
      == second_notice
  })
}

test "a buyer's own notice says nothing of the stock or the others" with scenarios {
  with_year_two(() => {
    expected = """
      Lakeside Clean Cooking
      Changes in settlement 2, after the survey: March 2026

      Notice for Birch Bank
        Sale B-1
          now void  35  2022-004349 to 2022-004383
          refunded  35  315.00 USD
        Refund to pay: 315.00 USD

      """
    expect output_of("notice 2 --buyer 'birch bank'") == expected
    as_data = output_of("notice 2 --buyer 'birch bank' --json")
    expect printed.one_notice(json.decode_strict<BuyerNotice>(as_data)) == expected
    expect run_on_books("notice 1 --buyer 'Elm Energy'")
      == refused("nothing was sold to Elm Energy up to settlement 1")
  })
}

test "a notice stays as it was after the next settlement" with scenarios {
  with_year_one(() => {
    (text, as_data) = (output_of("notice 1"), output_of("notice 1 --json"))
    _ = output_of("settle two march")
    expect (output_of("notice 1"), output_of("notice 1 --json")) == (text, as_data)

    expect text.contains("""
      Stock
        issued    4,780  for 2022, with 240 in the reserve
        issued    6,800  for 2023, with 340 in the reserve
        issued    5,900  for 2024, with 300 in the reserve
        canceled    280  2022-004501 to 2022-004780
        canceled    400  2023-006401 to 2023-006800
        canceled     10  2024-005891 to 2024-005900
      Total refund to pay: 1,053.00 USD
      """)
    expect text.contains("""
          replaced    300  2024-005591 to 2024-005890, from the reserve
          now void    989  2023-003812 to 2023-004800
          promised    333  from the issue for 2025, was 0
        Refund to pay: 0.00 USD

      Notice for Birch Bank
        Sale B-1
          bought    1,500  2022-003001 to 2022-004500
          now void    117  2022-004384 to 2022-004500
          refunded    117  1,053.00 USD
        Refund to pay: 1,053.00 USD
      """)
  })
}

test "a settlement that only enters a sale has no stock, and no other buyer" with scenarios {
  with_year_two(() => {
    _ = output_of("settle more march")
    expect output_of("notice 3") == """
      Lakeside Clean Cooking
      Changes in settlement 3, after the survey: March 2026

      Total refund to pay: 0.00 USD

      Notice for Fir Freight
        Sale F-1
          bought  100  2025-003714 to 2025-003813
        Refund to pay: 0.00 USD

      """

    expect output_of("notice 3 --buyer 'Birch Bank'").lines()[2..]
      == ["", "Notice for Birch Bank", "  No change", "  Refund to pay: 0.00 USD"]
  })
}

test "a serial number may have seven digits, and a run of one is printed once" with scenarios {
  with_ledger(() => {
    var project =
      small_project([], [Sale { ..small_sale("A"), credits: 1_000_001 }], stoves: 1_000_000)
    project.issues[0].credits = 1_000_001
    expect settle_project(project, [100]).exit_code == 0
    expect output_of("notice 1").lines()[9..12] == [
      "    bought    1,000,001  2022-000001 to 2022-1000001",
      "    now void          1  2022-1000001",
      "    refunded          1  5.00 USD",
    ]
  })
}
