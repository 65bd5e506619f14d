// The ledgers in test/, which earlier releases saved, still open.
import server/scenarios { CommandResult, read_file, write_file }
import ../ledger { Sale }
import ../ledger_file
import ../main {
  cover_lines, example_report, expect_refused, ledger_without_currency, mark, not_usd, output_of,
  refused, run_on_books, settle_project, with_tool, write_in_kes, write_year_two,
}
import ../samples { issue, sale_to, small_project }

// The example, and then year two, as they were settled by a release that didn't number them.
const ledger_without_numbers: Str = embed "../../test/ledger_without_numbers.json"

// This was settled by a release that took any name, and didn't give stock to the earliest sale.
const ledger_with_pasted_names: Str = embed "../../test/ledger_with_pasted_names.json"

test "a ledger with no currency still opens, and takes that of its next settlement" with scenarios {
  with_tool(() => {
    write_file("books", ledger_without_currency)
    expect run_on_books("settle project survey") == CommandResult { stdout: example_report }
    write_in_kes()
    expect_refused("changed survey", not_usd)
  })
}

test "a ledger with no currency has to be settled once, which needs no new number" with scenarios {
  with_tool(() => {
    write_file("books", ledger_without_currency)
    expect run_on_books("history")
      == refused("the ledger has no currency yet, so settle once first")
    _ = output_of("settle project survey")
    expect output_of("history").lines()[1..]
      == ["         1  not recorded       690   1,669       890  1,053.00 USD"]
  })
}

test "an older ledger's statement has the currency that a later settlement recorded"
    with scenarios {
  with_tool(() => {
    write_year_two()
    write_file("books", ledger_without_currency)
    command = "statement 1 --buyer 'Birch Bank'"
    expect run_on_books(each(command, "notice 1"))
      == refused("the ledger has no currency yet, so settle once first")

    _ = output_of("settle two march")
    lines = output_of(command).lines().map(line => "{line}")
    expect lines[..3] == ["not recorded", "Totals to date, after the survey: not recorded", ""]
    expect lines.last() == "  Refund to date: 1,053.00 USD"
  })
}

test "all that an older ledger holds is its first settlement" with scenarios {
  with_tool(() => {
    write_year_two()
    write_file("books", ledger_without_numbers)
    expect output_of("history") == """
      Settlement  Survey        Canceled  Voided  Replaced        Refund
               1  not recorded     1,019   2,204     1,603  2,065.00 USD

      """

    expect not output_of("preview two march").contains(mark)
    _ = output_of("settle two march")
    expect read_file("books") == ledger_without_numbers

    first = output_of("notice 1")
    _ = output_of("settle more march")
    expect output_of("notice 1") == first
    expect output_of("history").lines()[1..] == [
      "         1  not recorded     1,019   2,204     1,603  2,065.00 USD",
      "         2  March 2026           0       0         0      0.00 USD",
    ]
  })
}

test "an older ledger with names that are now refused stays as it was, and its buyers may buy again"
    with scenarios {
  with_tool(() => {
    write_file("books", ledger_with_pasted_names)
    expect output_of("notice 1") == """
      Test
      Changes in settlement 1, after the survey: test

      Stock
        issued  300  for 2022, with 0 in the reserve
        issued  100  for 2023, with 50 in the reserve
      Total refund to pay: 0.00 USD

      Notice for Alder Air
        Sale A
          bought    100  2022-000001 to 2022-000100
          now void   50  2022-000051 to 2022-000100
          promised   50  from the issue for 2024, was 0
        Refund to pay: 0.00 USD

      Notice for Alder  Air
        Sale B
          bought    100  2022-000101 to 2022-000200
          replaced   50  2023-000001 to 2023-000050, from the reserve
          now void   50  2022-000151 to 2022-000200
        Refund to pay: 0.00 USD

      Notice for Noor\u{fffd}
        Sale C
          bought    100  2022-000201 to 2022-000300
          replaced   50  2023-000051 to 2023-000100, from unsold stock
          now void   50  2022-000251 to 2022-000300
        Refund to pay: 0.00 USD

      """

    sales: List<Sale> = [
      sale_to("Alder Air", "A", [2023, 2024]),
      sale_to("Alder  Air", "B", [2023, 2024]),
      sale_to("Noor\u{200f}", "C", [2023]),
    ]
    issues = [issue(2023, 100, reserve: 50)]
    expect settle_project(small_project(issues, sales, [2024])).exit_code == 0
    expect ledger_file.decode(read_file("books") else "")
      == ledger_file.decode(ledger_with_pasted_names)

    more = sales.map(sold => Sale { ..sold, id: "{sold.id}-2", year: 2024, credits: 10 })
    result = settle_project(small_project(issues + [issue(2024, 150)], sales + more))
    expect cover_lines(result)[0] == "A replaced 50 2024-000001 to 2024-000050"
    expect (result.stdout.count("Statement for"), result.stdout.count("  Sale ")) == (3, 6)
  })
}
