// Editing a sale that's settled, and what the notice then says.
import json
import server/scenarios { check_concurrent, read_file, write_file }
import ../ledger { Sale }
import ../main {
  example_survey, expect_books_unchanged, expect_refused, marked, output_of, run_on_books,
  statement_lines, with_year_one, with_year_two,
}
import ../project { Project }

// Edits one sale of year two's project.
fn edit_sale(id: Str, change: fn(edit Sale)) {
  var project = json.decode_strict<Project>(read_file("two") else panic("year two is written"))
  edit sold = project.sales.first_where(one => one.id == id) else panic("there's such a sale")
  change(edit sold)
  write_file("two", json.encode(project))
}

test "a waiting buyer who adds a future year is promised it" with scenarios {
  with_year_two(() => {
    edit_sale("C-1", sold => sold.accepts = [2023, 2026])
    expect not output_of("settle two march").contains("Still owed to")
    expect statement_lines(run_on_books("statement 3 --buyer 'Cedar Foods'")) == [
      "Statement for Cedar Foods",
      "Sale C-1: 1,600 bought, of 2023",
      "confirmed 1,233 2023-004801 to 2023-006033",
      "promised 367 from the issue for 2026",
      "now void 2023-006034 to 2023-006400",
      "Refund to date: 0.00 USD",
    ]
  })
}

const third_notice: Str = """
  Lakeside Clean Cooking
  Changes in settlement 3, after the survey: March 2026

  Total refund to pay: 0.00 USD

  Notice for Cedar Foods
    Sale C-1
      amended          accepts 2023, 2025 (was 2023)
      replaced    233  2025-003714 to 2025-003946, from unsold stock
      replaced    134  2025-003947 to 2025-004080, from the reserve
      still owed    0  was 367
    Refund to pay: 0.00 USD

  """

// Notices 1 and 2, and Cedar's statements after them, as text and as JSON.
fn earlier_papers() -> List<Text> {
  cedar = "--buyer 'Cedar Foods'"
  commands: List<Text> = ["notice 1", "notice 2", "statement 1 {cedar}", "statement 2 {cedar}"]
  commands.map(command => output_of(command) + output_of("{command} --json"))
}

test "a waiting buyer who adds a year that's in stock is served, and the past stays as it was"
    with scenarios {
  with_year_two(() => {
    earlier = earlier_papers()
    expect not earlier.any(text => text.contains("amended"))
    edit_sale("C-1", sold => sold.accepts = [2025, 2023])
    expect output_of("preview two march --changes") == marked(third_notice)

    _ = output_of("settle two march")
    expect output_of("notice 3") == third_notice
    expect earlier_papers() == earlier
    expect_books_unchanged(() => { _ = output_of("settle two march") })
  })
}

test "a buyer who stops waiting is refunded" with scenarios {
  with_year_two(() => {
    edit_sale("C-1", sold => sold.if_not_replaced = :refund)
    _ = output_of("settle two march")
    expect output_of("notice 3").lines()[3..] == [
      "Total refund to pay: 2,569.00 USD",
      "",
      "Notice for Cedar Foods",
      "  Sale C-1",
      "    amended          no longer waits",
      "    refunded    367  2,569.00 USD",
      "    still owed    0  was 367",
      "  Refund to pay: 2,569.00 USD",
    ]
  })
}

test "a buyer who stops waiting and adds a year in stock is given that, and no refund"
    with scenarios {
  with_year_two(() => {
    edit_sale("C-1", sold => sold.if_not_replaced = :refund)
    edit_sale("C-1", sold => sold.accepts = [2023, 2025])
    _ = output_of("settle two march")
    expect output_of("notice 3")
      == third_notice.replace("(was 2023)\n", "(was 2023)\n    amended          no longer waits\n")

    told = json.parse(output_of("notice 3 --buyer 'Cedar Foods' --json"))
    expect told.at("sales").item(0).at("amended").json().words().list().join("")
      == `{"accepts":{"before":[2023],"after":[2023,2025]},"no_longer_waits":true}`
  })
}

test "an amendment that moves no credit gets a number, and undoes no refund" with scenarios {
  with_year_two(() => {
    edit_sale("B-1", sold => sold.accepts = [2022, 2023, 2025])
    previewed = output_of("preview two march")
    expect previewed == marked(output_of("settle two march"))
    expect output_of("notice 3").lines()[3..] == [
      "Total refund to pay: 0.00 USD",
      "",
      "Notice for Birch Bank",
      "  Sale B-1",
      "    amended    accepts 2022, 2023, 2025 (was 2022, 2023)",
      "  Refund to pay: 0.00 USD",
    ]

    statement = output_of("statement 3 --buyer 'Birch Bank'")
    expect statement.contains("refunded     152  1,368.00 USD")
    expect statement == output_of("statement 2 --buyer 'Birch Bank'")
    expect output_of("history").lines().last()?.words().list().join(" ")
      == "3 March 2026 0 0 0 0.00 USD"
  })
}

test "a buyer who drops every year is refunded what the same settlement voids" with scenarios {
  with_year_one(() => {
    edit_sale("D-1", sold => sold.accepts = [])
    _ = output_of("settle two march")
    expect output_of("notice 2").lines().has("Total refund to pay: 2,422.00 USD")
    expect output_of("notice 2 --buyer 'Dune Travel'").lines()[4..] == [
      "  Sale D-1",
      "    amended        accepts none (was 2025)",
      "    now void  235  2024-004766 to 2024-005000",
      "    refunded  235  1,410.00 USD",
      "  Refund to pay: 1,410.00 USD",
    ]
  })
}

test "a buyer who drops a year loses its promise, and keeps its serial numbers" with scenarios {
  with_year_one(() => {
    edit_sale("A-2", sold => sold.accepts = [])
    write_file("survey", example_survey.replace("0.4]", "0.4, 0.3]"))
    _ = output_of("settle two survey")
    expect output_of("notice 2 --buyer 'Alder Air'").lines()[4..] == [
      "  Sale A-2",
      "    amended        accepts none (was 2024, 2025)",
      "    promised    0  from the issue for 2025, was 333",
      "    refunded  333  2,414.25 USD",
      "  Refund to pay: 2,414.25 USD",
    ]
    expect statement_lines(run_on_books("statement 2 --buyer 'Alder Air'"))
      .has("replaced 300 2024-005591 to 2024-005890, from the reserve")
  })
}

test "the order of a sale's years, and any repeats, are no change" with scenarios {
  with_year_two(() => {
    edit_sale("A-1", sold => sold.accepts = [2024, 2023, 2024])
    expect_books_unchanged(() => {
      expect output_of("preview two march --changes") == "Settling would change nothing\n"
      expect output_of("preview two march") == output_of("settle two march")
    })
  })
}

test "one refused change refuses the other sales' amendments too" with scenarios {
  with_year_two(() => {
    edit_sale("C-1", sold => sold.accepts = [2023, 2025])
    if each(true, false) {
      edit_sale("B-1", sold => sold.if_not_replaced = :wait)
    } else {
      edit_sale("B-1", sold => sold.price = 8)
    }

    expect_refused("two march", "the ledger's sale B-1 is missing or changed in the project")
  })
}

test "an amended sale's debt comes before a new sale" with scenarios {
  with_year_two(() => {
    write_file("two", read_file("more") else panic("it's written with year two"))
    edit_sale("C-1", sold => sold.accepts = [2023, 2025])
    expect_refused("two march", "sale F-1 is refused: 2025 has only 0 credits left")
  })
}

test "two amendments of one sale at once act as if one ran after the other" with scenarios {
  with_year_two(() => {
    edit_sale("C-1", sold => sold.accepts = [2023, 2025])
    write_file("other", read_file("two") else panic("it was just written"))
    edit_sale("C-1", sold => {
      sold.accepts = [2023]
      sold.if_not_replaced = :refund
    })

    check_concurrent("settle two march --ledger books", "settle other march --ledger books")
  })
}
