// Who gets scarce credits: old debts before new sales, and then the earliest sale.
import json
import time { Year }
import server/scenarios { read_file, write_file }
import ../ledger { Issue, Sale }
import ../ledger_file
import ../main {
  cover_lines, expect_refused, output_of, refused, run_on_books, settle_project, statement_lines,
  with_ledger, write_files,
}
import ../project { Project }
import ../samples { issue, sale, small_project, small_sale }
import ../values { Count }

const elm_waits = Sale { ..sale("S-1", 2022, 100, [2023], :wait), buyer: "Elm", price: 5 }

fn to_fir(year: Year, credits: Count) -> Sale {
  Sale { ..sale("S-2", year, credits), buyer: "Fir", price: 6 }
}

fn elm_project(later_issues: [Issue], sales: [Sale], future_years: [Year] = []) -> Project {
  small_project(later_issues, sales, future_years, stoves: 100)
}

fn with_elm_owed_30(scene: fn()) {
  with_ledger(() => {
    expect statement_lines(settle_project(elm_project([], [elm_waits]), [70, 40]))
      .has("still owed 30")
    scene()
  })
}

test "a new sale can't have the credits that a buyer is waiting for" with scenarios {
  with_elm_owed_30(() => {
    greedy = elm_project([issue(2023, 40)], [elm_waits, to_fir(2023, 40)])
    write_files(greedy, samples.survey([70, 40]))
    expect_refused("project survey", "sale S-2 is refused: 2023 has only 10 credits left")
  })
}

test "a new sale gets what's left once the waiting buyer has been served" with scenarios {
  with_elm_owed_30(() => {
    result = settle_project(elm_project([issue(2023, 40)], [elm_waits, to_fir(2023, 10)]), [70, 40])
    expect statement_lines(result) == [
      "Statement for Elm",
      "Sale S-1: 100 bought, of 2022",
      "confirmed 70 2022-000001 to 2022-000070",
      "replaced 30 2023-000001 to 2023-000030, from unsold stock",
      "now void 2022-000071 to 2022-000100",
      "Refund to date: 0.00 USD",
      "Statement for Fir",
      "Sale S-2: 10 bought, of 2023",
      "confirmed 10 2023-000031 to 2023-000040",
      "Refund to date: 0.00 USD",
    ]
  })
}

test "an old debt is paid from unsold stock, and then from the reserve" with scenarios {
  with_elm_owed_30(() => {
    result = settle_project(elm_project([issue(2023, 40, reserve: 15)], [elm_waits]), [70, 40])
    expect statement_lines(result).filter(line => line.starts_with("replaced")) == [
      "replaced 25 2023-000001 to 2023-000025, from unsold stock",
      "replaced 5 2023-000026 to 2023-000030, from the reserve",
    ]
    expect ledger_file.decode(read_file("books") else "").vintages.get(2023)?.reserve == 10
  })
}

test "what paid an old debt loses alike with a new sale when the survey is applied" with scenarios {
  with_elm_owed_30(() => {
    result = settle_project(elm_project([issue(2023, 40)], [elm_waits, to_fir(2023, 10)]), [70, 20])
    expect statement_lines(result) == [
      "Statement for Elm",
      "Sale S-1: 100 bought, of 2022",
      "confirmed 70 2022-000001 to 2022-000070",
      "replaced 15 2023-000001 to 2023-000015, from unsold stock",
      "still owed 15",
      "now void 2022-000071 to 2022-000100",
      "now void 2023-000016 to 2023-000030",
      "Refund to date: 0.00 USD",
      "Statement for Fir",
      "Sale S-2: 10 bought, of 2023",
      "confirmed 5 2023-000031 to 2023-000035",
      "refunded 5 30.00 USD",
      "now void 2023-000036 to 2023-000040",
      "Refund to date: 30.00 USD",
    ]
  })
}

test "what's given and voided in one settlement is listed both ways" with scenarios {
  with_elm_owed_30(() => {
    _ = settle_project(elm_project([issue(2023, 40)], [elm_waits, to_fir(2023, 10)]), [70, 20])
    expect output_of("notice 2") == """
      Test
      Changes in settlement 2, after the survey: test

      Stock
        issued  40  for 2023, with 0 in the reserve
      Total refund to pay: 30.00 USD

      Notice for Elm
        Sale S-1
          replaced    30  2023-000001 to 2023-000030, from unsold stock
          now void    15  2023-000016 to 2023-000030
          still owed  15  was 30
        Refund to pay: 0.00 USD

      Notice for Fir
        Sale S-2
          bought    10  2023-000031 to 2023-000040
          now void   5  2023-000036 to 2023-000040
          refunded   5  30.00 USD
        Refund to pay: 30.00 USD

      """
  })
}

test "what a small issue fails to keep of a promise comes before a new sale too" with scenarios {
  with_ledger(() => {
    elm = Sale { ..elm_waits, accepts: [2023, 2024], if_not_replaced: :refund }
    expect statement_lines(settle_project(elm_project([], [elm], [2023]), [70, 40]))
      .has("promised 30 from the issue for 2023")

    issues = [issue(2023, 20), issue(2024, 40)]
    expect settle_project(elm_project(issues, [elm, to_fir(2024, 31)]), [70, 40, 40])
      == refused("sale S-2 is refused: 2024 has only 30 credits left")

    result = settle_project(elm_project(issues, [elm, to_fir(2024, 30)]), [70, 40, 40])
    expect statement_lines(result) == [
      "Statement for Elm",
      "Sale S-1: 100 bought, of 2022",
      "confirmed 70 2022-000001 to 2022-000070",
      "replaced 20 2023-000001 to 2023-000020, from unsold stock",
      "replaced 10 2024-000001 to 2024-000010, from unsold stock",
      "now void 2022-000071 to 2022-000100",
      "Refund to date: 0.00 USD",
      "Statement for Fir",
      "Sale S-2: 30 bought, of 2024",
      "confirmed 30 2024-000011 to 2024-000040",
      "Refund to date: 0.00 USD",
    ]
  })
}

test "stock that paid an old debt isn't moved to an earlier sale's new loss" with scenarios {
  with_ledger(() => {
    waiting = Sale { ..small_sale("B", [2024, 2025]), year: 2023, if_not_replaced: :wait }
    var project =
      small_project([issue(2023, 100)], [small_sale("A", [2024, 2025]), waiting], stoves: 100)
    expect statement_lines(settle_project(project, [100, 50])).has("still owed 50")

    project.issues.push(issue(2024, 50))
    project.future_years = [2025]
    expect cover_lines(settle_project(project))
      == ["A promised 50 from the issue for 2025", "B replaced 50 2024-000001 to 2024-000050"]
  })
}

// Settles the small project with sales A, B and C, which accept these years.
fn settle_three(accepts: [List<Year>], later_issues: [Issue], future_years: [Year]) -> List<Text> {
  sales = List.filled_by(3, at => small_sale(["A", "B", "C"][at], accepts[at]))
  cover_lines(settle_project(small_project(later_issues, sales, future_years)))
}

test "of two sales on the same terms, the earlier gets the stock and the later a promise"
    with scenarios {
  with_ledger(() => {
    accepts: List<List<Year>> = [[2023, 2024], [2023, 2024], [2023]]
    expect settle_three(accepts, [issue(2023, 100, reserve: 50)], [2024]) == [
      "A replaced 50 2023-000001 to 2023-000050",
      "B promised 50 from the issue for 2024",
      "C replaced 50 2023-000051 to 2023-000100",
    ]
    expect statement_lines(run_on_books("preview project survey"))
        .filter(line => line.starts_with("replaced"))
      == [
        "replaced 50 2023-000001 to 2023-000050, from the reserve",
        "replaced 50 2023-000051 to 2023-000100, from unsold stock",
      ]

    write_file("survey", json.encode(samples.survey([50, 50, 0])))
    expect cover_lines(run_on_books("settle project survey")) == [
      "A replaced 50 2023-000001 to 2023-000050",
      "B refunded 50 250.00 USD",
      "C replaced 50 2023-000051 to 2023-000100",
    ]
    expect output_of("notice 2").lines().filter(line => line.contains("Sale")) == ["  Sale B"]
  })
}

test "a later sale moves to other stock, so that the earliest can have serial numbers"
    with scenarios {
  with_ledger(() => {
    accepts: List<List<Year>> = [[2023, 2025], [2024, 2025], [2023, 2024]]
    expect settle_three(accepts, [issue(2023, 50), issue(2024, 50)], [2025]) == [
      "A replaced 50 2023-000001 to 2023-000050",
      "B promised 50 from the issue for 2025",
      "C replaced 50 2024-000001 to 2024-000050",
    ]
  })
}

test "the earliest sale gets the stock, even if the promise is then from a later year"
    with scenarios {
  with_ledger(() => {
    expect settle_three([[2023, 2024], [2023, 2025], []], [issue(2023, 50)], [2024, 2025]) == [
      "A replaced 50 2023-000001 to 2023-000050",
      "B promised 50 from the issue for 2025",
      "C refunded 50 250.00 USD",
    ]
  })
}

test "the earliest sale gets a promise if a later one could use nothing but the stock"
    with scenarios {
  with_ledger(() => {
    expect settle_three([[2023, 2024], [2023], []], [issue(2023, 50)], [2024, 2025]) == [
      "A promised 50 from the issue for 2024",
      "B replaced 50 2023-000001 to 2023-000050",
      "C refunded 50 250.00 USD",
    ]
  })
}
