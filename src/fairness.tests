// However a buyer's credits were split among sales, the buyer bears just their part of a shortfall.
import time { Year }
import ./ledger { Ledger, Sale }
import ./project { Project }
import ./samples { issue, project_of, sale, survey }
import ./statement { SaleStatement, statements }

// Each buyer has 20 credits of 2021: Alder bought them singly, Birch in pairs and Cedar all at
// once.
fn equal_buyers(future_years: [Year] = []) -> Project {
  bought = sale("any", 2021, 1, [2022])
  sales = List.filled_by(20, n => Sale { ..bought, id: "A-{n}", buyer: "Alder" })
    + List.filled_by(10, n => Sale { ..bought, id: "B-{n}", buyer: "Birch", credits: 2 })
    + [Sale { ..bought, id: "C", buyer: "Cedar", credits: 20 }]
  project_of([issue(2021, 60)], sales, future_years)
}

fn by_buyer(ledger: Ledger, figure: fn(SaleStatement) -> Int) -> List<Int> {
  statements(ledger, "USD").map(told => told.sales.sum(figure))
}

test "buyers who hold the same lose the same, however many purchases they made" {
  ledger = equal_buyers().revise(survey([42]), Ledger.new()).ledger
  expect by_buyer(ledger, told => told.confirmed) == [14, 14, 14]
}

// Each buyer is promised 20 credits of 2022.
fn equal_promises() -> Ledger {
  equal_buyers([2022]).revise(survey([0, 60]), Ledger.new()).ledger
}

test "buyers who were promised the same keep the same when the forecast falls" {
  ledger = equal_buyers([2022]).revise(survey([0, 42]), equal_promises()).ledger
  expect by_buyer(ledger, told => told.promised) == [14, 14, 14]
}

test "buyers who were promised the same get the same of an issue that's too small" {
  project = Project { ..equal_buyers(), issues: [issue(2021, 60), issue(2022, 42)] }
  ledger = project.revise(survey([0, 60]), equal_promises()).ledger
  expect by_buyer(ledger, told => told.replaced) == [14, 14, 14]
}
