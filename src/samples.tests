// Builders that several modules' tests share.
import time { Date, Year }
import ./fraction { Fraction }
import ./ledger { Entry, Fallback, Issue, Ledger, Sale }
import ./project { Project }
import ./stoves { Batch, Stoves, Survey, Usage }
import ./values { Count, Credits, Name }

pub fn issue(year: Year, credits: Credits, reserve: Credits = 0) -> Issue {
  Issue { year, credits, reserve }
}

// The buyer has the sale's name, and pays 2.50 a credit.
pub fn sale(
  id: Str,
  year: Year,
  credits: Count,
  accepts: [Year] = [],
  if_not_replaced: Fallback = :refund,
) -> Sale {
  Sale {
    id: Name(id),
    buyer: Name(id),
    year,
    credits,
    price: 2.50,
    accepts: copy accepts,
    if_not_replaced,
  }
}

pub fn ledger_of(issues: [Issue], sales: [Sale]) -> Ledger {
  var ledger = Ledger.new()
  for issued in issues { ledger.record(Entry.issue(issued)) }
  for sold in sales { ledger.record(Entry.sell(sold)) }
  ledger
}

// Its stoves date from the start of 2021, and earn one credit a year for each percent of usage.
pub fn project_of(issues: [Issue], sales: [Sale], future_years: [Year] = []) -> Project {
  batch = Batch { id: "only", installed: Date { year: 2021, month: 1, day: 1 }, stoves: 100 }
  Project {
    name: "Test",
    currency: "USD",
    stoves: Stoves { formula: "usage", life_years: 5, batches: [batch] },
    issues: copy issues,
    future_years: copy future_years,
    sales: copy sales,
  }
}

pub fn survey(percents: [Int]) -> Survey {
  Survey {
    name: "test",
    usage_by_age: percents.map(percent => Usage(Fraction.ratio(percent, 100))),
  }
}

// Its stoves date from the start of 2022, which is issued with a credit for each of them.
pub fn small_project(
  later_issues: [Issue],
  sales: [Sale],
  future_years: [Year] = [],
  stoves: Credits = 300,
) -> Project {
  var project = project_of([issue(2022, stoves)] + later_issues, sales, future_years)
  project.stoves.batches[0].installed = Date { year: 2022, month: 1, day: 1 }
  project.stoves.batches[0].stoves = stoves
  project
}

// One of its sales, which loses 50 credits if half the stoves are in use.
pub fn small_sale(id: Str, accepts: [Year] = []) -> Sale {
  Sale { ..sale(id, 2022, 100, accepts), price: 5 }
}

pub fn sale_to(buyer: Str, id: Str, accepts: [Year] = []) -> Sale {
  Sale { ..small_sale(id, accepts), buyer: Name(buyer) }
}
