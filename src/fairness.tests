// However a buyer's credits were split among sales, the buyer bears just their part of a shortfall.
import time { Year }
import ./histories { Step, history, years }
import ./ledger { Account, Ledger, Lot, Sale }
import ./project { Project }
import ./samples { issue, project_of, sale, survey }
import ./statement { SaleStatement, statements }

// Each buyer has 20 credits of 2021: Alder bought them singly, Birch in pairs and Cedar all at
// once.
fn equal_buyers(future_years: [Year] = []) -> Project {
  bought = sale("any", 2021, 1, [2022])
  sales = List.filled_by(20, n => Sale { ..bought, id: "A-{n}", buyer: "Alder" })
    + List.filled_by(10, n => Sale { ..bought, id: "B-{n}", buyer: "Birch", credits: 2 })
    + [Sale { ..bought, id: "C", buyer: "Cedar", credits: 20 }]
  project_of([issue(2021, 60)], sales, future_years)
}

fn by_buyer(ledger: Ledger, figure: fn(SaleStatement) -> Int) -> List<Int> {
  statements(ledger, "USD", true).map(told => told.sales.sum(figure))
}

test "buyers who hold the same lose the same, however many purchases they made" {
  ledger = equal_buyers().revise(survey([42]), Ledger.new()).ledger
  expect by_buyer(ledger, told => told.confirmed) == [14, 14, 14]
}

// Each buyer is promised 20 credits of 2022.
fn equal_promises() -> Ledger {
  equal_buyers([2022]).revise(survey([0, 60]), Ledger.new()).ledger
}

test "buyers who were promised the same keep the same when the forecast falls" {
  ledger = equal_buyers([2022]).revise(survey([0, 42]), equal_promises()).ledger
  expect by_buyer(ledger, told => told.promised) == [14, 14, 14]
}

test "buyers who were promised the same get the same of an issue that's too small" {
  project = Project { ..equal_buyers(), issues: [issue(2021, 60), issue(2022, 42)] }
  ledger = project.revise(survey([0, 60]), equal_promises()).ledger
  expect by_buyer(ledger, told => told.replaced) == [14, 14, 14]
}

// The drawn histories spell one buyer's name in two ways.
const buyers: List<Text> = ["alder air", "birch bank", "cedar foods"]

fn buyer_of(account: Account) -> Text { account.sale.buyer.trim().lower_ascii() }

fn lots_by_buyer(ledger: Ledger, year: Year, figure: fn(Lot) -> Int) -> List<Int> {
  lots = ledger.lots.filter(lot => lot.year == year)
  buyers.map(
    buyer => lots.filter(lot => buyer_of(ledger.accounts[lot.account]) == buyer).sum(figure)
  )
}

// The accounts whose promises from a year aren't given up by the step's amendments.
fn still_accepting(step: Step, year: Year) -> List<Account> {
  step.before.accounts.filter(one => step.terms_of(one.sale.id).accepts.has(year))
}

fn promises_by_buyer(accounts: [Account], year: Year) -> List<Int> {
  buyers.map(buyer => {
    accounts.filter(one => buyer_of(one) == buyer).sum(one => Int(one.promised_from(year)))
  })
}

// What each buyer has left is less than one credit from their exact part of all that's left.
fn expect_in_proportion(had: [Int], left: [Int]) {
  for buyer, credits in left {
    expect (credits * had.sum() - left.sum() * had[buyer]).abs() < max(had.sum(), 1)
  }
}

test "over a project's life, each buyer loses their part of a year, to within a credit" (
  seed: u64,
) {
  for step in history(seed) + history(seed, is_retail: true) {
    after = step.revision.ledger
    for year in years {
      given = lots_by_buyer(after, year, lot => lot.size())
      void_before = lots_by_buyer(step.before, year, lot => lot.voided)
      had = List.filled_by(buyers.size, buyer => given[buyer] - void_before[buyer])
      expect_in_proportion(had, lots_by_buyer(after, year, lot => lot.valid()))
    }
  }
}

test "over a project's life, each buyer keeps their part of a promise, to within a credit" (
  seed: u64,
) {
  for step in history(seed) + history(seed, is_retail: true) {
    after = step.revision.ledger
    for year in years {
      promised = promises_by_buyer(still_accepting(step, year), year)
      if after.vintages.get(year) is some(vintage) {
        if vintage.issue.credits >= promised.sum() { continue }
        expect_in_proportion(promised, lots_by_buyer(after, year, lot => lot.size()))
      } else if step.forecast(year) < promised.sum() {
        expect_in_proportion(promised, promises_by_buyer(after.accounts, year))
      }
    }
  }
}
