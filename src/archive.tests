import ./histories { Step, history }
import ./samples { issue, ledger_of }

// The steps that got a number.
pub fn numbered(steps: [Step]) -> List<Step> {
  steps.filter(step => not step.revision.ledger.has_same_credits(step.before))
}

fn totals(books: Ledger) -> List<Int> {
  [
    books.vintages.values().sum(one => one.canceled_unsold + one.canceled_reserve),
    books.lots.sum(lot => Int(lot.voided)),
    books.lots.filter(lot => lot.origin is not :purchase).sum(lot => lot.size()),
    books.accounts.sum(account => account.sale.price.units * account.refunded),
  ]
}

test "over a project's life, each summary has what its settlement added to the totals" (seed: u64) {
  steps = history(seed)
  listed = summaries(steps[steps.size - 1].revision.ledger)
  expect listed.size == numbered(steps).size
  for index, step in numbered(steps) {
    told = listed[index]
    (was, now) = (totals(step.before), totals(step.revision.ledger))
    expect told.number == index + 1
    expect [told.canceled, told.voided, told.replaced, told.refund.units]
      == List.filled_by(4, at => now[at] - was[at])
  }
}

test "an older ledger is one settlement, unless it holds no issue" {
  var books = Ledger.new()
  expect summaries(books) == []
  books.record(:currency("USD"))
  expect summaries(books) == []
  books.record(:issue(issue(2021, 0)))
  expect summaries(books) == [Summary { number: 1, survey: "not recorded", currency: "USD" }]
  expect summaries(ledger_of([issue(2021, 0)], [])) fails :no_currency
}
