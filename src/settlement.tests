import ./histories { Step, history }
import ./samples { issue, ledger_of }

// The steps that got a number.
fn numbered(steps: [Step]) -> List<Step> {
  steps.filter(step => not step.revision.ledger.has_same_credits_and_terms(step.before))
}

fn totals(books: Ledger) -> List<Int> {
  [
    books.vintages.values().sum(one => one.canceled_unsold + one.canceled_reserve),
    books.lots.sum(lot => Int(lot.voided)),
    books.lots.filter(lot => lot.origin is not :purchase).sum(lot => lot.size()),
    books.accounts.sum(account => account.sale.price.units * account.refunded),
  ]
}

test "over a project's life, each summary has what its settlement added to the totals" (seed: u64) {
  steps = history(seed)
  listed = summaries(steps[steps.size - 1].revision.ledger)
  expect listed.size == numbered(steps).size
  for index, step in numbered(steps) {
    told = listed[index]
    (was, now) = (totals(step.before), totals(step.revision.ledger))
    expect told.number == index + 1
    expect [told.canceled, told.voided, told.replaced, told.refund.units]
      == List.filled_by(4, at => now[at] - was[at])
  }
}

test "an older ledger is one settlement, unless it holds no issue" {
  var books = Ledger.new()
  expect summaries(books) == []
  books.record(:currency("USD"))
  expect summaries(books) == []
  books.record(:issue(issue(2021, 0)))
  expect summaries(books) == [Summary { number: 1, survey: "not recorded", currency: "USD" }]
  expect summaries(ledger_of([issue(2021, 0)], [])) fails :no_currency
}

test "over a project's life, each settlement's ledger can be had again at any later time" (
  seed: u64,
) {
  steps = numbered(history(seed))
  for done, later in steps {
    for index, step in steps[..done + 1] {
      past = Settlement.recorded(later.revision.ledger, index + 1)
      expect past.after == step.revision.ledger
      expect past.before.has_same_credits_and_terms(step.before)
    }
  }
}

test "a number that the ledger doesn't have is refused" {
  number = each(Int.min_value(), -1, 0, 2, Int.max_value())
  var books = Ledger.new()
  expect Settlement.recorded(books, 1) fails :no_settlement(1, 0)
  books.record(:issue(issue(2021, 5)))
  expect Settlement.recorded(books, number) fails :no_currency
  books.record(:currency("USD"))
  expect Settlement.recorded(books, number) fails :no_settlement(_, 1)
}
