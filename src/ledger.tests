import ./samples { issue, ledger_of, sale }

test "each sale takes the next serial numbers of its year" {
  ledger = ledger_of(
    [issue(2021, 10, reserve: 2), issue(2022, 5)],
    [sale("a", 2021, 3), sale("b", 2022, 5), sale("c", 2021, 5)],
  )
  expect ledger.lots.map(lot => (lot.account, lot.year, lot.first, lot.last))
    == [(0, 2021, 1, 3), (1, 2022, 1, 5), (2, 2021, 4, 8)]
}

test "an issue or a sale that can't be is refused" {
  var ledger = ledger_of([issue(2021, 10, reserve: 2)], [sale("a", 2021, 3)])
  expect ledger.record(:issue(issue(2021, 1))) fails :already_issued(2021)
  expect ledger.record(:sell(sale("a", 2021, 1))) fails :repeated_sale("a")
  expect ledger.record(:sell(sale("b", 2022, 1))) fails :not_issued(2022)
  expect ledger.record(:sell(sale("b", 2021, 6))) fails :out_of_stock(2021, 5)
  expect ledger.journal.size == 2
}

test "totals that would overflow are refused" {
  var ledger = ledger_of([issue(2021, Int.max_value())], [])
  expect ledger.record(:issue(issue(2022, 1))) fails :too_large
  expect ledger.record(:sell(sale("a", 2021, Int.max_value()))) fails :too_large
  ledger.record(:sell(sale("b", 2021, Int.max_value() / 250)))
  expect ledger.record(:sell(sale("c", 2021, 1))) fails :too_large
}

test "canceled stock can't be sold or canceled again" {
  var ledger = ledger_of([issue(2021, 10, reserve: 2)], [sale("a", 2021, 3)])
  ledger.record(:cancel(2021, :unsold, 4))
  ledger.record(:cancel(2021, :reserve, 2))
  expect ledger.vintages.get(2021)?.standing() == 4
  expect ledger.record(:sell(sale("b", 2021, 2))) fails :out_of_stock(2021, 1)
  expect ledger.record(:cancel(2021, :reserve, 1)) fails :out_of_stock(2021, 0)
  expect ledger.record(:cancel(2022, :reserve, 1)) fails :not_issued(2022)
}

test "a void credit is owed to its buyer, and its serial number isn't used again" {
  var ledger = ledger_of([issue(2021, 10)], [sale("a", 2021, 3)])
  ledger.record(:void(0, 2))
  expect ledger.accounts[0].owed == 2
  expect ledger.record(:void(0, 2)) fails :not_held
  expect ledger.record(:void(1, 1)) fails :not_held

  ledger.record(:sell(sale("b", 2021, 1)))
  expect ledger.lots[1].first == 4
}

// Sale a is owed 3 credits, and accepts 2022 and 2024.
fn ledger_with_debt(fallback: Fallback) -> Ledger {
  var ledger = ledger_of(
    [issue(2021, 10), issue(2022, 5, reserve: 2)],
    [sale("a", 2021, 4, [2022, 2024], fallback), sale("b", 2022, 3)],
  )
  ledger.record(:void(0, 3))
  ledger
}

test "a void credit is covered once, in any of three ways" {
  var ledger = ledger_with_debt(:refund)
  ledger.record(:replace(0, 2022, :reserve, 1))
  ledger.record(:promise(0, 2024, 1))
  ledger.record(:refund(0, 1))
  expect ledger.lots[2]
    == Lot { account: 0, year: 2022, first: 4, last: 4, origin: :replacement(:reserve) }

  again = each(Entry.replace(0, 2022, :reserve, 1), :promise(0, 2024, 1), :refund(0, 1))
  expect ledger.record(again) fails :not_owed
}

test "cover has to suit the contract, and to exist" {
  var ledger = ledger_with_debt(:wait)
  expect ledger.record(:replace(0, 2021, :unsold, 1)) fails :not_accepted(2021)
  expect ledger.record(:promise(0, 2025, 1)) fails :not_accepted(2025)
  expect ledger.record(:refund(0, 1)) fails :not_refundable
  expect ledger.record(:replace(0, 2022, :reserve, 3)) fails :out_of_stock(2022, 2)
  expect ledger.record(:replace(0, 2024, :unsold, 1)) fails :not_issued(2024)
  expect ledger.record(:promise(0, 2022, 1)) fails :already_issued(2022)
}

test "a promise that's taken back is owed again" {
  var ledger = ledger_with_debt(:wait)
  ledger.record(:promise(0, 2024, 3))
  ledger.record(:release(0, 2024, 2))
  expect (ledger.accounts[0].promised_from(2024), ledger.accounts[0].owed) == (1, 2)
  expect ledger.record(:release(0, 2024, 2)) fails :not_promised
}

test "after an amendment, cover follows the new terms, and what was given stays" {
  var ledger = ledger_with_debt(:wait)
  ledger.record(:replace(0, 2022, :reserve, 1))
  lots = copy ledger.lots
  ledger.record(:amend(0, [2021], :refund))
  expect ledger.accounts[0].sale == sale("a", 2021, 4, [2021], :refund)
  expect ledger.lots == lots

  expect ledger.record(:replace(0, 2022, :reserve, 1)) fails :not_accepted(2022)
  ledger.record(:replace(0, 2021, :unsold, 1))
  ledger.record(:refund(0, 1))
  expect ledger.accounts[0].owed == 0
}

test "an amendment can't begin to wait, or drop a year until all its promise is released" {
  var ledger = ledger_with_debt(:refund)
  expect ledger.record(:amend(2, [], :refund)) fails :not_sold
  expect ledger.record(:amend(0, [2022, 2024], :wait)) fails :not_waiting

  ledger.record(:promise(0, 2024, 2))
  for _ in 0..2 {
    expect ledger.record(:amend(0, [2022], :refund)) fails :still_promised(2024)
    ledger.record(:release(0, 2024, 1))
  }

  ledger.record(:amend(0, [2022], :refund))
  expect ledger.record(:promise(0, 2024, 1)) fails :not_accepted(2024)
}
