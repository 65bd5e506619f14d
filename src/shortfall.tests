import random
import ./samples { issue, ledger_of, sale }

fn voided(ledger: Ledger) -> List<Credits> { ledger.lots.map(lot => lot.voided) }

// The year has 20 unsold credits, 10 in reserve and 70 sold.
fn withdrawn(supported: Credits) -> Text {
  var ledger = ledger_of(
    [issue(2021, 100, reserve: 10), issue(2022, 9)],
    [sale("a", 2021, 10), sale("other year", 2022, 9), sale("b", 2021, 60)],
  )
  withdraw_excess(edit ledger, 2021, supported)
  year = ledger.vintages.get(2021) else panic("it's issued")
  "{year.canceled_unsold} unsold, {year.canceled_reserve} reserve, {voided(ledger)}"
}

test withdrawn {
  150 => "0 unsold, 0 reserve, [0, 0, 0]"
  100 => "0 unsold, 0 reserve, [0, 0, 0]"
  85  => "15 unsold, 0 reserve, [0, 0, 0]"
  70  => "20 unsold, 10 reserve, [0, 0, 0]"
  69  => "20 unsold, 10 reserve, [0, 0, 1]"
  56  => "20 unsold, 10 reserve, [2, 0, 12]"
  0   => "20 unsold, 10 reserve, [10, 0, 60]"
}

test "of two equal holders, the earlier loses an odd credit" {
  var ledger = ledger_of([issue(2021, 10)], [sale("a", 2021, 5), sale("b", 2021, 5)])
  withdraw_excess(edit ledger, 2021, 7)
  expect voided(ledger) == [2, 1]
}

test "a second survey withdraws only the further excess" {
  var ledger = ledger_of([issue(2021, 10)], [sale("a", 2021, 10)])
  for supported in [7, 7, 9, 5] { withdraw_excess(edit ledger, 2021, supported) }
  expect voided(ledger) == [5]
}

fn by_year(pairs: [(Year, Credits)]) -> Map<Year, Credits> { Map.of_pairs(pairs) }

fn entries_since(ledger: Ledger, start: Size) -> List<Entry> { copy ledger.journal[start..] }

test "a shortfall is covered from unsold stock, the reserve, future issues and then a refund" {
  var ledger = ledger_of(
    [issue(2023, 3, reserve: 1), issue(2022, 7, reserve: 4), issue(2021, 30), issue(2020, 50)],
    [sale("a", 2021, 30, [2026, 2025, 2023, 2022])],
  )
  apply_survey(edit ledger, by_year([(2021, 0)]), by_year([(2026, 6), (2025, 5), (2024, 99)]))
  expect entries_since(ledger, 5) == [
    :void(0, 30),
    :replace(0, 2022, :unsold, 3),
    :replace(0, 2023, :unsold, 2),
    :replace(0, 2022, :reserve, 4),
    :replace(0, 2023, :reserve, 1),
    :promise(0, 2025, 5),
    :promise(0, 2026, 6),
    :refund(0, 9),
  ]
}

test "stock that the survey doesn't support is never a replacement" {
  var ledger = ledger_of([issue(2021, 10), issue(2022, 10)], [sale("a", 2021, 10, [2022], :wait)])
  apply_survey(edit ledger, by_year([(2021, 0), (2022, 4)]), Map())
  expect ledger.lots[1].size() == 4
  expect (ledger.accounts[0].owed, ledger.accounts[0].refunded) == (6, 0)
}

test "a replacement that turns out to be overissued is covered in its turn" {
  var ledger = ledger_of([issue(2021, 10), issue(2022, 10)], [sale("a", 2021, 10, [2022])])
  apply_survey(edit ledger, by_year([(2021, 4), (2022, 10)]), Map())
  start = ledger.journal.size
  apply_survey(edit ledger, by_year([(2021, 4), (2022, 5)]), Map())
  expect entries_since(ledger, start) == [:cancel(2022, :unsold, 4), :void(1, 1), :refund(0, 1)]
}

// Sale a is promised 10 credits of 2025, and sale b 30.
fn ledger_with_promises() -> Ledger {
  var ledger =
    ledger_of([issue(2021, 40)], [sale("a", 2021, 10, [2025], :wait), sale("b", 2021, 30, [2025])])
  apply_survey(edit ledger, by_year([(2021, 0)]), by_year([(2025, 50)]))
  ledger
}

test "promises shrink in proportion when the forecast falls" {
  var ledger = ledger_with_promises()
  start = ledger.journal.size
  apply_survey(edit ledger, Map(), by_year([(2025, 32)]))
  expect entries_since(ledger, start) == [:release(0, 2025, 2), :release(1, 2025, 6), :refund(1, 6)]

  apply_survey(edit ledger, Map(), Map())
  expect (ledger.accounts[0].owed, ledger.accounts[1].refunded) == (10, 30)
}

test "promises become serial numbers when their year is issued" {
  var ledger = ledger_with_promises()
  ledger.record(:issue(issue(2025, 20, reserve: 4)))
  keep_promises(edit ledger, 2025)
  expect ledger.lots[2..].map(lot => (lot.account, lot.first, lot.last, lot.origin)) == [
    (0, 1, 5, :replacement(:unsold)),
    (1, 6, 16, :replacement(:unsold)),
    (1, 17, 20, :replacement(:reserve)),
  ]
  expect ledger.accounts.map(account => (account.promised_from(2025), account.owed))
    == [(0, 5), (0, 15)]
}

const years: List<Year> = [2021, 2022, 2023, 2024, 2025]

fn sell_some(edit ledger: Ledger, edit rng: random.Rng) {
  for _ in 0..4 {
    year = years[rng.below(years.size)]
    unsold = ledger.vintages.get(year)?.unsold else 0
    if unsold == 0 { continue }
    accepts = years.filter(_ => rng.below(2) == 0)
    id = "sale {ledger.accounts.size}"
    ledger.record(
      :sell(
        sale(
          id,
          year,
          1 + rng.below(unsold),
          accepts,
          if rng.below(2) == 0 { :wait } else { :refund },
        )
      )
    )
  }
}

// Nobody went without while a year that they accept had credits to spare, and nothing was promised
// that isn't expected.
fn expect_no_harm(before: Ledger, after: Ledger, forecast: Map<Year, Credits>) {
  for year in years {
    promised = after.accounts.sum(account => Int(account.promised.get(year) else 0))
    expected = forecast.get(year) else 0
    expect promised <= expected

    stock = if after.vintages.get(year) is some(kept) { kept.unsold + kept.reserve } else { 0 }
    for index, account in after.accounts {
      went_without = account.owed > 0 or account.refunded > before.accounts[index].refunded
      if went_without and account.sale.accepts.has(year) { expect stock + expected - promised == 0 }
      if account.sale.if_not_replaced is :refund { expect account.owed == 0 }
    }
  }
}

test "years of issues, sales and surveys harm nobody, and a repeated survey changes nothing" (
  seed: u64,
) {
  var rng = random.new(seed), ledger = Ledger.new()
  for index, latest in years {
    credits = rng.below(40)
    ledger.record(:issue(issue(latest, credits, rng.below(credits / 3 + 1))))
    keep_promises(edit ledger, latest)
    sell_some(edit ledger, edit rng)

    supported = Map<Year, Credits>.of(years[..index + 1], year => (year, rng.below(35)))
    forecast = Map<Year, Credits>.of(years[index + 1..], year => (year, rng.below(8)))
    before = copy ledger
    apply_survey(edit ledger, supported, forecast)
    expect_no_harm(before, ledger, forecast)

    entries = ledger.journal.size
    apply_survey(edit ledger, supported, forecast)
    expect ledger.journal.size == entries
  }
}
