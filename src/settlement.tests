import ./samples { issue, ledger_of, sale }

fn voided(ledger: Ledger) -> List<Credits> { ledger.lots.map(lot => lot.voided) }

// The year has 20 unsold credits, 10 in reserve and 70 sold.
fn withdrawn(supported: Credits) -> Text {
  var ledger = ledger_of(
    [issue(2021, 100, reserve: 10), issue(2022, 9)],
    [sale("a", 2021, 10), sale("other year", 2022, 9), sale("b", 2021, 60)],
  )
  withdraw_excess(edit ledger, 2021, supported)
  year = ledger.vintages.get(2021) else panic("it's issued")
  "{year.canceled_unsold} unsold, {year.canceled_reserve} reserve, {voided(ledger)}"
}

test withdrawn {
  150 => "0 unsold, 0 reserve, [0, 0, 0]"
  100 => "0 unsold, 0 reserve, [0, 0, 0]"
  85  => "15 unsold, 0 reserve, [0, 0, 0]"
  70  => "20 unsold, 10 reserve, [0, 0, 0]"
  69  => "20 unsold, 10 reserve, [0, 0, 1]"
  56  => "20 unsold, 10 reserve, [2, 0, 12]"
  0   => "20 unsold, 10 reserve, [10, 0, 60]"
}

test "of two equal holders, the earlier loses an odd credit" {
  var ledger = ledger_of([issue(2021, 10)], [sale("a", 2021, 5), sale("b", 2021, 5)])
  withdraw_excess(edit ledger, 2021, 7)
  expect voided(ledger) == [2, 1]
}

test "a second survey withdraws only the further excess" {
  var ledger = ledger_of([issue(2021, 10)], [sale("a", 2021, 10)])
  for supported in [7, 7, 9, 5] { withdraw_excess(edit ledger, 2021, supported) }
  expect voided(ledger) == [5]
}
