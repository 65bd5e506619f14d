// What it means for a notice to be true, as terms for claims. None of them is built.
part of notice

spec fn times_listed(runs: [Run], year: Year, serial: Int) -> Int {
  runs.count(run => run.year == year and run.first <= serial <= run.last)
}

// The highest of a year's serial numbers are the canceled ones.
spec fn times_canceled(ledger: Ledger, year: Year, serial: Int) -> Int {
  issued = ledger.vintages.get(year)?.issue.credits else 0
  if issued - canceled_in(ledger.vintages, year) < serial <= issued { 1 } else { 0 }
}
