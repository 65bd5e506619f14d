import ./histories { history, years }
import ./ledger { Entry, Sale }
import ./samples { issue, ledger_of, sale }
import ./statement { SaleStatement }

fn second_settlement(take books: Ledger, entries: [Entry]) -> Settlement {
  books.record(:currency("USD"))
  books.record(:settlement("Test", "Second"))
  for entry in entries { books.record(entry) }
  Settlement.recorded(books, 2)
}

test "a year's canceled stock is one run, below what was canceled before" {
  var books = ledger_of([issue(2022, 10, reserve: 3), issue(2021, 5), issue(2023, 5)], [])
  for entry in [Entry.cancel(2022, :unsold, 2), :cancel(2023, :unsold, 1)] { books.record(entry) }

  notice = Notice.new(second_settlement(books, [
    :issue(issue(2025, 0)),
    :issue(issue(2024, 7)),
    :cancel(2022, :unsold, 5),
    :cancel(2021, :unsold, 1),
    :cancel(2022, :reserve, 1),
  ]))
  expect notice.issued == [issue(2024, 7), issue(2025, 0)]
  expect notice.canceled
    == [Run { year: 2021, first: 5, last: 5 }, Run { year: 2022, first: 3, last: 8 }]
}

test "a buyer keeps the name and the place of their first sale, even if that didn't change" {
  again = Sale { ..sale("again", 2021, 2), buyer: "ACME " }
  sales = [sale("Acme", 2021, 3), sale("Birch", 2021, 1), sale("Cedar", 2021, 1), again]
  settlement = second_settlement(ledger_of([issue(2021, 9)], sales), [:void(1, 1), :void(3, 1)])
  expect Notice.new(settlement).buyers
      .map(told => "{told.buyer} {told.sales.map(one => one.id).join(" ")}")
    == ["Acme again", "Birch Birch"]
  expect BuyerNotice.new(settlement, " acme") == Notice.new(settlement).buyers[0]
  expect BuyerNotice.new(settlement, "cedar").sales == []
  expect BuyerNotice.new(settlement, "Dune") fails :no_buyer("Dune", 2)
}

test "promises and debts show only the net change" {
  var books = ledger_of([issue(2021, 9)], [sale("a", 2021, 9, [2022, 2023, 2024], :wait)])
  for entry in [Entry.void(0, 6), :promise(0, 2024, 2), :promise(0, 2023, 1)] {
    books.record(entry)
  }

  undone: List<Entry> = [:release(0, 2023, 1), :promise(0, 2023, 1)]
  expect Notice.new(second_settlement(books, undone)).buyers == []

  moved = second_settlement(books, undone + [Entry.release(0, 2024, 2), :promise(0, 2022, 2)])
  told = Notice.new(moved).buyers[0].sales[0]
  expect told.owed is none
  expect told.promises == [
    PromiseChange { year: 2022, before: 0, after: 2 },
    PromiseChange { year: 2024, before: 2, after: 0 },
  ]
}

test "an amendment lists the years in order and once each, however the contract has them" {
  books = ledger_of([issue(2021, 9)], [sale("a", 2021, 9, [2024, 2022, 2024])])
  amended = second_settlement(books, [:amend(0, [2025, 2023, 2023], :refund)])
  expect Notice.new(amended).buyers[0].sales[0].amended == Amendment {
    accepts: YearsChange { before: [2022, 2024], after: [2023, 2025] },
    no_longer_waits: false,
  }

  expect Notice.new(second_settlement(books, [:amend(0, [2022, 2024], :refund)])).buyers == []
}

fn notices(books: Ledger) -> List<Notice> {
  settlement.summaries(books).map(summary => Notice.new(Settlement.recorded(books, summary.number)))
}

fn serials(year: Int, first: Int, last: Int) -> List<(Int, Int)> {
  expect first <= last
  List.filled_by(last - first + 1, offset => (year, first + offset))
}

// What a buyer who has kept a sale's notices knows of it.
data Kept {
  held: Map<(Int, Int), How> = Map(),
  void: Set<(Int, Int)> = Set(),
  promised: Map<Year, Int> = Map(),
  refunded: Int = 0,
  refund: Money = 0,
  owed: Int = 0,
}

fn Kept.add(edit self, told: SaleNotice) {
  was = copy self
  for run in told.given {
    for serial in serials(run.year, run.first, run.last) { @held[serial] = run.how }
  }

  for serial in told.voided.flat_map(run => serials(run.year, run.first, run.last)) {
    expect @held.swap_remove(serial) is not none and @void.add(serial)
  }

  for change in told.promises {
    expect (@promised.swap_remove(change.year) else 0) == change.before
      and change.before != change.after
    if change.after > 0 { @promised[change.year] = change.after }
  }

  if told.owed is some(change) {
    expect @owed == change.before and change.before != change.after
    @owed = change.after
  }

  @refunded += told.refunded
  @refund += told.refund
  expect self != was or told.amended is not none
}

fn stated(told: SaleStatement) -> Kept {
  var kept = Kept { refunded: told.refunded, refund: told.refund, owed: told.owed }
  for promise in told.promises { kept.promised[promise.year] = promise.credits }
  for run in told.serials {
    for serial in serials(run.year, run.first, run.last) {
      match run.status {
        :confirmed => kept.held[serial] = :bought
        :from_unsold => kept.held[serial] = :from_unsold
        :from_reserve => kept.held[serial] = :from_reserve
        :void => _ = kept.void.add(serial)
      }
    }
  }

  kept
}

test "over a project's life, a sale's notices add up to its statement" (
  seed: u64,
  is_retail: Bool,
) {
  var kept = Map<Text, Kept>(), paid: Money = 0, done = 0
  for step in history(seed, is_retail: is_retail) {
    for notice in notices(step.revision.ledger)[done..] {
      done += 1
      paid += notice.refund
      for told in notice.buyers {
        expect told.refund == told.sales.sum(one => one.refund)
        for one in told.sales { kept.get_or_insert(one.id, Kept {}).add(one) }
      }
    }

    statements = statement.statements(step.revision.ledger, "USD", true)
    expect kept == Map.of(statements.flat_map(told => told.sales), one => (one.id, stated(one)))
    expect paid == statements.sum(told => told.refund)
  }
}

test "over a project's life, each serial number is given once, canceled once or still in stock" (
  seed: u64,
) {
  books = history(seed).last()?.revision.ledger else panic("a history has steps")
  var in_stock = Set<(Int, Int)>()
  for notice in notices(books) {
    for issued in notice.issued.filter(one => one.credits > 0) {
      for serial in serials(issued.year, 1, issued.credits) { expect in_stock.add(serial) }
    }

    given = notice.buyers.flat_map(told => told.sales).flat_map(one => one.given)
    gone = given.flat_map(run => serials(run.year, run.first, run.last))
      + notice.canceled.flat_map(run => serials(run.year, run.first, run.last))
    for serial in gone { expect in_stock.swap_remove(serial) }
  }

  for year in years {
    expect in_stock.count(serial => serial.0 == year)
      == (books.vintages.get(year).map(left => left.unsold + left.reserve) else 0)
  }
}

test "over a project's life, a notice never changes" (seed: u64) {
  for step in history(seed) {
    earlier = notices(step.before)
    expect notices(step.revision.ledger)[..earlier.size] == earlier
  }
}
