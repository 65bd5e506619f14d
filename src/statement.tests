import ./ledger { Entry, Sale }
import ./samples { issue, ledger_of, sale }

test "a statement accounts for every credit, and lists its serial numbers" {
  var ledger = ledger_of(
    [issue(2021, 30), issue(2022, 9, reserve: 4)],
    [sale("other", 2021, 5), sale("a", 2021, 20, [2022, 2024, 2025])],
  )
  entries: List<Entry> = [
    :void(1, 15),
    :replace(1, 2022, :unsold, 2),
    :replace(1, 2022, :reserve, 4),
    :void(2, 2),
    :promise(1, 2025, 6),
    :promise(1, 2024, 1),
    :release(1, 2024, 1),
    :refund(1, 3),
  ]
  for entry in entries { ledger.record(entry) }

  expect statements(ledger, "USD", true)[1].sales == [
    SaleStatement {
      id: "a",
      year: 2021,
      bought: 20,
      confirmed: 5,
      replaced: 4,
      promised: 6,
      refunded: 3,
      owed: 2,
      refund: 7.50,
      serials: [
        Serials { year: 2021, first: 6, last: 10, status: :confirmed },
        Serials { year: 2021, first: 11, last: 25, status: :void },
        Serials { year: 2022, first: 1, last: 2, status: :void },
        Serials { year: 2022, first: 3, last: 6, status: :from_reserve },
      ],
      promises: [Promise { year: 2025, credits: 6 }],
    },
  ]
}

test "a buyer with several sales gets one statement, with each refund at its own price" {
  dearer = Sale { ..sale("again", 2021, 2), buyer: "ACME ", price: 10 }
  var ledger = ledger_of([issue(2021, 9)], [sale("Acme", 2021, 3), sale("Birch", 2021, 1), dearer])
  for entry in [Entry.void(0, 1), :refund(0, 1), :void(2, 2), :refund(2, 2)] {
    ledger.record(entry)
  }

  all = statements(ledger, "USD", true)
  expect all.map(one => "{one.buyer} {one.sales.size} {one.refund}")
    == ["Acme 2 22.50", "Birch 1 0.00"]
  expect all.map(one => one.is_for("acme")) == [true, false]
}
