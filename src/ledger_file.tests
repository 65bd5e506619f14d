import ./samples { issue, ledger_of, sale }

fn with_every_kind_of_entry() -> Ledger {
  var ledger =
    ledger_of([issue(2021, 10), issue(2022, 5, reserve: 2)], [sale("a", 2021, 8, [2022, 2024])])
  entries: List<Entry> = [
    :cancel(2021, :unsold, 2),
    :void(0, 6),
    :replace(0, 2022, :reserve, 2),
    :promise(0, 2024, 3),
    :release(0, 2024, 1),
    :refund(0, 1),
    :currency("USD"),
    :settlement("Lakeside", "March"),
    :amend(0, [2024, 2025], :refund),
  ]
  for entry in entries { ledger.record(entry) }
  ledger
}

test "a ledger reads back as it was" {
  ledger = with_every_kind_of_entry()
  expect decode(encode(ledger)) == ledger
}

test "a file that covers a credit twice is refused" {
  edited = encode(with_every_kind_of_entry()).replace(`"refund":[0,1]`, `"refund":[0,3]`)
  expect decode(edited) fails BadEntry { number: 9, reason: :not_owed }
}

test "a file with a second currency is refused" {
  edited = encode(with_every_kind_of_entry()).replace(`"USD"}`, `"USD"},{"currency":"KES"}`)
  expect decode(edited) fails BadEntry { number: 11, reason: :repeated_currency }
}

test "a file whose amendment drops a year that's still promised is refused" {
  edited = encode(with_every_kind_of_entry()).replace("[2024,2025]", "[2025]")
  expect decode(edited) fails BadEntry { number: 12, reason: :still_promised(2024) }
}

test "a file that's cut short or isn't a ledger is refused" {
  saved = encode(with_every_kind_of_entry())
  expect decode(each("", `{}`, saved[..saved.size - 3])) fails json.Error { .. }
}

test "any entries are either recorded or refused" (entries: List<Entry>) {
  var ledger = with_every_kind_of_entry()
  for entry in entries {
    ledger.record(entry) catch _ {}
  }

  expect decode(encode(ledger)) == ledger
}
