// These tests read the printed text, over drawn histories. What they expect comes from the ledger,
// and not from a Report or a Statement.
import ./histories { Step, history, promised_from, years }
import ./ledger { Account, Ledger, Lot, Origin, Sale }

// The second history has counts with commas, and serial numbers of more than six digits.
fn small_and_large(seed: u64) -> List<Step> { history(seed) + history(seed, scale: 40_009) }

fn report_of(step: Step) -> Report {
  Report.new(step.project, step.survey, step.revision, step.revision.ledger)
}

// The example's report checks the padding.
fn unpadded(text: Str) -> List<Text> { text.lines().map(padded => padded.words().list().join(" ")) }

fn number(value: Int) -> Text {
  if value < 1000 { "{value}" } else { "{number(value / 1000)},{"{1000 + value % 1000}"[1..]}" }
}

fn dollars(cents: Int) -> Text { "{number(cents / 100)}.{cents / 10 % 10}{cents % 10} USD" }

fn cents_due(account: Account) -> Int { account.sale.price.units * account.refunded }

fn serial_range(year: Int, first: Int, last: Int) -> Text {
  Set.of([first, last]).map(serial => "{year}-{"{serial}".pad_start(6, '0')}").join(" to ")
}

fn expected_sale(ledger: Ledger, index: Size) -> List<Text> {
  account = ledger.accounts[index]
  sale = account.sale
  var lines: List<Text> = ["Sale {sale.id}: {number(sale.credits)} bought, of {sale.year}"]
  var void = List<Text>()
  for lot in ledger.lots.filter(one => one.account == index) {
    end = lot.last - lot.voided
    if end < lot.last {
      void.push("now void {serial_range(lot.year, end + 1, lot.last)}")
    }

    if end < lot.first { continue }

    held = "{number(end - lot.first + 1)} {serial_range(lot.year, lot.first, end)}"
    lines.push(match lot.origin {
      :purchase => "confirmed {held}"
      :replacement(:unsold) => "replaced {held}, from unsold stock"
      :replacement(:reserve) => "replaced {held}, from the reserve"
    })
  }

  for year in years {
    credits = account.promised.get(year) else 0
    if credits > 0 {
      lines.push("promised {number(credits)} from the issue for {year}")
    }
  }

  if account.refunded > 0 {
    lines.push("refunded {number(account.refunded)} {dollars(cents_due(account))}")
  }

  if account.owed > 0 { lines.push("still owed {number(account.owed)}") }
  lines + void
}

fn expected_statements(ledger: Ledger) -> List<List<Text>> {
  buyers = ledger.accounts.map(account => account.sale.buyer.trim().lower_ascii())
  Set.of(buyers).map(buyer => {
    var lines = List<Text>(), cents = 0
    for index, account in ledger.accounts {
      if buyers[index] != buyer { continue }
      if lines.is_empty() { lines.push("Statement for {account.sale.buyer.trim()}") }
      lines += expected_sale(ledger, index)
      cents += cents_due(account)
    }

    lines + ["Refund to date: {dollars(cents)}"]
  })
}

const expected_heading: List<Text> = ["Test", "Totals to date, after the survey: test", ""]

test "each buyer's printed statement says just what the ledger holds for them" (seed: u64) {
  for step in small_and_large(seed) {
    report = report_of(step)
    expect report.statements.map(told => unpadded(one_statement(report, told)))
      == expected_statements(step.revision.ledger).map(lines => expected_heading + lines)
  }
}

fn length(lot: Lot) -> Int { lot.last - lot.first + 1 }

fn expected_years(step: Step) -> List<Text> {
  ledger = step.revision.ledger
  var lines: List<Text> = [
    "Year Issued Supported Overissued Canceled Voided Surplus Unsold left Reserve left",
  ]
  for issue in step.project.issues.sorted_by(one => one.year) {
    vintage = ledger.vintages.get(issue.year) else panic("every issue is entered")
    lots = ledger.lots.filter(lot => lot.year == issue.year)
    voided = lots.sum(lot => Int(lot.voided))
    canceled = issue.credits - lots.sum(length) - vintage.unsold - vintage.reserve
    earned = step.earned_in(issue.year)
    surplus = earned - (issue.credits - canceled - voided)
    counts: List<Int> = [issue.credits, earned, canceled + voided, canceled, voided, surplus]
    left = "{number(vintage.unsold)} {number(vintage.reserve)}"
    lines.push("{issue.year} {counts.map(number).join(" ")} {left}")
  }

  future = years.filter(year => step.project.future_years.has(year))
  if not future.is_empty() { lines += ["", "Future year Forecast Promised"] }
  for year in future {
    lines.push("{year} {number(step.earned_in(year))} {number(promised_from(ledger, year))}")
  }

  lines
}

// This adds up the journal, which the report doesn't read.
fn expected_cover(ledger: Ledger) -> List<Text> {
  var canceled = [0, 0], replaced = [0, 0], voided = 0, promised = 0, refunded = 0
  for entry in ledger.journal {
    match entry {
      :issue(_) | :sell(_) | :amend(..) | :currency(_) | :settlement(..) => {}
      :cancel(_, stock, credits) => canceled[Int(stock)] += credits
      :void(_, credits) => voided += credits
      :replace(_, _, stock, credits) => replaced[Int(stock)] += credits
      :promise(_, _, credits) => promised += credits
      :release(_, _, credits) => promised -= credits
      :refund(_, credits) => refunded += credits
    }
  }

  [
    "Overissued {number(canceled.sum() + voided)}",
    "canceled from unsold stock {number(canceled[0])}",
    "canceled from the reserve {number(canceled[1])}",
    "replaced from unsold stock {number(replaced[0])}",
    "replaced from the reserve {number(replaced[1])}",
    "promised from future issues {number(promised)}",
    "refunded, for {dollars(ledger.accounts.sum(cents_due))} {number(refunded)}",
    "still owed {number(voided - replaced.sum() - promised - refunded)}",
  ]
}

test "the printed report says just what the ledger holds, and lists every debt" (seed: u64) {
  for step in small_and_large(seed) {
    ledger = step.revision.ledger
    var lines = expected_heading + expected_years(step) + [""] + expected_cover(ledger)
    waiting = ledger.accounts.filter(account => account.owed > 0)
    if not waiting.is_empty() { lines += ["", "Still owed to Credits"] }
    for account in waiting {
      sale = account.sale
      lines += unpadded("{sale.buyer}, sale {sale.id} of {sale.year} {number(account.owed)}")
    }

    for told in expected_statements(ledger) { lines += [""] + told }
    expect unpadded(whole_report(report_of(step))) == lines
  }
}

// The serial numbers that a line of a statement names, one at a time.
fn serials_on(printed: Str) -> List<(Int, Int)> {
  ends = printed.replace(",", "").words().filter_map(word => {
    (year, serial) = word.cut('-')
    (try year.to_int(), try (try serial).to_int())
  })

  (year, first) = ends.first() else return []
  List.filled_by(ends[ends.size - 1].1 - first + 1, offset => (year, first + offset))
}

// This one knows nothing of the ledger, like an auditor who has collected the buyers' statements.
test "no printed serial number reaches two buyers, vanishes or comes back from being void" (
  seed: u64,
) {
  var owners = Map<(Int, Int), Text>(), void = Set<(Int, Int)>()
  for step in history(seed) {
    var buyer = "", listed = Set<(Int, Int)>()
    for printed in unpadded(whole_report(report_of(step))) {
      if printed.strip_prefix("Statement for ") is some(name) { buyer = name }
      for serial in serials_on(printed) {
        expect listed.add(serial) and owners.get_or_insert(serial, buyer) == buyer
        if printed.starts_with("now void") { void.add(serial) } else { expect not void.has(serial) }
      }
    }

    expect listed.size == owners.size
      and listed.size >= step.project.sales.sum(sold => Int(sold.credits))
    for year in years {
      expect listed.difference(void).count(serial => serial.0 == year) <= step.earned_in(year)
    }
  }
}

fn expected_years_of(sale: Sale) -> Text {
  accepted = years.filter(year => sale.accepts.has(year)).map(year => "{year}")
  if accepted.is_empty() { "none" } else { accepted.join(", ") }
}

fn expected_amendment(was: Sale, now: Sale) -> List<Text> {
  var lines = List<Text>()
  (before, after) = (expected_years_of(was), expected_years_of(now))
  if before != after { lines.push("amended accepts {after} (was {before})") }
  if was.if_not_replaced != now.if_not_replaced { lines.push("amended no longer waits") }
  lines
}

test "in a printed notice, a sale begins with just how the project amended it" (seed: u64) {
  for step in history(seed) {
    planned = Settlement.preview(step.project, step.survey, step.before)
    lines = planned.map(one => unpadded(whole_notice(Notice.new(one)))) else []
    var amended = 0
    for account in step.before.accounts {
      expected = expected_amendment(account.sale, step.terms_of(account.sale.id))
      if expected.is_empty() { continue }

      start = lines.find("Sale {account.sale.id}") else panic("an amended sale is listed")
      expect lines[start + 1..].first_items(expected.size) == expected
      amended += expected.size
    }

    expect lines.count(printed => printed.starts_with("amended")) == amended
  }
}
