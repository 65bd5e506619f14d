// Reports, statements, notices and the history as text, for people to read.
import printf { replace_control_chars }
import time { Year }
import unicode { Align }
import ./ledger { Stock }
import ./notice { BuyerNotice, Notice, Run, SaleNotice }
import ./report { Cover, Report }
import ./settlement { Settlement, Summary }
import ./statement { SaleStatement, Statement }
import ./values { Money }

// The project's summary, and then every buyer's statement.
pub fn whole_report(report: Report) -> Text {
  var sections: List<Text> = [heading(report), years_table(report)]
  if not report.future_years.is_empty() { sections.push(future_table(report)) }
  sections.push(cover_table(report.cover, report.currency))
  if not report.debts.is_empty() { sections.push(debts_table(report)) }
  for statement in report.statements { sections.push(statement_body(statement)) }
  sections.join("\n")
}

// One buyer's statement, with nothing about the others.
pub fn one_statement(report: Report, statement: Statement) -> Text {
  "{heading(report)}\n{statement_body(statement)}"
}

// The same, as it stood after a numbered settlement.
pub fn past_statement(settlement: Settlement, statement: Statement) -> Text {
  title = totals_heading(settlement.project, settlement.survey, settlement.settled)
  "{title}\n{statement_body(statement)}"
}

// What a settlement changed in the stock, and then for each buyer.
pub fn whole_notice(notice: Notice) -> Text {
  var sections: List<Text> = [
    changes_heading(notice.number, notice.project, notice.survey, notice.settled),
    stock_table(notice) + line("Total refund to pay: {money(notice.refund, notice.currency)}"),
  ]
  for told in notice.buyers { sections.push(notice_body(told)) }
  sections.join("\n")
}

// One buyer's notice, with nothing about the stock or the others.
pub fn one_notice(told: BuyerNotice) -> Text {
  "{changes_heading(told.number, told.project, told.survey, told.settled)}\n{notice_body(told)}"
}

pub fn history_table(summaries: [Summary]) -> Text {
  if summaries.is_empty() { return line("No settlements yet") }

  var rows: List<List<Text>> = [
    ["Settlement", "Survey", "Canceled", "Voided", "Replaced", "Refund"],
  ]
  for summary in summaries {
    rows.push([
      "{summary.number}",
      summary.survey,
      summary.canceled.with_commas(),
      summary.voided.with_commas(),
      summary.replaced.with_commas(),
      money(summary.refund, summary.currency),
    ])
  }

  unicode.format_table(rows, [:right, :left, :right, :right, :right, :right])
}

fn heading(report: Report) -> Text {
  totals_heading(report.project, report.survey, report.settled)
}

fn totals_heading(project: Str, survey: Str, settled: Bool) -> Text {
  marked(line(project) + line("Totals to date, after the survey: {survey}"), settled)
}

fn changes_heading(number: Int, project: Str, survey: Str, settled: Bool) -> Text {
  marked(
    line(project) + line("Changes in settlement {number}, after the survey: {survey}"),
    settled,
  )
}

fn marked(title: Str, settled: Bool) -> Text {
  if settled { return title }
  title + line("PREVIEW: not settled, so figures and serial numbers may change")
}

fn years_table(report: Report) -> Text {
  rows = report.years.map(year => {
    counts = [
      year.issued,
      year.supported,
      year.overissued,
      year.canceled,
      year.voided,
      year.surplus,
      year.unsold,
      year.reserve,
    ]
    row("{year.year}", counts)
  })

  figures(
    [
      [
        "Year", "Issued", "Supported", "Overissued", "Canceled", "Voided", "Surplus", "Unsold left",
        "Reserve left",
      ],
    ] + rows
  )
}

fn future_table(report: Report) -> Text {
  rows = report.future_years.map(year => row("{year.year}", [year.forecast, year.promised]))
  figures([["Future year", "Forecast", "Promised"]] + rows)
}

fn cover_table(cover: Cover, currency: Str) -> Text {
  figures([
    row("Overissued", [cover.overissued]),
    row("  canceled from unsold stock", [cover.canceled_unsold]),
    row("  canceled from the reserve", [cover.canceled_reserve]),
    row("  replaced from unsold stock", [cover.replaced_from_unsold]),
    row("  replaced from the reserve", [cover.replaced_from_reserve]),
    row("  promised from future issues", [cover.promised]),
    row("  refunded, for {money(cover.refund, currency)}", [cover.refunded]),
    row("  still owed", [cover.owed]),
  ])
}

fn debts_table(report: Report) -> Text {
  rows =
    report.debts.map(debt => row("{debt.buyer}, sale {debt.sale} of {debt.year}", [debt.credits]))
  figures([["Still owed to", "Credits"]] + rows)
}

fn statement_body(statement: Statement) -> Text {
  currency = statement.currency
  var text = line("Statement for {statement.buyer}")
  for sale in statement.sales {
    text.add(line("  Sale {sale.id}: {sale.bought.with_commas()} bought, of {sale.year}"))
    text.add(items_table(sale_rows(sale, currency)))
  }

  text + line("  Refund to date: {money(statement.refund, currency)}")
}

fn sale_rows(sale: SaleStatement, currency: Str) -> List<List<Text>> {
  var rows = List<List<Text>>(), void_rows = List<List<Text>>()
  for held in sale.serials {
    run = Run { year: held.year, first: held.first, last: held.last }
    match held.status {
      :confirmed => rows.push(run_item("    confirmed", run))
      :from_unsold => rows.push(replacement_item(run, :unsold))
      :from_reserve => rows.push(replacement_item(run, :reserve))
      // These have no count, so that the column adds up to what was bought.
      :void => void_rows.push(["    now void", "", serials(run)])
    }
  }

  for promise in sale.promises {
    rows.push(item("    promised", promise.credits, "from the issue for {promise.year}"))
  }

  if sale.refunded > 0 {
    rows.push(item("    refunded", sale.refunded, money(sale.refund, currency)))
  }

  if sale.owed > 0 { rows.push(item("    still owed", sale.owed, "")) }
  rows.append(void_rows)
  rows
}

fn stock_table(notice: Notice) -> Text {
  var rows = List<List<Text>>()
  for issue in notice.issued {
    detail = "for {issue.year}, with {issue.reserve.with_commas()} in the reserve"
    rows.push(item("  issued", issue.credits, detail))
  }

  for run in notice.canceled { rows.push(run_item("  canceled", run)) }
  if rows.is_empty() { "" } else { line("Stock") + items_table(rows) }
}

fn notice_body(told: BuyerNotice) -> Text {
  var text = line("Notice for {told.buyer}")
  if told.sales.is_empty() { text.add(line("  No change")) }
  for sale in told.sales {
    text.add(line("  Sale {sale.id}"))
    text.add(items_table(change_rows(sale, told.currency)))
  }

  text + line("  Refund to pay: {money(told.refund, told.currency)}")
}

fn change_rows(sale: SaleNotice, currency: Str) -> List<List<Text>> {
  var rows = List<List<Text>>()
  if sale.amended is some(amended) {
    if amended.accepts is some(years) {
      detail = "accepts {year_list(years.after)} (was {year_list(years.before)})"
      rows.push(["    amended", "", detail])
    }

    if amended.no_longer_waits { rows.push(["    amended", "", "no longer waits"]) }
  }

  for given in sale.given {
    run = Run { year: given.year, first: given.first, last: given.last }
    rows.push(match given.how {
      :bought => run_item("    bought", run)
      :from_unsold => replacement_item(run, :unsold)
      :from_reserve => replacement_item(run, :reserve)
    })
  }

  for run in sale.voided { rows.push(run_item("    now void", run)) }
  for promise in sale.promises {
    detail = "from the issue for {promise.year}, was {promise.before.with_commas()}"
    rows.push(item("    promised", promise.after, detail))
  }

  if sale.refunded > 0 {
    rows.push(item("    refunded", sale.refunded, money(sale.refund, currency)))
  }

  if sale.owed is some(debt) {
    rows.push(item("    still owed", debt.after, "was {debt.before.with_commas()}"))
  }

  rows
}

// A table whose rows each have an indented label, a count and a detail.
fn items_table(rows: [List<Text>]) -> Text { unicode.format_table(rows, [:left, :right]) }

fn item(label: Str, credits: Int, take detail: Text) -> List<Text> {
  [label, credits.with_commas(), detail]
}

fn run_item(label: Str, run: Run) -> List<Text> { item(label, credits_in(run), serials(run)) }

fn replacement_item(run: Run, stock: Stock) -> List<Text> {
  item("    replaced", credits_in(run), match stock {
    :unsold => "{serials(run)}, from unsold stock"
    :reserve => "{serials(run)}, from the reserve"
  })
}

fn credits_in(run: Run) -> Int { run.last - run.first + 1 }

fn year_list(years: [Year]) -> Text {
  if years.is_empty() { "none" } else { years.map(year => "{year}").join(", ") }
}

fn serials(run: Run) -> Text {
  start = "{run.year}-{run.first.zero_pad(6)}"
  if run.first == run.last { start } else { "{start} to {run.year}-{run.last.zero_pad(6)}" }
}

fn money(amount: Money, currency: Str) -> Text { "{amount.text().with_commas()} {currency}" }

// A name with a line break in it could otherwise forge a line of a statement.
fn line(text: Str) -> Text { "{replace_control_chars(text)}\n" }

fn row(label: Str, counts: [Int]) -> List<Text> {
  var cells: List<Text> = [label]
  for count in counts { cells.push(count.with_commas()) }
  cells
}

// A table with labels in its first column, and numbers in the rest.
fn figures(rows: [List<Text>]) -> Text {
  unicode.format_table(rows, List.filled_by(rows[0].size, column => if column == 0 {
    Align.left
  } else {
    :right
  }))
}
