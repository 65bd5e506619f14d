// Reports, statements, notices and the history as text, for people to read.
import printf { replace_control_chars }
import time { Year }
import unicode { Align }
import ./notice { BuyerNotice, Notice, SaleNotice }
import ./report { Cover, Report }
import ./settlement { Settlement, Summary }
import ./statement { SaleStatement, Statement }
import ./values { Money }

// The project's summary, and then every buyer's statement.
pub fn whole_report(report: Report) -> Text {
  var sections: List<Text> = [heading(report), years_table(report)]
  if not report.future_years.is_empty() { sections.push(future_table(report)) }
  sections.push(cover_table(report.cover, report.currency))
  if not report.debts.is_empty() { sections.push(debts_table(report)) }
  for statement in report.statements { sections.push(statement_body(statement)) }
  sections.join("\n")
}

// One buyer's statement, with nothing about the others.
pub fn one_statement(report: Report, statement: Statement) -> Text {
  "{heading(report)}\n{statement_body(statement)}"
}

// The same, as it stood after a numbered settlement.
pub fn past_statement(settlement: Settlement, statement: Statement) -> Text {
  title = totals_heading(settlement.project, settlement.survey, settlement.settled)
  "{title}\n{statement_body(statement)}"
}

// What a settlement changed in the stock, and then for each buyer.
pub fn whole_notice(notice: Notice) -> Text {
  var sections: List<Text> = [
    changes_heading(notice.number, notice.project, notice.survey, notice.settled),
    stock_table(notice) + line("Total refund to pay: {money(notice.refund, notice.currency)}"),
  ]
  for told in notice.buyers { sections.push(notice_body(told)) }
  sections.join("\n")
}

// One buyer's notice, with nothing about the stock or the others.
pub fn one_notice(told: BuyerNotice) -> Text {
  "{changes_heading(told.number, told.project, told.survey, told.settled)}\n{notice_body(told)}"
}

pub fn history_table(summaries: [Summary]) -> Text {
  if summaries.is_empty() { return line("No settlements yet") }

  var rows: List<List<Text>> = [
    ["Settlement", "Survey", "Canceled", "Voided", "Replaced", "Refund"],
  ]
  for summary in summaries {
    rows.push([
      "{summary.number}",
      summary.survey,
      summary.canceled.with_commas(),
      summary.voided.with_commas(),
      summary.replaced.with_commas(),
      money(summary.refund, summary.currency),
    ])
  }

  unicode.format_table(rows, [:right, :left, :right, :right, :right, :right])
}

fn heading(report: Report) -> Text {
  totals_heading(report.project, report.survey, report.settled)
}

fn totals_heading(project: Str, survey: Str, settled: Bool) -> Text {
  marked(line(project) + line("Totals to date, after the survey: {survey}"), settled)
}

fn changes_heading(number: Int, project: Str, survey: Str, settled: Bool) -> Text {
  marked(
    line(project) + line("Changes in settlement {number}, after the survey: {survey}"),
    settled,
  )
}

fn marked(title: Str, settled: Bool) -> Text {
  if settled { return title }
  title + line("PREVIEW: not settled, so figures and serial numbers may change")
}

fn years_table(report: Report) -> Text {
  rows = report.years.map(year => {
    counts = [
      year.issued,
      year.supported,
      year.overissued,
      year.canceled,
      year.voided,
      year.surplus,
      year.unsold,
      year.reserve,
    ]
    row("{year.year}", counts)
  })

  figures(
    [
      [
        "Year", "Issued", "Supported", "Overissued", "Canceled", "Voided", "Surplus", "Unsold left",
        "Reserve left",
      ],
    ] + rows
  )
}

fn future_table(report: Report) -> Text {
  rows = report.future_years.map(year => row("{year.year}", [year.forecast, year.promised]))
  figures([["Future year", "Forecast", "Promised"]] + rows)
}

fn cover_table(cover: Cover, currency: Str) -> Text {
  figures([
    row("Overissued", [cover.overissued]),
    row("  canceled from unsold stock", [cover.canceled_unsold]),
    row("  canceled from the reserve", [cover.canceled_reserve]),
    row("  replaced from unsold stock", [cover.replaced_from_unsold]),
    row("  replaced from the reserve", [cover.replaced_from_reserve]),
    row("  promised from future issues", [cover.promised]),
    row("  refunded, for {money(cover.refund, currency)}", [cover.refunded]),
    row("  still owed", [cover.owed]),
  ])
}

fn debts_table(report: Report) -> Text {
  rows =
    report.debts.map(debt => row("{debt.buyer}, sale {debt.sale} of {debt.year}", [debt.credits]))
  figures([["Still owed to", "Credits"]] + rows)
}

fn statement_body(statement: Statement) -> Text {
  currency = statement.currency
  var text = line("Statement for {statement.buyer}")
  for sale in statement.sales {
    text.add(line("  Sale {sale.id}: {sale.bought.with_commas()} bought, of {sale.year}"))
    text.add(unicode.format_table(sale_rows(sale, currency), [:left, :right]))
  }

  text + line("  Refund to date: {money(statement.refund, currency)}")
}

fn sale_rows(sale: SaleStatement, currency: Str) -> List<List<Text>> {
  var rows = List<List<Text>>()
  for run in sale.serials {
    credits = run.last - run.first + 1
    range = serials(run.year, run.first, run.last)
    match run.status {
      :confirmed => rows.push(item("confirmed", credits, range))
      :from_unsold => rows.push(item("replaced", credits, "{range}, from unsold stock"))
      :from_reserve => rows.push(item("replaced", credits, "{range}, from the reserve"))
      :void => {}
    }
  }

  for promise in sale.promises {
    rows.push(item("promised", promise.credits, "from the issue for {promise.year}"))
  }

  refund = money(sale.refund, currency)
  if sale.refunded > 0 { rows.push(item("refunded", sale.refunded, refund)) }
  if sale.owed > 0 { rows.push(item("still owed", sale.owed, "")) }

  // These have no count, so that the column adds up to what was bought.
  for run in sale.serials {
    if run.status is :void {
      rows.push(["    now void", "", serials(run.year, run.first, run.last)])
    }
  }

  rows
}

fn stock_table(notice: Notice) -> Text {
  var rows = List<List<Text>>()
  for issue in notice.issued {
    detail = "for {issue.year}, with {issue.reserve.with_commas()} in the reserve"
    rows.push(["  issued", issue.credits.with_commas(), detail])
  }

  for run in notice.canceled {
    credits = run.last - run.first + 1
    rows.push(["  canceled", credits.with_commas(), serials(run.year, run.first, run.last)])
  }

  if rows.is_empty() { "" } else { line("Stock") + unicode.format_table(rows, [:left, :right]) }
}

fn notice_body(told: BuyerNotice) -> Text {
  var text = line("Notice for {told.buyer}")
  if told.sales.is_empty() { text.add(line("  No change")) }
  for sale in told.sales {
    text.add(line("  Sale {sale.id}"))
    text.add(unicode.format_table(change_rows(sale, told.currency), [:left, :right]))
  }

  text + line("  Refund to pay: {money(told.refund, told.currency)}")
}

fn change_rows(sale: SaleNotice, currency: Str) -> List<List<Text>> {
  var rows = List<List<Text>>()
  if sale.amended is some(amended) {
    if amended.accepts is some(years) {
      detail = "accepts {year_list(years.after)} (was {year_list(years.before)})"
      rows.push(["    amended", "", detail])
    }

    if amended.no_longer_waits { rows.push(["    amended", "", "no longer waits"]) }
  }

  for run in sale.given {
    credits = run.last - run.first + 1
    range = serials(run.year, run.first, run.last)
    rows.push(match run.how {
      :bought => item("bought", credits, range)
      :from_unsold => item("replaced", credits, "{range}, from unsold stock")
      :from_reserve => item("replaced", credits, "{range}, from the reserve")
    })
  }

  for run in sale.voided {
    rows.push(item("now void", run.last - run.first + 1, serials(run.year, run.first, run.last)))
  }

  for promise in sale.promises {
    detail = "from the issue for {promise.year}, was {promise.before.with_commas()}"
    rows.push(item("promised", promise.after, detail))
  }

  if sale.refunded > 0 {
    rows.push(item("refunded", sale.refunded, money(sale.refund, currency)))
  }

  if sale.owed is some(debt) {
    rows.push(item("still owed", debt.after, "was {debt.before.with_commas()}"))
  }

  rows
}

fn item(label: Str, credits: Int, detail: Str) -> List<Text> {
  ["    {label}", credits.with_commas(), detail]
}

fn year_list(years: [Year]) -> Text {
  if years.is_empty() { "none" } else { years.map(year => "{year}").join(", ") }
}

fn serials(year: Int, first: Int, last: Int) -> Text {
  start = "{year}-{first.zero_pad(6)}"
  if first == last { start } else { "{start} to {year}-{last.zero_pad(6)}" }
}

fn money(amount: Money, currency: Str) -> Text { "{amount.text().with_commas()} {currency}" }

// A name with a line break in it could otherwise forge a line of a statement.
fn line(text: Str) -> Text { "{replace_control_chars(text)}\n" }

fn row(label: Str, counts: [Int]) -> List<Text> {
  var cells: List<Text> = [label]
  for count in counts { cells.push(count.with_commas()) }
  cells
}

// A table with labels in its first column, and numbers in the rest.
fn figures(rows: [List<Text>]) -> Text {
  unicode.format_table(rows, List.filled_by(rows[0].size, column => if column == 0 {
    Align.left
  } else {
    :right
  }))
}
