// Recalculates cookstove carbon credits after a survey, and covers the shortfall.
//
// This is all that another project sees. Read a Project and a Survey with `json.decode_strict`,
// call `Project.revise`, save the revision's ledger, and hand out a `Report.new`.
// `history` and `Settlement.recorded` tell of the settlements in a ledger that's saved.
pub module

import json
import ./src/formula
import ./src/fraction
import ./src/ledger
import ./src/ledger_file
import ./src/names
import ./src/notice
import ./src/printed
import ./src/project
import ./src/report
import ./src/settlement
import ./src/statement
import ./src/stoves
import ./src/values

// The input.
pub type Project = project.Project
pub type Survey = stoves.Survey
pub type Stoves = stoves.Stoves
pub type Batch = stoves.Batch
pub type Issue = ledger.Issue
pub type Sale = ledger.Sale
pub type Fallback = ledger.Fallback
pub type Name = values.Name
pub type Credits = values.Credits
pub type Count = values.Count
pub type Money = values.Money
pub type Price = values.Price
pub type Usage = stoves.Usage
pub type Fraction = fraction.Fraction

// The ledger, which callers can read, but can change only by a revision.
pub type Revision = project.Revision
pub type Ledger = ledger.Ledger
pub type Vintage = ledger.Vintage
pub type Account = ledger.Account
pub type Lot = ledger.Lot
pub type Origin = ledger.Origin
pub type Stock = ledger.Stock
pub type Entry = ledger.Entry

// The report.
pub type Report = report.Report
pub type IssuedYear = report.IssuedYear
pub type FutureYear = report.FutureYear
pub type Cover = report.Cover
pub type Debt = report.Debt
pub type Statement = statement.Statement
pub type SaleStatement = statement.SaleStatement
pub type Serials = statement.Serials
pub type Status = statement.Status
pub type Promise = statement.Promise

// The numbered settlements, and what each one changed.
pub type Summary = settlement.Summary
pub type Settlement = settlement.Settlement
pub type Notice = notice.Notice
pub type BuyerNotice = notice.BuyerNotice
pub type SaleNotice = notice.SaleNotice
pub type Amendment = notice.Amendment
pub type YearsChange = notice.YearsChange
pub type Run = notice.Run
pub type Given = notice.Given
pub type How = notice.How
pub type PromiseChange = notice.PromiseChange
pub type DebtChange = notice.DebtChange

// The failures.
pub type ProjectError = project.ProjectError
pub type BadName = names.BadName
pub type StovesError = stoves.StovesError
pub type FormulaError = formula.FormulaError
pub type BadEntry = ledger_file.BadEntry
pub type Refusal = ledger.Refusal
pub type ArchiveError = settlement.ArchiveError

// Reads the contents of a ledger's file, whether the command saved it or `encode_ledger` did.
pub fn decode_ledger(contents: [u8]) -> Ledger fails json.Error | BadEntry {
  ledger_file.decode(contents)
}

pub fn encode_ledger(books: Ledger) -> Text { ledger_file.encode(books) }

// The project's summary and every buyer's statement, as the command prints them.
pub fn report_text(whole: Report) -> Text { printed.whole_report(whole) }

// One of the report's statements, with nothing about the other buyers.
pub fn statement_text(whole: Report, told: Statement) -> Text { printed.one_statement(whole, told) }

// Each settlement's totals, oldest first.
pub fn history(saved: Ledger) -> List<Summary> fails ArchiveError { settlement.summaries(saved) }

pub fn history_text(summaries: [Summary]) -> Text { printed.history_table(summaries) }

pub fn notice_text(whole: Notice) -> Text { printed.whole_notice(whole) }

// One buyer's notice, with nothing about the stock or the other buyers.
pub fn buyer_notice_text(told: BuyerNotice) -> Text { printed.one_notice(told) }

// A statement from `Settlement.statement_for`, under that settlement's heading.
pub fn past_statement_text(settlement: Settlement, told: Statement) -> Text {
  printed.past_statement(settlement, told)
}
