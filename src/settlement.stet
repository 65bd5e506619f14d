// The numbered settlements that a ledger holds. All that's said of them comes from its journal.
part proofs/settlement

import json { Json }
import ./ledger { Entry, Ledger }
import ./project { Project, ProjectError }
import ./statement { Statement }
import ./stoves { StovesError, Survey }
import ./values { Money }

// What stands for both names of a settlement that was made before they were kept.
const not_recorded = "not recorded"

pub type ArchiveError =
  | no_currency
  | no_settlement(number: Int, settlements: Int)
  | no_buyer(name: Text, number: Int)

pub ArchiveError is Shown {
  fn text(self) -> Text {
    match self {
      :no_currency => "the ledger has no currency yet, so settle once first"
      :no_settlement(number, 1) => "there's no settlement {number}: there is 1 settlement"
      :no_settlement(number, count) =>
        "there's no settlement {number}: there are {count} settlements"
      :no_buyer(name, number) => "nothing was sold to {name} up to settlement {number}"
    }
  }
}

// A settlement's names, and where its entries are in the journal.
data Span { project: Text, survey: Text, start: Size, end: Size }

// Entries that come before any settlement's own are an older ledger's, and count as the first.
fn spans(journal: [Entry]) -> List<Span> {
  claim are_spans_of(result, journal)

  var found = List<Span>()
  for at, entry in journal {
    match entry {
      :settlement(project, survey) => found.push(Span { project, survey, start: at, end: at + 1 })
      :currency(_) => {}
      else => if edit found.last() is some(latest) {
        latest.end = at + 1
      } else {
        found.push(Span { project: not_recorded, survey: not_recorded, start: at, end: at + 1 })
      }
    }
  }

  found
}

// One settlement's totals. `canceled` is from stock, and `replaced` leaves out promises.
pub data Summary {
  number: Int,
  survey: Text,
  currency: Text,
  canceled: Int = 0,
  voided: Int = 0,
  replaced: Int = 0,
  refund: Money = 0,
}

pub Summary is Json

// Lists the settlements, oldest first.
pub fn summaries(saved: Ledger) -> List<Summary> fails ArchiveError {
  var listed = List<Summary>()
  for index, span in spans(saved.journal) {
    currency = saved.currency else fail ArchiveError.no_currency
    var summary = Summary { number: index + 1, survey: span.survey, currency }
    for entry in saved.journal[span.start..span.end] {
      match entry {
        :cancel(_, _, credits) => summary.canceled += credits
        :void(_, credits) => summary.voided += credits
        :replace(_, _, _, credits) => summary.replaced += credits
        :refund(account, credits) => summary.refund += saved.accounts[account].sale.price * credits
        :issue(_) | :sell(_) | :amend(..) | :promise(..) | :release(..) => {}
        :currency(_) | :settlement(..) => {}
      }
    }

    listed.push(summary)
  }

  listed
}

// One numbered settlement, with the ledger as it stood before and after it. Unless it's `settled`,
// it's only a preview.
pub type Settlement {
  pub readonly number: Int,
  pub readonly project: Text,
  pub readonly survey: Text,
  pub readonly currency: Text,
  pub readonly settled: Bool,
  pub readonly before: Ledger,
  pub readonly after: Ledger,
}
  claim @after.extends(@before)

// `saved` is the ledger that's in the file, since what's said of the result has no preview mark.
pub fn Settlement.recorded(saved: Ledger, number: Int) -> Settlement fails ArchiveError {
  all = spans(saved.journal)
  if saved.currency is none and not all.is_empty() { fail ArchiveError.no_currency }
  if not (1 <= number <= all.size) { fail ArchiveError.no_settlement(number, all.size) }

  // An older ledger's first settlement may end before the currency was recorded.
  currency = saved.currency else panic("a ledger with none was refused")
  span = all[number - 1]
  before = replayed(Ledger.new(), saved.journal[..span.start])
  after = replayed(before, saved.journal[span.start..span.end])
  Settlement {
    number,
    project: span.project,
    survey: span.survey,
    currency,
    settled: true,
    before,
    after,
  }
}

// What settling the survey on `earlier` would record, or none if that would get no number.
pub fn Settlement.preview(project: Project, survey: Survey, earlier: Ledger) -> Settlement?
    fails ProjectError | StovesError {
  after = project.revise(survey, earlier).ledger
  number = spans(after.journal).size
  if number == spans(earlier.journal).size { return none }
  Settlement {
    number,
    project: project.name,
    survey: survey.name,
    currency: project.currency,
    settled: false,
    before: earlier,
    after,
  }
}

fn replayed(take ledger: Ledger, entries: [Entry]) -> Ledger {
  claim result.extends(old ledger)

  for entry in entries {
    ledger.record(entry) catch refusal { panic("the ledger took this entry before: {refusal}") }
  }

  ledger
}

// The buyer's totals to date, as they stood after this settlement.
pub fn Settlement.statement_for(self, buyer: Str) -> Statement fails ArchiveError {
  statement.statements(@after, @currency, @settled).first_where(told => told.is_for(buyer))
    else fail ArchiveError.no_buyer(buyer, @number)
}
