// The numbered settlements that a ledger holds. All that's said of them comes from its journal.
import json { Json }
import ./ledger { Entry, Ledger, Money }

// What stands for both names of a settlement that was made before they were kept.
const not_recorded = "not recorded"

pub type ArchiveError = no_currency

pub ArchiveError is Shown {
  fn text(self) -> Text {
    match self {
      :no_currency => "the ledger has no currency yet, so settle once first"
    }
  }
}

// A settlement's names, and where its entries are in the journal.
data Span { project: Text, survey: Text, start: Size, end: Size }

// Entries that come before any settlement's own are an older ledger's, and count as the first.
fn spans(journal: [Entry]) -> List<Span> {
  var found = List<Span>()
  for at, entry in journal {
    match entry {
      :settlement(project, survey) => found.push(Span { project, survey, start: at, end: at + 1 })
      :currency(_) => {}
      else => if edit found.last() is some(latest) {
        latest.end = at + 1
      } else {
        found.push(Span { project: not_recorded, survey: not_recorded, start: at, end: at + 1 })
      }
    }
  }

  found
}

// One settlement's totals. `canceled` is from stock, and `replaced` leaves out promises.
pub data Summary {
  number: Int,
  survey: Text,
  currency: Text,
  canceled: Int = 0,
  voided: Int = 0,
  replaced: Int = 0,
  refund: Money = 0,
}

pub Summary is Json

// Lists the settlements, oldest first.
pub fn summaries(saved: Ledger) -> List<Summary> fails ArchiveError {
  var listed = List<Summary>()
  for index, span in spans(saved.journal) {
    currency = saved.currency else fail ArchiveError.no_currency
    var summary = Summary { number: index + 1, survey: span.survey, currency }
    for entry in saved.journal[span.start..span.end] {
      match entry {
        :cancel(_, _, credits) => summary.canceled += credits
        :void(_, credits) => summary.voided += credits
        :replace(_, _, _, credits) => summary.replaced += credits
        :refund(account, credits) => summary.refund += saved.accounts[account].sale.price * credits
        :issue(_) | :sell(_) | :promise(..) | :release(..) | :currency(_) | :settlement(..) => {}
      }
    }

    listed.push(summary)
  }

  listed
}
