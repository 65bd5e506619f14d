// The project's own view of a revision: what was overissued, and how all of it is covered.
import json { Json }
import time { Year }
import ./ledger { Ledger, Stock }
import ./project { Project, Revision }
import ./statement { Statement }
import ./stoves { Survey }
import ./values { Money }

// Unless it's `settled`, its figures and serial numbers aren't saved, and may change.
pub data Report {
  project: Text,
  survey: Text,
  currency: Text,
  settled: Bool,
  years: List<IssuedYear>,
  future_years: List<FutureYear>,
  cover: Cover,
  debts: List<Debt>,
  statements: List<Statement>,
}

pub Report is Json

// `overissued` counts what every survey so far has withdrawn, and `surplus` what the latest one
// supports beyond the credits that are left. `unsold` and `reserve` are still in stock.
pub data IssuedYear {
  year: Year,
  issued: Int,
  supported: Int,
  overissued: Int,
  canceled: Int,
  voided: Int,
  surplus: Int,
  unsold: Int,
  reserve: Int,
}

pub data FutureYear { year: Year, forecast: Int, promised: Int }

// A replacement that's voided later stays counted here, and is one more overissued credit.
pub data Cover {
  overissued: Int,
  canceled_unsold: Int,
  canceled_reserve: Int,
  replaced_from_unsold: Int,
  replaced_from_reserve: Int,
  promised: Int,
  refunded: Int,
  owed: Int,
  refund: Money,
}
  where overissued
    == canceled_unsold
      + canceled_reserve
      + replaced_from_unsold
      + replaced_from_reserve
      + promised
      + refunded
      + owed

pub data Debt { sale: Text, buyer: Text, year: Year, credits: Int }

// `saved` is the ledger that's in the file when the report goes out, if there is one. The report is
// settled if the revision adds nothing to that but a currency.
pub fn Report.new(project: Project, survey: Survey, revision: Revision, saved: Ledger?) -> Report {
  // Every serial number in a settled statement is in the saved ledger, under that sale.
  claim every told in result.statements {
    told.settled == result.settled
      and if told.settled { saved is some(books) and told.is_backed_by(books) }
  }

  claim if saved is none { not result.settled }
  claim if identical(saved, revision.ledger) { result.settled }

  // Every debt is listed, and nothing else is.
  claim every account in revision.ledger.accounts {
    account.owed == 0 or any debt in result.debts {
      debt.sale == account.sale.id
        and debt.buyer == account.sale.buyer
        and debt.credits == account.owed
    }
  }

  claim result.debts.size == revision.ledger.accounts.count(account => account.owed > 0)
  claim result.debts.sum(debt => debt.credits) == result.cover.owed

  claim revision.ledger.currency is some(recorded) and result.currency == recorded
  claim result.statements == statement.statements(revision.ledger, result.currency, result.settled)

  ledger = revision.ledger
  currency = ledger.currency else panic("a revision records the currency")
  settled = saved is some(books) and books.has_same_credits_and_terms(ledger)
  years = revision.supported.map((year, supported) => issued_year(ledger, year, supported))
  Report {
    project: project.name,
    survey: survey.name,
    currency,
    settled,
    years,
    future_years: revision.forecast.map((year, forecast) => {
      FutureYear {
        year,
        forecast,
        promised: ledger.accounts.sum(account => Int(account.promised_from(year))),
      }
    }),
    cover: cover(ledger, years.sum(year => year.overissued)),
    debts: debts(ledger),
    statements: statement.statements(ledger, currency, settled),
  }
}

fn issued_year(ledger: Ledger, year: Year, supported: Int) -> IssuedYear {
  vintage = ledger.vintages.get(year) else panic("a revision supports only issued years")
  IssuedYear {
    year,
    issued: vintage.issue.credits,
    supported,
    overissued: vintage.issue.credits - vintage.standing(),
    canceled: vintage.canceled(),
    voided: vintage.voided,
    surplus: supported - vintage.standing(),
    unsold: vintage.unsold,
    reserve: vintage.reserve,
  }
}

fn cover(ledger: Ledger, overissued: Int) -> Cover {
  vintages = ledger.vintages.values()
  Cover {
    overissued,
    canceled_unsold: vintages.sum(vintage => Int(vintage.canceled_unsold)),
    canceled_reserve: vintages.sum(vintage => Int(vintage.canceled_reserve)),
    replaced_from_unsold: replaced_from(ledger, :unsold),
    replaced_from_reserve: replaced_from(ledger, :reserve),
    promised: ledger.accounts.sum(account => Int(account.promised.values().sum())),
    refunded: ledger.accounts.sum(account => Int(account.refunded)),
    owed: ledger.accounts.sum(account => Int(account.owed)),
    refund: ledger.accounts.sum(account => account.sale.price * account.refunded),
  }
}

fn replaced_from(ledger: Ledger, stock: Stock) -> Int {
  ledger.lots.filter(lot => lot.origin == :replacement(stock)).sum(lot => lot.size())
}

fn debts(ledger: Ledger) -> List<Debt> {
  ledger.accounts.filter(account => account.owed > 0).map(account => {
    sale = account.sale
    Debt { sale: sale.id, buyer: sale.buyer, year: sale.year, credits: account.owed }
  })
}
