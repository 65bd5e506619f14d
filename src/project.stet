// The library's entry point: `Project.revise` applies a survey to a project and its ledger.
part proofs/project

import json { Json }
import time { Year }
import ./comparison { Comparison, are_apart }
import ./ledger { Issue, Ledger, Refusal, Sale, replaces_as_accepted, says_the_same }
import ./names { BadName }
import ./shortfall {
  covers_all_it_can, is_awaited, lost_fairly, only_amends, owes_only_those_who_wait, promises_fit,
  refunds_nothing, spared, stock_is_not_awaited,
}
import ./stoves { Stoves, StovesError, Survey }
import ./values { Credits, Name }

// `sales` are in the order that they were made. `future_years` aren't issued yet, and their
// credits may be promised as replacements.
pub data Project {
  name: Name,
  currency: Name,
  stoves: Stoves,
  issues: List<Issue>,
  future_years: List<Year> = [],
  sales: List<Sale>,
}

pub Project is Json

// The settled ledger, with the credits that the survey gives each issued and each future year.
pub data Revision { ledger: Ledger, supported: Map<Year, Credits>, forecast: Map<Year, Credits> }

pub type ProjectError =
  | bad_issue(year: Year, reason: Refusal)
  | bad_sale(id: Text, reason: Refusal)
  | bad_name(id: Text, reason: BadName)
  | changed_currency(recorded: Text, given: Text)
  | changed_issue(Year)
  | changed_sale(Text)
  | not_future(Year)

pub ProjectError is Shown {
  fn text(self) -> Text {
    match self {
      :bad_issue(year, reason) => "the issue for {year} is refused: {reason}"
      :bad_sale(id, reason) => "sale {id} is refused: {reason}"
      :bad_name(id, reason) => "sale {id} is refused: {reason}"
      :changed_currency(recorded, given) =>
        "the ledger's currency is \"{recorded}\", but the project's is \"{given}\""
      :changed_issue(year) => "the ledger's issue for {year} is missing or changed in the project"
      :changed_sale(id) => "the ledger's sale {id} is missing or changed in the project"
      :not_future(year) => "{year} is issued, so it can't be a future year"
    }
  }
}

// `earlier` is the ledger that the last revision left, or `Ledger.new()` for the first. Before the
// survey is applied, sales are amended, new issues are entered, old debts are paid from stock, and
// new sales are entered, in that order. If more than the currency has changed, the settlement gets
// a number.
pub fn Project.revise(self, survey: Survey, earlier: Ledger) -> Revision
    fails ProjectError | StovesError {
  // The earlier ledger's serial numbers, refunds, issues and currency are all kept, and so are its
  // contracts, except as they may be amended.
  claim if succeeds { result.ledger.extends(earlier) }

  // No entry is added to an earlier settlement.
  claim if succeeds { result.ledger.begins_anew(earlier) }

  // The ledger has the project's currency, so a project with another one is refused.
  claim if succeeds { result.ledger.currency == @currency }
  claim if earlier.currency is some(recorded) and recorded != @currency { fails }

  // The ledger holds the project's issues and sales, and no others.
  claim if succeeds { result.ledger.has_just_issues(@issues) }
  claim if succeeds { result.ledger.has_just_sales(@sales) }

  // Amendments come first, so nobody is given a year that they drop in the same settlement.
  claim if succeeds {
    replaces_as_accepted(earlier.lots, result.ledger.lots, result.ledger.accounts)
  }

  // No sale is entered from a year that a buyer who is owed credits at that moment accepts. Such a
  // year has nothing unsold, so the ledger refuses the sale.
  claim before Ledger.record(books, entry) {
    if entry is :sell(sale) and is_awaited(books, sale.year) {
      books.in_stock(sale.year, :unsold) == 0
    }
  }

  // The figures are what this survey gives these stoves, for the issued and the future years.
  claim if succeeds {
    result.supported == @stoves.earnings(survey, result.ledger.vintages.keys().sorted())
      and result.forecast == @stoves.earnings(survey, @future_years.sorted())
  }

  // Each year loses exactly its excess.
  claim if succeeds {
    every issue in @issues {
      result.supported.get(issue.year) is some(credits)
        and result.ledger.standing(issue.year) == min(before_survey(earlier, issue), credits)
    }
  }

  // No year is left with more credits than the survey supports.
  claim if succeeds {
    every year: Year {
      result.ledger.standing(year) <= (result.supported.get(year) else 0)
    }
  }

  // The loss falls on unsold stock, then on the reserve, and only then on buyers, in proportion.
  claim if succeeds {
    every year: Year { lost_fairly(earlier, result.ledger, year) }
  }

  // No more is promised from a year than its forecast.
  claim if succeeds { promises_fit(result.ledger, result.forecast) }

  // Nobody is refunded or left waiting while credits that they accept are free.
  claim if succeeds { covers_all_it_can(earlier, result.ledger, result.forecast) }
  claim if succeeds { owes_only_those_who_wait(result.ledger) }

  compared = Comparison.new(earlier, @sales)
  var ledger = copy earlier
  enter_currency(edit ledger, @currency)
  enter_amendments(edit ledger, @sales, compared)
  spec amended = ledger
  prove amended.lots == earlier.lots
  enter_issues(edit ledger, @issues)
  spec issued = ledger
  proof shortfall.spared_twice(earlier, amended, issued)
  shortfall.replace_from_stock(edit ledger)
  spec repaid = ledger
  prove repaid.keeps_terms(amended)
  proof shortfall.spared_twice(earlier, issued, repaid)
  check_buyer_names(earlier, @sales, compared)
  enter_sales(edit ledger, @sales, compared)
  proof shortfall.spared_twice(earlier, repaid, ledger)
  for year in @future_years {
    if ledger.vintages.has(year) { fail ProjectError.not_future(year) }
  }

  supported = @stoves.earnings(survey, ledger.vintages.keys().sorted())
  forecast = @stoves.earnings(survey, @future_years.sorted())
  spec entered = ledger
  prove entered.keeps_terms(amended)
  prove entered.has_just_issues(@issues)
  shortfall.apply_survey(edit ledger, supported, forecast)
  prove ledger.keeps_terms(amended)
  proof shortfall.fairness_lasts(earlier, entered, ledger)
  prove every issue in @issues {
    supported.get(issue.year) is some(credits)
      and ledger.standing(issue.year) == min(before_survey(earlier, issue), credits)
  }

  ledger.number_from(earlier.journal.size, @name, survey.name)
  Revision { ledger, supported, forecast }
}

fn enter_currency(edit ledger: Ledger, currency: Name) {
  claim ledger.only_settles(old ledger) and refunds_nothing(old ledger, ledger)
  claim every year: Year {
    spared(old ledger, ledger, year) and ledger.standing(year) == (old ledger).standing(year)
  }

  claim if succeeds { ledger.currency == currency }

  if ledger.currency is some(recorded) {
    if recorded != currency { fail ProjectError.changed_currency(recorded, currency) }
  } else {
    ledger.record(:currency(currency)) catch _ { panic("the ledger has no currency yet") }
  }
}

fn enter_amendments(edit ledger: Ledger, sales: [Sale], compared: Comparison) {
  proved require compared.pairs_truly(ledger.accounts, sales) and are_apart(compared.pairings)

  // An amendment never takes back a serial number or a refund.
  claim only_amends(old ledger, ledger)
  claim compared.is_amended_in(ledger.accounts, sales)

  for at, pairing in compared.pairings {
    invariant only_amends(old ledger, ledger)
    invariant every other, one in compared.pairings {
      if one is :same(account) { says_the_same(ledger.accounts[account].sale, sales[other]) }
    }

    invariant every done in 0..at {
      if compared.pairings[done] is :amended(account) {
        says_the_same(ledger.accounts[account].sale, sales[done])
      }
    }

    if pairing is :amended(account) { shortfall.amend(edit ledger, account, sales[at]) }
  }
}

fn enter_issues(edit ledger: Ledger, issues: [Issue]) {
  claim ledger.keeps_terms(old ledger) and refunds_nothing(old ledger, ledger)
  claim every year: Year { spared(old ledger, ledger, year) }
  claim if succeeds { ledger.has_just_issues(issues) }
  claim if succeeds {
    every issue in issues {
      ledger.standing(issue.year) == before_survey(old ledger, issue)
    }
  }

  var unmatched =
    Map<Year, Issue>.of(ledger.vintages.values(), kept => (kept.issue.year, kept.issue))
  for at, issue in issues {
    invariant ledger.keeps_terms(old ledger) and refunds_nothing(old ledger, ledger)
    invariant every year: Year { spared(old ledger, ledger, year) }
    invariant every year: Year {
      if unmatched.get(year) is some(kept) { (old ledger).vintages.get(year)?.issue == kept }
    }

    invariant every done in issues[..at] { ledger.vintages.get(done.year)?.issue == done }
    invariant every year: Year {
      if ledger.vintages.get(year) is some(vintage) {
        unmatched.has(year) or issues.has(vintage.issue)
      }
    }

    invariant every year: Year {
      if ledger.vintages.get(year) is some(vintage) {
        ledger.standing(year) == before_survey(old ledger, vintage.issue)
      }
    }

    if unmatched.swap_remove(issue.year) is some(entered) {
      if entered != issue { fail ProjectError.changed_issue(issue.year) }
    } else {
      ledger.record(:issue(issue)) catch reason { fail ProjectError.bad_issue(issue.year, reason) }
      spec issued = ledger
      prove every year: Year { spared(old ledger, issued, year) }

      // This comes before any new sale, which could otherwise take what was promised.
      shortfall.keep_promises(edit ledger, issue.year)
      proof shortfall.spared_twice(old ledger, issued, ledger)
      prove every year: Year {
        ledger.vintages.get(year)?.issue == issued.vintages.get(year)?.issue
      }
    }
  }

  if unmatched.keys().first() is some(year) { fail ProjectError.changed_issue(year) }
}

fn check_buyer_names(earlier: Ledger, sales: [Sale], compared: Comparison) {
  var new_sales = List<Sale>()
  for at, sale in sales {
    if compared.pairings[at] is :new { new_sales.push(sale) }
  }

  if names.first_bad_name(earlier.accounts, new_sales) is some((id, reason)) {
    fail ProjectError.bad_name(id, reason)
  }
}

// Enters the new sales, and refuses the first in the project's list that's wrong in any way.
fn enter_sales(edit ledger: Ledger, sales: [Sale], compared: Comparison) {
  proved require stock_is_not_awaited(ledger)
  proved require compared.is_amended_in(ledger.accounts, sales)
  proved require compared.pairs_all(ledger.accounts.size)

  claim ledger.keeps_terms(old ledger) and refunds_nothing(old ledger, ledger)
  claim every year: Year { spared(old ledger, ledger, year) }
  claim if succeeds { ledger.has_just_sales(sales) }
  claim every year: Year {
    ledger.vintages.has(year) == (old ledger).vintages.has(year)
      and ledger.standing(year) == (old ledger).standing(year)
  }

  for at, sale in sales {
    invariant stock_is_not_awaited(ledger)
    invariant ledger.keeps_terms(old ledger) and refunds_nothing(old ledger, ledger)
    invariant every year: Year { spared(old ledger, ledger, year) }
    invariant every year: Year {
      ledger.vintages.has(year) == (old ledger).vintages.has(year)
        and ledger.standing(year) == (old ledger).standing(year)
    }

    invariant every done in 0..at { compared.pairings[done] is not :changed }
    invariant every done in sales[..at] {
      ledger.accounts.any(account => says_the_same(account.sale, done))
    }

    invariant every added in (old ledger).accounts.size..ledger.accounts.size {
      sales.any(one => says_the_same(ledger.accounts[added].sale, one))
    }

    match compared.pairings[at] {
      :same(_) | :amended(_) => {}
      :changed => fail ProjectError.changed_sale(sale.id)
      // The ledger itself refuses an id that it already has.
      :new | :repeated => {
        spec before = ledger
        ledger.record(:sell(sale)) catch reason { fail ProjectError.bad_sale(sale.id, reason) }
        prove says_the_same(ledger.accounts[before.accounts.size].sale, sale)
        proof shortfall.spared_twice(old ledger, before, ledger)
      }
    }
  }

  if compared.missing is some(id) { fail ProjectError.changed_sale(id) }
}
