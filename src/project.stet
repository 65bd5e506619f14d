// The library's entry point: `Project.revise` applies a survey to a project and its ledger.
part proofs/project

import json { Json }
import time { Year }
import ./comparison { Comparison, are_apart }
import ./ledger { Entry, Issue, Ledger, Refusal, Sale, replaces_as_accepted, says_the_same }
import ./names { BadName }
import ./shortfall {
  covers_all_it_can, is_awaited, loses_fairly, only_amends, owes_only_those_who_wait, promises_fit,
  refunds_nothing, spares_all, stock_is_not_awaited,
}
import ./stoves { Stoves, StovesError, Survey }
import ./values { Credits, Name }

// `sales` are in the order that they were made. `future_years` aren't issued yet, and their
// credits may be promised as replacements.
pub data Project {
  name: Name,
  currency: Name,
  stoves: Stoves,
  issues: List<Issue>,
  future_years: List<Year> = [],
  sales: List<Sale>,
}

pub Project is Json

// The settled ledger, with the credits that the survey gives each issued and each future year.
pub data Revision { ledger: Ledger, supported: Map<Year, Credits>, forecast: Map<Year, Credits> }

pub type ProjectError =
  | bad_issue(year: Year, reason: Refusal)
  | bad_sale(id: Text, reason: Refusal)
  | bad_name(id: Text, reason: BadName)
  | changed_currency(recorded: Text, given: Text)
  | changed_issue(Year)
  | changed_sale(Text)
  | not_future(Year)

pub ProjectError is Shown {
  fn text(self) -> Text {
    match self {
      :bad_issue(year, reason) => "the issue for {year} is refused: {reason}"
      :bad_sale(id, reason) => "sale {id} is refused: {reason}"
      :bad_name(id, reason) => "sale {id} is refused: {reason}"
      :changed_currency(recorded, given) =>
        "the ledger's currency is \"{recorded}\", but the project's is \"{given}\""
      :changed_issue(year) => "the ledger's issue for {year} is missing or changed in the project"
      :changed_sale(id) => "the ledger's sale {id} is missing or changed in the project"
      :not_future(year) => "{year} is issued, so it can't be a future year"
    }
  }
}

// `earlier` is the ledger that the last revision left, or `Ledger.new()` for the first. What's new
// in the project is entered, and then the survey is applied. If more than the currency has changed,
// the settlement gets a number.
pub fn Project.revise(self, survey: Survey, earlier: Ledger) -> Revision
    fails ProjectError | StovesError {
  // The terms of these claims are spelled out in proofs/project.stet.
  claim if succeeds { result.keeps_the_past(earlier) }
  claim if succeeds { holds_just(result.ledger, self) }
  claim if succeeds { result.withdraws_the_excess(earlier, @issues) }
  claim if succeeds { result.covers_the_buyers(earlier) }

  // The figures are what this survey gives these stoves, for the issued and the future years.
  claim if succeeds {
    result.supported == @stoves.earnings(survey, result.ledger.vintages.keys().sorted())
      and result.forecast == @stoves.earnings(survey, @future_years.sorted())
  }

  claim if earlier.currency is some(recorded) and recorded != @currency { fails }
  claim before Ledger.record(books, entry) { cannot_jump_ahead(entry, books) }

  var ledger = @entered_in(earlier)
  supported = @stoves.earnings(survey, ledger.vintages.keys().sorted())
  forecast = @stoves.earnings(survey, @future_years.sorted())
  shortfall.apply_survey(edit ledger, supported, forecast)
  ledger.number_from(earlier.journal.size, @name, survey.name)
  Revision { ledger, supported, forecast }
}

// Returns the ledger as it stands before the survey. The order of the steps decides who gets scarce
// credits, and which of several mistakes is named.
fn Project.entered_in(self, earlier: Ledger) -> Ledger {
  claim if succeeds {
    holds_just(result, self) and is_ready_for_survey(result, earlier, self)
  }

  compared = Comparison.new(earlier, @sales)
  var ledger = copy earlier
  enter_currency(edit ledger, @currency)
  enter_amendments(edit ledger, @sales, compared)
  enter_issues(edit ledger, @issues)
  shortfall.replace_from_stock(edit ledger)
  check_buyer_names(earlier, @sales, compared)
  enter_sales(edit ledger, @sales, compared)
  check_future_years(ledger, @future_years)
  ledger
}

fn enter_currency(edit ledger: Ledger, currency: Name) {
  claim ledger.only_settles(old ledger) and only_amends(old ledger, ledger)
  claim ledger.has_same_years(old ledger) and spares_all(old ledger, ledger)
  claim if succeeds { ledger.currency == currency }

  if ledger.currency is some(recorded) {
    if recorded != currency { fail ProjectError.changed_currency(recorded, currency) }
  } else {
    ledger.record(:currency(currency)) catch _ { panic("the ledger has no currency yet") }
  }
}

fn enter_amendments(edit ledger: Ledger, sales: [Sale], compared: Comparison) {
  proved require compared.pairs_truly(ledger.accounts, sales) and are_apart(compared.pairings)

  // An amendment never takes back a serial number or a refund.
  claim only_amends(old ledger, ledger) and spares_all(old ledger, ledger)
  claim ledger.has_same_years(old ledger)
  claim compared.is_amended_in(ledger.accounts, sales)

  for at, pairing in compared.pairings {
    invariant only_amends(old ledger, ledger)
    invariant every other, one in compared.pairings {
      if one is :same(account) { says_the_same(ledger.accounts[account].sale, sales[other]) }
    }

    invariant every done in 0..at {
      if compared.pairings[done] is :amended(account) {
        says_the_same(ledger.accounts[account].sale, sales[done])
      }
    }

    if pairing is :amended(account) { shortfall.amend(edit ledger, account, sales[at]) }
  }
}

fn enter_issues(edit ledger: Ledger, issues: [Issue]) {
  claim ledger.keeps_terms(old ledger) and refunds_nothing(old ledger, ledger)
  claim spares_all(old ledger, ledger)
  claim ledger.accounts.size == (old ledger).accounts.size
  claim if succeeds { ledger.has_just_issues(issues) }
  claim if succeeds {
    every issue in issues {
      ledger.standing(issue.year) == before_survey(old ledger, issue)
    }
  }

  var unmatched =
    Map<Year, Issue>.of(ledger.vintages.values(), kept => (kept.issue.year, kept.issue))
  for at, issue in issues {
    invariant ledger.accounts.size == (old ledger).accounts.size
    invariant ledger.keeps_terms(old ledger) and refunds_nothing(old ledger, ledger)
    invariant spares_all(old ledger, ledger)
    invariant every year: Year {
      if unmatched.get(year) is some(kept) { (old ledger).vintages.get(year)?.issue == kept }
    }

    invariant every done in issues[..at] { ledger.vintages.get(done.year)?.issue == done }
    invariant every year: Year {
      if ledger.vintages.get(year) is some(vintage) {
        unmatched.has(year) or issues.has(vintage.issue)
      }
    }

    invariant every year: Year {
      if ledger.vintages.get(year) is some(vintage) {
        ledger.standing(year) == before_survey(old ledger, vintage.issue)
      }
    }

    if unmatched.swap_remove(issue.year) is some(entered) {
      if entered != issue { fail ProjectError.changed_issue(issue.year) }
    } else {
      spec before = ledger
      ledger.record(:issue(issue)) catch reason { fail ProjectError.bad_issue(issue.year, reason) }
      spec issued = ledger
      prove spares_all(before, issued)

      // This comes before any new sale, which could otherwise take what was promised.
      shortfall.keep_promises(edit ledger, issue.year)
      prove every year: Year {
        ledger.vintages.get(year)?.issue == issued.vintages.get(year)?.issue
      }
    }
  }

  if unmatched.keys().first() is some(year) { fail ProjectError.changed_issue(year) }
}

fn check_buyer_names(earlier: Ledger, sales: [Sale], compared: Comparison) {
  var new_sales = List<Sale>()
  for at, sale in sales {
    if compared.pairings[at] is :new { new_sales.push(sale) }
  }

  if names.first_bad_name(earlier.accounts, new_sales) is some((id, reason)) {
    fail ProjectError.bad_name(id, reason)
  }
}

// Enters the new sales, and refuses the first in the project's list that's wrong in any way.
fn enter_sales(edit ledger: Ledger, sales: [Sale], compared: Comparison) {
  proved require stock_is_not_awaited(ledger)
  proved require compared.is_amended_in(ledger.accounts, sales)
  proved require compared.pairs_all(ledger.accounts.size)

  claim ledger.keeps_terms(old ledger) and refunds_nothing(old ledger, ledger)
  claim spares_all(old ledger, ledger)
  claim if succeeds { ledger.has_just_sales(sales) }
  claim ledger.has_same_years(old ledger)

  for at, sale in sales {
    invariant stock_is_not_awaited(ledger)
    invariant ledger.keeps_terms(old ledger) and refunds_nothing(old ledger, ledger)
    invariant spares_all(old ledger, ledger)
    invariant ledger.has_same_years(old ledger)
    invariant every done in 0..at { compared.pairings[done] is not :changed }
    invariant every done in sales[..at] {
      ledger.accounts.any(account => says_the_same(account.sale, done))
    }

    invariant every added in (old ledger).accounts.size..ledger.accounts.size {
      sales.any(one => says_the_same(ledger.accounts[added].sale, one))
    }

    match compared.pairings[at] {
      :same(_) | :amended(_) => {}
      :changed => fail ProjectError.changed_sale(sale.id)
      // The ledger itself refuses an id that it already has.
      :new | :repeated => {
        spec before = ledger
        ledger.record(:sell(sale)) catch reason { fail ProjectError.bad_sale(sale.id, reason) }
        prove says_the_same(ledger.accounts[before.accounts.size].sale, sale)
        prove spares_all(before, ledger)
      }
    }
  }

  if compared.missing is some(id) { fail ProjectError.changed_sale(id) }
}

fn check_future_years(ledger: Ledger, years: [Year]) {
  claim fails == years.any(year => ledger.vintages.has(year))

  for year in years {
    if ledger.vintages.has(year) { fail ProjectError.not_future(year) }
  }
}
