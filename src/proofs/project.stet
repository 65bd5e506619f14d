// The terms for claims about a revision.
part of project

spec fn Revision.keeps_the_past(self, earlier: Ledger) -> Bool {
  // The earlier ledger's serial numbers, refunds, issues and currency are all kept, and so are its
  // contracts, except as they may be amended.
  @ledger.extends(earlier)
    // No entry is added to an earlier settlement.
    and @ledger.begins_anew(earlier)
}

// The ledger has the project's currency, issues and sales, and no others.
spec fn holds_just(ledger: Ledger, project: Project) -> Bool {
  ledger.currency == project.currency
    and ledger.has_just_issues(project.issues)
    and ledger.has_just_sales(project.sales)
}

// Each year loses exactly what the survey no longer supports. The loss falls on unsold stock, then
// on the reserve, and only then on buyers, in proportion.
spec fn Revision.withdraws_the_excess(self, earlier: Ledger, issues: [Issue]) -> Bool {
  loses_fairly(earlier, @ledger) and every issue in issues {
    @supported.get(issue.year) is some(credits)
      and @ledger.standing(issue.year) == min(before_survey(earlier, issue), credits)
  }
}

// How many of an issue's credits count as a survey begins.
spec fn before_survey(earlier: Ledger, issue: Issue) -> Int {
  if earlier.vintages.has(issue.year) { earlier.standing(issue.year) } else { issue.credits }
}

spec fn Revision.covers_the_buyers(self, earlier: Ledger) -> Bool {
  // Amendments come first, so nobody is given a year that they drop in the same settlement.
  replaces_as_accepted(earlier.lots, @ledger.lots, @ledger.accounts)
    // No more is promised from a year than its forecast.
    and promises_fit(@ledger, @forecast)
    // Nobody is refunded or left waiting while credits that they accept are free.
    and covers_all_it_can(earlier, @ledger, @forecast)
    and owes_only_those_who_wait(@ledger)
}

// No sale is entered from a year that a buyer who is owed credits at that moment accepts. Such a
// year has nothing unsold, so the ledger refuses the sale.
spec fn cannot_jump_ahead(entry: Entry, ledger: Ledger) -> Bool {
  if entry is :sell(sale) and is_awaited(ledger, sale.year) {
    ledger.in_stock(sale.year, :unsold) == 0
  }
}

// Nothing has been withdrawn or refunded since `earlier`, and no future year is issued.
spec fn is_ready_for_survey(ledger: Ledger, earlier: Ledger, project: Project) -> Bool {
  spares_all(earlier, ledger)
    and refunds_nothing(earlier, ledger)
    and replaces_as_accepted(earlier.lots, ledger.lots, ledger.accounts)
    and every issue in project.issues {
      ledger.standing(issue.year) == before_survey(earlier, issue)
    }
    and every year in project.future_years { not ledger.vintages.has(year) }
}
