import ./histories { history, left_to_sell, new_sales, promised_from, years }
import ./ledger { Entry }
import ./ledger_file
import ./samples { issue, project_of, sale, survey }

fn first_project() -> Project {
  project_of([issue(2021, 90, reserve: 10)], [sale("a", 2021, 80, [2022])], [2022])
}

// Sale a loses 30 credits, and is promised as many from 2022.
fn first_ledger() -> Ledger {
  first_project().revise(survey([50, 40]), Ledger.new()).ledger
}

test "a survey is applied to the issued years, and forecasts the future ones" {
  revision = first_project().revise(survey([50, 40]), Ledger.new())
  expect revision.supported == Map.of_pairs([(2021, 50)])
  expect revision.forecast == Map.of_pairs([(2022, 40)])
  expect revision.ledger.accounts[0].promised_from(2022) == 30
}

test "the same survey again enters nothing" {
  expect first_project().revise(survey([50, 40]), first_ledger()).ledger.journal
    == first_ledger().journal
}

test "a settlement that changes something begins with its names" {
  first = first_ledger().journal
  expect first[0] == :settlement("Test", "test")

  renamed = Project { ..first_project(), name: "Renamed" }
  lower = Survey { ..survey([49, 40]), name: "Lower" }
  expect renamed.revise(lower, first_ledger()).ledger.journal
    == first + [Entry.settlement("Renamed", "Lower"), :void(0, 1), :promise(0, 2022, 1)]
}

test "a settlement that changes only the currency, or nothing, stores no names" {
  expect project_of([], []).revise(survey([]), Ledger.new()).ledger.journal == [:currency("USD")]

  higher = Survey { ..survey([90, 90]), name: "Higher" }
  expect first_project().revise(higher, first_ledger()).ledger == first_ledger()
}

test "over a project's life, a settlement is numbered just when credits or terms change" (
  seed: u64,
) {
  for step in history(seed) {
    after = step.revision.ledger
    added = after.journal[step.before.journal.size..]
    expect added.count(entry => entry is :settlement(..))
      == if after.has_same_credits_and_terms(step.before) { 0 } else { 1 }
  }
}

test "a new issue keeps its promises before it's sold" {
  issues = first_project().issues + [issue(2022, 40)]
  fair = project_of(issues, first_project().sales + [sale("b", 2022, 10)])
  lots = fair.revise(survey([50, 40]), first_ledger()).ledger.lots
  expect lots[1..].map(lot => (lot.account, lot.first, lot.last)) == [(0, 1, 30), (1, 31, 40)]

  greedy = project_of(issues, first_project().sales + [sale("b", 2022, 11)])
  expect greedy.revise(survey([50, 40]), first_ledger()) fails ProjectError.bad_sale(
    "b",
    :out_of_stock(2022, 10),
  )
}

fn refusal(take project: Project) -> Text {
  _ = project.revise(survey([50, 40]), first_ledger()) catch e { return "{e}" }
  "accepted"
}

test "a project can't rewrite what the ledger has" {
  Project { issues, sales, .. } = first_project()
  expect refusal(project_of(each([], [issue(2021, 91, reserve: 10)]), sales))
    == "the ledger's issue for 2021 is missing or changed in the project"
  expect refusal(project_of(issues, each([], [sale("a", 2021, 79, [2022])])))
    == "the ledger's sale a is missing or changed in the project"
}

test "a project that contradicts itself is refused" {
  Project { issues, sales, .. } = first_project()
  expect refusal(project_of(issues + issues, sales))
    == "the issue for 2021 is refused: 2021 is already issued"
  expect refusal(project_of(issues, sales + sales)) == "sale a is refused: there's already a sale a"
  expect refusal(project_of(issues, sales, [2021]))
    == "2021 is issued, so it can't be a future year"
}

test "a change that isn't an amendment is refused, even along with one that is" {
  amended = sale("a", 2021, 80, each([2022], [2022, 2023]))
  changed = each(
    Sale { ..amended, buyer: "A" },
    Sale { ..amended, year: 2022 },
    Sale { ..amended, credits: 81 },
    Sale { ..amended, price: 2.51 },
    Sale { ..amended, if_not_replaced: :wait },
  )
  expect refusal(Project { ..first_project(), sales: [changed] })
    == "the ledger's sale a is missing or changed in the project"
}

test "a sale that's listed again is refused as a repeat, whatever its buyer's name" {
  again = Sale { ..sale("a", 2021, 1), buyer: "a\tb" }
  expect refusal(Project { ..first_project(), sales: first_project().sales + [again] })
    == "sale a is refused: there's already a sale a"
}

test "a sale can't be listed on both its old terms and its new ones" {
  both = first_project().sales + [sale("a", 2021, 80, [2023])]
  expect refusal(Project { ..first_project(), sales: each(both, both.reversed()) })
    == "sale a is refused: there's already a sale a"
}

// What a settlement enters after its names, if it follows the first and has the same survey.
fn entries_after_first(project: Project) -> List<Entry> {
  journal = project.revise(survey([50, 40, 40]), first_ledger()).ledger.journal
  copy journal[first_ledger().journal.size + 1..]
}

test "a promise stands if its year is still accepted, even though another is in stock" {
  issues = first_project().issues + [issue(2023, 40)]
  expect entries_after_first(project_of(issues, [sale("a", 2021, 80, [2022, 2023])], [2022]))
    == [:amend(0, [2022, 2023], :refund), :issue(issue(2023, 40))]
}

test "a promise from a dropped year is covered afresh" {
  moved = project_of(first_project().issues, [sale("a", 2021, 80, [2023])], [2022, 2023])
  expect entries_after_first(moved)
    == [:release(0, 2022, 30), :amend(0, [2023], :refund), :promise(0, 2023, 30)]
}

test "a promise isn't kept if its year is dropped in the settlement that issues it" {
  issues = first_project().issues + [issue(2022, 40)]
  expect entries_after_first(project_of(issues, [sale("a", 2021, 80)]))
    == [:release(0, 2022, 30), :amend(0, [], :refund), :issue(issue(2022, 40)), :refund(0, 30)]
}

test "what a dropped promise leaves owed comes before a new sale" {
  issues = first_project().issues + [issue(2023, 40)]
  greedy = project_of(issues, [sale("b", 2023, 11), sale("a", 2021, 80, [2023])], [2022])
  expect entries_after_first(greedy) fails ProjectError.bad_sale("b", :out_of_stock(2023, 10))
}

test "putting the old terms back is another amendment, and undoes no refund" {
  dropped = Project { ..first_project(), sales: [sale("a", 2021, 80)] }
  refunded = dropped.revise(survey([50, 40]), first_ledger()).ledger
  expect refunded.accounts[0].refunded == 30
  expect first_project().revise(survey([50, 40]), refunded).ledger.journal
    == refunded.journal + [Entry.settlement("Test", "test"), :amend(0, [2022], :refund)]
}

test "over a project's life, nobody goes without while credits that they accept are free" (
  seed: u64,
) {
  for step in history(seed) {
    after = step.revision.ledger
    for index, account in after.accounts {
      if account.sale.if_not_replaced is :refund { expect account.owed == 0 }
      refunded_before = step.before.accounts.get(index)?.refunded else 0
      if account.owed == 0 and account.refunded == refunded_before { continue }

      for year in account.sale.accepts {
        expect promised_from(after, year) == step.forecast(year)
        if after.vintages.get(year) is some(left) { expect left.unsold + left.reserve == 0 }
      }
    }
  }
}

test "over a project's life, nobody is given or left promised a year that the project rules out" (
  seed: u64,
) {
  for step in history(seed) {
    after = step.revision.ledger
    for lot in after.lots[step.before.lots.size..].filter(one => one.origin is not :purchase) {
      expect step.terms_of(after.accounts[lot.account].sale.id).accepts.has(lot.year)
    }

    for account in after.accounts {
      accepted = step.terms_of(account.sale.id).accepts
      expect years.all(year => accepted.has(year) or account.promised_from(year) == 0)
    }
  }
}

test "over a project's life, amending alone takes back no serial number and no refund" (seed: u64) {
  steps = history(seed)
  for at in 1..steps.size {
    earlier = steps[at - 1]
    was = earlier.revision.ledger
    sales = earlier.project.sales.map(sold => steps[at].terms_of(sold.id))
    now = Project { ..earlier.project, sales }.revise(earlier.survey, was).ledger
    expect now.lots[..was.lots.size] == was.lots
    for index, account in was.accounts { expect now.accounts[index].refunded >= account.refunded }
  }
}

test "over a project's life, promises stay within the forecast" (seed: u64) {
  for step in history(seed) {
    for year in years {
      expect promised_from(step.revision.ledger, year) <= step.forecast(year)
    }
  }
}

test "over a project's life, a survey that's repeated on the saved ledger changes nothing" (
  seed: u64,
) {
  for step in history(seed) {
    saved = ledger_file.decode(ledger_file.encode(step.revision.ledger))
    expect step.project.revise(step.survey, saved) == step.revision
  }
}

test "over a project's life, all that's neither promised nor owed can be sold, and no more" (
  seed: u64,
) {
  for step in history(seed) + history(seed, has_future_years: false) {
    year = step.project.issues.first()?.year else continue
    left = left_to_sell(step.project, step.before, year)
    var project = copy step.project
    if left > 0 { project.sales.push(sale("the rest", year, left)) }
    expect project.revise(step.survey, step.before) succeeds

    project.sales.push(sale("one more", year, 1))
    expect project.revise(step.survey, step.before) fails ProjectError.bad_sale(
      "one more",
      :out_of_stock(_, 0),
    )
  }
}

// This replays the journal, to see who was owed what as each sale was entered.
fn expect_no_sale_jumps_ahead(before: Ledger, after: Ledger) {
  var books = copy before
  for entry in after.journal[before.journal.size..] {
    if entry is :sell(sold) {
      waiting = books.accounts.filter(one => one.owed > 0 and one.sale.accepts.has(sold.year))
      expect waiting == []
    }

    books.record(entry)
  }
}

test "over a project's life, no sale is entered from a year that somebody is waiting for" (
  seed: u64,
) {
  for step in history(seed) + history(seed, has_future_years: false) {
    expect_no_sale_jumps_ahead(step.before, step.revision.ledger)

    // The drawn sales are meant to fit, so this tries some that may not.
    for year in years {
      var project = copy step.project
      project.sales.insert(0, sale("eager", year, 1))
      revision = project.revise(step.survey, step.before) catch ProjectError.bad_sale(..) {
        continue
      }

      expect_no_sale_jumps_ahead(step.before, revision.ledger)
    }
  }
}

// The drawn tests would all pass on histories in which nothing happens.
test "the drawn histories have failed promises, void replacements and debts that are paid later" {
  steps = List.filled_by(20, seed => history(u64(seed))).flat_map(life => life)
  var too_small = 0, dropped = 0, trimmed = 0, voided_again = 0, waited = 0
  for step in steps {
    after = step.revision.ledger
    for year in years {
      promised = promised_from(step.before, year)
      if after.vintages.get(year) is some(vintage) {
        if vintage.issue.credits < promised { too_small += 1 }
      } else if step.forecast(year) < promised {
        if step.project.future_years.has(year) { trimmed += 1 } else { dropped += 1 }
      }
    }

    voided_again += after.lots.count(lot => lot.origin is :replacement(:reserve) and lot.voided > 0)
    for index, account in step.before.accounts {
      if after.accounts[index].owed < account.owed { waited += 1 }
    }
  }

  for times in [too_small, dropped, trimmed, voided_again, waited] { expect times > 0 }
}

test "some drawn histories have a new sale of a year that an old debt accepts" {
  steps =
    List.filled_by(20, seed => history(u64(seed), has_future_years: false)).flat_map(life => life)
  expect steps.any(step => {
    awaited = step.before.accounts.filter(one => one.owed > 0).flat_map(one => one.sale.accepts)
    new_sales(step.project, step.before).any(sold => awaited.has(sold.year))
  })
}

test "drawn amendments drop years that were promised or given, and end waits that were owed" {
  var promised = 0, given = 0, owed = 0
  for step in List.filled_by(20, seed => history(u64(seed))).flat_map(life => life) {
    for index, account in step.before.accounts {
      terms = step.terms_of(account.sale.id)
      dropped = account.sale.accepts.filter(year => not terms.accepts.has(year))
      promised += dropped.count(year => account.promised_from(year) > 0)
      given += step.before.lots.count(lot => {
        lot.account == index and lot.origin is not :purchase and dropped.has(lot.year)
      })

      if account.owed > 0 and terms.if_not_replaced is :refund { owed += 1 }
    }
  }

  for times in [promised, given, owed] { expect times > 0 }
}
