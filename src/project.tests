import ./samples { issue, project_of, sale, survey }

fn first_project() -> Project {
  project_of([issue(2021, 90, reserve: 10)], [sale("a", 2021, 80, [2022])], [2022])
}

// Sale a loses 30 credits, and is promised as many from 2022.
fn first_ledger() -> Ledger {
  first_project().revise(survey([50, 40]), Ledger.new()).ledger
}

test "a survey is applied to the issued years, and forecasts the future ones" {
  revision = first_project().revise(survey([50, 40]), Ledger.new())
  expect revision.supported == Map.of_pairs([(2021, 50)])
  expect revision.forecast == Map.of_pairs([(2022, 40)])
  expect revision.ledger.accounts[0].promised_from(2022) == 30
}

test "the same survey again enters nothing" {
  expect first_project().revise(survey([50, 40]), first_ledger()).ledger.journal
    == first_ledger().journal
}

test "a new issue keeps its promises before it's sold" {
  issues = first_project().issues + [issue(2022, 40)]
  fair = project_of(issues, first_project().sales + [sale("b", 2022, 10)])
  lots = fair.revise(survey([50, 40]), first_ledger()).ledger.lots
  expect lots[1..].map(lot => (lot.account, lot.first, lot.last)) == [(0, 1, 30), (1, 31, 40)]

  greedy = project_of(issues, first_project().sales + [sale("b", 2022, 11)])
  expect greedy.revise(survey([50, 40]), first_ledger()) fails ProjectError.bad_sale(
    "b",
    :out_of_stock(2022, 10),
  )
}

fn refusal(take project: Project) -> Text {
  _ = project.revise(survey([50, 40]), first_ledger()) catch e { return "{e}" }
  "accepted"
}

test "a project can't rewrite what the ledger has" {
  Project { issues, sales, .. } = first_project()
  expect refusal(project_of(each([], [issue(2021, 91, reserve: 10)]), sales))
    == "the ledger's issue for 2021 is missing or changed in the project"
  expect refusal(project_of(issues, each([], [sale("a", 2021, 80, [2023])])))
    == "the ledger's sale a is missing or changed in the project"
}

test "a project that contradicts itself is refused" {
  Project { issues, sales, .. } = first_project()
  expect refusal(project_of(issues + issues, sales))
    == "the issue for 2021 is refused: 2021 is already issued"
  expect refusal(project_of(issues, sales + sales)) == "sale a is refused: there's already a sale a"
  expect refusal(project_of(issues, sales, [2021]))
    == "2021 is issued, so it can't be a future year"
}
