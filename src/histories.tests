// Draws a project's life: between surveys it gains issues and sales, amends some sales, and changes
// its future years. Every survey goes through `Project.revise`.
import random
import time { Year }
import ./ledger { Ledger, Sale }
import ./model { unsold_after_debts }
import ./project { Project, Revision }
import ./samples { issue, project_of, sale, survey }
import ./stoves { Survey }
import ./values { Name, Price }

pub const years: List<Year> = [2021, 2022, 2023, 2024, 2025]

// The first two are one buyer.
const buyers: List<Text> = ["Alder Air", " ALDER air ", "Birch Bank", "Cedar Foods"]
const prices: List<Price> = [0, 0.01, 2.50, 7.25, 19.99, 1234.56]

// `earned` has what the survey gives each of the years, worked out without the library.
pub data Step {
  project: Project,
  survey: Survey,
  earned: Map<Year, Int>,
  before: Ledger,
  revision: Revision,
}

// With a `scale` of 1 the counts are small, so that ties and exact fits are common. In a
// retail project, each buyer makes many purchases of a few credits. With no future years, more
// debts are still waiting when a year is issued.
pub fn history(
  seed: u64,
  scale: Size = 1,
  is_retail: Bool = false,
  has_future_years: Bool = true,
) -> List<Step> {
  var rng = random.new(seed), project = project_of([], []), books = Ledger.new()
  var steps = List<Step>()
  project.stoves.batches[0].stoves *= scale
  for _ in 0..6 {
    if rng.below(2) == 0 { amend_sales(edit project, edit rng) }
    add_issues(edit project, edit rng, scale)
    add_sales(edit project, edit rng, books, is_retail)
    unissued = years.filter(year => not project.issues.any(issued => issued.year == year))
    project.future_years = (unissued + unissued).filter(_ => has_future_years and rng.below(3) > 0)
    rng.shuffle(edit project.future_years)

    percents = years.map(_ => Int(rng.below(if rng.below(3) == 0 { 8 } else { 70 })))
    revision = project.revise(survey(percents), books)
    steps.push(Step {
      project,
      survey: survey(percents),
      earned: Map.of(years, year => (year, percents[year - 2021] * scale)),
      before: books,
      revision,
    })

    books = revision.ledger
  }

  steps
}

// Draws first settlements in which every sale is voided, and the other years have about enough to
// cover them all. Some of those years are in stock, and the rest can only be promised.
pub fn shortages(seed: u64) -> List<Step> {
  var rng = random.new(seed)
  List.filled_by(10, _ => {
    sales = List.filled_by(2 + rng.below(10), at => {
      sale("S-{at}", 2021, 1 + rng.below(6), years.filter(_ => rng.below(5) < 3))
    })

    sold = sales.sum(one => Int(one.credits))
    percents = years.map(year => if year == 2021 { 0 } else { Int(rng.below(sold / 2 + 2)) })
    earned = Map<Year, Int>.of(years, year => (year, percents[year - 2021]))
    var project = project_of([issue(2021, sold)], sales)
    for year in years[1..] {
      credits = percents[year - 2021]
      if rng.below(2) == 0 {
        project.issues.push(issue(year, credits, rng.below(credits + 1)))
      } else {
        project.future_years.push(year)
      }
    }

    revision = project.revise(survey(percents), Ledger.new())
    Step { project, survey: survey(percents), earned, before: Ledger.new(), revision }
  })
}

fn amend_sales(edit project: Project, edit rng: random.Rng) {
  for edit sold in project.sales {
    if rng.below(6) == 0 { sold.accepts.push(years[rng.below(years.size)]) }
    if rng.below(6) == 0 { sold.accepts.retain(_ => rng.below(2) == 0) }
    if rng.below(8) == 0 { sold.if_not_replaced = :refund }
    rng.shuffle(edit sold.accepts)
  }
}

fn add_issues(edit project: Project, edit rng: random.Rng, scale: Size) {
  for year in years {
    if project.issues.any(issued => issued.year == year) or rng.below(3) > 0 { continue }
    credits = rng.below(if rng.below(4) == 0 { 8 * scale } else { 60 * scale })
    project.issues.push(issue(year, credits, rng.below(credits / 2 + 1)))
  }

  rng.shuffle(edit project.issues)
}

fn add_sales(edit project: Project, edit rng: random.Rng, books: Ledger, is_retail: Bool) {
  var unsold = unsold_after_debts(books, project)
  for _ in 0..rng.below(if is_retail { 60 } else { 12 }) {
    year = years[rng.below(years.size)]
    edit left = unsold.get(year) else panic("one of the years")
    if left == 0 { continue }

    sold = Sale {
      ..sale(
        "S-{project.sales.size}",
        year,
        1 + rng.below(if is_retail { min(left, 3) } else { left }),
      ),
      buyer: Name(buyers[rng.below(buyers.size)]),
      price: prices[rng.below(prices.size)],
      accepts: List.filled_by(rng.below(6), _ => years[rng.below(years.size)]),
      if_not_replaced: if rng.below(2) == 0 { :wait } else { :refund },
    }

    left -= sold.credits
    project.sales.insert(rng.below(project.sales.size + 1), sold)
  }
}

// The most that one more sale could have of a year, once promises and old debts are met.
pub fn left_to_sell(project: Project, books: Ledger, year: Year) -> Int {
  unsold = unsold_after_debts(books, project).get(year) else panic("one of the years")
  unsold
    - new_sales(project, books).filter(sold => sold.year == year).sum(sold => Int(sold.credits))
}

pub fn new_sales(project: Project, books: Ledger) -> List<Sale> {
  project.sales.filter(sold => not books.accounts.any(account => account.sale.id == sold.id))
}

// The sale as the project has it now.
pub fn Step.terms_of(self, id: Str) -> Sale {
  @project.sales.first_where(sold => sold.id == id) else panic("no sale leaves the project")
}

pub fn promised_from(books: Ledger, year: Year) -> Int {
  books.accounts.sum(account => Int(account.promised.get(year) else 0))
}

pub fn Step.earned_in(self, year: Year) -> Int { @earned.get(year) else panic("one of the years") }

// What may be promised from a year.
pub fn Step.forecast(self, year: Year) -> Int {
  if @project.future_years.has(year) { @earned_in(year) } else { 0 }
}
