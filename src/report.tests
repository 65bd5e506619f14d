import random
import ./histories { history }
import ./ledger { Fallback, Issue, Sale }
import ./ledger_file
import ./samples { issue, project_of, sale, survey }
import ./stoves { Stoves }
import ./values { Name }

test "a report shows how each overissued credit is covered" {
  project = project_of(
    [issue(2022, 9, reserve: 4), issue(2021, 100, reserve: 8)],
    [sale("a", 2021, 60, [2022, 2023]), sale("b", 2021, 30, [], :wait)],
    [2023],
  )
  revised = survey([60, 12, 5])
  report = Report.new(project, revised, project.revise(revised, Ledger.new()), none)
  expect report.years == [
    IssuedYear {
      year: 2021,
      issued: 100,
      supported: 60,
      overissued: 40,
      canceled: 10,
      voided: 30,
      surplus: 0,
      unsold: 0,
      reserve: 0,
    },
    IssuedYear {
      year: 2022,
      issued: 9,
      supported: 12,
      overissued: 0,
      canceled: 0,
      voided: 0,
      surplus: 3,
      unsold: 0,
      reserve: 0,
    },
  ]
  expect report.future_years == [FutureYear { year: 2023, forecast: 5, promised: 5 }]
  expect report.cover == Cover {
    overissued: 40,
    canceled_unsold: 2,
    canceled_reserve: 8,
    replaced_from_unsold: 5,
    replaced_from_reserve: 4,
    promised: 5,
    refunded: 6,
    owed: 10,
    refund: 15,
  }

  expect report.debts == [Debt { sale: "b", buyer: "b", year: 2021, credits: 10 }]
}

fn random_project(edit rng: random.Rng) -> Project {
  years: List<Year> = [2021, 2022, 2023, 2024]
  var issues = List<Issue>(), sales = List<Sale>()
  for year in years[..3] {
    issues.push(issue(year, 70, rng.below(11)))
    for _ in 0..rng.below(5) {
      accepts = years.filter(_ => rng.below(2) == 0)
      fallback = if rng.below(2) == 0 { Fallback.wait } else { :refund }
      sales.push(sale("sale {sales.size}", year, 1 + rng.below(15), accepts, fallback))
    }
  }

  project_of(issues, sales, [2024])
}

// This goes by what the buyers read, one serial number at a time.
test "over several surveys, no serial number reaches two buyers, and none beyond what's earned" (
  seed: u64,
) {
  var rng = random.new(seed), books = Ledger.new(), owners = Map<(Int, Int), Text>()
  project = random_project(edit rng)
  for _ in 0..3 {
    percents = List.filled_by(4, _ => Int(rng.below(90)))
    revision = project.revise(survey(percents), books)
    report = Report.new(project, survey(percents), revision, none)
    books = revision.ledger

    var listed = Set<(Int, Int)>(), valid = Map<Int, Int>()
    for index, told in report.statements {
      contract = project.sales[index]
      for run in told.sales[0].serials {
        expect run.year == contract.year or contract.accepts.has(run.year)
        for serial in run.first..=run.last {
          expect 1 <= serial <= 70 and listed.add((run.year, serial))
          expect owners.get_or_insert((run.year, serial), told.buyer) == told.buyer
          if run.status is not :void { valid.increment(run.year) }
        }
      }
    }

    expect listed.size == owners.size
    for line in report.years {
      expect (valid.get(line.year) else 0) + line.unsold + line.reserve + line.surplus
        == percents[line.year - 2021]
      expect line.surplus >= 0
    }
  }
}

test "over a project's life, money is only ever stated in the currency of its first settlement" (
  seed: u64,
  drawn: Name,
) {
  for step in history(seed) {
    saved = ledger_file.decode(ledger_file.encode(step.revision.ledger))
    currencies: List<Name> = [drawn, "USD", "usd", "USD "]
    for currency in currencies {
      changed = Project { ..step.project, currency }
      is_accepted = changed.revise(step.survey, saved) succeeds
      expect is_accepted == (currency == "USD")

      // A caller of the library could also pair the changed project with an earlier revision.
      report = Report.new(changed, step.survey, step.revision, none)
      expect report.currency == "USD" and report.statements.all(told => told.currency == "USD")
    }
  }
}

test "the largest counts that the ledger takes settle without overflow" {
  half = Int.max_value() / 2
  free = Sale { ..sale("a", 2021, 1, [2022, 2023]), credits: half, price: 0 }
  small = project_of([issue(2021, Int.max_value())], [free, Sale { ..free, id: "b" }], [2022, 2023])
  project = Project { ..small, stoves: Stoves { ..small.stoves, formula: "usage * 9e16" } }
  revised = survey([1, 50, 100])
  cover = Report.new(project, revised, project.revise(revised, Ledger.new()), none).cover
  expect cover.overissued == Int.max_value() - 90_000_000_000_000_000
  expect cover.promised == cover.overissued - 1
}

test "a project with nothing in it has an empty report" {
  project = project_of([], [])
  report = Report.new(project, survey([]), project.revise(survey([]), Ledger.new()), none)
  expect report.years.is_empty() and report.statements.is_empty() and report.cover.overissued == 0
}
