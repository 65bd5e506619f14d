// A plain version of a revision, written from README.md and NOTES.md. It shares only record types
// with the library, so keep it from calling the library's helpers.
import time { Year }
import ./histories { Step, history, new_sales, shortages, years }
import ./ledger { Account, Issue, Ledger, Lot, Origin, Sale, Stock }
import ./project { Project }

// Where a credit can come from. With no stock, it's a future issue.
type Source = (Year, Stock?)

data Books { free: Map<Source, Int>, lots: List<Lot>, accounts: List<Account> }

// Rounds each share down, and then gives the odd credits to the largest remainders.
fn largest_remainder(credits: Int, weights: [Int]) -> List<Int> {
  if credits == 0 { return weights.map(_ => 0) }
  var shares = weights.map(weight => credits * weight / weights.sum())
  var remainders = weights.map(weight => credits * weight % weights.sum())
  while shares.sum() < credits {
    earliest = remainders.find_where(left => left == remainders.max()) else panic("there's one")
    shares[earliest] += 1
    remainders[earliest] = -1
  }

  shares
}

// Splits among the buyers, in the order of their first sales, and then within each of them.
// `owners` has the account that each weight belongs to.
fn Books.shares(self, credits: Int, weights: [Int], owners: [Size]) -> List<Int> {
  names = @accounts.map(account => account.sale.buyer.trim().lower_ascii())
  by_buyer = Set.of(names).map(name => {
    List.filled_by(weights.size, at => if names[owners[at]] == name { weights[at] } else { 0 })
  })

  totals = largest_remainder(credits, by_buyer.map(own => own.sum()))
  splits = List.filled_by(totals.size, buyer => largest_remainder(totals[buyer], by_buyer[buyer]))
  List.filled_by(weights.size, at => splits.sum(split => split[at]))
}

fn Books.every_account(self) -> List<Size> { List.filled_by(@accounts.size, at => Size(at)) }

// Takes up to `wanted` credits, and returns how many there were.
fn Books.draw(edit self, source: Source, wanted: Int) -> Int {
  edit free = @free.get_or_insert(source, 0)
  drawn = min(free, wanted)
  free -= drawn
  drawn
}

fn Books.free_in(self, source: Source) -> Int { @free.get(source) else 0 }

fn Books.assign(edit self, account: Size, year: Year, credits: Int, origin: Origin) {
  highest = @lots.filter(lot => lot.year == year).map(lot => Int(lot.last)).max() else 0
  if credits > 0 {
    @lots.push(Lot { account, year, first: highest + 1, last: highest + credits, origin })
  }
}

fn Books.promises(self, year: Year) -> List<Int> {
  @accounts.map(account => Int(account.promised.get(year) else 0))
}

fn Books.amend(edit self, sales: [Sale]) {
  for edit account in @accounts {
    edited = sales.first_where(sale => sale.id == account.sale.id) else panic("no sale is dropped")
    if edited.if_not_replaced != account.sale.if_not_replaced
        or years.any(year => edited.accepts.has(year) != account.sale.accepts.has(year)) {
      account.sale = edited
    }

    for year in years.filter(one => not edited.accepts.has(one)) {
      account.owed += account.promised.swap_remove(year) else 0
    }
  }
}

fn Books.issue(edit self, issue: Issue) {
  year = issue.year
  @free[(year, Stock.unsold)] = issue.credits - issue.reserve
  @free[(year, Stock.reserve)] = issue.reserve
  promised = @promises(year)
  for index, share in @shares(min(issue.credits, promised.sum()), promised, @every_account()) {
    unsold = @draw((year, Stock.unsold), share)
    reserve = @draw((year, Stock.reserve), share - unsold)
    @assign(index, year, unsold, :replacement(:unsold))
    @assign(index, year, reserve, :replacement(:reserve))
    @accounts[index].promised[year] = 0
    @accounts[index].owed += promised[index] - share
  }
}

fn Books.withdraw(edit self, year: Year, earned: Int) {
  held = @lots.map(lot => if lot.year == year { lot.last - lot.first + 1 - lot.voided } else { 0 })
  stock = @free_in((year, Stock.unsold)) + @free_in((year, Stock.reserve))
  var excess = max(0, stock + held.sum() - earned)
  excess -= @draw((year, Stock.unsold), excess)
  excess -= @draw((year, Stock.reserve), excess)
  for index, loss in @shares(excess, held, @lots.map(lot => lot.account)) {
    @lots[index].voided += loss
    @accounts[@lots[index].account].owed += loss
  }
}

fn Books.forecast(edit self, year: Year, expected: Int) {
  promised = @promises(year)
  @free[(year, none)] = max(0, expected - promised.sum())
  for index, loss in @shares(max(0, promised.sum() - expected), promised, @every_account()) {
    @accounts[index].promised[year] = promised[index] - loss
    @accounts[index].owed += loss
  }
}

fn books_with_issues(before: Ledger, project: Project) -> Books {
  var books = Books { free: Map(), lots: before.lots, accounts: before.accounts }
  books.amend(project.sales)
  for issue in project.issues {
    if before.vintages.get(issue.year) is some(vintage) {
      books.free[(issue.year, Stock.unsold)] = vintage.unsold
      books.free[(issue.year, Stock.reserve)] = vintage.reserve
    } else {
      books.issue(issue)
    }
  }

  books
}

fn in_every_year(stock: Stock) -> List<Source> { years.map(year => (year, stock)) }

fn future_issues() -> List<Source> { years.map(year => (year, none)) }

// What new sales can have of each year, once the promises are kept and the old debts are paid.
pub fn unsold_after_debts(before: Ledger, project: Project) -> Map<Year, Int> {
  books = books_with_issues(before, project)
  sources = in_every_year(:unsold)
  var left = Map<Year, Int>(), earlier = 0
  for at, source in sources {
    so_far = books.most_cover(sources[..at + 1], books.accounts)
    left[source.0] = books.free_in(source) - (so_far - earlier)
    earlier = so_far
  }

  left
}

// Pays as much as stock can, with the next of the library's lots.
fn Books.pay_old_debts_as(edit self, lots: [Lot]) {
  var due = @most_cover(in_every_year(:unsold) + in_every_year(:reserve), @accounts)
  var end = @lots.size
  while due > 0 {
    due -= lots[end].last - lots[end].first + 1
    end += 1
  }

  @cover_as(lots[..end], @accounts)
}

fn books_before_cover(step: Step) -> Books {
  var books = books_with_issues(step.before, step.project)
  books.pay_old_debts_as(step.revision.ledger.lots)
  for sale in new_sales(step.project, step.before) {
    credits = books.draw((sale.year, Stock.unsold), sale.credits)
    books.assign(books.accounts.size, sale.year, credits, :purchase)
    books.accounts.push(Account { sale })
  }

  for year in years {
    books.withdraw(year, step.earned_in(year))
    books.forecast(year, step.forecast(year))
  }

  books
}

// By the max-flow min-cut theorem, this is the least, over each set of years, of what those years
// have free plus the debts that accept some other year.
fn Books.most_cover(self, sources: [Source], accounts: [Account]) -> Int {
  var least = Int.max_value()
  for set in 0..32 {
    chosen = years.filter(year => ((set >> (year - 2021)) & 1) == 1)
    free = sources.filter(source => chosen.has(source.0)).sum(source => @free_in(source))
    others = accounts.filter(account => not account.sale.accepts.all(year => chosen.has(year)))
    least = min(least, free + others.sum(account => Int(account.owed)))
  }

  least
}

// The rules say how much each source gives, and how many serial numbers and promises each sale
// gets, but not which goes to which. So this follows the library's pairing, and checks those
// totals.
fn Books.cover_as(edit self, lots: [Lot], accounts: [Account]) {
  uncovered = copy self
  for lot in lots[@lots.size..] {
    :replacement(stock) = lot.origin else panic("no sale comes amid the cover")
    credits = @draw((lot.year, stock), lot.last - lot.first + 1)
    @assign(lot.account, lot.year, credits, lot.origin)
    @accounts[lot.account].owed -= credits
  }

  for year in years {
    for index, kept in @promises(year) {
      more = (accounts[index].promised.get(year) else 0) - kept
      expect more >= 0 and @draw((year, none), more) == more
      @accounts[index].owed -= more
    }
  }

  stock = in_every_year(:unsold) + in_every_year(:reserve)
  @expect_earliest_used(uncovered, stock, uncovered.accounts)

  covered = List.filled_by(@accounts.size, at => uncovered.accounts[at].owed - @accounts[at].owed)
  for index in 0..covered.size {
    expect covered[..index + 1].sum()
      == uncovered.most_cover(stock + future_issues(), uncovered.accounts[..index + 1])
  }

  given = lots[uncovered.lots.size..]
  serials = List.filled_by(covered.size, at => {
    given.filter(lot => lot.account == at).sum(lot => lot.last - lot.first + 1)
  })

  uncovered.expect_serials_go_to_the_earliest(covered, serials)
  promised = List.filled_by(covered.size, at => owed(@accounts[at], covered[at] - serials[at]))
  @expect_earliest_used(uncovered, future_issues(), promised)
}

fn owed(account: Account, credits: Int) -> Account { Account { ..account, owed: credits } }

// Each source has given all that it could to these debts, after those that come before it.
fn Books.expect_earliest_used(self, uncovered: Books, sources: [Source], debts: [Account]) {
  for count in 1..=sources.size {
    expect sources[..count].sum(source => uncovered.free_in(source) - @free_in(source))
      == uncovered.most_cover(sources[..count], debts)
  }
}

// If a sale had one more serial number in place of a promise, and the earlier sales kept theirs,
// then somebody would have less cover.
fn Books.expect_serials_go_to_the_earliest(self, covered: [Int], serials: [Int]) {
  sources = in_every_year(:unsold) + in_every_year(:reserve) + future_issues()
  for index, credits in serials {
    if credits == covered[index] { continue }

    var debts = List<Account>()
    for at, account in @accounts {
      wanted = if at < index { serials[at] } else if at == index { credits + 1 } else { 0 }
      var from_stock = owed(account, wanted)
      from_stock.sale.accepts.retain(year => @free_in((year, none)) == 0)
      debts.extend([from_stock, owed(account, covered[at] - wanted)])
    }

    expect @most_cover(sources, debts) < covered.sum()
  }
}

fn expect_as_modeled(step: Step) {
  ledger = step.revision.ledger
  var books = books_before_cover(step)
  books.cover_as(ledger.lots, ledger.accounts)
  for edit account in books.accounts {
    if account.sale.if_not_replaced is :refund { account.refunded += replace(edit account.owed, 0) }
  }

  expect ledger.lots == books.lots
  expect ledger.accounts.map(account => (account.sale, account.refunded, account.owed))
    == books.accounts.map(account => (account.sale, account.refunded, account.owed))
  for year in years {
    expect (ledger.vintages.get(year)?.unsold else 0) == books.free_in((year, Stock.unsold))
    expect (ledger.vintages.get(year)?.reserve else 0) == books.free_in((year, Stock.reserve))
  }
}

test "over a project's life, each revision agrees with the plain version" (seed: u64) {
  for step in history(seed) + history(seed, scale: 40_009) { expect_as_modeled(step) }
}

test "with many small purchases, each revision agrees with the plain version" (seed: u64) {
  for step in history(seed, is_retail: true) { expect_as_modeled(step) }
}

test "when debts wait for each new issue, each revision agrees with the plain version" (seed: u64) {
  for step in history(seed, is_retail: each(false, true), has_future_years: false) {
    expect_as_modeled(step)
  }
}

test "when sales compete for scarce stock and promises, the cover agrees with the plain version" (
  seed: u64,
) {
  for step in shortages(seed) { expect_as_modeled(step) }
}
