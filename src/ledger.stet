// The record of who holds each serial number. Its credits change only by `record`, which refuses an
// entry that would break a rule, so the code that plans a settlement needn't be trusted.
part proofs/ledger

import json { Json }
import time { Year }
import unicode
import ./values { Count, Credits, Money, Name, Price }

// The credits that were issued for one year. `reserve` of them were held back from sale.
pub data Issue { year: Year, credits: Credits, reserve: Credits = 0 }
  where reserve <= credits, "the reserve is more than the credits"

// A contract for credits of one year. `accepts` lists the years that a replacement may come from.
pub data Sale {
  id: Name,
  buyer: Name,
  year: Year,
  credits: Count,
  price: Price,
  accepts: List<Year>,
  if_not_replaced: Fallback = :refund,
}

pub type Fallback = refund | wait

// Where a credit is while no buyer has it.
pub type Stock = unsold | reserve

pub type Entry =
  | issue(Issue)
  | sell(Sale)
  | cancel(year: Year, stock: Stock, credits: Count)
  | void(lot: Size, credits: Count)
  | replace(account: Size, year: Year, stock: Stock, credits: Count)
  | promise(account: Size, year: Year, credits: Count)
  | release(account: Size, year: Year, credits: Count)  // takes back a promise
  | refund(account: Size, credits: Count)
  | currency(Name)  // of every price, including those that were entered before it
  | settlement(project: Name, survey: Name)  // begins the next numbered settlement
  | amend(account: Size, accepts: List<Year>, if_not_replaced: Fallback)  // a sale's new terms

pub Entry is Json

// An issued year. Its serial numbers start at 1, and the first `assigned` have gone to buyers,
// though `voided` of those no longer count. Stock is canceled from the highest number down.
pub data Vintage {
  issue: Issue,
  unsold: Credits,
  reserve: Credits,
  assigned: Credits = 0,
  voided: Credits = 0,
  canceled_unsold: Credits = 0,
  canceled_reserve: Credits = 0,
}

// A run of one year's serial numbers that went to one sale, whose position is `account`.
// The last `voided` of them were overissued. They stay in the lot, so nobody else can get them.
pub data Lot {
  account: Size,
  year: Year,
  first: Count,
  last: Count,
  origin: Origin,
  voided: Credits = 0,
} where first <= last and voided <= last - first + 1

pub type Origin = purchase | replacement(Stock)

// A sale on its latest terms, and what became of the credits that its lots are short of.
pub data Account {
  sale: Sale,
  promised: Map<Year, Credits> = Map(),
  refunded: Credits = 0,
  owed: Credits = 0,
}

pub type Ledger {
  pub readonly currency: Name? = none,
  pub readonly vintages: Map<Year, Vintage> = Map(),
  pub readonly accounts: List<Account> = [],
  pub readonly lots: List<Lot> = [],
  pub readonly journal: List<Entry> = [],
  sale_ids: Set<Text> = Set(),
  // These two bound every total in a report, so once they fit, no sum there can overflow.
  total_issued: Credits = 0,
  total_paid: Money = 0,
}
  // No issue or sale is entered twice.
  claim every year, vintage in @vintages { vintage.issue.year == year }
  claim every account in @accounts { @sale_ids.has(account.sale.id) }
  claim every i in 0..@accounts.size {
    every j in 0..i { @accounts[j].sale.id != @accounts[i].sale.id }
  }
  // No serial number is in two lots.
  claim every i in 0..@lots.size {
    every j in 0..i {
      if @lots[j].year == @lots[i].year { @lots[j].last < @lots[i].first }
    }
  }
  // Every serial number that a buyer has was really issued.
  claim every lot in @lots {
    @vintages.get(lot.year) is some(vintage) and lot.last <= vintage.assigned
  }
  // Every credit that was issued is with a buyer, in stock or canceled.
  claim every _, vintage in @vintages {
    vintage.assigned
        + vintage.unsold
        + vintage.reserve
        + vintage.canceled_unsold
        + vintage.canceled_reserve
      == vintage.issue.credits
  }
  // A year's counts agree with what its buyers hold.
  claim every year, vintage in @vintages {
    vintage.assigned - vintage.voided == valid_in_year(@lots, year)
  }
  claim every year, vintage in @vintages {
    vintage.voided == @lots.sum(lot => if lot.year == year { lot.voided } else { 0 })
  }
  // Every credit that a buyer paid for is accounted for once.
  claim every lot in @lots { lot.account < @accounts.size }
  claim every index, account in @accounts {
    valid_for_account(@lots, index)
        + account.promised.values().sum()
        + account.refunded
        + account.owed
      == account.sale.credits
  }
  // Every credit that was voided is covered once, or is owed.
  claim every index, account in @accounts {
    @lots.sum(lot => if lot.account == index { lot.voided } else { 0 })
      == replaced_for_account(@lots, index)
        + account.promised.values().sum()
        + account.refunded
        + account.owed
  }
  // A buyer gets the year that was bought, or a replacement from a year that the contract accepts
  // at the time.
  claim every lot in @lots {
    if lot.origin is :purchase { lot.year == @accounts[lot.account].sale.year }
  }
  claim every method { replaces_as_accepted(old @lots, @lots, @accounts) }
  // Nobody is left with a promise from a year that they no longer accept.
  claim every account in @accounts {
    every year, credits in account.promised { credits == 0 or account.sale.accepts.has(year) }
  }
  // A buyer who chose to wait isn't refunded instead.
  claim every account in @accounts {
    if account.sale.if_not_replaced is :wait { account.refunded == 0 }
  }
  // A serial number never changes hands, and a void one never comes back.
  claim every method { keeps_lots(old @lots, @lots) }
  // A contract changes only as an amendment may change it, and a refund is never taken back.
  claim every method { keeps_accounts(old @accounts, @accounts) }
  // An issue never changes.
  claim every method { keeps_issues(old @vintages, @vintages) }
  // Stock that's canceled stays so.
  claim every method { keeps_canceled(old @vintages, @vintages) }
  // The currency never changes once it's recorded.
  claim every method { old @currency is none or @currency == old @currency }

pub type Refusal =
  | already_issued(Year)
  | not_issued(Year)
  | repeated_sale(Text)
  | out_of_stock(year: Year, left: Credits)
  | too_large
  | not_held
  | not_owed
  | not_promised
  | not_accepted(Year)
  | not_refundable
  | repeated_currency
  | not_sold
  | still_promised(Year)
  | not_waiting

pub Refusal is Shown {
  fn text(self) -> Text {
    match self {
      :already_issued(year) => "{year} is already issued"
      :not_issued(year) => "no credits are issued for {year}"
      :repeated_sale(id) => "there's already a sale {id}"
      :out_of_stock(year, left) => "{year} has only {left.with_noun("credit", "credits")} left"
      :too_large => "the project's totals would be too large to count"
      :not_held => "the buyer doesn't hold that many credits"
      :not_owed => "the buyer isn't owed that many credits"
      :not_promised => "the buyer wasn't promised that many credits"
      :not_accepted(year) => "the contract doesn't accept credits of {year}"
      :not_refundable => "the contract waits for credits, and takes no refund"
      :repeated_currency => "the currency is already recorded"
      :not_sold => "there's no such sale"
      :still_promised(year) => "the buyer is still promised credits of {year}"
      :not_waiting => "the contract takes a refund, and can't begin to wait"
    }
  }
}

// Two names are one buyer's if they have the same key, however each was typed.
pub fn buyer_key(name: Str) -> Text { unicode.name_key(name) }

pub fn Sale.buyer_key(self) -> Text { buyer_key(@buyer) }

// Whether the two accept the same years, in whatever order and however often they list them.
internal fn Sale.accepts_same_years(self, other: Sale) -> Bool {
  @accepts == other.accepts or Set.of(@accepts) == Set.of(other.accepts)
}

// Whether `edited` differs from this sale only as an amendment may, if at all.
internal fn Sale.may_become(self, edited: Sale) -> Bool {
  (@id == edited.id and @buyer == edited.buyer and @year == edited.year)
    and (@credits == edited.credits and @price == edited.price)
    and (@if_not_replaced is :wait or edited.if_not_replaced is :refund)
}

internal fn Sale.is_same_as(self, other: Sale) -> Bool {
  claim result == says_the_same(self, other)

  @may_become(other) and @if_not_replaced == other.if_not_replaced and @accepts_same_years(other)
}

pub fn Lot.size(self) -> Int { @last - @first + 1 }

pub fn Lot.valid(self) -> Int { @size() - @voided }

pub fn Vintage.in_stock(self, stock: Stock) -> Credits {
  match stock {
    :unsold => @unsold
    :reserve => @reserve
  }
}

pub fn Vintage.canceled(self) -> Int { @canceled_unsold + @canceled_reserve }

// How many of the year's credits still count, whether in stock or with buyers.
pub fn Vintage.standing(self) -> Int { @unsold + @reserve + (@assigned - @voided) }

fn Vintage.remove_stock(edit self, stock: Stock, credits: Count) {
  left = @in_stock(stock)
  if left < credits { fail Refusal.out_of_stock(@issue.year, left) }
  match stock {
    :unsold => @unsold -= credits
    :reserve => @reserve -= credits
  }
}

// Takes credits out of stock for a buyer, and returns their first and last serial numbers.
fn Vintage.assign(edit self, stock: Stock, credits: Count) -> (Count, Count) {
  @remove_stock(stock, credits)
  first = @assigned + 1
  @assigned += credits
  (first, @assigned)
}

pub fn Ledger.new() -> Ledger { Ledger {} }

// Whether the two have the same issues, sales, serial numbers and cover, whatever their currency.
internal fn Ledger.has_same_credits_and_terms(self, other: Ledger) -> Bool {
  @vintages == other.vintages and @accounts == other.accounts and @lots == other.lots
}

internal fn Ledger.has_sale(self, id: Str) -> Bool { @sale_ids.has(id) }

// How many of a year's credits still count, which is none before it's issued.
pub fn Ledger.standing(self, year: Year) -> Int {
  claim if @vintages.get(year) is some(vintage) {
    result == vintage.unsold + vintage.reserve + valid_in_year(@lots, year)
  } else {
    result == 0
  }

  if @vintages.get(year) is some(vintage) { vintage.standing() } else { 0 }
}

internal fn Ledger.record(edit self, entry: Entry) {
  claim if fails { identical(self, old self) }
  claim if succeeds { @journal == old @journal + [entry] }
  claim if succeeds { @follows(old self, entry) }
  claim if entry is :sell(sale) and (old self).in_stock(sale.year, :unsold) == 0 { fails }
  claim if succeeds {
    @currency == if entry is :currency(name) { name } else { old @currency }
  }

  claim if succeeds {
    if entry is :sell(sale) {
      @accounts.size == old @accounts.size + 1 and @accounts[old @accounts.size].sale == sale
    } else {
      @accounts.size == old @accounts.size
    }
  }

  // Only an amendment changes a sale, and it leaves every serial number as it was.
  claim entry is :amend(..) or @keeps_terms(old self)
  claim if entry is :amend(..) { @lots == old @lots }
  claim if succeeds and entry is :amend(account, accepts, if_not_replaced) {
    @has_amended(old self, account, accepts, if_not_replaced)
  }

  claim if succeeds {
    every year: Year {
      if entry is :issue(issue) and issue.year == year {
        not (old @vintages).has(year) and @vintages.get(year)?.issue == issue
      } else {
        @vintages.get(year)?.issue == (old @vintages).get(year)?.issue
      }
    }
  }

  claim if succeeds {
    every year: Year {
      @standing(year) == (old self).standing(year) + change_in_standing(entry, old @lots, year)
    }
  }

  match entry {
    :issue(issue) => @issue(issue)
    :sell(sale) => @sell(sale)
    :cancel(year, stock, credits) => @cancel(year, stock, credits)
    :void(lot, credits) => @void(lot, credits)
    :replace(account, year, stock, credits) => @replace(account, year, stock, credits)
    :promise(account, year, credits) => @promise(account, year, credits)
    :release(account, year, credits) => @release(account, year, credits)
    :refund(account, credits) => @refund(account, credits)
    :currency(name) => @set_currency(name)
    :settlement(..) => {}
    :amend(account, accepts, if_not_replaced) => @amend(account, accepts, if_not_replaced)
  }

  @journal.push(entry)
}

// Makes a numbered settlement of the entries from `start` on, unless they only record the currency.
// That isn't known until they've all been made, so its own entry is put in front of them
// afterwards.
internal fn Ledger.number_from(edit self, start: Size, project: Name, survey: Name) {
  require start <= @journal.size

  if @journal[start..].any(entry => entry is not :currency(_)) {
    @journal.insert(start, :settlement(project, survey))
  }
}

fn Ledger.set_currency(edit self, name: Name) {
  if @currency is not none { fail Refusal.repeated_currency }
  @currency = name
}

fn Ledger.issue(edit self, issue: Issue) {
  if @vintages.has(issue.year) { fail Refusal.already_issued(issue.year) }
  @total_issued = @total_issued.checked_add(issue.credits) else fail Refusal.too_large
  @vintages[issue.year] = Vintage {
    issue,
    unsold: issue.credits - issue.reserve,
    reserve: issue.reserve,
  }
}

fn Ledger.sell(edit self, sale: Sale) {
  if @sale_ids.has(sale.id) { fail Refusal.repeated_sale(sale.id) }
  paid = sale.price.mul_div(sale.credits, 1, :down) else fail Refusal.too_large
  total_paid = @total_paid.checked_add(paid) else fail Refusal.too_large
  edit vintage = @vintages.get(sale.year) else fail Refusal.not_issued(sale.year)
  (first, last) = vintage.assign(:unsold, sale.credits)
  @lots.push(Lot { account: @accounts.size, year: sale.year, first, last, origin: :purchase })
  @accounts.push(Account { sale })
  @sale_ids.add(sale.id)
  @total_paid = total_paid
}

// A promise from a dropped year has to be released first, or it would become a replacement that the
// buyer doesn't accept.
fn Ledger.amend(edit self, index: Size, accepts: [Year], if_not_replaced: Fallback) {
  edit account = @accounts.get(index) else fail Refusal.not_sold
  if account.sale.if_not_replaced is :refund and if_not_replaced is :wait {
    fail Refusal.not_waiting
  }

  for year, credits in account.promised {
    if credits > 0 and not accepts.has(year) { fail Refusal.still_promised(year) }
  }

  account.sale.accepts = copy accepts
  account.sale.if_not_replaced = if_not_replaced
}

fn Ledger.cancel(edit self, year: Year, stock: Stock, credits: Count) {
  edit vintage = @vintages.get(year) else fail Refusal.not_issued(year)
  vintage.remove_stock(stock, credits)
  match stock {
    :unsold => vintage.canceled_unsold += credits
    :reserve => vintage.canceled_reserve += credits
  }
}

// The buyer is owed whatever is voided, until another entry covers it.
fn Ledger.void(edit self, index: Size, credits: Count) {
  edit lot = @lots.get(index) else fail Refusal.not_held
  if lot.valid() < credits { fail Refusal.not_held }

  edit vintage = @vintages.get(lot.year) else panic("a lot's year is issued")
  lot.voided += credits
  vintage.voided += credits
  @accounts[lot.account].owed += credits
}

fn Ledger.replace(edit self, index: Size, year: Year, stock: Stock, credits: Count) {
  edit account = @accounts.get(index) else fail Refusal.not_owed
  account.check_replaceable(year, credits)
  edit vintage = @vintages.get(year) else fail Refusal.not_issued(year)
  (first, last) = vintage.assign(stock, credits)
  account.owed -= credits
  @lots.push(Lot { account: index, year, first, last, origin: :replacement(stock) })
}

fn Ledger.promise(edit self, index: Size, year: Year, credits: Count) {
  if @vintages.has(year) { fail Refusal.already_issued(year) }
  edit account = @accounts.get(index) else fail Refusal.not_owed
  account.check_replaceable(year, credits)
  account.owed -= credits
  account.promised[year] = account.promised_from(year) + credits
}

fn Account.check_replaceable(self, year: Year, credits: Count) {
  if @owed < credits { fail Refusal.not_owed }
  if not @sale.accepts.has(year) { fail Refusal.not_accepted(year) }
}

pub fn Account.promised_from(self, year: Year) -> Credits { @promised.get(year) else 0 }

fn Ledger.release(edit self, index: Size, year: Year, credits: Count) {
  edit account = @accounts.get(index) else fail Refusal.not_promised
  promised = account.promised_from(year)
  if promised < credits { fail Refusal.not_promised }
  account.promised[year] = promised - credits
  account.owed += credits
}

fn Ledger.refund(edit self, index: Size, credits: Count) {
  edit account = @accounts.get(index) else fail Refusal.not_owed
  if account.owed < credits { fail Refusal.not_owed }
  if account.sale.if_not_replaced is :wait { fail Refusal.not_refundable }
  account.owed -= credits
  account.refunded += credits
}
