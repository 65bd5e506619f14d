// The record of who holds each serial number. It changes only by `record`, which refuses an entry
// that would break a rule, so the code that plans a settlement needn't be trusted.
import json { Json }
import time { Year }
import ./stoves { Credits, Name }

pub type Count = Int where 1 <= it
pub type Money = Decimal(2)
pub type Price = Money where 0 <= it

// The credits that were issued for one year. `reserve` of them were held back from sale.
pub data Issue { year: Year, credits: Credits, reserve: Credits = 0 }
  where reserve <= credits, "the reserve is more than the credits"

// A contract for credits of one year. `accepts` lists the years that a replacement may come from.
pub data Sale {
  id: Name,
  buyer: Name,
  year: Year,
  credits: Count,
  price: Price,
  accepts: List<Year>,
  if_not_replaced: Fallback = :refund,
}

pub type Fallback = refund | wait

// Where a credit is while no buyer has it.
pub type Stock = unsold | reserve

pub type Entry =
  | issue(Issue)
  | sell(Sale)
  | cancel(year: Year, stock: Stock, credits: Count)
  | void(lot: Size, credits: Count)

pub Entry is Json

// An issued year. Its serial numbers start at 1, and the first `assigned` have gone to buyers,
// though `voided` of those no longer count. Stock is canceled from the highest number down.
pub data Vintage {
  issue: Issue,
  unsold: Credits,
  reserve: Credits,
  assigned: Credits = 0,
  voided: Credits = 0,
  canceled_unsold: Credits = 0,
  canceled_reserve: Credits = 0,
}

// A run of one year's serial numbers that went to one sale, whose position is `account`.
// The last `voided` of them were overissued. They stay in the lot, so nobody else can get them.
pub data Lot { account: Size, year: Year, first: Count, last: Count, voided: Credits = 0 }
  where first <= last and voided <= last - first + 1

pub data Account { sale: Sale, owed: Credits = 0 }

pub type Ledger {
  pub readonly vintages: Map<Year, Vintage> = Map(),
  pub readonly accounts: List<Account> = [],
  pub readonly lots: List<Lot> = [],
  pub readonly journal: List<Entry> = [],
  sale_ids: Set<Text> = Set(),
  // These two bound every total in a report, so once they fit, no sum there can overflow.
  total_issued: Credits = 0,
  total_paid: Money = 0,
}
  // No serial number is in two lots.
  claim every i in 0..@lots.size {
    every j in 0..i {
      if @lots[j].year == @lots[i].year { @lots[j].last < @lots[i].first }
    }
  }
  // Every serial number that a buyer has was really issued.
  claim every lot in @lots {
    @vintages.get(lot.year) is some(vintage) and lot.last <= vintage.assigned
  }
  // Every credit that was issued is with a buyer, in stock or canceled.
  claim every _, vintage in @vintages {
    vintage.assigned
        + vintage.unsold
        + vintage.reserve
        + vintage.canceled_unsold
        + vintage.canceled_reserve
      == vintage.issue.credits
  }
  // A year's counts agree with what its buyers hold.
  claim every year, vintage in @vintages {
    vintage.assigned - vintage.voided == valid_in_year(@lots, year)
  }
  // Every credit that a buyer paid for is accounted for once.
  claim every lot in @lots { lot.account < @accounts.size }
  claim every index, account in @accounts {
    valid_for_account(@lots, index) + account.owed == account.sale.credits
  }
  // A serial number never changes hands, and a void one never comes back.
  claim every method { keeps_lots(old @lots, @lots) }

pub spec fn valid_in_year(lots: [Lot], year: Int) -> Int {
  lots.sum(lot => if lot.year == year { lot.last - lot.first + 1 - lot.voided } else { 0 })
}

spec fn valid_for_account(lots: [Lot], account: Int) -> Int {
  lots.sum(lot => if lot.account == account { lot.last - lot.first + 1 - lot.voided } else { 0 })
}

spec fn keeps_lots(was: [Lot], now: [Lot]) -> Bool {
  was.size <= now.size and every i in 0..was.size {
    now[i].account == was[i].account
      and now[i].year == was[i].year
      and now[i].first == was[i].first
      and now[i].last == was[i].last
      and now[i].voided >= was[i].voided
  }
}

pub type Refusal =
  | already_issued(Year)
  | not_issued(Year)
  | repeated_sale(Text)
  | out_of_stock(year: Year, left: Credits)
  | too_large
  | not_held

pub Refusal is Shown {
  fn text(self) -> Text {
    match self {
      :already_issued(year) => "{year} is already issued"
      :not_issued(year) => "no credits are issued for {year}"
      :repeated_sale(id) => "there's already a sale {id}"
      :out_of_stock(year, left) => "{year} has only {left.with_noun("credit", "credits")} left"
      :too_large => "the project's totals would be too large to count"
      :not_held => "the buyer doesn't hold that many credits"
    }
  }
}

pub fn Lot.size(self) -> Int { @last - @first + 1 }

pub fn Lot.valid(self) -> Int { @size() - @voided }

pub fn Vintage.in_stock(self, stock: Stock) -> Credits {
  match stock {
    :unsold => @unsold
    :reserve => @reserve
  }
}

// How many of the year's credits still count, whether in stock or with buyers.
pub fn Vintage.standing(self) -> Int { @unsold + @reserve + (@assigned - @voided) }

fn Vintage.remove_stock(edit self, stock: Stock, credits: Count) {
  left = @in_stock(stock)
  if left < credits { fail Refusal.out_of_stock(@issue.year, left) }
  match stock {
    :unsold => @unsold -= credits
    :reserve => @reserve -= credits
  }
}

pub fn Ledger.new() -> Ledger { Ledger {} }

pub fn Ledger.record(edit self, entry: Entry) {
  claim if fails { identical(self, old self) }

  match entry {
    :issue(issue) => @issue(issue)
    :sell(sale) => @sell(sale)
    :cancel(year, stock, credits) => @cancel(year, stock, credits)
    :void(lot, credits) => @void(lot, credits)
  }

  @journal.push(entry)
}

fn Ledger.issue(edit self, issue: Issue) {
  if @vintages.has(issue.year) { fail Refusal.already_issued(issue.year) }
  @total_issued = @total_issued.checked_add(issue.credits) else fail Refusal.too_large
  @vintages[issue.year] = Vintage {
    issue,
    unsold: issue.credits - issue.reserve,
    reserve: issue.reserve,
  }
}

fn Ledger.sell(edit self, sale: Sale) {
  if @sale_ids.has(sale.id) { fail Refusal.repeated_sale(sale.id) }
  paid = sale.price.mul_div(sale.credits, 1, :down) else fail Refusal.too_large
  total_paid = @total_paid.checked_add(paid) else fail Refusal.too_large
  edit vintage = @vintages.get(sale.year) else fail Refusal.not_issued(sale.year)
  vintage.remove_stock(:unsold, sale.credits)

  first = vintage.assigned + 1
  vintage.assigned += sale.credits
  last = vintage.assigned
  @lots.push(Lot { account: @accounts.size, year: sale.year, first, last })
  @accounts.push(Account { sale })
  @sale_ids.add(sale.id)
  @total_paid = total_paid
}

fn Ledger.cancel(edit self, year: Year, stock: Stock, credits: Count) {
  edit vintage = @vintages.get(year) else fail Refusal.not_issued(year)
  vintage.remove_stock(stock, credits)
  match stock {
    :unsold => vintage.canceled_unsold += credits
    :reserve => vintage.canceled_reserve += credits
  }
}

// The buyer is owed whatever is voided, until another entry covers it.
fn Ledger.void(edit self, index: Size, credits: Count) {
  edit lot = @lots.get(index) else fail Refusal.not_held
  if lot.valid() < credits { fail Refusal.not_held }

  edit vintage = @vintages.get(lot.year) else panic("a lot's year is issued")
  lot.voided += credits
  vintage.voided += credits
  @accounts[lot.account].owed += credits
}
