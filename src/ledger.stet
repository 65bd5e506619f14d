// The record of who holds each serial number. It changes only by `record`, which refuses an entry
// that would break a rule, so the code that plans a settlement needn't be trusted.
import json { Json }
import time { Year }
import ./stoves { Credits, Name }

pub type Count = Int where 1 <= it
pub type Money = Decimal(2)
pub type Price = Money where 0 <= it

// The credits that were issued for one year. `reserve` of them were held back from sale.
pub data Issue { year: Year, credits: Credits, reserve: Credits = 0 }
  where reserve <= credits, "the reserve is more than the credits"

// A contract for credits of one year. `accepts` lists the years that a replacement may come from.
pub data Sale {
  id: Name,
  buyer: Name,
  year: Year,
  credits: Count,
  price: Price,
  accepts: List<Year>,
  if_not_replaced: Fallback = :refund,
}

pub type Fallback = refund | wait

pub type Entry = issue(Issue) | sell(Sale)

pub Entry is Json

// An issued year. Its serial numbers start at 1, and the first `assigned` have gone to buyers.
pub data Vintage { issue: Issue, unsold: Credits, reserve: Credits, assigned: Credits = 0 }

// A run of one year's serial numbers that went to one sale, whose position is `account`.
pub data Lot { account: Size, year: Year, first: Count, last: Count } where first <= last

pub data Account { sale: Sale }

pub type Ledger {
  pub readonly vintages: Map<Year, Vintage> = Map(),
  pub readonly accounts: List<Account> = [],
  pub readonly lots: List<Lot> = [],
  pub readonly journal: List<Entry> = [],
  sale_ids: Set<Text> = Set(),
  // These two bound every total in a report, so once they fit, no sum there can overflow.
  total_issued: Credits = 0,
  total_paid: Money = 0,
}
  // No serial number is in two lots.
  claim every i in 0..@lots.size {
    every j in 0..i {
      if @lots[j].year == @lots[i].year { @lots[j].last < @lots[i].first }
    }
  }
  // Every serial number that a buyer has was really issued.
  claim every lot in @lots {
    @vintages.get(lot.year) is some(vintage) and lot.last <= vintage.assigned
  }
  claim every _, vintage in @vintages {
    vintage.assigned + vintage.unsold + vintage.reserve == vintage.issue.credits
  }

pub type Refusal =
  | already_issued(Year)
  | not_issued(Year)
  | repeated_sale(Text)
  | out_of_stock(year: Year, left: Credits)
  | too_large

pub Refusal is Shown {
  fn text(self) -> Text {
    match self {
      :already_issued(year) => "{year} is already issued"
      :not_issued(year) => "no credits are issued for {year}"
      :repeated_sale(id) => "there's already a sale {id}"
      :out_of_stock(year, left) => "{year} has only {left.with_noun("credit", "credits")} left"
      :too_large => "the project's totals would be too large to count"
    }
  }
}

pub fn Lot.size(self) -> Int { @last - @first + 1 }

pub fn Ledger.new() -> Ledger { Ledger {} }

pub fn Ledger.record(edit self, entry: Entry) {
  claim if fails { identical(self, old self) }

  match entry {
    :issue(issue) => @issue(issue)
    :sell(sale) => @sell(sale)
  }

  @journal.push(entry)
}

fn Ledger.issue(edit self, issue: Issue) {
  if @vintages.has(issue.year) { fail Refusal.already_issued(issue.year) }
  @total_issued = @total_issued.checked_add(issue.credits) else fail Refusal.too_large
  @vintages[issue.year] = Vintage {
    issue,
    unsold: issue.credits - issue.reserve,
    reserve: issue.reserve,
  }
}

fn Ledger.sell(edit self, sale: Sale) {
  if @sale_ids.has(sale.id) { fail Refusal.repeated_sale(sale.id) }
  paid = sale.price.mul_div(sale.credits, 1, :down) else fail Refusal.too_large
  total_paid = @total_paid.checked_add(paid) else fail Refusal.too_large
  edit vintage = @vintages.get(sale.year) else fail Refusal.not_issued(sale.year)
  if vintage.unsold < sale.credits { fail Refusal.out_of_stock(sale.year, vintage.unsold) }

  first = vintage.assigned + 1
  vintage.unsold -= sale.credits
  vintage.assigned += sale.credits
  last = vintage.assigned
  @lots.push(Lot { account: @accounts.size, year: sale.year, first, last })
  @accounts.push(Account { sale })
  @sale_ids.add(sale.id)
  @total_paid = total_paid
}
