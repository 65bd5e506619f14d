// Which names a new buyer may have. A name can't be corrected once its sale is settled.
//
// The ledger doesn't make these checks itself, since an older one may have names that fail them.
import unicode
import ./ledger { Account, Sale }

// `looks_like` is the first sale to an earlier buyer whom a reader could take for this one.
pub data BadName { looks_like: Text?, unprintable: Char? }

pub BadName is Shown {
  fn text(self) -> Text {
    var faults = List<Text>()
    if @looks_like is some(id) {
      faults.push("differs from sale {id}'s only in case, spaces or invisible characters")
    }

    if @unprintable is some(c) {
      faults.push("has U+{Int(c).hex(4).upper_ascii()}, which a statement can't print")
    }

    "its buyer's name {faults.join(", and ")}"
  }
}

// Returns the id of the first new sale that would add a buyer with a bad name, and what's wrong
// with it.
pub fn first_bad_name(entered: [Account], new_sales: [Sale]) -> (Text, BadName)? {
  if new_sales.is_empty() { return none }

  var buyers = Set<Text>(), first_sales = Map<Text, Text>()
  for account in entered {
    sale = account.sale
    if buyers.add(sale.buyer_key()) { _ = first_sales.get_or_insert(look(sale.buyer), sale.id) }
  }

  for sale in new_sales {
    if not buyers.add(sale.buyer_key()) { continue }

    key = look(sale.buyer)
    looks_like = first_sales.get(key)
    unprintable = sale.buyer.chars.first_where(c => c.is_unsafe_to_print() or c == '\u{fffd}')
    if looks_like is not none or unprintable is not none {
      return (sale.id, BadName { looks_like, unprintable })
    }

    first_sales[key] = sale.id
  }

  none
}

// This is the same for names that differ only in case, spaces and invisible characters.
fn look(name: Str) -> Text {
  var seen = ""
  for c in name.chars {
    if not (c.is_space() or c.is_unsafe_to_print() or unicode.is_default_ignorable(c)) {
      seen.push_char(c)
    }
  }

  unicode.name_key(seen)
}
