// Pairs a project's sales with a ledger's by their ids, and says how each one differs.
part proofs/comparison

import ./ledger { Account, Ledger, Sale, keeps_contract, says_the_same }

// What one of the project's sales is to the ledger. An `account` is a position in the ledger.
pub type Pairing =
  | same(account: Size)
  | amended(account: Size)
  | changed  // in a way that no amendment may
  | new
  | repeated  // the ledger has its id, which an earlier sale in the project has taken

// `pairings` has one for each of the project's sales. `missing` is the id of one of the ledger's
// that the project leaves out, if there is any.
pub data Comparison { pairings: List<Pairing>, missing: Text? }

pub fn Comparison.new(ledger: Ledger, sales: [Sale]) -> Comparison {
  claim result.pairs_truly(ledger.accounts, sales) and are_apart(result.pairings)
  claim result.pairs_all(ledger.accounts.size)

  var unpaired = Map<Text, Size>()
  for index, account in ledger.accounts {
    invariant every done in 0..index { unpaired.get(ledger.accounts[done].sale.id) == done }

    unpaired[account.sale.id] = index
  }

  var pairings = List<Pairing>()
  for sale in sales {
    invariant are_positions(unpaired, ledger.accounts) and are_apart(pairings)
    invariant every pairing in pairings {
      if account_in(pairing) is some(account) {
        0 <= account < ledger.accounts.size and not unpaired.has(ledger.accounts[account].sale.id)
      }
    }

    invariant pairings.has(:changed) or every index, account in ledger.accounts {
      unpaired.has(account.sale.id) or pairings.any(pairing => account_in(pairing) == index)
    }

    if unpaired.swap_remove(sale.id) is some(account) {
      pairings.push(pairing_with(account, ledger.accounts[account].sale, sale))
    } else {
      pairings.push(if ledger.has_sale(sale.id) { :repeated } else { :new })
    }
  }

  Comparison { pairings, missing: unpaired.keys().first() }
}

fn pairing_with(account: Size, entered: Sale, edited: Sale) -> Pairing {
  if entered.is_same_as(edited) { return :same(account) }
  if entered.may_become(edited) { :amended(account) } else { :changed }
}
