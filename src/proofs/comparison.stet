// What it means for a comparison to be true, as terms for claims.
part of comparison

// The account that a sale is paired with, unless it's refused or new.
spec fn account_in(pairing: Pairing) -> Int? {
  match pairing {
    :same(account) | :amended(account) => account
    else => none
  }
}

// Whether each sale that's paired says the same as its account's, or could by an amendment.
pub spec fn Comparison.pairs_truly(self, accounts: [Account], sales: [Sale]) -> Bool {
  @pairings.size == sales.size and every at, pairing in @pairings {
    match pairing {
      :same(account) => account < accounts.size and says_the_same(accounts[account].sale, sales[at])
      :amended(account) =>
        account < accounts.size and keeps_contract(accounts[account].sale, sales[at])
      else => true
    }
  }
}

// Whether each sale that's paired says the same as its account's, as it does once it's amended.
pub spec fn Comparison.is_amended_in(self, accounts: [Account], sales: [Sale]) -> Bool {
  @pairings.size == sales.size and every at, pairing in @pairings {
    if account_in(pairing) is some(account) {
      account < accounts.size and says_the_same(accounts[account].sale, sales[at])
    }
  }
}

// Whether no account is paired with two sales.
pub spec fn are_apart(pairings: [Pairing]) -> Bool {
  every i in 0..pairings.size {
    every j in 0..i {
      account_in(pairings[i]) is none or account_in(pairings[i]) != account_in(pairings[j])
    }
  }
}

// Whether each of this many accounts is paired, or else some sale is changed or missing.
pub spec fn Comparison.pairs_all(self, accounts: Int) -> Bool {
  @missing is not none
    or @pairings.has(:changed)
    or every account in 0..accounts { @pairings.any(pairing => account_in(pairing) == account) }
}

// Whether each id leads to the account that has it.
spec fn are_positions(positions: Map<Text, Size>, accounts: [Account]) -> Bool {
  every id, index in positions { index < accounts.size and accounts[index].sale.id == id }
}
