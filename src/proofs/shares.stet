// What it means for a split to be fair, and what the proof of `by_buyer` says of each buyer's part.
part of shares

// `share` is less than one credit away from its exact part of `credits`.
pub spec fn is_fair_share(share: Int, credits: Int, weight: Int, total_weight: Int) -> Bool {
  if credits == 0 {
    share == 0
  } else {
    -total_weight < share * total_weight - credits * weight < total_weight
  }
}

// The same, and a holding of nothing gets nothing.
spec fn is_part(share: Int, credits: Int, weight: Int, total_weight: Int) -> Bool {
  share >= 0 and (weight != 0 or share == 0) and is_fair_share(share, credits, weight, total_weight)
}

pub spec fn total_for(holdings: [Holding], buyer: Text) -> Int {
  holdings.sum(holding => if holding.buyer == buyer { holding.credits } else { 0 })
}

pub spec fn total(holdings: [Holding]) -> Int { holdings.sum(holding => holding.credits) }

// The shares add up to the credits. Each buyer has their part of those, and each holding has its
// part of its buyer's.
pub spec fn is_fair_split(shares: [Holding], credits: Int, held: [Holding]) -> Bool {
  shares.size == held.size
    and total(shares) == credits
    and every buyer: Text {
      is_fair_share(total_for(shares, buyer), credits, total_for(held, buyer), total(held))
    }
    and every at, share in shares {
      share.buyer == held[at].buyer
        and is_part(
          share.credits,
          total_for(shares, share.buyer),
          held[at].credits,
          total_for(held, share.buyer),
        )
    }
}

spec fn Part.handed_out(self) -> Int {
  opaque
  @shares[..min(@given, @shares.size)].sum()
}

spec fn own(held: [Holding], buyer: Text) -> [Holding] { held.filter(one => one.buyer == buyer) }

proof fn rank_in_group(held: [Holding], at: Int) {
  require 0 <= at < held.size
  claim own(held, held[at].buyer).get(held[..at].count(one => one.buyer == held[at].buyer))
    == held[at]
}

spec fn Part.is_for(self, buyer: Text, credits: Int, held: [Holding]) -> Bool {
  opaque
  @shares.size == own(held, buyer).size
    and is_fair_share(@shares.sum(), credits, total_for(held, buyer), total(held))
    and every at, holding in own(held, buyer) {
      is_part(@shares[at], @shares.sum(), holding.credits, total_for(held, buyer))
    }
}
