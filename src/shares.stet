// Splits whole credits among buyers, in proportion to what they hold.
part proofs/shares

import ./values { Credits }

// Credits of one buyer, who may have other holdings too.
pub data Holding { buyer: Text, credits: Int }

// Returns the share of each holding. The credits are split among the buyers, and only then among
// each one's holdings, or else a buyer with many small ones would bear the rounding of them all.
pub fn by_buyer(credits: Credits, held: [Holding]) -> List<Holding> {
  claim is_fair_split(result, credits, held)

  var parts = parts_by_buyer(credits, held), shares = List<Holding>()
  spec first = parts
  for at, holding in held {
    invariant shares.size == at
    invariant every buyer: Text { parts.get(buyer)?.shares == first.get(buyer)?.shares }
    invariant every buyer, part in parts {
      part.given == held[..at].count(one => one.buyer == buyer)
    }

    invariant every buyer, part in parts { total_for(shares, buyer) == part.handed_out() }

    invariant total(shares) == parts.values().sum(part => part.handed_out())
    invariant parts.values().sum(part => part.shares.sum()) == credits
    invariant every done, share in shares {
      share.buyer == held[done].buyer
        and first.get(share.buyer) is some(part)
        and is_part(
          share.credits,
          part.shares.sum(),
          held[done].credits,
          total_for(held, share.buyer),
        )
    }

    proof rank_in_group(held, at)
    shares.push(Holding { ..holding, credits: parts[holding.buyer].next_share() })
  }

  prove every buyer, part in parts {
    first.get(buyer) is some(was) and was.is_for(buyer, credits, held) and was.shares == part.shares
  }

  prove every buyer, part in parts { part.given == own(held, buyer).size }
  prove every _, part in parts { part.given == part.shares.size }
  prove every _, part in parts { part.handed_out() == part.shares.sum() }
  prove parts.values().sum(part => part.handed_out())
    == parts.values().sum(part => part.shares.sum())
  prove every buyer, part in first { total_for(shares, buyer) == part.shares.sum() }
  prove every buyer: Text {
    first.has(buyer) or total_for(held, buyer) == 0 and total_for(shares, buyer) == 0
  }

  shares
}

// The shares of one buyer's holdings, and how many of them have been handed out.
data Part { shares: List<Int>, given: Size = 0 }

fn Part.next_share(edit self) -> Int {
  claim @shares == old @shares and @given == old @given + 1 and result == @shares[old @given]
  claim @handed_out() == (old self).handed_out() + result

  @given += 1
  @shares[@given - 1]
}

fn parts_by_buyer(credits: Credits, held: [Holding]) -> Map<Text, Part> {
  claim every holding in held { result.has(holding.buyer) }
  claim every buyer, part in result { part.given == 0 and part.is_for(buyer, credits, held) }
  claim result.values().sum(part => part.shares.sum()) == credits
  claim credits == 0 or total(held) > 0

  groups = held.group_by(holding => holding.buyer)
  buyers = groups.entry_list()
  proof sum_by_groups(held, holding => holding.buyer, groups, holding => holding.credits)
  weights = buyers.map(group => group.value.sum(holding => holding.credits))
  prove weights.sum() == total(held)
  totals = by_weight(credits, weights)
  var parts = Map<Text, Part>()
  for at, group in buyers {
    invariant parts.keys() == buyers[..at].map(done => done.key)
    invariant every done in buyers[..at] { parts.has(done.key) }
    invariant every later in buyers[at..] { not parts.has(later.key) }
    invariant every buyer, part in parts { part.given == 0 and part.is_for(buyer, credits, held) }
    invariant parts.values().sum(part => part.shares.sum()) == totals[..at].sum()

    prove identical(group.value, own(held, group.key))
    prove group.value.sum(holding => holding.credits) == total_for(held, group.key)
    part = Part { shares: by_weight(totals[at], group.value.map(holding => holding.credits)) }
    prove weights[at] == total_for(held, group.key)
    prove is_fair_share(totals[at], credits, total_for(held, group.key), total(held))
    prove part.shares.sum() == totals[at]
    prove every one, holding in group.value {
      is_part(part.shares[one], totals[at], holding.credits, total_for(held, group.key))
    }

    prove part.is_for(group.key, credits, held)
    parts[group.key] = part
  }

  parts
}

type Whole = Decimal(0)

// Splits by the largest remainder.
fn by_weight(credits: Credits, weights: [Int]) -> List<Int> {
  claim result.size == weights.size and result.sum() == credits
  claim every i in 0..result.size {
    result[i] >= 0 and if weights[i] == 0 { result[i] == 0 }
  }

  claim every i in 0..result.size { is_fair_share(result[i], credits, weights[i], weights.sum()) }
  claim credits == 0 or weights.sum() > 0

  if credits == 0 { return List.filled(weights.size, 0) }
  shares = Whole(credits).split_by_weights(weights) else panic("someone holds the credits")
  shares.map(share => share.units)
}
