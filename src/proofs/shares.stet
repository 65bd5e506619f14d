// What the proof of `by_buyer` says of each buyer's part.
part of shares

spec fn Part.handed_out(self) -> Int {
  opaque
  @shares[..min(@given, @shares.size)].sum()
}

spec fn own(held: [Holding], buyer: Text) -> [Holding] { held.filter(one => one.buyer == buyer) }

proof fn rank_in_group(held: [Holding], at: Int) {
  require 0 <= at < held.size
  claim own(held, held[at].buyer).get(held[..at].count(one => one.buyer == held[at].buyer))
    == held[at]
}

spec fn Part.is_for(self, buyer: Text, credits: Int, held: [Holding]) -> Bool {
  opaque
  @shares.size == own(held, buyer).size
    and is_fair_share(@shares.sum(), credits, total_for(held, buyer), total(held))
    and every at, holding in own(held, buyer) {
      is_part(@shares[at], @shares.sum(), holding.credits, total_for(held, buyer))
    }
}
