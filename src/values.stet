// The counts, sums of money and names that all the other modules use.
pub type Credits = Int where 0 <= it
pub type Count = Int where 1 <= it
pub type Money = Decimal(2)
pub type Price = Money where 0 <= it
pub type Name = Text where not it.is_blank(), "can't be blank"
