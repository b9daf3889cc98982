// Splits the stack into tiers, so that the highlighted symbols come to the front.

// Each tier lies wholly above the one before it.
pub type Tier = back | front

// Returns each symbol's tier.
pub fn tiers_of(symbol_count: Size, highlighted: [Int]) -> List<Tier> {
  var tiers = List.filled(symbol_count, Tier.back)
  for symbol in highlighted { tiers[symbol] = :front }
  tiers
}
