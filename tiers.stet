// Splits the stack into tiers, so that the highlighted symbols come to the front.

import ./requirements { Requirement, all_below }

// Each tier lies wholly above the one before it.
//
// A requirement outranks a highlight. So the middle has the highlighted symbols that are required
// below one that isn't, and the other symbols that are required above one that is.
pub type Tier = back | middle | front

// Returns each symbol's tier.
pub fn tiers_of(symbol_count: Size, required: [Requirement], highlighted: [Int]) -> List<Tier> {
  var tiers = List.filled(symbol_count, Tier.back)
  for symbol in highlighted { tiers[symbol] = :front }

  clashes = required.filter(pair => tiers[pair.below] is :front and tiers[pair.above] is :back)
  if clashes.is_empty() { return tiers }

  upside_down = required.map(pair => Requirement { below: pair.above, above: pair.below })
  lowered = all_below(symbol_count, required, clashes.map(pair => pair.below))
  raised = all_below(symbol_count, upside_down, clashes.map(pair => pair.above))
  List.filled_by(symbol_count, symbol => {
    is_forced = if tiers[symbol] is :front { lowered.has(symbol) } else { raised.has(symbol) }
    if is_forced { :middle } else { tiers[symbol] }
  })
}
