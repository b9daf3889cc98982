// Splits the stack into tiers, so that the highlighted symbols come to the front.

part proofs/tiers

import ./requirements { Requirement, all_below, has_all_below }
import ./rules { has_no_clash, highlights_as_well, highlights_best, is_in_place, is_permitted }

// Each tier lies wholly above the one before it.
//
// A requirement outranks a highlight. So the middle has the highlighted symbols that are required
// below one that isn't, and the other symbols that are required above one that is.
pub type Tier = back | middle | front

// All that the highlights decide about one symbol. Within a tier, being highlighted only breaks
// ties.
pub table Standing | tier: Tier | is_highlighted: Bool {
  plain            | :back      | false
  raised           | :middle    | false
  lowered          | :middle    | true
  highlighted      | :front     | true
}

// Returns each symbol's standing.
pub fn standings_of(
  symbol_count: Size,
  required: [Requirement],
  highlighted: [Int],
) -> List<Standing> {
  require required.all(pair => pair.fits(symbol_count))
  claim result.size == symbol_count and can_obey(result, required)
  claim are_true_standings(result, required, highlighted)
  claim if has_no_clash(required, highlighted) {
    every standing in result { standing.tier is not :middle }
  }

  var standings = List.filled(symbol_count, Standing.plain)
  for at, symbol in highlighted {
    invariant every other, standing in standings {
      standing == if highlighted[..at].has(other) { Standing.highlighted } else { Standing.plain }
    }

    standings[symbol] = :highlighted
  }

  clashes = required.filter(
    pair => standings[pair.below] is :highlighted and standings[pair.above] is :plain
  )
  if clashes.is_empty() { return standings }

  upside_down = required.map(pair => Requirement { below: pair.above, above: pair.below })
  lowered = all_below(symbol_count, required, clashes.map(pair => pair.below))
  raised = all_below(symbol_count, upside_down, clashes.map(pair => pair.above))
  prove every order: List<Int> {
    if is_permitted(order, symbol_count, required) {
      every symbol in lowered {
        if highlighted.has(symbol) { not is_in_place(order, highlighted, symbol) }
      }
    }
  } by {
    spec group = held_down(order, highlighted)
    held_down_is_closed(order, symbol_count, required, highlighted)
    prove has_all_below(group, required, clashes.map(pair => pair.below))
  }

  prove every order: List<Int> {
    if is_permitted(order, symbol_count, required) {
      every symbol in raised {
        if not highlighted.has(symbol) { not is_in_place(order, highlighted, symbol) }
      }
    }
  } by {
    spec group = held_up(order, highlighted)
    held_up_is_closed(order, symbol_count, required, highlighted)
    prove has_all_below(group, upside_down, clashes.map(pair => pair.above))
  }

  List.filled_by(symbol_count, symbol => {
    if standings[symbol] is :highlighted {
      if lowered.has(symbol) { Standing.lowered } else { Standing.highlighted }
    } else {
      if raised.has(symbol) { Standing.raised } else { Standing.plain }
    }
  })
}
