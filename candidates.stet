// The symbols that could go next, each with the most that could show of it there.

import ./shares { Share }
import ./spans { TickSet }
import ./tiers { Standing, Tier }

// A symbol's index, and what shows of it under all those that are placed after it.
pub data Placement { symbol: Size, showing: TickSet, share: Share }

// Sizes are ordered as their bits are.
data Entry { tier: Tier, share: Share, is_highlighted: Bool, size_bits: u64, symbol: Size }

// The heap also has entries that are out of date, which are skipped when they come up.
pub type Candidates {
  pub readonly showing: List<TickSet?>,
  pub readonly shares: List<Share>,
  pub readonly standings: List<Standing>,
  heap: Heap<Entry>,
  // When the heap grows past this size, the entries that are out of date are swept out.
  heap_limit: Int,
}
  claim @shares.size == @showing.size and @standings.size == @showing.size
  claim is_heap(@heap.items(), goes_lower)
  claim every entry in @heap.items() {
    entry.symbol < @showing.size and entry.tier == @standings[entry.symbol].tier
  }
  claim every symbol, item in @showing {
    if item is not none { has_entry(@heap.items(), symbol, @shares[symbol]) }
  }

spec fn has_entry(entries: [Entry], symbol: Int, share: F64) -> Bool {
  any entry in entries { entry.symbol == symbol and entry.share == share }
}

fn goes_lower(a: Entry, b: Entry) -> Bool {
  if a.tier != b.tier { return Int(a.tier) < Int(b.tier) }
  if a.share != b.share { return a.share > b.share }
  if a.is_highlighted != b.is_highlighted { return b.is_highlighted }
  if a.size_bits != b.size_bits { return a.size_bits > b.size_bits }
  a.symbol < b.symbol
}

pub fn Candidates.new(take standings: List<Standing>) -> Candidates {
  claim result.standings == old standings and every item in result.showing { item is none }

  Candidates {
    showing: List.filled(standings.size, none),
    shares: List.filled(standings.size, 0.0),
    heap_limit: 2 * standings.size,
    standings,
    heap: Heap(),
  }
}

// Adds a symbol, or updates one that's already a candidate. Its size only breaks ties.
pub fn Candidates.offer(edit self, symbol: Size, size: F64, take showing: TickSet, share: Share) {
  require symbol < @showing.size
  claim @showing == (old @showing).with_item_at(symbol, some(old showing))
  claim identical(@shares, (old @shares).with_item_at(symbol, share))
    and @standings == old @standings

  // Otherwise the heap already has an entry that will do.
  if not @is_candidate_with_share(symbol, share) {
    (tier, is_highlighted) = (@standings[symbol].tier, @standings[symbol].is_highlighted)
    entry = Entry { tier, share, is_highlighted, size_bits: size.abs().bits(), symbol }
    @heap.push(entry, goes_lower)
  }

  @showing[symbol] = showing
  @shares[symbol] = share

  // In a crowd, each step may change every estimate a little.
  if @heap.size > @heap_limit {
    @heap.retain(entry => @shares[entry.symbol] == entry.share, goes_lower)
    @heap_limit = 2 * max(@heap.size, @shares.size)
  }
}

// Of the candidates in the lowest tier, removes and returns the one with the largest share.
pub fn Candidates.take_best(edit self) -> Placement? {
  claim identical(@shares, old @shares) and @standings == old @standings
  claim if result is some(best) {
    best.symbol < @showing.size
      and (old @showing)[best.symbol] == some(best.showing)
      and identical(best.share, @shares[best.symbol])
      and @showing == (old @showing).with_item_at(best.symbol, none)
  }

  claim every other, item in old @showing {
    if item is not none {
      result is some(best)
        and Int(@standings[best.symbol].tier) <= Int(@standings[other].tier)
        and (@standings[other].tier != @standings[best.symbol].tier or @shares[other] <= best.share)
    }
  }

  while @heap.pop(goes_lower) is some(entry) {
    if @showing[entry.symbol] is some(showing) and @shares[entry.symbol] == entry.share {
      best = Placement { symbol: entry.symbol, showing, share: @shares[entry.symbol] }
      @showing[entry.symbol] = none
      return best
    }
  }

  none
}

fn Candidates.is_candidate_with_share(self, symbol: Size, share: Share) -> Bool {
  @showing[symbol] is not none and @shares[symbol] == share
}
