// The symbols that could go next, each with the most that could show of it there.

import ./spans { Showing }

// A symbol's index, and what shows of it under all the later layers.
pub data Layer { symbol: Size, showing: Showing }

// Sizes are ordered as their bits are.
data Entry { ticks: Int, size_bits: u64, symbol: Size }

// The heap also has entries that are out of date, which are skipped when they come up.
pub type Candidates { pub readonly showing: List<Showing?>, heap: Heap<Entry> }
  claim is_heap(@heap.items(), goes_lower)
  claim every entry in @heap.items() { entry.symbol < @showing.size }
  claim every symbol, item in @showing {
    if item is some(showing) { has_entry(@heap.items(), symbol, showing.ticks()) }
  }

spec fn has_entry(entries: [Entry], symbol: Int, ticks: Int) -> Bool {
  any entry in entries { entry.symbol == symbol and entry.ticks == ticks }
}

fn goes_lower(a: Entry, b: Entry) -> Bool {
  if a.ticks != b.ticks { return a.ticks > b.ticks }
  if a.size_bits != b.size_bits { return a.size_bits > b.size_bits }
  a.symbol < b.symbol
}

pub fn Candidates.new(symbol_count: Size) -> Candidates {
  claim result.showing.size == symbol_count and every item in result.showing { item is none }

  Candidates { showing: List.filled(symbol_count, none), heap: Heap() }
}

// Adds a symbol, or updates one that's already a candidate. Its size only breaks ties.
pub fn Candidates.offer(edit self, symbol: Size, size: F64, take showing: Showing) {
  require symbol < @showing.size
  claim @showing == (old @showing).with_item_at(symbol, some(old showing))

  ticks = showing.tick_count()
  if not @would_show(symbol, ticks) {
    @heap.push(Entry { ticks, size_bits: size.abs().bits(), symbol }, goes_lower)
  }

  @showing[symbol] = showing
}

// Removes and returns the candidate that would show the most.
pub fn Candidates.take_best(edit self) -> Layer? {
  claim if result is some(best) {
    best.symbol < @showing.size
      and (old @showing)[best.symbol] == some(best.showing)
      and @showing == (old @showing).with_item_at(best.symbol, none)
  }

  claim every item in old @showing {
    if item is some(other) {
      result is some(best) and other.ticks() <= best.showing.ticks()
    }
  }

  while @heap.pop(goes_lower) is some(entry) {
    if @showing[entry.symbol] is some(showing) and showing.tick_count() == entry.ticks {
      best = Layer { symbol: entry.symbol, showing }
      @showing[entry.symbol] = none
      return best
    }
  }

  none
}

fn Candidates.would_show(self, symbol: Size, ticks: Int) -> Bool {
  @showing[symbol] is some(showing) and showing.tick_count() == ticks
}
