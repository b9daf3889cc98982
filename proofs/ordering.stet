part of ordering

// A symbol is ready when all those that are required below it have been placed.
spec fn Builder.is_ready(self, symbol: Size) -> Bool {
  @unplaced.has(symbol) and every pair in @required {
    if pair.above == symbol { not @is_unplaced(pair.below) }
  }
}

spec fn Builder.is_unplaced(self, symbol: Int) -> Bool {
  0 <= symbol < @unplaced.is_present.size and @unplaced.is_present[symbol]
}

// Whether no unplaced symbol is in a lower tier than this one.
spec fn Builder.has_no_tier_below(self, symbol: Int) -> Bool {
  every other in 0..@unplaced.is_present.size {
    if @is_unplaced(other) {
      rank(@candidates.standings, symbol) <= rank(@candidates.standings, other)
    }
  }
}

spec fn can_be_met(chart: Chart, required: [Requirement]) -> Bool {
  opaque

  any order: List<Int> { is_permitted(order, chart.symbols.size, required) }
}

spec fn no_tiered_order_beats(
  chart: Chart,
  required: [Requirement],
  standings: [Standing],
  share: F64,
) -> Bool {
  opaque

  every rival: List<Int> {
    if is_permitted(rival, chart.symbols.size, required) and follows(rival, standings) {
      shows_at_most(chart, rival, share)
    }
  }
}

// The tiers and waiting lists match the requirements, and only a symbol that's ready is a
// candidate. A candidate's share goes with what it's said to show. Unless that's an estimate, it's
// exposed, and no unplaced symbol hides it.
spec fn Builder.is_sound(self) -> Bool {
  count = @unplaced.chart.symbols.size
  identical(@views.chart, @unplaced.chart)
    and @waits_for.size == count
    and @watchers.size == count
    and @is_estimate.size == count
    and @candidates.showing.size == count
    and can_obey(@candidates.standings, @required)
    and (every pair in @required {
      pair.fits(count) and (not @is_unplaced(pair.below) or @waits_for[pair.above].has(pair.below))
    })
    and (every above, symbols in @waits_for {
      every below in symbols { @required.has(Requirement { below, above }) }
    })
    and every symbol, item in @candidates.showing {
      if item is some(showing) {
        @is_ready(symbol)
          and identical(
            @candidates.shares[symbol],
            share_for(@unplaced.chart, symbol, showing.ticks()),
          )
          and (@is_estimate[symbol] or @is_clear(symbol, showing))
      }
    }
}

spec fn Builder.is_clear(self, symbol: Int, showing: TickSet) -> Bool {
  (every tick in 0..ticks_per_edge {
    if showing.has(tick) { is_exposed(@unplaced.chart, symbol, tick) }
  })
    and every other in 0..@unplaced.chart.symbols.size {
      if other != symbol and @is_unplaced(other) {
        is_clear_of(@unplaced.chart, symbol, other, showing)
      }
    }
}

spec fn Builder.watches(self, symbol: Size, other: Int) -> Bool {
  @is_unplaced(other) and other < @watchers.size and @watchers[other].has(symbol)
}

spec fn Builder.watches_blocker(self, symbol: Size, tick: Int) -> Bool {
  any other in 0..@watchers.size {
    other != symbol and @watches(symbol, other) and hides(@unplaced.chart, symbol, other, tick)
  }
}

spec fn Builder.watches_blockers(self, symbol: Size, showing: TickSet) -> Bool {
  every tick in 0..ticks_per_edge {
    showing.has(tick)
      or not is_exposed(@unplaced.chart, symbol, tick)
      or @watches_blocker(symbol, tick)
  }
}

// A symbol is watching one that it waits for, or else the ones that hide what it doesn't show.
spec fn Builder.tracks(self, symbol: Size) -> Bool {
  if @candidates.showing.get(symbol) is some(some(showing)) {
    @watches_blockers(symbol, showing)
  } else {
    any pair in @required { pair.above == symbol and @watches(symbol, pair.below) }
  }
}

// The same for a candidate, leaving out what's hidden by a symbol that has just been placed.
spec fn Builder.tracks_but_for(self, symbol: Size, placed: Size) -> Bool {
  if @candidates.showing.get(symbol) is some(some(showing)) {
    every tick in 0..ticks_per_edge {
      showing.has(tick)
        or not is_exposed(@unplaced.chart, symbol, tick)
        or @watches_blocker(symbol, tick)
        or hides(@unplaced.chart, symbol, placed, tick)
    }
  } else {
    true
  }
}

spec fn Builder.tracks_all(self) -> Bool {
  every symbol in 0..@unplaced.chart.symbols.size {
    if @unplaced.has(symbol) { @tracks(symbol) }
  }
}

// Of the unplaced symbols in the lowest tier, the one that's lowest in a permitted order is ready.
proof fn the_lowest_tier_is_ready(builder: Builder, order: [Int]) {
  require builder.is_sound(), builder.tracks_all(), builder.unplaced.is_present.has(true)
  require is_permitted(order, builder.unplaced.chart.symbols.size, builder.required)
  claim any symbol, item in builder.candidates.showing {
    item is not none and builder.has_no_tier_below(symbol)
  }

  spec standings = builder.candidates.standings
  spec left = order.filter(symbol => builder.is_unplaced(symbol))
  prove every symbol in 0..order.size {
    if builder.is_unplaced(symbol) { left.has(symbol) }
  }

  prove left.min_by(symbol => rank(standings, symbol)) is some(lowest)
    and order.has(lowest)
    and builder.is_unplaced(lowest)
    and builder.has_no_tier_below(lowest)
  prove any symbol in order {
    builder.is_unplaced(symbol) and builder.has_no_tier_below(symbol)
  }

  if order.find_where(symbol => builder.is_unplaced(symbol) and builder.has_no_tier_below(symbol))
      is some(level) {
    prove builder.tracks(order[level])
    prove builder.is_ready(order[level])
  }
}

// Of the unplaced symbols, take the one that's lowest in a rival order. It's a candidate, and all
// of its blockers are above it there too, so it shows no more in that order than it would here.
proof fn some_candidate_matches(builder: Builder, rival: [Int]) {
  require builder.is_sound(), builder.tracks_all(), builder.unplaced.is_present.has(true)
  require is_permitted(rival, builder.unplaced.chart.symbols.size, builder.required)
  require follows(rival, builder.candidates.standings)
  claim any symbol, item in builder.candidates.showing {
    item is not none
      and builder.has_no_tier_below(symbol)
      and shows_at_most(builder.unplaced.chart, rival, builder.candidates.shares[symbol])
  }

  chart = builder.unplaced.chart
  if rival.find_where(symbol => builder.is_unplaced(symbol)) is some(level) {
    (lowest, above) = (rival[level], rival[level + 1..])
    prove builder.tracks(lowest) and builder.has_no_tier_below(lowest)

    // The rival obeys the requirements, so nothing that's unplaced is required below this symbol.
    prove builder.is_ready(lowest)

    if builder.candidates.showing[lowest] is some(showing) {
      prove every tick in 0..ticks_per_edge {
        if is_visible(chart, lowest, above, tick) { showing.has(tick) }
      }

      // So this is the symbol that keeps the rival from doing better.
      prove visible_ticks(chart, lowest, above) <= showing.ticks()
      shares_follow_ticks(chart, lowest, visible_ticks(chart, lowest, above), showing.ticks())
    }
  }
}

// Dividing keeps one symbol's counts of ticks in order.
proof fn shares_follow_ticks(chart: Chart, symbol: Int, fewer: Int, more: Int) {
  require 0 <= fewer <= more <= ticks_per_edge
  claim share_for(chart, symbol, fewer) <= share_for(chart, symbol, more)
}

// The next two say that a placement has just the ticks that the symbols still to come leave
// showing.

spec fn Builder.shows_under_unplaced(self, placement: Placement) -> Bool {
  every tick in 0..ticks_per_edge {
    placement.showing.has(tick)
      == (is_exposed(@unplaced.chart, placement.symbol, tick)
        and every other in 0..@unplaced.chart.symbols.size {
          not @is_unplaced(other) or not hides(@unplaced.chart, placement.symbol, other, tick)
        })
  }
}

spec fn shows_under_rest(chart: Chart, placement: Placement, placed: [Int]) -> Bool {
  every tick in 0..ticks_per_edge {
    placement.showing.has(tick)
      == (is_exposed(chart, placement.symbol, tick) and every other in 0..chart.symbols.size {
        placed.has(other) or not hides(chart, placement.symbol, other, tick)
      })
  }
}

proof fn the_rest_are_above(chart: Chart, order: [Int], level: Int, placement: Placement) {
  require has_each_once(order, chart.symbols.size), 0 <= level < order.size
  require shows_under_rest(chart, placement, order[..level + 1])
  claim shows_just(chart, placement.symbol, order[level + 1..], placement.showing)
}
