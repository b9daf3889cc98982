// Builds the stack from the bottom, each time choosing the symbol with the largest share there.
//
// That's the best that can be done for the worst-off symbol. At any step, every permitted order
// has to put one of the remaining symbols below all the others. It can't be one that's required to
// be above another of them, and none of the rest would do better there than the one that's chosen.
// With highlights, the same goes for each tier in turn.
//
// A symbol is only looked at again when one that it's watching is placed. While it has to wait, it
// watches one of those that are required below it. After that, it watches a few that between them
// hide all that other symbols hide of it. So a crowd needs no record of each pair that overlaps.
//
// When one of those few is placed, all that it hid is taken to show, except what's still hidden by
// some of its neighbors, which stand in for it. That's an estimate, which is never too low, so the
// symbol needn't be measured again until it seems to be the best. Without the stand-ins, a whole
// crowd could seem to be the best at every step.

part proofs/ordering

import ./candidates { Candidates, Placement }
import ./chart { Chart }
import ./pile { Pile, is_clear_of }
import ./requirements { Requirement, required_below }
import ./rules {
  has_each_once, has_no_clash, hides, highlights_best, is_exposed, is_in_place, is_permitted,
  is_visible, no_order_beats, obeys, share_for, shows_at_most, shows_just, visible_ticks,
}
import ./spans { TickSet, ticks_per_edge }
import ./tiers {
  Standing, are_true_standings, can_obey, follows, rank, standings_of, tiers_are_best,
}
import ./views { Views }

// With fewer watchers than this, looking for stand-ins costs more than it saves.
const least_crowd = 16

// Each of the three lists has an item for each symbol.
type Builder {
  required: ProofOnly<List<Requirement>>,
  views: read Views,
  unplaced: Pile,
  waits_for: List<List<Size>>,
  watchers: List<Set<Size>>,
  is_estimate: List<Bool>,
  candidates: Candidates,
}

spec fn order_of(placements: [Placement]) -> [Int] {
  placements.map(placement => Int(placement.symbol))
}

pub spec fn has_own_share(chart: Chart, placement: Placement) -> Bool {
  identical(placement.share, share_for(chart, placement.symbol, placement.showing.ticks()))
}

// Returns none if no order obeys the requirements.
pub fn placements_from_bottom(
  views: Views,
  required: [Requirement],
  highlighted: [Int] = [],
) -> List<Placement>? {
  require required.all(pair => pair.fits(views.chart.symbols.size))
  spec chart = views.chart
  claim if result is some(placements) {
    is_permitted(order_of(placements), chart.symbols.size, required)
  }

  claim if result is none {
    every rival: List<Int> { not is_permitted(rival, chart.symbols.size, required) }
  }

  claim if result is some(placements) {
    every placement in placements {
      has_own_share(chart, placement)
        and no_order_beats(chart, required, highlighted, order_of(placements), placement.share)
    }
  }

  claim if result is some(placements) {
    highlights_best(order_of(placements), required, highlighted)
  }

  claim if result is some(placements) and has_no_clash(required, highlighted) {
    every symbol in 0..chart.symbols.size { is_in_place(order_of(placements), highlighted, symbol) }
  }

  claim if result is some(placements) {
    every level, placement in placements {
      shows_just(chart, placement.symbol, order_of(placements)[level + 1..], placement.showing)
    }
  }

  standings = standings_of(views.chart.symbols.size, required, highlighted)
  var builder = Builder.new(views, required, standings), placements = List<Placement>()
  for level in 0..views.chart.symbols.size {
    // Each unplaced symbol is watching all that it has to, so what it would show is up to date.
    invariant builder.is_sound() and builder.tracks_all()
    invariant placements.size == level and builder.candidates.standings == standings
    invariant builder.unplaced.is_present.count(flag => flag) == chart.symbols.size - level
    invariant every symbol in 0..chart.symbols.size {
      order_of(placements).has(symbol) == not builder.unplaced.has(symbol)
    }

    invariant every high in 0..level {
      every low in 0..high { order_of(placements)[low] != order_of(placements)[high] }
    }

    invariant obeys(order_of(placements), required)
    invariant if can_be_met(chart, required) {
      follows(order_of(placements), standings)
        and every symbol in order_of(placements) { builder.has_no_tier_below(symbol) }
    }

    invariant every placement in placements {
      has_own_share(chart, placement)
        and no_tiered_order_beats(chart, required, standings, placement.share)
    }

    invariant every at, placement in placements {
      shows_under_rest(chart, placement, order_of(placements)[..at + 1])
    }

    placement = try builder.place_next()
    prove shows_under_rest(chart, placement, order_of(placements) + [Int(placement.symbol)])
    placements.push(placement)
  }

  proof tiers_are_best(order_of(placements), standings, required, highlighted)
  prove every level, placement in placements {
    shows_just(chart, placement.symbol, order_of(placements)[level + 1..], placement.showing)
  } by {
    the_rest_are_above(chart, order_of(placements), level, placement)
  }

  placements
}

fn Builder.new(views: Views, required: [Requirement], standings: [Standing]) -> Builder {
  require required.all(pair => pair.fits(views.chart.symbols.size))
  proved require standings.size == views.chart.symbols.size and can_obey(standings, required)
  claim result.is_sound() and result.tracks_all() and result.candidates.standings == standings
  claim identical(result.unplaced.chart, views.chart) and result.required == required
  claim every flag in result.unplaced.is_present { flag }

  chart = views.chart
  var builder = Builder {
    required: proof_only(required),
    views,
    unplaced: Pile.of(chart),
    waits_for: required_below(chart.symbols.size, required),
    watchers: List.filled(chart.symbols.size, Set<Size>()),
    is_estimate: List.filled(chart.symbols.size, false),
    candidates: Candidates.new(standings),
  }

  for symbol in 0..chart.symbols.size {
    invariant builder.is_sound() and every done in 0..symbol { builder.tracks(done) }

    builder.consider(symbol)
  }

  builder
}

// Returns none if all the unplaced symbols are waiting.
fn Builder.place_next(edit self) -> Placement? {
  proved require @is_sound() and @tracks_all() and @unplaced.is_present.has(true)
  spec chart = old @unplaced.chart
  spec required = old @required
  spec standings = old @candidates.standings
  claim identical(@unplaced.chart, chart)
    and @required == required
    and @candidates.standings == standings
  claim if result is some(placement) {
    @is_sound()
      and @tracks_all()
      and (old self).is_ready(placement.symbol)
      and @unplaced.is_present == (old @unplaced.is_present).with_item_at(placement.symbol, false)
      and has_own_share(chart, placement)
      and no_tiered_order_beats(chart, required, standings, placement.share)
      and (not can_be_met(chart, required) or @has_no_tier_below(placement.symbol))
      and @shows_under_unplaced(placement)
  } else {
    every rival: List<Int> { not is_permitted(rival, chart.symbols.size, required) }
  }

  placement = try @take_best()
  @unplaced.remove(placement.symbol)
  watchers = replace(edit @watchers[placement.symbol], Set<Size>())
  stand_ins = if watchers.size >= least_crowd { @unplaced.stand_ins(placement.symbol) } else { [] }

  spec placed = @unplaced
  for watcher in watchers {
    invariant @is_sound()
      and identical(@unplaced, placed)
      and @required == required
      and @candidates.standings == standings
    invariant every symbol in 0..chart.symbols.size {
      if @unplaced.has(symbol) and not _rest.has(symbol) { @tracks(symbol) }
    }

    invariant every symbol in 0..chart.symbols.size { @tracks_but_for(symbol, placement.symbol) }

    if @unplaced.has(watcher) { @reconsider(watcher, placement.symbol, stand_ins) }
  }

  placement
}

// Removes and returns the candidate that would really have the largest share in the lowest tier.
fn Builder.take_best(edit self) -> Placement? {
  proved require @is_sound() and @tracks_all() and @unplaced.is_present.has(true)
  spec chart = old @unplaced.chart
  spec required = old @required
  spec standings = old @candidates.standings
  claim identical(@unplaced, old @unplaced)
    and @required == required
    and @candidates.standings == standings
  claim if result is some(placement) {
    @is_sound()
      and @is_ready(placement.symbol)
      and @candidates.showing[placement.symbol] is none
      and has_own_share(chart, placement)
      and no_tiered_order_beats(chart, required, standings, placement.share)
      and (not can_be_met(chart, required) or @has_no_tier_below(placement.symbol))
      and @is_clear(placement.symbol, placement.showing)
      and @watches_blockers(placement.symbol, placement.showing)
      and every other in 0..chart.symbols.size {
        if other != placement.symbol and @unplaced.has(other) { @tracks(other) }
      }
  } else {
    every rival: List<Int> { not is_permitted(rival, chart.symbols.size, required) }
  }

  loop {
    invariant @is_sound() and @tracks_all() and @candidates.standings == standings

    // Unless there's a cycle, the lowest tier that's left has a candidate.
    prove every rival: List<Int> {
      if is_permitted(rival, chart.symbols.size, required) {
        any symbol, item in @candidates.showing { item is not none and @has_no_tier_below(symbol) }
      }
    } by {
      the_lowest_tier_is_ready(self, rival)
    }

    // Whatever a rival order does, one of those would show at least as much as its worst.
    prove every rival: List<Int> {
      if is_permitted(rival, chart.symbols.size, required) and follows(rival, standings) {
        any symbol, item in @candidates.showing {
          item is not none
            and @has_no_tier_below(symbol)
            and shows_at_most(chart, rival, @candidates.shares[symbol])
        }
      }
    } by {
      some_candidate_matches(self, rival)
    }

    placement = try @candidates.take_best()
    prove no_tiered_order_beats(chart, required, standings, placement.share)
    if not @is_estimate[placement.symbol] { return placement }
    @consider(placement.symbol)
  }
}

// Brings a symbol up to date, once one that it was watching has been placed.
fn Builder.reconsider(edit self, symbol: Size, placed: Size, stand_ins: [Size]) {
  proved require every other in stand_ins { @unplaced.has(other) }
  proved require @is_sound() and @unplaced.has(symbol) and @tracks_but_for(symbol, placed)
  claim identical(@unplaced, old @unplaced) and @required == old @required
  claim @candidates.standings == old @candidates.standings
  claim @is_sound() and @tracks(symbol)
  claim every other in 0..@watchers.size {
    if (old self).tracks(other) { @tracks(other) }
  }

  claim every other in 0..@watchers.size {
    if (old self).tracks_but_for(other, placed) { @tracks_but_for(other, placed) }
  }

  if @candidates.showing[symbol] is some(showing) {
    (estimate, blockers) = @unplaced.estimate_without(symbol, placed, stand_ins, showing)
    @offer(symbol, estimate, blockers, is_estimate: true)
  } else {
    @consider(symbol)
  }
}

// Measures a symbol afresh and makes it a candidate, unless it has to wait for another.
fn Builder.consider(edit self, symbol: Size) {
  proved require @is_sound() and @unplaced.has(symbol)
  claim identical(@unplaced, old @unplaced) and @required == old @required
  claim @candidates.standings == old @candidates.standings
  claim @is_sound() and @tracks(symbol)
  claim every other in 0..@watchers.size {
    if (old self).tracks(other) { @tracks(other) }
  }

  claim every other in 0..@watchers.size {
    every placed: Size {
      if (old self).tracks_but_for(other, placed) { @tracks_but_for(other, placed) }
    }
  }

  if first_unplaced(edit @waits_for[symbol], @unplaced) is some(below) {
    add_watcher(edit @watchers, symbol, [below])
    return
  }

  (showing, blockers) = @unplaced.measure_at_bottom(symbol, @views.on_top(symbol))
  @offer(symbol, showing, blockers, is_estimate: false)
}

// Makes a symbol a candidate that would show this much, and has it watch those that hide the rest.
fn Builder.offer(
  edit self,
  symbol: Size,
  take showing: TickSet,
  blockers: [Size],
  is_estimate: Bool,
) {
  // No symbol stops watching another.
  claim every watcher in 0..@watchers.size {
    every tick in 0..ticks_per_edge {
      if (old self).watches_blocker(watcher, tick) { @watches_blocker(watcher, tick) }
    }
  }

  add_watcher(edit @watchers, symbol, blockers)
  share = @views.share(symbol, showing)
  @candidates.offer(symbol, @unplaced.chart.symbols[symbol].size, showing, share)
  @is_estimate[symbol] = is_estimate
}

// Drops the placed symbols that it passes, so that none is looked at twice.
fn first_unplaced(edit symbols: List<Size>, unplaced: Pile) -> Size? {
  claim every symbol in symbols { (old symbols).has(symbol) }
  claim every symbol in old symbols {
    if unplaced.has(symbol) { symbols.has(symbol) }
  }

  claim if result is some(found) {
    symbols.has(found) and unplaced.has(found)
  } else {
    symbols.is_empty()
  }

  while symbols.last() is some(last) and not unplaced.has(last) { _ = symbols.pop() }
  symbols.last()
}

fn add_watcher(edit watchers: [Set<Size>], watcher: Size, watched: [Size]) {
  claim every symbol in watched { symbol < watchers.size and watchers[symbol].has(watcher) }
  claim every symbol, before in old watchers {
    every other in before { watchers[symbol].has(other) }
  }

  for symbol in watched { watchers[symbol].add(watcher) }
}
