// The symbols that are yet to be placed, and what they'd hide of one that went below them all.

import ./bounds { bounds_of }
import ./chart { Chart }
import ./cover { hidden_spans }
import ./nearby { Tree }
import ./rules { hides }
import ./spans { TickSet, ticks_per_edge }

// The search only gives them roughly nearest first, so it takes a few to have one on each side.
const most_stand_ins = 4

pub type Pile { pub readonly chart: Chart, pub readonly is_present: List<Bool>, tree: Tree }
  claim @is_present.size == @chart.symbols.size
  claim every symbol in 0..@chart.symbols.size {
    if @is_present[symbol] { @tree.holds(symbol, bounds_of(@chart.cover(symbol))) }
  }

pub fn Pile.of(chart: Chart) -> Pile {
  claim identical(result.chart, chart) and every flag in result.is_present { flag }

  covers = List.filled_by(chart.symbols.size, symbol => chart.cover(symbol))
  Pile { chart, is_present: List.filled(covers.size, true), tree: Tree.of(covers) }
}

pub fn Pile.has(self, symbol: Size) -> Bool { symbol < @is_present.size and @is_present[symbol] }

pub fn Pile.remove(edit self, symbol: Size) {
  require symbol < @chart.symbols.size
  claim identical(@chart, old @chart)
    and @is_present == (old @is_present).with_item_at(symbol, false)

  @is_present[symbol] = false
  @tree.remove(symbol)
}

// Whether the upper symbol hides none of these ticks of the lower one.
pub spec fn is_clear_of(chart: Chart, lower: Int, upper: Int, showing: TickSet) -> Bool {
  every tick in 0..ticks_per_edge {
    if showing.has(tick) { not hides(chart, lower, upper, tick) }
  }
}

// Returns what would show of a symbol under all the others, and its blockers: some of those others,
// which are enough to hide the rest of what it would show on top.
pub fn Pile.measure_at_bottom(self, symbol: Size, take on_top: TickSet) -> (TickSet, List<Size>) {
  claim every blocker in result.1 { blocker != symbol and @has(blocker) }
  claim every tick in 0..ticks_per_edge {
    result.0.has(tick)
      == ((old on_top).has(tick)
        and every blocker in result.1 { not hides(@chart, symbol, blocker, tick) })
  }

  // None of the others is overlooked.
  claim if @has(symbol) {
    every other in 0..@chart.symbols.size {
      if other != symbol and @has(other) { is_clear_of(@chart, symbol, other, result.0) }
    }
  }

  var showing = on_top, blockers = List<Size>()

  // Near symbols hide the most, so trying them first keeps the blockers few, and soon finishes with
  // a symbol that's buried.
  var search = @tree.search_near(symbol, bounds_of(@chart.symbols[symbol]))
  while not showing.spans.is_empty() and @tree.next(edit search) is some(other) {
    invariant every upper in 0..@chart.symbols.size {
      if @has(symbol) and upper != symbol and @has(upper) {
        @tree.will_find(search, upper) or is_clear_of(@chart, symbol, upper, showing)
      }
    }

    if other == symbol or not @has(other) {
      panic("a search only finds the other remaining symbols")
    }

    if hide_under(@chart, symbol, other, edit showing) { blockers.push(other) }
  }

  (showing, blockers)
}

// A few of the remaining symbols that have this one's shape, and are near it in place and size. In
// a crowd, they hide nearly all that it does.
pub fn Pile.stand_ins(self, symbol: Size) -> List<Size> {
  claim every other in result { @has(other) }

  var found = List<Size>(), search = @tree.search_near(symbol, bounds_of(@chart.cover(symbol)))
  while found.size < most_stand_ins and @tree.next(edit search) is some(other) {
    if not @has(other) { panic("a search only finds the remaining symbols") }
    if @chart.symbols[other].shape == @chart.symbols[symbol].shape { found.push(other) }
  }

  found
}

// Returns the most that could show of a symbol once another is gone, and the stand-ins that keep it
// from being more. It may take in some edge that's cropped or under a label.
pub fn Pile.estimate_without(
  self,
  symbol: Size,
  gone: Size,
  stand_ins: [Size],
  showing: TickSet,
) -> (TickSet, List<Size>) {
  claim every blocker in result.1 { blocker != symbol and stand_ins.has(blocker) }
  claim every tick in 0..ticks_per_edge {
    result.0.has(tick)
      == ((showing.has(tick) or hides(@chart, symbol, gone, tick))
        and every blocker in result.1 { not hides(@chart, symbol, blocker, tick) })
  }

  uncovered = hidden_spans(@chart.symbols[symbol], @chart.cover(gone))
  var estimate = showing.union(uncovered), blockers = List<Size>()
  for other in stand_ins {
    if other != symbol and hide_under(@chart, symbol, other, edit estimate) { blockers.push(other) }
  }

  (estimate, blockers)
}

// Returns whether the upper symbol hid anything that was showing.
fn hide_under(chart: Chart, lower: Size, upper: Size, edit showing: TickSet) -> Bool {
  claim every tick in 0..ticks_per_edge {
    showing.has(tick) == ((old showing).has(tick) and not hides(chart, lower, upper, tick))
  }

  claim result or showing == old showing

  showing.remove_all(hidden_spans(chart.symbols[lower], chart.cover(upper)))
}
