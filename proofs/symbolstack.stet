part of symbolstack

proof fn the_top_is_best(chart: Chart, symbol: Int, above: [Int]) {
  claim 0.0 <= share_under(chart, symbol, above) <= share_under(chart, symbol, []) <= 1.0

  prove visible_ticks(chart, symbol, above) <= visible_ticks(chart, symbol, [])
  prove visible_ticks(chart, symbol, []) <= framed_ticks(chart, symbol)
}
