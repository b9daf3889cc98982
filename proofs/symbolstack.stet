part of symbolstack

// Dividing keeps counts of ticks in order.
proof fn shares_follow_ticks(chart: Chart, required: [Requirement], ticks: Int) {
  require 0 <= ticks <= ticks_per_edge, is_unbeaten(chart, required, ticks)
  claim no_order_beats(chart, required, share_of(ticks))
}
