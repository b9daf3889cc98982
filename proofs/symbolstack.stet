part of symbolstack

// Dividing keeps counts of ticks in order.
proof fn shares_follow_ticks(symbols: [Symbol], required: [Requirement], ticks: Int) {
  require 0 <= ticks <= ticks_per_edge, is_unbeaten(symbols, required, ticks)
  claim no_order_beats(symbols, required, share_of(ticks))
}
