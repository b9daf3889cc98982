// Measures an order in the plainest way, by trying every cover on every symbol. It never calls
// `arrange`.
//
// The model's points are too coarse to tell close orders apart, so this measures spans. The tests
// of those compare them with points.
import /chart { Chart }
import /cover { hidden_spans, spans_in_frame, spans_under_label }
import /spans { TickSet, ticks_per_edge }
import ./model { with_outline }

// Returns what shows of a symbol under these others, and its share.
pub fn measure_under(chart: Chart, symbol: Int, above: [Int]) -> (TickSet, F64) {
  var showing = TickSet.whole()
  if chart.frame is some(frame) {
    for span in spans_in_frame(chart.symbols[symbol], frame) { _ = showing.remove(span) }
    showing = showing.complement()
  }

  in_frame = F64(showing.tick_count())
  for label in chart.labels {
    for span in spans_under_label(chart.symbols[symbol], label) { _ = showing.remove(span) }
  }

  for other in above {
    cover = with_outline(chart.symbols[other], chart.outline_width)
    for span in hidden_spans(chart.symbols[symbol], cover) { _ = showing.remove(span) }
  }

  is_out_of_view = in_frame / F64(ticks_per_edge) < 1e-6
  share = if is_out_of_view { 1.0 } else { F64(showing.tick_count()) / in_frame }
  (showing, share)
}

pub fn worst_share_of(chart: Chart, order: [Int]) -> F64 {
  var worst = 1.0
  for level, symbol in order {
    worst = min(worst, measure_under(chart, symbol, order[level + 1..]).1)
  }

  worst
}
