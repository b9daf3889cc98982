test "however often the shares change, the heap stays small and the best comes first" {
  var candidates = Candidates.new(List.filled(10, Standing.plain))
  for round in 0..1000 {
    for symbol in 0..10 {
      candidates.offer(symbol, 1.0, TickSet.whole(), F64(round + symbol) / 2000.0)
      expect candidates.heap.size <= 20
    }
  }

  for symbol in reverse 0..10 { expect candidates.take_best()?.symbol == symbol }
  expect candidates.take_best() is none
}
