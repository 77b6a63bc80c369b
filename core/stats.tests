expect "{Stats {}}"
  == "0 solo calls, 0 requests in 0 batches (mean 0.00, largest 0), "
    + "0 matched, 0 rebuilds, 0 turns (longest 0)"

test "the totals are those of the batches and turns that were counted" {
  var stats = Stats { solo_calls: 5 }
  count_batch(edit stats, 4, Work { matched: 2, has_rebuilt: false })
  count_batch(edit stats, 1, Work { matched: 0, has_rebuilt: false })
  count_batch(edit stats, 4, Work { matched: 1, has_rebuilt: true })
  for number_in_turn in [1, 2, 1] { count_turn(edit stats, number_in_turn) }
  expect stats.batch_sizes == [0, 1, 0, 0, 2] and stats.requests() == 14
  expect "{stats}"
    == "5 solo calls, 9 requests in 3 batches (mean 3.00, largest 4), "
      + "3 matched, 1 rebuilds, 2 turns (longest 2)"
}
