import ./heap { Item }

test "one batch answers every request, and is counted" {
  var state = Store.new(), answers = Map<Int, Answer>()
  state.add(0, :remove)
  state.add(1, :insert(Item { priority: 7, value: 70 }))
  state.add(3, :insert(Item { priority: 3, value: 30 }))
  state.serve(3, 1, (slot, answer) => { answers[slot] = answer })

  expect answers.size == 3 and state.size() == 1
  expect state.last_combiner == 3
  expect answers.get(0) == Answer.removed(Item { priority: 3, value: 30 })
  expect answers.get(1) is some(:inserted(_)) and answers.get(3) is some(:inserted(_))
  expect state.stats == Stats { batch_sizes: [0, 0, 0, 1], matched: 1, turns: 1, longest_turn: 1 }
}

test "a batch that rebuilds the heap is counted as one" {
  var state = Store.new()
  for n in 0..16 { state.add(n, :insert(Item { priority: -n, value: n })) }
  state.serve(0, 1, (_, _) => {})
  expect state.stats.rebuilds == 1 and state.stats.largest_batch() == 16
}
