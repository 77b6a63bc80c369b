import cores
import shared_memory { FakeWords }
import ./batch { Answer, Request }
import ./heap { Item }
import ./slots { words_for }

with SharedWords = FakeWords.new()

fn joined(edit state: Store, board: Slots) -> Int {
  state.join(board) else panic("no slot is free")
}

test "one batch answers everyone who has posted" {
  words = words_for(4)
  board = Slots { words }
  var state = Store.new(4, 8)
  for _ in 0..4 { _ = joined(edit state, board) }
  board.post(0, :remove)
  board.post(1, :insert(Item { priority: 7, value: 70 }))
  board.post(3, :insert(Item { priority: 3, value: 30 }))

  expect state.take_turn(board, 0) == 1 and state.size() == 1
  expect board.answer_in(0) == Answer.removed(Item { priority: 3, value: 30 })
  expect board.answer_in(1) is some(:inserted(_)) and board.answer_in(3) is some(:inserted(_))
  expect board.answer_in(2) is none and state.take_turn(board, 0) == 0
  expect state.stats == Stats { batch_sizes: [0, 0, 0, 1], matched: 1, turns: 1, longest_turn: 1 }
}

test "a batch that rebuilds the heap is counted as one" {
  words = words_for(16)
  board = Slots { words }
  var state = Store.new(16, 8)
  for n in 0..16 {
    board.post(joined(edit state, board), :insert(Item { priority: -n, value: n }))
  }

  expect state.take_turn(board, 0) == 1
  expect state.stats.rebuilds == 1 and state.stats.largest_batch() == 16
}

test "no two callers have the same slot" (steps: List<u8?>) {
  words = words_for(3)
  board = Slots { words }
  var state = Store.new(3, 1), held = List<Int>()
  for step in steps {
    if step is some(pick) and held.size > 0 {
      state.leave(held.remove(Int(pick) % held.size))
    } else if state.join(board) is some(slot) {
      expect 0 <= slot < 3 and not held.has(slot)
      held.push(slot)
    } else {
      expect held.size == 3
    }
  }
}

test "a request that a stopped caller left behind is never served" {
  words = words_for(1)
  board = Slots { words }
  var state = Store.new(1, 8)
  slot = joined(edit state, board)
  board.post(slot, :insert(Item { priority: 1, value: 1 }))
  state.leave(slot)
  expect state.take_turn(board, 0) == 0
  expect joined(edit state, board) == slot and state.take_turn(board, 0) == 0
}

// A simulation never switches threads while a lock is held. Here there's no lock, so callers also
// post and read in the middle of a turn.
test "turns stay short and lose nothing while callers keep posting" {
  max_batches = each(1, 2)
  words = words_for(2)
  board = Slots { words }
  var start = Store.new(2, max_batches)
  for _ in 0..2 { _ = joined(edit start, board) }
  finished = shared_memory.new_words(1) else panic("the fake refused to make words")

  received = simulate(only: [], () => cores.map([0, 1, 2], core => {
    if core < 2 {
      values = List.filled_by(3, round => insert_then_remove(board, core, core * 3 + round))
      _ = finished.add(0, 1)
      return values
    }

    var state = copy start
    while finished.get(0) < 2 {
      expect state.take_turn(board, 0) <= max_batches
      shared_memory.pause()
    }

    []
  }))

  expect received.flatten().sorted() == [0, 1, 2, 3, 4, 5]
}

// Returns the value that was removed.
fn insert_then_remove(board: Slots, slot: Int, value: Int) -> Int {
  for request in [Request.insert(Item { priority: value % 3, value }), :remove] {
    board.post(slot, request)
    while board.has_request(slot) { shared_memory.pause() }
  }

  some(:removed(some(item))) = board.answer_in(slot) else panic("the queue can't be empty")
  item.value
}
