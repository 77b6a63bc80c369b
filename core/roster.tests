import shared_memory { FakeWords }
import ./heap { IndexedHeap }
import ./slots { words_for }

with SharedWords = FakeWords.new()

const callers = 40

fn full_roster() -> Roster {
  var roster = Roster.new()
  for _ in 0..callers { _ = roster.join() }
  roster
}

// Gathers a batch and answers it. Returns the slots that were in it.
fn serve(edit roster: Roster, board: Slots, own_slot: Int) -> List<Int> {
  var gathered = Batch.new(), items = IndexedHeap.new(), served = List<Int>()
  roster.gather(board, own_slot, edit gathered)
  _ = gathered.serve(edit items, (slot, answer) => {
    board.reply(slot, answer)
    served.push(slot)
  })

  served
}

// Only a few of the callers act, so that they often meet.
type Slot = Int where 0 <= it < 4
type Step = post(Slot) | combine(Slot) | rejoin(Slot)

test "a request is gathered once, by its own caller at once and by others soon" (
  steps: List<Step>,
) {
  words = words_for(callers)
  board = Slots { words }
  var roster = full_roster(), times_passed_over = Map<Int, Int>()
  for step in steps.flat_map(each => [each, :combine(0), :combine(0)]) {
    if step is :rejoin(slot) {
      roster.leave(slot)
      board.clear(slot)
      _ = times_passed_over.swap_remove(slot)
      expect roster.join() == slot
    }

    if step is (:post(slot) | :combine(slot)) and not times_passed_over.has(slot) {
      board.post(slot, :remove)
      times_passed_over[slot] = 0
    }

    :combine(own_slot) = step else continue
    served = serve(edit roster, board, own_slot)
    expect served.has(own_slot)
    for slot in served { expect times_passed_over.swap_remove(slot) is not none }
    for slot in times_passed_over.keys() { times_passed_over.increment(slot) }
    expect times_passed_over.all((_, times) => times <= callers / 8)
  }
}

test "a busy slot stays watched, and an idle one doesn't" {
  words = words_for(callers)
  board = Slots { words }
  var roster = full_roster()
  board.post(7, :remove)
  for _ in 0..20 {
    for slot in [3, 5] { board.post(slot, :remove) }
    expect serve(edit roster, board, 3).has(5)
  }

  expect roster.watched == [3, 5]
}
