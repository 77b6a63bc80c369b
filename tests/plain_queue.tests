// The model for races.tests: a queue that takes one call at a time, and a search for an order of
// calls that it could have answered.
import flatqueue { Item }

// What a call did. An item's value tells it from every other.
pub type Outcome =
  | inserted(Item)
  | refused
  | removed(Item?)
  // The item as the change would leave it, and whether it was found.
  | changed(Item, Bool)
  // The value that was asked for, and what came back.
  | withdrawn(Int, Item?)
  | timed_out
  | finished
  | closed

pub data PlainQueue { items: List<Item> = [], is_closed: Bool = false }

// Applies a call, and returns whether this queue could have given its outcome.
pub fn PlainQueue.could_give(edit self, outcome: Outcome) -> Bool {
  match outcome {
    :inserted(item) => {
      // Queues with the same items are then equal, which shortens a search.
      @items.push(item)
      @items.sort_by(held => held.value)
      not @is_closed
    }
    :refused => @is_closed
    :removed(none) => @items.is_empty()
    :removed(some(item)) => {
      at = @items.find(item) else return false
      _ = @items.remove(at)
      @items.all(held => held.priority >= item.priority)
    }
    :changed(item, was_found) => {
      at = @items.find_where(held => held.value == item.value) else return not was_found
      @items[at] = item
      was_found
    }
    :withdrawn(value, got) => {
      at = @items.find_where(held => held.value == value) else return got is none
      got == @items.remove(at)
    }
    :timed_out => @items.is_empty() and not @is_closed
    :finished => @items.is_empty() and @is_closed
    :closed => {
      @is_closed = true
      true
    }
  }
}

pub data TimedCall { outcome: Outcome, start: Int, end: Int }

// Tries each call as the first, if no other had ended before it began.
pub fn PlainQueue.has_order(self, calls: List<TimedCall>) -> Bool {
  for at, call in calls {
    if calls.any(other => other.end < call.start) { continue }
    var after = copy self, rest = copy calls
    _ = rest.remove(at)
    if after.could_give(call.outcome) and after.has_order(rest) { return true }
  }

  calls.is_empty()
}

test "the search lets a remover miss an insert only if their calls overlap" {
  insert = TimedCall { outcome: :inserted(Item { priority: 0, value: 7 }), start: 0, end: 2 }
  overlapping = TimedCall { outcome: :removed(none), start: 1, end: 3 }
  later = TimedCall { outcome: :removed(none), start: 3, end: 4 }
  expect PlainQueue {}.has_order([insert, overlapping])
  expect not PlainQueue {}.has_order([insert, later])
}

test "the model refuses an insert that's accepted after someone was told finished" {
  in_turn: List<Outcome> = [:closed, :finished, :inserted(Item { priority: 0, value: 0 })]
  calls = List.filled_by(3, n => TimedCall { outcome: in_turn[n], start: 2 * n, end: 2 * n + 1 })
  expect PlainQueue {}.has_order(copy calls[..2]) and not PlainQueue {}.has_order(calls)
}
