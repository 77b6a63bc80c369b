// Keeps each queue's store behind a lock, which is how Stet lets several threads edit one value.
//
// Every method takes the number of its shelf first, since that's what picks one from the list. A
// panic here would end the process, so a key that isn't on the shelf gets none instead.

part of flatqueue

// This many queues can be opened before two of them share a lock.
const shelf_count = 64

// A Notify is never waited on here. It's a key that no other queue can have, under any `with`.
type Key = tasks.Notify

pub port type Shelf { stores: Map<Key, Store>, next_shelf: Int }

fn Shelf.new() -> Shelf { Shelf { stores: Map(), next_shelf: 0 } }

// Deals out the shelves in rotation, as long as it's always asked of the same one.
internal fn Shelf.pick_shelf(edit self, _shelf: Int) -> Int {
  replace(edit @next_shelf, (@next_shelf + 1) % shelf_count)
}

internal fn Shelf.open(edit self, _shelf: Int, key: Key, max_callers: Limit, max_batches: Limit) {
  @stores[key] = Store.new(max_callers, max_batches)
}

internal fn Shelf.close(edit self, _shelf: Int, key: Key) { _ = @stores.swap_remove(key) }

internal type Admission = admitted(Int) | full

internal fn Shelf.join(edit self, _shelf: Int, key: Key, words: Words) -> Admission? uses tasks {
  edit store = try @stores.get(key)
  if store.join(Slots { words }) is some(slot) { :admitted(slot) } else { :full }
}

internal fn Shelf.leave(edit self, _shelf: Int, key: Key, slot: Int) {
  if edit @stores.get(key) is some(store) { store.leave(slot) }
}

// Takes a turn as the combiner, unless the request in `slot` has been answered by now, and
// then frees the role. Returns whether it took a turn.
internal fn Shelf.combine(edit self, _shelf: Int, key: Key, words: Words, slot: Int) -> Bool?
    uses SharedWords, tasks {
  edit store = try @stores.get(key)
  board = Slots { words }
  has_served = board.has_request(slot) and store.take_turn(board, slot) > 0

  // Whoever has the lock frees the role, even another's, since its holder may be asleep or stopped.
  // That can't be left until after the unlock, which may wake a thread that takes this one's core.
  board.give_up_role()
  has_served
}

internal fn Shelf.size(self, _shelf: Int, key: Key) -> Size? { (try @stores.get(key)).size() }

internal fn Shelf.stats(self, _shelf: Int, key: Key) -> Stats? { (try @stores.get(key)).stats }
