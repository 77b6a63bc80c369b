// A queue's heap, and the record of what has been done to it.
//
// This file has the rules that every method keeps, and the methods that are about the whole queue
// or its callers. Its parts serve requests, grant and recall permits, and take waiters' looks.

part store/permits, store/serving, store/waiting

import tasks
import ./answers { Answers }
import ./batch { Answer, Batch, Request, serve_one }
import ./heap { IndexedHeap, Item }
import ./model { Model }
import ./receipts {
  Posting, Receipts, Reply, add_new_postings, adds_only_for_new, are_filed, are_the_new_ones,
  file_answers, latest_reply, receipt_of, removals_in,
}
import ./rush
import ./stats { Stats, count_batch, count_turn, requests_in }
import ./tray { Bundle, Permit }
import ./waiters { Rest, Waiters }

pub type Store {
  // The lowest floor of any permit, so no item in a tray outranks it.
  floor: Int? = none,
  // This is apart from `batch_stats` so that a removal writes to only one cache line.
  solo_calls: Size = 0,
  is_closed: Bool = false,
  waiters: Waiters,
  // The queue closes itself when it's empty and has this many waiters.
  workers: Int?,
  heap: IndexedHeap,
  // Each slot's permit, until its tray has been accepted.
  permits: Map<Int, Permit> = Map(),
  recalls: Set<Int> = Set(),
  last_recall_id: Int = 0,
  batch: Batch,
  // What the latest batch did.
  answers: Answers,
  receipts: Receipts,
  batch_stats: Stats,
}
  claim @heap.is_sound() and @batch.requests.is_empty()
  // The floor is the lowest of the permits' floors.
  claim if @floor is some(floor) {
    (every _, permit in @permits { floor <= permit.floor })
      and any _, permit in @permits { floor == permit.floor }
  } else {
    @permits.is_empty()
  }
  // Each permit has cells of its own.
  claim every slot, permit in @permits {
    @heap.reservations().get(permit.cells.first_serial) == permit.cells
      and every other_slot, other in @permits {
        other_slot == slot or other.cells.first_serial != permit.cells.first_serial
      }
  }
  // Only serving a request or accepting a tray changes the items or the counts. A waiter's look may
  // take an item too, but isn't counted.
  claim every method except [serve_solo, remove_solo, serve, accept, look_for_item] {
    identical(@model(), (old self).model())
  }
  claim every method except [serve_solo, remove_solo, serve, accept] {
    @solo_calls == old @solo_calls and @batch_stats == old @batch_stats
  }
  // A request that has been served is never new again, whoever has come and gone since.
  claim every method {
    every slot: Int {
      receipt_of(@receipts, slot).serial >= receipt_of(old @receipts, slot).serial
    }
  }
  claim every method except [serve, enroll, retire] { identical(@receipts, old @receipts) }
  // Closing is for good, and then no insert can be held either.
  claim every method {
    @workers == old @workers and if old @is_closed { @is_closed }
  }
  claim every method except [close, look_for_item] { @is_closed == old @is_closed }
  claim if @is_closed { @permits.is_empty() }
  // While there's an item, a sleeper on each core and one dozer have been sent a wake. Nobody rests
  // on a closed queue, and no item is held where it couldn't wake a waiter.
  claim @model().priorities.is_empty() or @waiters.have_been_woken()
  claim if @is_closed { @waiters.sleepers == 0 and @waiters.dozers.is_empty() }
  claim if not @waiters.by_slot.is_empty() { @permits.is_empty() }
  // A sleeper stops counting as one because it's woken, and not because it's forgotten.
  claim every method { @waiters.signal == old @waiters.signal }
  claim every method except [look_for_item, retire] {
    @waiters.has_same_sleepers_as(old @waiters) or waiters.wake(@waiters.signal) called
  }
  // A wake that was sent before a waiter left or went to sleep doesn't count.
  claim every method {
    if @waiters.has_woken_each_core {
      waiters.wake_one_on_each_core(@waiters.signal) called
        or (old @waiters.has_woken_each_core
          and waiters.Waiters.add(rest: :sleep) never called
          and every slot, _ in old @waiters.by_slot { @waiters.by_slot.has(slot) })
    }
  }
  claim every method except [look_for_item, retire] { @waiters.are_same_as(old @waiters) }
  // A permit lasts until its tray is accepted.
  claim every method except [grant_permit, accept] { identical(@permits, old @permits) }

// The items that are in the queue, apart from those in trays.
spec fn Store.model(self) -> Model { @heap.model() }

spec fn Store.requests_counted(self) -> Int { @solo_calls + requests_in(@batch_stats.batch_sizes) }

pub fn Store.new(workers: Int? = none) -> Store {
  claim identical(result.model(), Model {}) and result.requests_counted() == 0
  claim not result.is_closed and result.waiters.by_slot.is_empty() and result.workers == workers

  Store {
    waiters: Waiters.new(),
    workers,
    heap: IndexedHeap.new(),
    batch: Batch.new(),
    answers: Answers.new(),
    receipts: Receipts.new(),
    batch_stats: Stats {},
  }
}

// These two return none until the trays have been recalled.
pub fn Store.size(self) -> Size? {
  claim if @permits.is_empty() { result == @model().priorities.size() } else { result is none }

  if @permits.is_empty() { @heap.size() } else { none }
}

pub fn Store.stats(self) -> Stats? {
  claim (result is not none) == @permits.is_empty()
  claim if result is some(given) { given == Stats { ..@batch_stats, solo_calls: @solo_calls } }

  if @permits.is_empty() { Stats { ..@batch_stats, solo_calls: @solo_calls } } else { none }
}

// Returns false, and changes nothing, until the trays have been recalled.
pub fn Store.close(edit self) -> Bool {
  claim result == @permits.is_empty()
  claim if result { @is_closed } else { identical(self, old self) }

  if not @permits.is_empty() { return false }
  @is_closed = true
  @waiters.wake_all()
  true
}

// Gives a new caller's slot a receipt. Returns the serial number that its postings have to exceed.
pub fn Store.enroll(edit self, slot: Int) -> Int {
  claim @receipts.by_slot.get(slot)?.serial == result
  claim every other: Int {
    receipt_of(@receipts, other) == receipt_of(old @receipts, other)
  }

  @receipts.enroll(slot)
}

// Forgets a caller that's leaving. A combiner may still bring its postings, up to `last_serial`.
pub fn Store.retire(edit self, slot: Int, last_serial: Int) {
  claim not @receipts.by_slot.has(slot) and receipt_of(@receipts, slot).serial >= last_serial
  claim every other: Int {
    @waiters.by_slot.has(other) == (other != slot and (old @waiters.by_slot).has(other))
  }

  claim @forgets_no_other_sleeper(old self, slot)

  claim every other: Int {
    other == slot or @receipts.by_slot.get(other) == (old @receipts).by_slot.get(other)
  }

  @waiters.remove(slot)
  wake_for_items(edit @waiters, @heap)
  @receipts.retire(slot, last_serial)
}
