import random
import ./buckets { entries_of, is_well_filed, room_of_buckets }
import ./cells { counts, room_of_cells }
import ./plain_heap { PlainHeap }
import ./sifting { is_in_order }

// Whether the entries are in order, the top one is live, and the cells are those of the entries.
pub fn is_sound(heap: IndexedHeap) -> Bool {
  entries = heap.entries()
  run = heap.run[heap.taken..]
  is_in_order(heap.near)
    and heap.near.first_items(1).all(entry => heap.cells.is_live(entry.cell))
    and is_well_filed(heap.far)
    and run.is_sorted_by(entry => entry.priority)
    and (heap.near + run.list()).all(entry => entry.priority <= heap.far.base)
    and (run.size > 0 or heap.far.size == 0)
    and run.all(entry => heap.cells.is_live(entry.cell))
    and Set.of(entries.map(entry => entry.cell)).size == entries.size
    and entries.count(entry => heap.cells.is_live(entry.cell)) == heap.size()
    and counts(heap.cells) == (heap.size() + heap.taken - heap.released, entries.size - heap.size())
}

fn IndexedHeap.entries(self) -> List<Entry> { @near + @run[@taken..].list() + entries_of(@far) }

// Returns the items, in the order of their values.
pub fn contents(heap: IndexedHeap) -> List<Item> {
  heap.entries()
    .filter(entry => heap.cells.is_live(entry.cell))
    .map(item_of)
    .sorted_by(item => item.value)
}

// A u8 picks one of the tickets so far, whether or not its item is still there.
type Step = push(Int) | pop | change(u8, Int) | withdraw(u8)

test "a heap agrees with a plain list" (start: List<i8>, steps: List<Step>) {
  // An item's value is the position of its ticket in `tickets`.
  var heap = IndexedHeap.new(), model = List<Item>(), tickets = List<Ticket>()
  for step in start.map(priority => Step.push(priority)) + steps {
    match step {
      :push(priority) => {
        item = Item { priority, value: tickets.size }
        tickets.push(heap.push(item))
        model.push(item)
      }
      :pop => if heap.top() is some(top) {
        heap.drop_top()
        model.retain(item => item != top)
      }
      :change(pick, priority) => if tickets.size > 0 {
        value = Int(pick) % tickets.size
        found = model.find_where(item => item.value == value)
        expect heap.change(tickets[value], priority) == (found is not none)
        if found is some(at) { model[at].priority = priority }
      }
      :withdraw(pick) => if tickets.size > 0 {
        value = Int(pick) % tickets.size
        expect heap.withdraw(tickets[value]) == model.first_where(item => item.value == value)
        model.retain(item => item.value != value)
      }
    }

    expect is_sound(heap) and contents(heap) == model
    expect heap.top()?.priority == model.map(item => item.priority).min()
  }
}

test "a deep heap gives up its items in order, after half of them have changed" {
  var heap = IndexedHeap.new(), priorities = List.filled_by(1000, n => n * 7919 % 501)
  tickets = List.filled_by(1000, value => heap.push(Item { priority: priorities[value], value }))
  for value in 0..1000 by 2 {
    priorities[value] = value * 31 % 499
    expect heap.change(tickets[value], priorities[value])
  }

  for priority in priorities.sorted() {
    expect heap.top() is some(top) and top.priority == priority == priorities[top.value]
    heap.drop_top()
  }

  expect heap.top() is none
}

test "an old ticket doesn't reach the item that reuses its cell" {
  var heap = IndexedHeap.new()
  gone = heap.push(Item { priority: 1, value: 10 })
  heap.drop_top()
  while heap.push(Item { priority: 2, value: 20 }).tag.cell != gone.tag.cell { heap.drop_top() }
  expect not heap.change(gone, 0) and heap.withdraw(gone) is none
  expect heap.top() == Item { priority: 2, value: 20 }
}

// Adds items as a tray does, in which every third has been changed from 0. Returns their tickets.
fn IndexedHeap.push_tray(edit self, items: [Item]) -> List<Ticket> {
  reservation = @reserve(items.size)
  arrivals = items.map(item => {
    Arrival { item, first_priority: if item.value % 3 == 0 { 0 } else { item.priority } }
  })

  @push_reserved(reservation, arrivals)
  List.filled_by(items.size, index => arrivals[index].ticket(reservation.tag(index)))
}

test "an item's priority is known from its ticket, wherever it was changed" {
  var heap = IndexedHeap.new()
  size = each(1, 64, 200)

  // Later rounds reuse the pages, with other cells changed.
  for round in 0..4 {
    var items = List.filled_by(2 * size, n => Item { priority: 1 + round + n, value: round + n })
    tickets = heap.push_tray(items[..size]) + items[size..].map(item => heap.push(item))
    for at in 0..items.size by 5 {
      items[at].priority = -at
      expect heap.change(tickets[at], -at)
    }

    expect tickets.map(ticket => heap.cells.priority_of(ticket)) == items.map(item => item.priority)
    while heap.top() is not none { heap.drop_top() }
  }
}

// How a run of calls picks its priorities.
type Pattern = simulation | uniform | ties | falling | extremes | any_scale

fn pick_priority(pattern: Pattern, edit rng: random.Rng, call: Int, latest: Int) -> Int {
  match pattern {
    :simulation => latest + rng.below(1 << 30)
    :uniform => rng.below(1 << 20) - (1 << 19)
    :ties => rng.below(3)
    :falling => -call
    :extremes => [Int.min_value(), -2, Int.max_value() - 3][rng.below(3)] + rng.below(4)
    :any_scale => rng.below(1 << rng.below(63)) * (rng.below(2) * 2 - 1)
  }
}

// Fills both heaps, makes a mix of calls, and then empties them.
fn compare_with_plain_heap(
  pattern: Pattern,
  size: Size,
  changes_in_16: Int,
  withdrawals_in_16: Int,
  seed: u64,
) {
  var heap = IndexedHeap.new(), plain = PlainHeap.new(), rng = random.new(seed)
  var tickets = List<(Ticket, plain_heap.Ticket)>(), call = 0, latest = 0
  while call < 4 * size or plain.size() > 0 {
    priority = pick_priority(pattern, edit rng, call, latest)
    if size <= call < 4 * size and rng.below(16) < changes_in_16 {
      (ticket, plain_ticket) = tickets[rng.below(tickets.size)]
      expect heap.change(ticket, priority) == plain.change(plain_ticket, priority)
    } else if call >= size and rng.below(16) < withdrawals_in_16 {
      (ticket, plain_ticket) = tickets[rng.below(tickets.size)]
      expect heap.withdraw(ticket) == plain.remove(plain_ticket)
    } else if call < size or (call < 4 * size and rng.below(2) == 0) {
      item = Item { priority, value: tickets.size }
      tickets.push((heap.push(item), plain.push(item)))
    } else if heap.top() is some(top) {
      heap.drop_top()
      expect plain.remove(tickets[top.value].1) == top
      latest = top.priority
    }

    expect heap.size() == plain.size() and heap.top()?.priority == plain.top()?.priority
    call += 1
    if call % size == 0 {
      expect is_sound(heap)
      best = contents(heap).map(item => item.priority).sorted()
      for rank, held in best.first_items(100) {
        expect held == Int.min_value() or not heap.surely_has(rank + 1, held - 1)
      }
    }
  }

  expect is_sound(heap)
}

test "a large heap agrees with the plain one" {
  compare_with_plain_heap(each(Pattern.all), 3000, each(2, 14), 0, 1)
}

test "a large heap whose items are withdrawn agrees with the plain one" {
  compare_with_plain_heap(each(Pattern.all), 3000, 2, each(3, 12), 1)
}

test "generated calls agree with the plain heap" (
  pattern: Pattern,
  size: u8,
  changes: u8,
  withdrawals: u8?,
  seed: u64,
) {
  compare_with_plain_heap(pattern, 2 * Int(size), changes % 16, (withdrawals else 0) % 12, seed)
}

test "changing the same items for ever takes no more room" {
  var heap = IndexedHeap.new()
  tickets = List.filled_by(300, value => heap.push(Item { priority: value, value }))
  for n in 0..10_000 { expect heap.change(tickets[1 + n % 299], 1_000_000 - n) }
  expect is_sound(heap) and heap.entries().size <= 600
}

// Removes the top item and inserts one that's due later. Then it changes that one twice.
fn IndexedHeap.turn_over(edit self, times: Size, edit rng: random.Rng) {
  for _ in 0..times {
    now = @top()?.priority else panic("it has as many items as it began with")
    @drop_top()
    ticket = @push(Item { priority: now + rng.below(1 << 20), value: 0 })
    for _ in 0..2 { _ = @change(ticket, now + rng.below(1 << 20)) }
  }
}

test "a heap whose items come, change and go takes room only for those that it has" {
  var heap = IndexedHeap.new(), rng = random.new(1)
  size = each(10, 2000)
  for _ in 0..size {
    _ = heap.push(Item { priority: rng.below(1 << 20), value: 0 })
  }

  for _ in 0..40 {
    heap.turn_over(2000, edit rng)
    expect heap.near.size + heap.run.size + room_of_cells(heap.cells) <= 2 * size + 300

    // Just after a bucket is split, up to 256 others each have a block that's mostly empty.
    expect room_of_buckets(heap.far) <= 2 * size + 256 * 64
  }
}

test "items that are withdrawn leave nothing behind, though none ever reaches the top" {
  var heap = IndexedHeap.new()
  size = each(10, 2000)
  for value in 0..size { _ = heap.push(Item { priority: value, value }) }
  for round in 0..200 {
    items = List.filled_by(100, value => Item { priority: 1_000_000 + round + value, value })
    for at, ticket in heap.push_tray(items) { expect heap.withdraw(ticket) == items[at] }
    expect heap.entries().size + room_of_cells(heap.cells) <= 2 * size + 300
  }

  expect is_sound(heap) and heap.size() == size
}

test "a rebuild puts any nodes in order" (priorities: List<Int>) {
  var heap = IndexedHeap.new()
  items = List.filled_by(priorities.size, value => Item { priority: priorities[value], value })
  for item in items { _ = heap.push_unordered(item) }
  heap.rebuild()
  expect is_sound(heap) and contents(heap) == items
}

test is_worth_rebuilding {
  0, 0           => false
  1, 1           => false
  2, 100         => false
  32, 32         => true
  32, 64         => true
  32, 1000       => false
  256, 1000      => true
  256, 1_000_000 => false
}
