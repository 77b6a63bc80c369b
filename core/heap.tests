// Whether the nodes are in heap order, and each cell is either vacant or has its node's position.
pub fn is_sound(heap: IndexedHeap) -> Bool {
  for at, node in heap.nodes {
    if at > 0 and node.priority < heap.nodes[(at - 1) / arity].priority { return false }
    if heap.positions[node.cell] != at or heap.cells[node.cell].serial == no_serial { return false }
  }

  heap.vacant_cells.all(cell => heap.cells[cell].serial == no_serial)
    and Set.of(heap.vacant_cells).size + heap.nodes.size == heap.cells.size
}

// Returns the items, in the order of their values.
pub fn contents(heap: IndexedHeap) -> List<Item> {
  heap.nodes
    .map(node => Item { priority: node.priority, value: heap.cells[node.cell].value })
    .sorted_by(item => item.value)
}

// A change's number picks one of the tickets so far, whether or not its item is still there.
type Step = push(Int) | pop | change(u8, Int)

test "a heap agrees with a plain list" (start: List<i8>, steps: List<Step>) {
  // An item's value is the position of its ticket in `tickets`.
  var heap = IndexedHeap.new(), model = List<Item>(), tickets = List<Ticket>()
  for step in start.map(priority => Step.push(priority)) + steps {
    match step {
      :push(priority) => {
        item = Item { priority, value: tickets.size }
        tickets.push(heap.push(item))
        model.push(item)
      }
      :pop => if heap.top() is some(top) {
        heap.drop_top()
        model.retain(item => item != top)
      }
      :change(pick, priority) => if tickets.size > 0 {
        value = Int(pick) % tickets.size
        found = model.find_where(item => item.value == value)
        expect heap.change(tickets[value], priority) == (found is not none)
        if found is some(at) { model[at].priority = priority }
      }
    }

    expect is_sound(heap) and contents(heap) == model
    expect heap.top()?.priority == model.map(item => item.priority).min()
  }
}

test "a deep heap gives up its items in order, after half of them have changed" {
  var heap = IndexedHeap.new(), priorities = List.filled_by(1000, n => n * 7919 % 501)
  tickets = List.filled_by(1000, value => heap.push(Item { priority: priorities[value], value }))
  for value in 0..1000 by 2 {
    priorities[value] = value * 31 % 499
    expect heap.change(tickets[value], priorities[value])
  }

  for priority in priorities.sorted() {
    expect heap.top() is some(top) and top.priority == priority == priorities[top.value]
    heap.drop_top()
  }

  expect heap.top() is none
}

test "an old ticket doesn't reach the item that reuses its cell" {
  var heap = IndexedHeap.new()
  gone = heap.push(Item { priority: 1, value: 10 })
  heap.drop_top()
  expect heap.push(Item { priority: 2, value: 20 }).cell == gone.cell
  expect not heap.change(gone, 0)
  expect heap.top() == Item { priority: 2, value: 20 }
}

test "a rebuild puts any nodes in order" (priorities: List<Int>) {
  var heap = IndexedHeap.new()
  items = List.filled_by(priorities.size, value => Item { priority: priorities[value], value })
  for item in items { _ = heap.push_unordered(item) }
  heap.rebuild()
  expect is_sound(heap) and contents(heap) == items
}

test is_worth_rebuilding {
  0, 0           => false
  1, 1           => false
  2, 100         => false
  32, 32         => true
  32, 64         => true
  32, 1000       => false
  256, 1000      => true
  256, 1_000_000 => false
}
