// The plain version of heap.stet, for tests to compare it with. Every item is in one heap, which
// keeps track of where each one is.
import ./heap { Item }

const arity = 4

// Names one insert. Cells are reused, but serial numbers never are.
pub data Ticket { cell: Int, serial: Int }

// The serial number of a cell that holds no item.
const no_serial = 0

// A node has only what a sift needs, and the rest of its item stays put in a cell.
type Node { priority: Int, cell: Int }
type Cell { serial: Int, value: Int }

pub type PlainHeap {
  nodes: List<Node>,
  cells: List<Cell>,
  // Where each cell's node is. It's apart from the cells because every move writes to it.
  positions: List<Int>,
  vacant_cells: List<Int>,
  last_serial: Int,
}

pub fn PlainHeap.new() -> PlainHeap {
  PlainHeap { nodes: [], cells: [], positions: [], vacant_cells: [], last_serial: no_serial }
}

pub fn PlainHeap.size(self) -> Size { @nodes.size }

// Returns an item that no other outranks.
pub fn PlainHeap.top(self) -> Item? {
  node = try @nodes.first()
  Item { priority: node.priority, value: @cells[node.cell].value }
}

pub fn PlainHeap.push(edit self, item: Item) -> Ticket {
  ticket = @fill_cell(item.value)
  node = Node { priority: item.priority, cell: ticket.cell }
  @nodes.push(node)
  sift_up(edit @nodes, edit @positions, @nodes.size - 1, node)
  ticket
}

// Removes a given item, so that a test can follow whichever way the other heap breaks a tie.
pub fn PlainHeap.remove(edit self, ticket: Ticket) -> Item? {
  at = try @position_of(ticket)
  item = Item { priority: @nodes[at].priority, value: @cells[ticket.cell].value }
  @vacate_cell(ticket.cell)
  last = try @nodes.pop()
  if at < @nodes.size {
    place(edit @nodes, edit @positions, at, Node { priority: item.priority, cell: last.cell })
    _ = @change(Ticket { cell: last.cell, serial: @cells[last.cell].serial }, last.priority)
  }

  item
}

// Returns false, and changes nothing, if the ticket's item has left.
pub fn PlainHeap.change(edit self, ticket: Ticket, priority: Int) -> Bool {
  at = @position_of(ticket) else return false
  node = Node { priority, cell: ticket.cell }
  if priority < @nodes[at].priority {
    sift_up(edit @nodes, edit @positions, at, node)
  } else {
    sift_down(edit @nodes, edit @positions, at, node)
  }

  true
}

fn PlainHeap.position_of(self, ticket: Ticket) -> Int? {
  cell = try @cells.get(ticket.cell)
  if cell.serial == ticket.serial { @positions[ticket.cell] } else { none }
}

fn PlainHeap.fill_cell(edit self, value: Int) -> Ticket {
  @last_serial += 1
  filled = Cell { serial: @last_serial, value }
  if @vacant_cells.pop() is some(cell) {
    @cells[cell] = filled
    return Ticket { cell, serial: filled.serial }
  }

  @cells.push(filled)
  @positions.push(0)
  Ticket { cell: @cells.size - 1, serial: filled.serial }
}

fn PlainHeap.vacate_cell(edit self, cell: Int) {
  @cells[cell].serial = no_serial
  @vacant_cells.push(cell)
}

// Puts `node` at `start` or above it, in place of the node that was at `start`.
fn sift_up(edit nodes: [Node], edit positions: [Int], start: Size, node: Node) {
  var at = start
  while at > 0 {
    parent = (at - 1) / arity
    if nodes[parent].priority <= node.priority { break }
    place(edit nodes, edit positions, at, nodes[parent])
    at = parent
  }

  place(edit nodes, edit positions, at, node)
}

// Puts `node` at `start` or below it, in place of the node that was at `start`.
fn sift_down(edit nodes: [Node], edit positions: [Int], start: Size, node: Node) {
  var at = start
  while at * arity + 1 < nodes.size {
    first = at * arity + 1
    child = best_child(nodes, first)
    if node.priority <= nodes[child].priority { break }
    place(edit nodes, edit positions, at, nodes[child])
    at = child
  }

  place(edit nodes, edit positions, at, node)
}

// Returns the position of the best of the siblings that begin at `first`.
fn best_child(nodes: [Node], first: Size) -> Size {
  var best = first
  for child in first + 1..min(first + arity, nodes.size) {
    if nodes[child].priority < nodes[best].priority { best = child }
  }

  best
}

fn place(edit nodes: [Node], edit positions: [Int], at: Size, take node: Node) {
  positions[node.cell] = at
  nodes[at] = node
}
